// Lays out the results.
import csv
import unicode
import ./assessment { Concern, Life, Policy, Verdict }
import ./catalog { Catalog }
import ./kinetics
import ./passage { Passage }
import ./shipment { AssessedLot, Shipment }
import ./units { celsius }

// Life is rounded down, so that a report never promises more than there is.
fn whole_days(days: F64) -> Text { days.floor().to_fixed(0) }

pub fn fits(products: Catalog) -> Text {
  var rows: List<List<Text>> = [
    ["product", "quality", "storage °C", "life in days", "kJ/mol", "per 10 °C", "R²", "fit"],
  ]

  for _, product in products {
    for quality in product.qualities {
      fit = quality.fit
      storage = celsius(product.storage)
      rows.push([
        product.name,
        quality.name,
        "{storage}",
        whole_days(fit.life_days),
        fit.energy.to_fixed(1),
        "×{kinetics.acceleration(fit.energy, storage, storage + 10.0).to_fixed(2)}",
        fit.r_squared.to_fixed(3),
        if fit.is_weak { "weak" } else { "good" },
      ])
    }
  }

  unicode.format_table(rows, [:left, :left, :right, :right, :right, :right, :right])
}

pub type Format = text | csv

// The lots to act on, as lists of names with commas between them.
pub type Summary { to_hold: Text = "", to_retest: Text = "" }

pub fn Summary.new() -> Summary { Summary {} }

pub fn Summary.is_all_released(self) -> Bool { @to_hold.is_empty() and @to_retest.is_empty() }

pub fn Summary.append(edit self, later: Summary) {
  add_names(edit @to_hold, later.to_hold)
  add_names(edit @to_retest, later.to_retest)
}

fn Summary.add(edit self, lot: Str, verdict: Verdict) {
  match verdict {
    :hold => add_names(edit @to_hold, lot)
    :retest => add_names(edit @to_retest, lot)
    :release => {}
  }
}

fn add_names(edit list: Text, names: Str) {
  if not list.is_empty() and not names.is_empty() { list.add(", ") }
  list.add(names)
}

const csv_header = "lot,product,verdict,quality,life_days,age_days,transit_days,days_left,"
  + "costliest_leg,minutes,gap_minutes,reasons\n"

// A report is its opening, then each batch's part, and then its ending.
pub fn opening(format: Format) -> Str {
  if format is :csv { csv_header } else { "" }
}

pub fn ending(format: Format, summary: Summary) -> Text {
  if format is :csv { return "" }
  "Lots to hold: {or_none(summary.to_hold)}\nLots to retest: {or_none(summary.to_retest)}\n"
}

fn or_none(names: Str) -> Str {
  if names.is_empty() { "none" } else { names }
}

// The consignments from `first` up to `end`, which one core reports on at a time.
pub type Batch { first: Size, end: Size }

const batch_lots = 100

pub fn batches(measured: Shipment) -> List<Batch> {
  var found = List<Batch>(), first: Size = 0, lots = 0
  consignments = measured.manifest.consignments
  for index, consignment in consignments {
    lots += consignment.lot_count
    if lots >= batch_lots or index + 1 == consignments.size {
      found.push(Batch { first, end: index + 1 })
      (first, lots) = (index + 1, 0)
    }
  }

  found
}

pub data Part { output: List<u8>, summary: Summary }

pub fn part_of(measured: Shipment, batch: Batch, format: Format, policy: Policy) -> Part {
  var output = List<u8>(), summary = Summary()
  for consignment in batch.first..batch.end {
    voyage = measured.voyage(consignment)
    legs = Legs { passages: voyage.passages, names: measured.manifest.names.legs }
    measured.assess_each(voyage, policy, lot => {
      summary.add(lot.name, lot.assessment.verdict())
      output.extend(match format {
        :text => lot_section(lot, legs)
        :csv => lot_rows(lot, legs)
      })
    })
  }

  Part { output, summary }
}

data Legs { passages: [Passage], names: read Set<Text> }

fn Legs.name(self, index: Int) -> Str { @names.key_at(@passages[index].leg.name) }

// Legs are numbered, since a journey may have two with one name.
fn Legs.label(self, index: Int) -> Text { "leg {index + 1} ({@name(index)})" }

fn lot_section(lot: AssessedLot, legs: Legs) -> Text {
  limiting = lot.assessment.limiting_quality()
  (life, quality) = (lot.assessment.lives[limiting], lot.product.qualities[limiting])
  var text = "{lot.name} ({lot.product.name}): {lot.assessment.verdict().name.upper_ascii()}\n"
  for reason in reasons(lot, legs) { text.add("  ! {reason}\n") }
  text.add("  Days left: {whole_days(life.left)}, limited by {quality.name}, ")
  text.add("which lost most on {legs.label(life.costliest_leg)}\n\n")
  for line in days_table(lot, legs).lines() { text.add("  {line}\n") }
  text + "\n"
}

// One sentence for each concern, with the gravest first.
fn reasons(lot: AssessedLot, legs: Legs) -> List<Text> {
  Concern.all.filter_map(concern => {
    subjects = lot.assessment.findings.filter(each => each.concern == concern).map(each => {
      if concern.of_leg {
        legs.label(each.subject)
      } else {
        lot.product.qualities[each.subject].name
      }
    })

    if subjects.is_empty() { none } else { "{concern.message} {subjects.join(", ")}" }
  })
}

// A row for each leg, and a column of days for each quality.
fn days_table(lot: AssessedLot, legs: Legs) -> Text {
  headings: List<Text> = ["leg", "minutes", "in gaps", "logged °C"]
  var rows: List<List<Text>> = [headings + lot.product.qualities.map(quality => quality.name)]
  for index, passage in legs.passages {
    cells: List<Text> = [
      "{index + 1} {legs.name(index)}",
      "{passage.leg.period.minutes()}",
      if passage.gap_temperature() is some(worst) {
        "{passage.gap_minutes} at {celsius(worst)}"
      } else {
        "0"
      },
      if passage.logged is some(logged) {
        "{celsius(logged.coldest)} to {celsius(logged.hottest)}"
      } else {
        "none"
      },
    ]

    by_quality = lot.days_used.chunks(legs.passages.size)
    rows.push(cells + by_quality.map(by_leg => by_leg[index].to_fixed(1)))
  }

  rows.push(total_row("days used in transit", lot, life => life.used))
  rows.push(total_row("days used before", lot, _ => lot.age_days))
  rows.push(total_row("shelf life", lot, life => life.total))
  rows.push(total_row("days left", lot, life => life.left))
  alignments = List.filled_by(rows[0].size, i => if i == 0 { unicode.Align.left } else { :right })
  unicode.format_table(rows, alignments)
}

fn total_row(title: Str, lot: AssessedLot, days: fn(Life) -> F64) -> List<Text> {
  cells: List<Text> = [title, "", "", ""]
  cells + lot.assessment.lives.map(life => days(life).to_fixed(1))
}

// A row for each quality.
fn lot_rows(lot: AssessedLot, legs: Legs) -> Text {
  var sheet = csv.Writer.for_people(',', line_ending: :lf)
  minutes = legs.passages.sum(passage => passage.leg.period.minutes())
  gap_minutes = legs.passages.sum(passage => passage.gap_minutes)
  why = reasons(lot, legs).join("; ")
  for index, life in lot.assessment.lives {
    sheet.write_row([
      lot.name,
      lot.product.name,
      lot.assessment.verdict().name,
      lot.product.qualities[index].name,
      life.total.to_fixed(3),
      lot.age_days.to_fixed(3),
      life.used.to_fixed(3),
      life.left.to_fixed(3),
      legs.label(life.costliest_leg),
      "{minutes}",
      "{gap_minutes}",
      why,
    ])
  }

  sheet.take_text()
}
