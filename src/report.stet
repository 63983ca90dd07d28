// Lays out the results.
import csv
import unicode
import ./assessment { Assessment, Concern, Life, Verdict, leg_label }
import ./catalog { Catalog }
import ./kinetics
import ./units { celsius }

// Life is rounded down, so that a report never promises more than there is.
fn whole_days(days: F64) -> Text { days.floor().to_fixed(0) }

pub fn fits(products: Catalog) -> Text {
  var rows: List<List<Text>> = [
    ["product", "quality", "storage °C", "life in days", "kJ/mol", "per 10 °C", "R²", "fit"],
  ]

  for _, product in products {
    for quality in product.qualities {
      fit = quality.fit
      storage = celsius(product.storage)
      rows.push([
        product.name,
        quality.name,
        "{storage}",
        whole_days(fit.life_days),
        fit.energy.to_fixed(1),
        "×{kinetics.acceleration(fit.energy, storage, storage + 10.0).to_fixed(2)}",
        fit.r_squared.to_fixed(3),
        if fit.is_weak { "weak" } else { "good" },
      ])
    }
  }

  unicode.format_table(rows, [:left, :left, :right, :right, :right, :right, :right])
}

// A section for each lot, and then the lots to act on.
pub fn lots(assessments: [Assessment]) -> Text {
  var text = ""
  for lot in assessments { text.add("{lot_section(lot)}\n") }
  for verdict in [Verdict.hold, :retest] {
    names = assessments.filter_map(lot => if lot.verdict() == verdict { lot.lot } else { none })
    text.add("Lots to {verdict.name}: {if names.is_empty() { "none" } else { names.join(", ") }}\n")
  }

  text
}

fn lot_section(lot: Assessment) -> Text {
  life = lot.shortest_life()
  var text = "{lot.lot} ({lot.product}): {lot.verdict().name.upper_ascii()}\n"
  for reason in reasons(lot) { text.add("  ! {reason}\n") }
  text.add("  Days left: {whole_days(life.left)}, limited by {life.quality}, ")
  text.add("which lost most on {costliest_leg(lot, life)}\n\n")
  for line in days_table(lot).lines() { text.add("  {line}\n") }
  text
}

// One sentence for each concern, with the gravest first.
fn reasons(lot: Assessment) -> List<Text> {
  Concern.all.filter_map(concern => {
    subjects = lot.findings.filter(each => each.concern == concern).map(each => each.subject)
    if subjects.is_empty() { none } else { "{concern.message} {subjects.join(", ")}" }
  })
}

fn costliest_leg(lot: Assessment, life: Life) -> Text {
  leg_label(life.costliest_leg, lot.passages[life.costliest_leg])
}

// A row for each leg, and a column of days for each quality.
fn days_table(lot: Assessment) -> Text {
  headings: List<Text> = ["leg", "minutes", "in gaps", "logged °C"]
  var rows: List<List<Text>> = [headings + lot.lives.map(life => life.quality)]
  for index, passage in lot.passages {
    cells: List<Text> = [
      "{index + 1} {passage.leg.name}",
      "{passage.leg.period.minutes()}",
      if passage.gap_temperature() is some(worst) {
        "{passage.gap_minutes} at {celsius(worst)}"
      } else {
        "0"
      },
      if passage.logged is some(logged) {
        "{celsius(logged.coldest)} to {celsius(logged.hottest)}"
      } else {
        "none"
      },
    ]

    rows.push(cells + passage.days_used.map(days => days.to_fixed(1)))
  }

  rows.push(total_row("days used in transit", lot, life => life.used))
  rows.push(total_row("days used before", lot, _ => lot.age_days))
  rows.push(total_row("shelf life", lot, life => life.total))
  rows.push(total_row("days left", lot, life => life.left))
  alignments = List.filled_by(rows[0].size, i => if i == 0 { unicode.Align.left } else { :right })
  unicode.format_table(rows, alignments)
}

fn total_row(title: Str, lot: Assessment, days: fn(Life) -> F64) -> List<Text> {
  cells: List<Text> = [title, "", "", ""]
  cells + lot.lives.map(life => days(life).to_fixed(1))
}

// A row for each quality of each lot.
pub fn lots_csv(assessments: [Assessment]) -> Text {
  var sheet = csv.Writer.for_people(',', line_ending: :lf)
  sheet.write_row([
    "lot", "product", "verdict", "quality", "life_days", "age_days", "transit_days", "days_left",
    "costliest_leg", "minutes", "gap_minutes", "reasons",
  ])

  for lot in assessments {
    minutes = lot.passages.sum(passage => passage.leg.period.minutes())
    gap_minutes = lot.passages.sum(passage => passage.gap_minutes)
    why = reasons(lot).join("; ")
    for life in lot.lives {
      sheet.write_row([
        lot.lot,
        lot.product,
        lot.verdict().name,
        life.quality,
        life.total.to_fixed(3),
        lot.age_days.to_fixed(3),
        life.used.to_fixed(3),
        life.left.to_fixed(3),
        costliest_leg(lot, life),
        "{minutes}",
        "{gap_minutes}",
        why,
      ])
    }
  }

  sheet.take_text()
}
