// The plain version of the report's layout, which leaves all the work to the libraries.
import csv
import unicode
import ./assessment { Concern, Finding, Life }
import ./passage { Passage }
import ./shipment { AssessedLot }
import ./units { celsius }

fn whole_days(days: F64) -> Text { days.floor().to_fixed(0) }

pub data Legs { passages: [Passage], names: read Set<Text> }

fn Legs.name(self, index: Int) -> Str { @names.key_at(@passages[index].leg.name) }

// Legs are numbered, since a journey may have two with one name.
fn Legs.title(self, index: Int) -> Text { "leg {index + 1} ({@name(index)})" }

pub fn lot_section(lot: AssessedLot, legs: Legs) -> Text {
  limiting = lot.assessment.limiting_quality()
  (life, quality) = (lot.assessment.lives[limiting], lot.product.qualities[limiting])
  var text = "{lot.name} ({lot.product.name}): {lot.assessment.verdict().name.upper_ascii()}\n"
  for reason in reasons(lot, legs) { text.add("  ! {reason}\n") }
  text.add("  Days left: {whole_days(life.left)}, limited by {quality.name}, ")
  text.add("which lost most on {legs.title(lot.costliest_leg(limiting))}\n")
  if lot.assessment.label_left is some(days) { text.add("  Label days left: {whole_days(days)}\n") }
  text.add("\n")
  for line in days_table(lot, legs).lines() { text.add("  {line}\n") }
  text + "\n"
}

// One sentence for each concern, with the gravest first.
fn reasons(lot: AssessedLot, legs: Legs) -> List<Text> {
  Concern.all.filter_map(concern => {
    found = lot.assessment.findings.filter(each => each.concern == concern)
    if concern.scope is :lot and not found.is_empty() { return "{concern.message}" }
    subjects = found.map(each => {
      if concern.scope is :leg {
        legs.title(each.subject)
      } else {
        lot.product.qualities[each.subject].name
      }
    })

    if subjects.is_empty() { none } else { "{concern.message} {subjects.join(", ")}" }
  })
}

// A row for each leg, and a column of days for each quality.
fn days_table(lot: AssessedLot, legs: Legs) -> Text {
  headings: List<Text> = ["leg", "minutes", "in gaps", "logged °C"]
  var rows: List<List<Text>> = [headings + lot.product.qualities.map(quality => quality.name)]
  for index, passage in legs.passages {
    cells: List<Text> = [
      "{index + 1} {legs.name(index)}",
      "{passage.leg.period.minutes()}",
      if passage.gap_temperature() is some(worst) {
        "{passage.gap_minutes} at {celsius(worst)}"
      } else {
        "0"
      },
      if passage.charged is some(charged) {
        has_melted = lot.assessment.findings.has(Finding { concern: :melted, subject: index })
        hottest = if has_melted {
          passage.recorded_peak else panic("it melted")
        } else {
          charged.hottest
        }

        "{celsius(charged.coldest)} to {celsius(hottest)}"
      } else {
        "none"
      },
    ]

    qualities = lot.product.qualities.size
    rows.push(cells + List.filled_by(qualities, each => lot.leg_days(index, each).to_fixed(1)))
  }

  rows.push(total_row("days used in transit", lot, life => life.used))
  rows.push(total_row("days used before", lot, _ => lot.age_days))
  rows.push(total_row("shelf life", lot, life => life.total))
  rows.push(total_row("days left", lot, life => life.left))
  alignments = List.filled_by(rows[0].size, i => if i == 0 { unicode.Align.left } else { :right })
  unicode.format_table(rows, alignments)
}

fn total_row(title: Str, lot: AssessedLot, days: fn(Life) -> F64) -> List<Text> {
  cells: List<Text> = [title, "", "", ""]
  cells + lot.assessment.lives.map(life => days(life).to_fixed(1))
}

// A row for each quality. `has_labels` says whether products.csv has the column label_days.
pub fn lot_rows(lot: AssessedLot, legs: Legs, has_labels: Bool) -> Text {
  var sheet = csv.Writer.for_people(',', line_ending: :lf)
  minutes = legs.passages.sum(passage => passage.leg.period.minutes())
  gap_minutes = legs.passages.sum(passage => passage.gap_minutes)
  why = reasons(lot, legs).join("; ")
  label = lot.assessment.label_left.map(days => days.to_fixed(3)) else ""
  for index, life in lot.assessment.lives {
    cells: List<Text> = [
      lot.name,
      lot.product.name,
      lot.assessment.verdict().name,
      lot.product.qualities[index].name,
      life.total.to_fixed(3),
      lot.age_days.to_fixed(3),
      life.used.to_fixed(3),
      life.left.to_fixed(3),
      legs.title(lot.costliest_leg(index)),
      "{minutes}",
      "{gap_minutes}",
      why,
    ]

    sheet.write_row(if has_labels { cells + [label] } else { cells })
  }

  sheet.take_text()
}
