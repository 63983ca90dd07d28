// Lays out the report as CSV, with a row for each quality of each lot.
//
// The CSV library guards against cells that a spreadsheet would run as formulas, and looks at every
// byte to do so. A lot whose names are all ordinary is written here instead, in just the same way.
import csv
import ./catalog { Product }
import ./figures
import ./manifest { Names }
import ./passage { Passage }
import ./shipment { AssessedLot }
import ./wording

pub const header = "lot,product,verdict,quality,life_days,age_days,transit_days,days_left,"
  + "costliest_leg,minutes,gap_minutes,reasons\n"

// Letters include those from À to the end of UTF-8's two-byte characters, such as Greek.
const letters = ascii_set_where(byte => byte.is_letter() or byte.is_digit())
const harmless = ascii_set(" _./()&%#:")

// Whether the library would write the name as it is, wherever it stood in a row.
fn is_ordinary(name: [u8]) -> Bool {
  var at = 0, follows_letter = false
  while at < name.size {
    byte = name[at]
    is_letter = letters.has(byte) or 0xc3 <= byte <= 0xdf
    is_allowed = at > 0 and harmless.has(byte) or byte == '-' and follows_letter
    if not (is_letter or is_allowed) { return false }
    at += if byte >= 0xc3 { 2 } else { 1 }
    follows_letter = is_letter
  }

  // A file that begins with ID is taken for another format.
  not name.starts_with("ID") and not name.ends_with(" ")
}

pub fn has_ordinary_names(product: Product) -> Bool {
  is_ordinary(product.name) and product.qualities.all(quality => is_ordinary(quality.name))
}

// Writes the rows of one consignment's lots. `reasons` is scratch space.
pub type Rows {
  leg_labels: List<Text>,
  has_ordinary_legs: Bool,
  minutes: Text,
  gap_minutes: Text,
  reasons: List<u8> = [],
}

pub fn Rows.new(passages: [Passage], names: Names) -> Rows {
  Rows {
    leg_labels: wording.leg_labels(passages, names),
    has_ordinary_legs: passages.all(passage => is_ordinary(names.legs.key_at(passage.leg.name))),
    minutes: "{passages.sum(passage => passage.leg.period.minutes())}",
    gap_minutes: "{passages.sum(passage => passage.gap_minutes)}",
  }
}

pub fn Rows.add(edit self, edit out: List<u8>, lot: AssessedLot, is_ordinary_product: Bool) {
  @reasons.clear()
  wording.add_reasons(edit @reasons, lot, @leg_labels, "; ")
  if not (is_ordinary_product and @has_ordinary_legs and is_ordinary(lot.name)) {
    return @add_by_library(edit out, lot)
  }

  // A semicolon or a minus sign puts every cell of its row in quotes, and a comma only its own.
  (has_semicolon, has_comma) = (@reasons.has(';'), @reasons.has(','))
  verdict = lot.assessment.verdict().name
  for index, life in lot.assessment.lives {
    if has_semicolon or life.left < 0.0 {
      out.push('"')
      @add_cells(edit out, lot, verdict, index, `","`)
      out.extend(@reasons)
      out.push('"')
    } else {
      @add_cells(edit out, lot, verdict, index, ",")
      if has_comma { out.push('"') }
      out.extend(@reasons)
      if has_comma { out.push('"') }
    }

    out.push('\n')
  }
}

// Adds all of a row's cells but its reasons, with `separator` after each.
inline fn Rows.add_cells(
  self,
  edit out: List<u8>,
  lot: AssessedLot,
  verdict: Str,
  quality: Int,
  separator: Str,
) {
  life = lot.assessment.lives[quality]
  for text in [lot.name, lot.product.name[..], verdict, lot.product.qualities[quality].name[..]] {
    out.extend(text)
    out.extend(separator)
  }

  for days in [life.total, lot.age_days, life.used, life.left] {
    figures.add(edit out, days, 3)
    out.extend(separator)
  }

  for text in [@leg_labels[lot.costliest_leg(quality)][..], @minutes[..], @gap_minutes[..]] {
    out.extend(text)
    out.extend(separator)
  }
}

fn Rows.add_by_library(self, edit out: List<u8>, lot: AssessedLot) {
  var writer = csv.Writer.for_people(',', line_ending: :lf)
  for index, life in lot.assessment.lives {
    writer.write_row([
      lot.name,
      lot.product.name,
      lot.assessment.verdict().name,
      lot.product.qualities[index].name,
      life.total.to_fixed(3),
      lot.age_days.to_fixed(3),
      life.used.to_fixed(3),
      life.left.to_fixed(3),
      @leg_labels[lot.costliest_leg(index)],
      @minutes,
      @gap_minutes,
      @reasons.utf8() else panic("reasons are made of text"),
    ])
  }

  out.extend(writer.take_text())
}
