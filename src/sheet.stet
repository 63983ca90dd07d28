// Lays out the report as CSV, with a row for each quality of each lot.
//
// The CSV library guards against cells that a spreadsheet would run as formulas, and looks at every
// byte to do so. A lot whose names are all ordinary is written here instead, in just the same way.
import csv
import ./assessment { Verdict }
import ./catalog { Product }
import ./figures
import ./manifest { Names }
import ./passage { Passage }
import ./shipment { AssessedLot, Outcome }
import ./wording

const usual_columns = "lot,product,verdict,quality,life_days,age_days,transit_days,days_left,"
  + "costliest_leg,minutes,gap_minutes,reasons"

pub fn header(has_label_column: Bool) -> Text {
  if has_label_column { "{usual_columns},label_days_left\n" } else { "{usual_columns}\n" }
}

// Letters include those from À to the end of UTF-8's two-byte characters, such as Greek.
const letters = ascii_set_where(byte => byte.is_letter() or byte.is_digit())
const harmless = ascii_set(" _./()&%#:")

// Whether the library would write the name as it is, wherever it stood in a row.
fn is_ordinary(name: [u8]) -> Bool {
  var at = 0, follows_letter = false
  while at < name.size {
    byte = name[at]
    is_letter = letters.has(byte) or 0xc3 <= byte <= 0xdf
    is_allowed = at > 0 and harmless.has(byte) or byte == '-' and follows_letter
    if not (is_letter or is_allowed) { return false }
    at += if byte >= 0xc3 { 2 } else { 1 }
    follows_letter = is_letter
  }

  // A file that begins with ID is taken for another format.
  not name.starts_with("ID") and not name.ends_with(" ")
}

pub fn has_ordinary_names(product: Product) -> Bool {
  is_ordinary(product.name) and product.qualities.all(quality => is_ordinary(quality.name))
}

// Writes the rows of one consignment's lots. `reasons` is scratch space.
pub type Rows {
  has_label_column: Bool,
  leg_labels: List<Text>,
  has_ordinary_legs: Bool,
  minutes: Text,
  gap_minutes: Text,
  reasons: List<u8> = [],
}

pub fn Rows.new(passages: [Passage], names: Names, has_label_column: Bool) -> Rows {
  Rows {
    has_label_column,
    leg_labels: wording.leg_labels(passages, names),
    has_ordinary_legs: passages.all(passage => is_ordinary(names.legs.key_at(passage.leg.name))),
    minutes: "{passages.sum(passage => passage.leg.period.minutes())}",
    gap_minutes: "{passages.sum(passage => passage.gap_minutes)}",
  }
}

spec fn verdict_cell(verdict: Verdict) -> [u8] {
  match verdict {
    :release => "release"
    :retest => "retest"
    :hold => "hold"
  }
}

spec fn first_cells(outcome: Outcome, separator: [u8]) -> [u8] {
  outcome.lot + separator + outcome.product + separator + verdict_cell(outcome.verdict) + separator
}

// The library may add quotes and apostrophes to a row.
spec fn is_library_row(text: [u8], cells: [Text], outcome: Outcome) -> Bool {
  cells.size > 3
    and cells[0].bytes == outcome.lot
    and cells[1].bytes == outcome.product
    and cells[2].bytes == verdict_cell(outcome.verdict)
    and csv.appends_ignoring_quotes(text, [], csv.join_cells(cells, cells.size, ',') + "\n")
}

// Whether `text` begins with the lot's name, its product and its verdict.
spec fn is_row(text: [u8], outcome: Outcome) -> Bool {
  text.starts_with(first_cells(outcome, ","))
    or text.starts_with("\"".bytes + first_cells(outcome, `","`))
    or any cells: List<Text> { is_library_row(text, cells, outcome) }
}

// Whether `text` is `count` such rows.
pub spec fn are_rows(text: [u8], outcome: Outcome, count: Int) -> Bool {
  decreases max(count, 0)

  if count <= 0 { return text.is_empty() }
  any at in 0..=text.size {
    are_rows(text[..at], outcome, count - 1) and is_row(text[at..], outcome)
  }
}

pub fn Rows.add(edit self, edit out: List<u8>, lot: AssessedLot, is_ordinary_product: Bool) {
  claim (old out).is_prefix_of(out)
    and are_rows(out[old out.size..], lot.outcome(), lot.assessment.lives.size)

  @reasons.clear()
  wording.add_reasons(edit @reasons, lot, @leg_labels, "; ")
  is_direct = is_ordinary_product and @has_ordinary_legs and is_ordinary(lot.name)

  // A semicolon or a minus sign puts every cell of its row in quotes, and a comma only its own.
  (has_semicolon, has_comma) = (@reasons.has(';'), @reasons.has(','))
  is_past_label = lot.assessment.label_left is some(days) and days < 0.0
  verdict = lot.assessment.verdict()
  for index, life in lot.assessment.lives {
    invariant (old out).is_prefix_of(out) and are_rows(out[old out.size..], lot.outcome(), index)

    if not is_direct {
      @add_by_library(edit out, lot, index)
    } else if has_semicolon or is_past_label or life.left < 0.0 {
      @add_quoted(edit out, lot, verdict, index)
    } else {
      @add_plain(edit out, lot, verdict, index, has_comma)
    }
  }
}

inline fn Rows.add_quoted(
  self,
  edit out: List<u8>,
  lot: AssessedLot,
  verdict: Verdict,
  quality: Int,
) {
  proved require verdict == lot.outcome().verdict
  claim (old out).is_prefix_of(out) and is_row(out[old out.size..], lot.outcome())

  out.push('"')
  @add_cells(edit out, lot, verdict, quality, `","`)
  out.extend(@reasons)
  @add_label_cell(edit out, lot, `","`)
  out.extend("\"\n")
}

inline fn Rows.add_plain(
  self,
  edit out: List<u8>,
  lot: AssessedLot,
  verdict: Verdict,
  quality: Int,
  has_comma: Bool,
) {
  proved require verdict == lot.outcome().verdict
  claim (old out).is_prefix_of(out) and is_row(out[old out.size..], lot.outcome())

  @add_cells(edit out, lot, verdict, quality, ",")
  if has_comma { out.push('"') }
  out.extend(@reasons)
  if has_comma { out.push('"') }
  @add_label_cell(edit out, lot, ",")
  out.push('\n')
}

inline fn Rows.add_label_cell(self, edit out: List<u8>, lot: AssessedLot, separator: Str) {
  claim (old out).is_prefix_of(out)

  if @has_label_column { out.extend(separator) }
  if lot.assessment.label_left is some(days) { figures.add(edit out, days, 3) }
}

// Adds a row's cells up to its reasons, with `separator` after each.
inline fn Rows.add_cells(
  self,
  edit out: List<u8>,
  lot: AssessedLot,
  verdict: Verdict,
  quality: Int,
  separator: Str,
) {
  proved require verdict == lot.outcome().verdict
  claim (old out + first_cells(lot.outcome(), separator)).is_prefix_of(out)

  life = lot.assessment.lives[quality]
  for text in [lot.name, lot.product.name[..], verdict.name] {
    out.extend(text)
    out.extend(separator)
  }

  prove out == old out + first_cells(lot.outcome(), separator)
  out.extend(lot.product.qualities[quality].name)
  out.extend(separator)
  for days in [life.total, lot.age_days, life.used, life.left] {
    figures.add(edit out, days, 3)
    out.extend(separator)
  }

  for text in [@leg_labels[lot.costliest_leg(quality)][..], @minutes[..], @gap_minutes[..]] {
    out.extend(text)
    out.extend(separator)
  }
}

fn Rows.add_by_library(self, edit out: List<u8>, lot: AssessedLot, quality: Int) {
  claim (old out).is_prefix_of(out) and is_row(out[old out.size..], lot.outcome())

  life = lot.assessment.lives[quality]
  var cells: List<Text> = [
    lot.name,
    lot.product.name,
    lot.assessment.verdict().name,
    lot.product.qualities[quality].name,
    life.total.to_fixed(3),
    lot.age_days.to_fixed(3),
    life.used.to_fixed(3),
    life.left.to_fixed(3),
    @leg_labels[lot.costliest_leg(quality)],
    @minutes,
    @gap_minutes,
    @reasons.utf8() else panic("reasons are made of text"),
  ]

  if @has_label_column {
    cells.push(if lot.assessment.label_left is some(days) { days.to_fixed(3) } else { "" })
  }

  var writer = csv.Writer.for_people(',', line_ending: :lf)
  writer.write_row(cells)
  out.extend(writer.take_text())
}
