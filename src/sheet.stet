// Lays out the report as CSV, with a row for each quality of each lot.
//
// The CSV library guards against cells that a spreadsheet would run as formulas, and looks at every
// byte to do so. A lot whose names are all ordinary is written here instead, in just the same way.
import csv
import ./assessment { Verdict }
import ./catalog { Product }
import ./figures
import ./manifest { Names }
import ./passage { Passage }
import ./shipment { AssessedLot, Outcome }
import ./wording

// The columns are listed just here, first by their headings and then by their cells.
// `has_label_column` says whether products.csv has label_days.
pub fn header(has_label_column: Bool) -> Text {
  "lot,product,verdict,quality,life_days,age_days,transit_days,days_left,costliest_leg,minutes,"
    + "gap_minutes,reasons"
    + if has_label_column { ",label_days_left\n" } else { "\n" }
}

// The reasons are the only cell of an ordinary row that may have a comma.
type Cell = text([u8]) | days(F64) | reasons([u8])

// This isn't a loop over a table of columns, which made a long report 6% slower.
inline fn Rows.each_cell(self, lot: AssessedLot, verdict: Verdict, quality: Int, add: fn(Cell)) {
  life = lot.assessment.lives[quality]
  add(:text(lot.name))
  add(:text(lot.product.name))
  add(:text(verdict.name))
  add(:text(lot.product.qualities[quality].name))
  add(:days(life.total))
  add(:days(lot.age_days))
  add(:days(life.used))
  add(:days(life.left))
  add(:text(@leg_titles[lot.costliest_leg(quality)]))
  add(:text(@minutes))
  add(:text(@gap_minutes))
  add(:reasons(@reasons))
  if @has_label_column {
    if lot.assessment.label_left is some(days) { add(:days(days)) } else { add(:text("")) }
  }
}

inline fn Cell.write(self, edit out: List<u8>) {
  match self {
    :text(text) | :reasons(text) => out.extend(text)
    :days(days) => figures.add(edit out, days, 3)
  }
}

// Letters include those from À to the end of UTF-8's two-byte characters, such as Greek.
const letters = ascii_set_where(byte => byte.is_letter() or byte.is_digit())
const harmless = ascii_set(" _./()&%#:")

// Whether the library would write the name as it is, wherever it stood in a row.
fn is_ordinary(name: [u8]) -> Bool {
  var at = 0, follows_letter = false
  while at < name.size {
    byte = name[at]
    is_letter = letters.has(byte) or 0xc3 <= byte <= 0xdf
    is_allowed = at > 0 and harmless.has(byte) or byte == '-' and follows_letter
    if not (is_letter or is_allowed) { return false }
    at += if byte >= 0xc3 { 2 } else { 1 }
    follows_letter = is_letter
  }

  // A file that begins with ID is taken for another format.
  not name.starts_with("ID") and not name.ends_with(" ")
}

pub fn has_ordinary_names(product: Product) -> Bool {
  is_ordinary(product.name) and product.qualities.all(quality => is_ordinary(quality.name))
}

// Writes the rows of one consignment's lots. `reasons` is scratch space.
pub type Rows {
  has_label_column: Bool,
  leg_titles: List<Text>,
  has_ordinary_legs: Bool,
  minutes: Text,
  gap_minutes: Text,
  reasons: List<u8> = [],
}

pub fn Rows.new(passages: [Passage], names: Names, has_label_column: Bool) -> Rows {
  Rows {
    has_label_column,
    leg_titles: wording.leg_titles(passages, names),
    has_ordinary_legs: passages.all(passage => is_ordinary(names.legs.key_at(passage.leg.name))),
    minutes: "{passages.sum(passage => passage.leg.period.minutes())}",
    gap_minutes: "{passages.sum(passage => passage.gap_minutes)}",
  }
}

spec fn verdict_cell(verdict: Verdict) -> [u8] {
  match verdict {
    :release => "release"
    :retest => "retest"
    :hold => "hold"
  }
}

spec fn first_cells(outcome: Outcome, separator: [u8]) -> [u8] {
  outcome.lot + separator + outcome.product + separator + verdict_cell(outcome.verdict) + separator
}

// The library may add quotes and apostrophes to a row.
spec fn is_library_row(text: [u8], cells: [Text], outcome: Outcome) -> Bool {
  cells.size > 3
    and cells[0].bytes == outcome.lot
    and cells[1].bytes == outcome.product
    and cells[2].bytes == verdict_cell(outcome.verdict)
    and csv.appends_ignoring_quotes(text, [], csv.join_cells(cells, cells.size, ',') + "\n")
}

// Whether `text` begins with the lot's name, its product and its verdict.
spec fn is_row(text: [u8], outcome: Outcome) -> Bool {
  text.starts_with(first_cells(outcome, ","))
    or text.starts_with("\"".bytes + first_cells(outcome, `","`))
    or any cells: List<Text> { is_library_row(text, cells, outcome) }
}

// Whether `text` is `count` such rows.
pub spec fn are_rows(text: [u8], outcome: Outcome, count: Int) -> Bool {
  decreases max(count, 0)

  if count <= 0 { return text.is_empty() }
  any at in 0..=text.size {
    are_rows(text[..at], outcome, count - 1) and is_row(text[at..], outcome)
  }
}

pub fn Rows.add(edit self, edit out: List<u8>, lot: AssessedLot, is_ordinary_product: Bool) {
  claim (old out).is_prefix_of(out)
    and are_rows(out[old out.size..], lot.outcome(), lot.assessment.lives.size)

  @reasons.clear()
  wording.add_reasons(edit @reasons, lot, @leg_titles, "; ")
  is_direct = is_ordinary_product and @has_ordinary_legs and is_ordinary(lot.name)

  // A semicolon or a minus sign puts every cell of its row in quotes, and a comma only its own.
  (has_semicolon, has_comma) = (@reasons.has(';'), @reasons.has(','))
  is_past_label = lot.assessment.label_left is some(days) and days < 0.0
  verdict = lot.assessment.verdict()
  for index, life in lot.assessment.lives {
    invariant (old out).is_prefix_of(out) and are_rows(out[old out.size..], lot.outcome(), index)

    if not is_direct {
      @add_by_library(edit out, lot, verdict, index)
    } else if has_semicolon or is_past_label or life.left < 0.0 {
      @add_directly(edit out, lot, verdict, index, :every_cell)
    } else {
      @add_directly(edit out, lot, verdict, index, if has_comma { :reasons } else { :no_cell })
    }
  }
}

// Which of a row's cells are in quotes.
type Quoted = no_cell | reasons | every_cell

inline fn Rows.add_directly(
  self,
  edit out: List<u8>,
  lot: AssessedLot,
  verdict: Verdict,
  quality: Int,
  quoted: Quoted,
) {
  proved require verdict == lot.outcome().verdict
  claim (old out).is_prefix_of(out) and is_row(out[old out.size..], lot.outcome())

  (edge, separator): (Str, Str) = if quoted is :every_cell { ("\"", `","`) } else { ("", ",") }
  out.extend(edge)
  @each_cell(lot, verdict, quality, cell => {
    has_own_quotes = quoted is :reasons and cell is :reasons(_)
    if has_own_quotes { out.push('"') }
    cell.write(edit out)
    if has_own_quotes { out.push('"') }
    out.extend(separator)
  })

  out.truncate(out.size - separator.size)
  out.extend(edge)
  out.push('\n')
}

fn Rows.add_by_library(self, edit out: List<u8>, lot: AssessedLot, verdict: Verdict, quality: Int) {
  proved require verdict == lot.outcome().verdict
  claim (old out).is_prefix_of(out) and is_row(out[old out.size..], lot.outcome())

  var cells = List<Text>()
  @each_cell(lot, verdict, quality, cell => {
    var text = List<u8>()
    cell.write(edit text)
    cells.push(text.into_text() else panic("a cell is made of text"))
  })

  var writer = csv.Writer.for_people(',', line_ending: :lf)
  writer.write_row(cells)
  out.extend(writer.take_text())
}
