// Lays out the report's section for each lot. Its table has a row for each leg and a column of days
// for each quality. The columns before those are the same for a whole consignment, so they're laid
// out just once.
import unicode
import ./figures { Figure }
import ./manifest { Names }
import ./passage { Passage }
import ./shipment { AssessedLot }
import ./units { Temperature, celsius }
import ./wording

const total_titles: [Str; 4] = [
  "days used in transit",
  "days used before",
  "shelf life",
  "days left",
]

const gutter = 2

// The start of each of the table's rows, from its headings to its last total.
type Margin { text: List<u8>, bounds: List<Size> }

fn Margin.row(self, index: Int) -> [u8] { @text[@bounds[index]..@bounds[index + 1]] }

fn display_width(text: Str) -> Int {
  if text.is_ascii() { text.size } else { unicode.display_width(text) }
}

fn Margin.of(passages: [Passage], names: Names) -> Margin {
  var cells = Cells {}
  for heading in ["leg", "minutes", "in gaps", "logged °C"] {
    cells.add((edit out) => out.add(heading))
  }

  for index, passage in passages {
    cells.add((edit out) => out.add("{index + 1} {names.legs.key_at(passage.leg.name)}"))
    cells.add((edit out) => out.add_int(passage.leg.period.minutes()))
    cells.add((edit out) => {
      out.add_int(passage.gap_minutes)
      if passage.gap_temperature() is some(worst) { add_celsius(edit out, " at ", worst) }
    })

    cells.add((edit out) => {
      logged = passage.logged else return out.add("none")
      add_celsius(edit out, "", logged.coldest)
      add_celsius(edit out, " to ", logged.hottest)
    })
  }

  for title in total_titles {
    for text in [title, "", "", ""] { cells.add((edit out) => out.add(text)) }
  }

  cells.aligned()
}

// Adds the fewest decimals that are exact.
fn add_celsius(edit out: Text, before: Str, temperature: Temperature) {
  out.add(before)
  if temperature % 100 != 0 { return out.add_f64(celsius(temperature)) }
  if temperature < 0 { out.push('-') }
  tenths = Int(temperature).abs() / 100
  out.add_int(tenths / 10)
  if tenths % 10 != 0 { out.add(".{tenths % 10}") }
}

const margin_columns = 4

// The margin's cells, row by row, one after another in `text`.
type Cells { text: Text = "", cells: List<Cell> = [] }
data Cell { start: Size, end: Size, width: Int }

inline fn Cells.add(edit self, write: fn(edit Text)) {
  start = @text.size
  write(edit @text)
  @cells.push(Cell { start, end: @text.size, width: display_width(@text[start..]) })
}

// The first column is aligned left, and the others right.
fn Cells.aligned(self) -> Margin {
  var widths = [0; margin_columns]
  for index, cell in @cells {
    widths[index % margin_columns] = max(widths[index % margin_columns], cell.width)
  }

  var text = List<u8>(), bounds: List<Size> = [0]
  for row in @cells.chunks(margin_columns) {
    var padding = gutter
    for column, cell in row {
      slack = widths[column] - cell.width
      text.grow_by(padding + if column == 0 { 0 } else { slack }, ' ')
      text.extend(@text.bytes[cell.start..cell.end])
      padding = gutter + if column == 0 { slack } else { 0 }
    }

    bounds.push(text.size)
  }

  Margin { text, bounds }
}

// Writes the sections of one consignment's lots. `cells` and `widths` are scratch space.
pub type Sections {
  leg_labels: List<Text>,
  margin: Margin,
  cells: List<Days> = [],
  widths: List<Int> = [],
}

data Days { number: F64, figure: Figure? }

pub fn Sections.new(passages: [Passage], names: Names) -> Sections {
  Sections { leg_labels: wording.leg_labels(passages, names), margin: Margin.of(passages, names) }
}

pub fn Sections.add(edit self, edit out: List<u8>, lot: AssessedLot) {
  out.extend(lot.name)
  out.extend(" (")
  out.extend(lot.product.name)
  out.extend(match lot.assessment.verdict() {
    :release => "): RELEASE"
    :retest => "): RETEST\n  ! "
    :hold => "): HOLD\n  ! "
  })

  wording.add_reasons(edit out, lot, @leg_labels, "\n  ! ")
  limiting = lot.assessment.limiting_quality()
  life = lot.assessment.lives[limiting]
  out.extend("\n  Days left: ")
  wording.add_whole_days(edit out, life.left)
  out.extend(", limited by ")
  out.extend(lot.product.qualities[limiting].name)
  out.extend(", which lost most on ")
  out.extend(@leg_labels[life.costliest_leg])
  out.extend("\n\n")
  @measure_columns(lot)
  @add_table(edit out, lot)
  out.push('\n')
}

// Fills `cells` a column at a time, and `widths`, each of which includes its gutter.
fn Sections.measure_columns(edit self, lot: AssessedLot) {
  @cells.clear()
  @widths.clear()
  for index, life in lot.assessment.lives {
    var width = display_width(lot.product.qualities[index].name)
    for days in lot.days_used.chunk(index, @leg_labels.size) { width = max(width, @add_cell(days)) }
    for days in [life.used, lot.age_days, life.total, life.left] {
      width = max(width, @add_cell(days))
    }

    @widths.push(gutter + width)
  }
}

// Returns the cell's width.
inline fn Sections.add_cell(edit self, number: F64) -> Int {
  figure = Figure.of(number, 1)
  @cells.push(Days { number, figure })
  figure?.size else number.to_fixed(1).size
}

fn Sections.add_table(self, edit out: List<u8>, lot: AssessedLot) {
  out.extend(@margin.row(0))
  for index, quality in lot.product.qualities {
    out.grow_by(@widths[index] - display_width(quality.name), ' ')
    out.extend(quality.name)
  }

  out.push('\n')
  rows = @leg_labels.size + total_titles.size
  width = @widths.sum()
  var at = out.size
  out.grow_by(@margin.text.size - @margin.bounds[1] + rows * (width + 1), ' ')

  // A figure's padding can reach into the cell before it, so a row is written from right to left.
  for row in 0..rows {
    margin = @margin.row(row + 1)
    var end = at + margin.size + width
    out[end] = '\n'
    for column in reverse 0..@widths.size {
      cell = @cells[column * rows + row]
      if cell.figure is some(figure) {
        out.store_le64(end - 8, figure.bytes)
      } else {
        text = cell.number.to_fixed(1)
        out[end - text.size..end].copy_from(text)
      }

      end -= @widths[column]
    }

    out[at..end].copy_from(margin)
    at += margin.size + width + 1
  }
}
