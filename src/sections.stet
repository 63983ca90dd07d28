// Lays out the report's section for each lot. Its table has a row for each leg and a column of days
// for each quality. The columns before those are the same for all of a consignment's lots that are
// shown the same spikes, so they're laid out just once.
import unicode
import ./figures
import ./manifest { Names }
import ./passage { Passage }
import ./shipment { AssessedLot, Outcome }
import ./units { Temperature, celsius }
import ./wording

const total_titles: [Str; 4] = [
  "days used in transit",
  "days used before",
  "shelf life",
  "days left",
]

const gutter = 2

// The start of each of the table's rows, from its headings to its last total.
type Margin { text: List<u8>, bounds: List<Size> }

fn Margin.row(self, index: Int) -> [u8] { @text[@bounds[index]..@bounds[index + 1]] }

fn display_width(text: Str) -> Int {
  if text.is_ascii() { text.size } else { unicode.display_width(text) }
}

fn Margin.of(passages: [Passage], names: Names, melts_at: Temperature) -> Margin {
  var cells = Cells {}
  for heading in ["leg", "minutes", "in gaps", "logged °C"] {
    cells.add((edit out) => out.add(heading))
  }

  for index, passage in passages {
    cells.add((edit out) => out.add("{index + 1} {names.legs.key_at(passage.leg.name)}"))
    cells.add((edit out) => out.add_int(passage.leg.period.minutes()))
    cells.add((edit out) => {
      out.add_int(passage.gap_minutes)
      if passage.gap_temperature() is some(worst) { add_celsius(edit out, " at ", worst) }
    })

    cells.add((edit out) => {
      shown = passage.shown(melts_at) else return out.add("none")
      add_celsius(edit out, "", shown.coldest)
      add_celsius(edit out, " to ", shown.hottest)
    })
  }

  for title in total_titles {
    for text in [title, "", "", ""] { cells.add((edit out) => out.add(text)) }
  }

  cells.aligned()
}

// Adds the fewest decimals that are exact.
fn add_celsius(edit out: Text, before: Str, temperature: Temperature) {
  out.add(before)
  if temperature % 100 != 0 { return out.add_f64(celsius(temperature)) }
  if temperature < 0 { out.push('-') }
  tenths = Int(temperature).abs() / 100
  out.add_int(tenths / 10)
  if tenths % 10 != 0 { out.add(".{tenths % 10}") }
}

const margin_columns = 4

// The margin's cells, row by row, one after another in `text`.
type Cells { text: Text = "", cells: List<Cell> = [] }
data Cell { start: Size, end: Size, width: Int }

inline fn Cells.add(edit self, write: fn(edit Text)) {
  start = @text.size
  write(edit @text)
  @cells.push(Cell { start, end: @text.size, width: display_width(@text[start..]) })
}

// The first column is aligned left, and the others right.
fn Cells.aligned(self) -> Margin {
  var widths = [0; margin_columns]
  for index, cell in @cells {
    widths[index % margin_columns] = max(widths[index % margin_columns], cell.width)
  }

  var text = List<u8>(), bounds: List<Size> = [0]
  for row in @cells.chunks(margin_columns) {
    var padding = gutter
    for column, cell in row {
      slack = widths[column] - cell.width
      text.grow_by(padding + if column == 0 { 0 } else { slack }, ' ')
      text.extend(@text.bytes[cell.start..cell.end])
      padding = gutter + if column == 0 { slack } else { 0 }
    }

    bounds.push(text.size)
  }

  Margin { text, bounds }
}

// Writes the sections of one consignment's lots. `widths` is scratch space.
pub type Sections {
  passages: [Passage],
  names: read Names,
  leg_titles: List<Text>,
  hidden_peaks: List<Temperature>,
  margins: Map<Int, Margin> = Map(),  // by `count_peaks_shown`
  widths: List<Int> = [],
}

pub fn Sections.new(passages: [Passage], names: Names) -> Sections {
  Sections {
    passages,
    names,
    leg_titles: wording.leg_titles(passages, names),
    hidden_peaks: passages.filter_map(passage => passage.hidden_peak()),
  }
}

// Whether `text` begins with the lot's name, its product and its verdict.
pub spec fn is_section(text: [u8], outcome: Outcome) -> Bool {
  verdict = match outcome.verdict {
    :release => "RELEASE"
    :retest => "RETEST"
    :hold => "HOLD"
  }

  text.starts_with(outcome.lot + " (" + outcome.product + "): " + verdict)
}

pub fn Sections.add(edit self, edit out: List<u8>, lot: AssessedLot) {
  claim (old out).is_prefix_of(out) and is_section(out[old out.size..], lot.outcome())

  out.extend(lot.name)
  out.extend(" (")
  out.extend(lot.product.name)
  out.extend(match lot.assessment.verdict() {
    :release => "): RELEASE"
    :retest => "): RETEST\n  ! "
    :hold => "): HOLD\n  ! "
  })

  @add_details(edit out, lot)
}

fn Sections.add_details(edit self, edit out: List<u8>, lot: AssessedLot) {
  claim (old out).is_prefix_of(out)

  wording.add_reasons(edit out, lot, @leg_titles, "\n  ! ")
  limiting = lot.assessment.limiting_quality()
  life = lot.assessment.lives[limiting]
  out.extend("\n  Days left: ")
  wording.add_whole_days(edit out, life.left)
  out.extend(", limited by ")
  out.extend(lot.product.qualities[limiting].name)
  out.extend(", which lost most on ")
  out.extend(@leg_titles[lot.costliest_leg(limiting)])
  if lot.assessment.label_left is some(days) {
    out.extend("\n  Label days left: ")
    wording.add_whole_days(edit out, days)
  }

  out.extend("\n\n")
  melts_at = lot.product.melts_at
  peaks_shown = @count_peaks_shown(melts_at)
  edit margin = @margins.get_or_insert_by(peaks_shown, () => Margin.of(@passages, @names, melts_at))
  margin.add_headings(edit out, lot, edit @widths)
  margin.add_rows(edit out, lot, @widths)
  out.push('\n')
}

// Two lots' margins can only differ in which of the hidden peaks they show. A lot is shown those at
// or above its melting limit. Those are always the hottest, so their count says which they are.
fn Sections.count_peaks_shown(self, melts_at: Temperature) -> Int {
  @hidden_peaks.count(peak => peak >= melts_at)
}

// Also works out `widths`, each of which includes its gutter.
fn Margin.add_headings(self, edit out: List<u8>, lot: AssessedLot, edit widths: List<Int>) {
  claim (old out).is_prefix_of(out)

  out.extend(@row(0))
  widths.clear()
  for index, life in lot.assessment.lives {
    name = lot.product.qualities[index].name
    name_width = display_width(name)

    // No leg's days are more than their total, and the days left are less than the shelf life.
    var width = max(name_width, figures.size(max(life.used, max(lot.age_days, life.total)), 1))
    if life.left < 0.0 { width = max(width, figures.size(life.left, 1)) }
    widths.push(gutter + width)
    out.grow_by(gutter + width - name_width, ' ')
    out.extend(name)
  }

  out.push('\n')
}

fn Margin.add_rows(self, edit out: List<u8>, lot: AssessedLot, widths: [Int]) {
  claim (old out).is_prefix_of(out)

  start = out.size
  out.grow_by(@text.size - @bounds[1] + (@bounds.size - 2) * (widths.sum() + 1), ' ')
  @fill_rows(edit out[start..], lot, widths)
}

// A number's padding can reach into the cell before it, so the rows are written from right to left.
// `out` is just the rows, so that nothing can be written over an earlier line.
fn Margin.fill_rows(self, edit out: [u8], lot: AssessedLot, widths: [Int]) {
  ends = @bounds[2..]
  legs = ends.size - total_titles.size
  line_size = widths.sum() + 1
  start = -@bounds[1]  // `bounds` counts the margin of the headings, which isn't in `out`

  // The column that's being written ends this far after each row's margin.
  var offset = line_size - 1
  for column, width in reverse widths {
    life = lot.assessment.lives[column]
    var at = start + offset
    for row in 0..legs {
      figures.write_before(edit out, at + ends[row], lot.leg_days(row, column), 1)
      at += line_size
    }

    for row, days in [life.used, lot.age_days, life.total, life.left] {
      figures.write_before(edit out, at + ends[legs + row], days, 1)
      at += line_size
    }

    offset -= width
  }

  for row, end in ends {
    at = start + row * line_size
    out[at + @bounds[row + 1]..at + end].copy_from(@row(row + 1))
    out[at + end + line_size - 1] = '\n'
  }
}
