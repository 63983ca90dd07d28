// The fast path for a large manifest, which is read in pieces on all cores.
//
// A row's start, which names the lot, is usually that of the row before, and its end, which gives
// the leg, is usually that of a row of the lot before. So those are compared and not parsed again.
// Anything unusual, and any mistake, fails with `Unusual`. The file is then left to `parse`, which
// says what's wrong and where.
part of manifest

pub data Unusual {}

// Reads a file of `size` bytes. `read_part` returns those from one position up to another.
pub fn parse_in_pieces<E: Copy>(
  size: Size,
  piece_size: Size,
  products: Products,
  read_part: concurrent fn(Int, Int) -> List<u8> fails E,
) -> Manifest {
  require piece_size > 0
  claim if succeeds { result.is_complete() }

  header = Header.of(read_part(0, min(size, overhang)))
  count = (size - header.size).ceil_div(piece_size)
  joiner = cores.fold(
    List.filled_by(count, index => header.size + index * piece_size),
    :in_order,
    Joiner(count),
    start => {
      own_end = min(start + piece_size, size)
      end = min(own_end + overhang, size)
      Piece.of(read_part(start - 1, end), own_end - start, end == size, header, products)
    },
    (edit so_far, take piece) => so_far.add(piece),
  )

  joiner.finish()
}

// The first `lot_columns` include all of a lot's own. If none of them is a leg's, `is_split`.
type Header { size: Size, names: List<Text>, lot_columns: Size, is_split: Bool }

// `start` is the first bytes of the file.
fn Header.of(start: [u8]) -> Header {
  size = (start.find('\n') else fail Unusual {}) + 1
  line = start[..size].utf8() else fail Unusual {}
  names = input.column_names(line, columns) else fail Unusual {}
  positions =
    columns.map(column => names.find_where(name => name == column) else panic("it's there"))
  lot_columns = max(positions[0], max(positions[1], positions[2])) + 1
  Header { size, names, lot_columns, is_split: positions[3..].all(at => at >= lot_columns) }
}

// A piece has the lines that begin in its part of the file. To find them, it's given the byte
// before that part, and up to this many after it.
const overhang = 4096

// Returns the whole lines that begin in `bytes[1..=size]`.
fn own_lines(bytes: [u8], size: Size, is_file_end: Bool) -> Str {
  start = min(bytes.find_or_end('\n') + 1, bytes.size)
  if start > size { return "" }
  end = if bytes[size..].find('\n') is some(at) {
    size + at + 1
  } else {
    if not is_file_end { fail Unusual {} }
    bytes.size
  }

  bytes[start..end].utf8() else fail Unusual {}
}

// Some of a list of legs.
data Span { start: Size, end: Size }

// Rows of one lot that stand together. Its name ends at `name_end` in the piece's `lot_names`.
data Run { name_end: Size, name_hash: u64, lot: Lot, legs: Span }

type Piece {
  names: Names = Names {},
  legs: List<Leg> = [],
  lot_names: Text = "",
  runs: List<Run> = [],
}

// A leg, and the end of the row that gave it, with its line ending.
data KnownLeg { text: Str, leg: Leg }

// `bytes` is the byte before the piece's part of the file, the part's `size`, and then the
// overhang.
fn Piece.of(
  bytes: [u8],
  size: Size,
  is_file_end: Bool,
  header: Header,
  products: Products,
) -> Piece {
  require size < bytes.size

  var rest = own_lines(bytes, size, is_file_end)
  var piece = Piece {}
  var cells = List<Str>()
  var known = List<KnownLeg>()
  var span = Span { start: 0, end: 0 }
  while not rest.is_empty() {
    cells.clear()
    head_end = split_cells(rest, header.lot_columns, edit cells)
    if input.is_blank(cells) {
      rest = rest[blank_row_size(rest, header.names.size)..]
      continue
    }

    if cells.size < header.lot_columns or (header.is_split and rest.get(head_end) != ',') {
      fail Unusual {}
    }

    head = rest[..if header.is_split { head_end + 1 } else { 0 }]
    row = Row { file: manifest_file, line: 0, names: header.names[..header.lot_columns], cells }
    name = row.name_with_ordinary_spaces("lot") catch _ { fail Unusual {} }
    lot = parse_lot(row, products) catch _ { fail Unusual {} }
    piece.lot_names.add(name)
    name_hash = fnv.hash_64(name)

    var count: Size = 0, is_same_journey = true
    loop {
      tail = rest[head.size..]
      if not (header.is_split and count < known.size and tail.starts_with(known[count].text)) {
        cells.clear()
        row_size = split_row(rest, header.names.size, edit cells)
        whole = Row { file: manifest_file, line: 0, names: header.names, cells }
        leg = parse_leg(whole, edit piece.names) catch _ { fail Unusual {} }
        found = KnownLeg { text: rest[head.size..row_size], leg }
        if count < known.size { known[count] = found } else { known.push(found) }
        is_same_journey = false
      }

      rest = tail[known[count].text.size..]
      count += 1
      if not (header.is_split and rest.starts_with(head)) { break }
    }

    if not is_same_journey or count != span.end - span.start {
      span = Span { start: piece.legs.size, end: piece.legs.size + count }
      for each in known[..count] { piece.legs.push(each.leg) }
    }

    piece.runs.push(Run { name_end: piece.lot_names.size, name_hash, lot, legs: span })
  }

  piece
}

const cell_ends = ascii_set(",\"\r\n")

// Adds up to `count` cells from the row that `text` begins with, and returns where the last ends. A
// cell may be in quotes, but not have one inside it, or a line break.
inline fn split_cells(text: Str, count: Size, edit cells: List<Str>) -> Size {
  from text

  var at: Size = 0
  loop {
    if text.get(at) == '"' {
      (cell, after) = text[at + 1..].cut('"')
      if after is none or cell.has('\n') { fail Unusual {} }
      cells.push(cell)
      at += cell.size + 2
    } else {
      size = text.bytes[at..].find_in_or_end(cell_ends)
      cells.push(text[at..at + size])
      at += size
    }

    if cells.size >= count or text.get(at) != ',' { return at }
    at += 1
  }
}

// Adds the cells of a row that has exactly `count`, and returns its size with its line ending.
fn split_row(text: Str, count: Size, edit cells: List<Str>) -> Size {
  from text

  end = split_cells(text, count, edit cells)
  if cells.size != count { fail Unusual {} }
  if end == text.size { end } else { end + line_ending_size(text[end..]) }
}

fn line_ending_size(text: Str) -> Size {
  if text.starts_with("\n") { return 1 }
  if text.starts_with("\r\n") { 2 } else { fail Unusual {} }
}

// A blank row is an empty line, or has `count` cells that are all blank.
fn blank_row_size(text: Str, count: Size) -> Size {
  if text.starts_with("\n") or text.starts_with("\r") { return line_ending_size(text) }
  var cells = List<Str>()
  size = split_row(text, count, edit cells)
  if input.is_blank(cells) { size } else { fail Unusual {} }
}

// Joins the pieces, in order. `found` has the lots so far, but no consignments until the end.
type Joiner {
  piece_count: Size,
  found: Manifest = Manifest { names: Names {} },
  name_hashes: Set<u64> = Set(),  // in the order of the lots
  legs: List<Leg> = [],
  first_legs: List<(Span, Size)> = [],  // from each lot's first run, and how many lots in a row
  more_legs: List<(Size, Span)> = [],   // from later runs, with the index of their lot
}
  claim @found.consignments.is_empty()
    and @first_legs.sum(((_, count)) => count) == @found.lots.size

fn Joiner.new(piece_count: Size) -> Joiner { Joiner { piece_count } }

fn Joiner.add(edit self, piece: Piece) {
  if @first_legs.is_empty() { @reserve_for(piece) }
  leg_names = piece.names.legs.map(name => number_in(edit @found.names.legs, name))
  loggers = piece.names.loggers.map(name => number_in(edit @found.names.loggers, name))
  offset = @legs.size
  for leg in piece.legs {
    logger = leg.logger.map(each => Logger { ..each, name: loggers[each.name] })
    @legs.push(Leg { ..leg, name: leg_names[leg.name], logger })
  }

  var name_start: Size = 0
  for run in piece.runs {
    name = piece.lot_names[name_start..run.name_end]
    name_start = run.name_end
    span = Span { start: offset + run.legs.start, end: offset + run.legs.end }
    if @name_hashes.add(run.name_hash) {
      @found.add_lot(name, run.lot)
      if edit @first_legs.last() is some(last) and last.0 == span {
        last.1 += 1
      } else {
        @first_legs.push((span, 1))
      }
    } else {
      index = @name_hashes.position(run.name_hash) else panic("it wasn't new")
      if @found.lot_name(index) != name or @found.lots[index] != run.lot { fail Unusual {} }
      @more_legs.push((index, span))
    }
  }
}

// Only one core joins at a time, so the lists are spared from growing, by a guess that the other
// pieces are like the first.
fn Joiner.reserve_for(edit self, first: Piece) {
  lots = Set.of(first.runs.map(run => run.name_hash)).size * @piece_count
  @found.lots.reserve(lots)
  @found.lot_name_ends.reserve(lots)
  @found.lot_names.reserve(first.lot_names.size * @piece_count)
  @name_hashes.reserve(lots)
  @legs.reserve(first.legs.size * @piece_count)
}

fn Joiner.finish(take self) -> Manifest {
  claim if succeeds { result.is_complete() }

  if @first_legs.is_empty() { fail Unusual {} }
  @more_legs.sort_by_int(((lot, _)) => lot)
  var legs = List<Leg>(), lot: Size = 0, next: Size = 0
  spec lot_count = @found.lots.size
  for index, (span, count) in @first_legs {
    invariant count_lots(@found.consignments) == lot and @found.lots.size == lot_count
    invariant lot == @first_legs[..index].sum(each => each.1)

    var follows_same_legs = false
    for done in 0..count {
      invariant count_lots(@found.consignments) == lot and @found.lots.size == lot_count
      invariant lot == @first_legs[..index].sum(each => each.1) + done

      has_more = @more_legs.get(next)?.0 == lot
      if has_more or not follows_same_legs or not @found.extend_consignment() {
        legs.clear()
        legs.extend(@legs[span.start..span.end])
        while @more_legs.get(next) is some((its_lot, more)) and its_lot == lot {
          legs.extend(@legs[more.start..more.end])
          next += 1
        }

        legs.sort_by(leg => leg.period.start)
        @found.add_journey(legs) catch _ { fail Unusual {} }
      }

      follows_same_legs = not has_more
      lot += 1
    }
  }

  take @found
}
