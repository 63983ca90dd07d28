// The lots that were shipped, and the legs of each one's journey.
part quick_manifest

import cores
import fnv
import ./catalog { Products }
import ./input { BadInput, Row, each_row }
import ./units { Minute, Temperature, minute_text }

pub const manifest_file = "manifest.csv"

// The minutes from `start` up to `end`, which isn't one of them.
pub data Period { start: Minute, end: Minute } where start < end

pub fn Period.minutes(self) -> Int { Int(@end) - Int(@start) }

// The most minutes that one reading stands for. A week is longer than any logger's setting.
pub type Interval = u32 where 1 <= it <= 10_080

// The names that legs share. A leg has their positions here, which keeps it small and plain.
pub data Names { legs: Set<Text> = Set(), loggers: Set<Text> = Set() }

pub data Logger { name: u32, interval: Interval }

pub data Leg { name: u32, period: Period, logger: Logger?, worst: Temperature }

// Returns the position of `name`, which is added if it's new.
fn number_in(edit names: Set<Text>, name: Str) -> u32 {
  if names.position(name) is some(position) { return u32(position) }
  names.add(name)
  u32(names.size - 1)
}

// Every minute from the first leg's start to the last one's end is in exactly one leg.
pub type Journey { pub readonly legs: List<Leg> }
  claim @legs.size > 0
  claim every i in 1..@legs.size { @legs[i - 1].period.end == @legs[i].period.start }

// The leg at this index doesn't start when the one before it ends.
pub data BrokenJourney { index: Int }

pub fn Journey.new(take legs: List<Leg>) -> Journey {
  require legs.size > 0
  claim if succeeds { result.legs == old legs }
  claim succeeds
    == every i in 1..old legs.size { (old legs)[i - 1].period.end == (old legs)[i].period.start }

  for index in 1..legs.size {
    if legs[index - 1].period.end != legs[index].period.start { fail BrokenJourney { index } }
  }

  Journey { legs }
}

pub proof fn legs_add_up_to_the_journey(journey: Journey) {
  spec legs = journey.legs
  claim legs.sum(leg => leg.period.end - leg.period.start)
    == legs[legs.size - 1].period.end - legs[0].period.start
}

// `product` is a position in the catalog. `age_days` is how long the lot had been in storage when
// its journey began.
pub data Lot { product: u32, age_days: F64 }

// Lots that made the same journey, and stand together in the manifest from `first_lot` on.
pub data Consignment { journey: Journey, first_lot: Size, lot_count: Size }

// A longer run of lots is split, so that cores can share the work of reporting on it.
const max_consignment_lots = 64

// The lots are in the order that they're first named.
pub type Manifest {
  pub readonly names: Names,
  pub readonly lots: List<Lot> = [],
  pub readonly consignments: List<Consignment> = [],
  lot_names: Text = "",
  lot_name_ends: List<Size> = [],
}
  claim every i, consignment in @consignments {
    consignment.first_lot == count_lots(@consignments[..i])
  }

// The position after the last lot of these consignments.
pub spec fn count_lots(consignments: [Consignment]) -> Int {
  last = consignments.last() else return 0
  last.first_lot + last.lot_count
}

// Whether every lot has been given its journey, and so is in just one consignment.
pub spec fn Manifest.is_complete(self) -> Bool { count_lots(@consignments) == @lots.size }

pub spec fn Manifest.name_at(self, index: Int) -> [u8] {
  end = @lot_name_ends.get(index) else return []
  start = @lot_name_ends.get(index - 1) else 0
  if start <= end <= @lot_names.size { @lot_names.bytes[start..end] } else { [] }
}

pub fn Manifest.lot_name(self, index: Int) -> Str {
  claim result.bytes == @name_at(index)

  @lot_names[if index == 0 { 0 } else { @lot_name_ends[index - 1] }..@lot_name_ends[index]]
}

pub fn Manifest.lots_of(self, consignment: Consignment) -> [Lot] {
  from self

  @lots[consignment.first_lot..consignment.first_lot + consignment.lot_count]
}

fn Manifest.add_lot(edit self, name: Str, lot: Lot) {
  @lots.push(lot)
  @lot_names.add(name)
  @lot_name_ends.push(@lot_names.size)
}

// Gives a journey to the first lot that has none. `legs` are in order of time.
fn Manifest.add_journey(edit self, legs: [Leg]) {
  require legs.size > 0
  claim if succeeds {
    count_lots(@consignments) == count_lots(old @consignments) + 1
      and @consignments.last()?.journey.legs == legs
  }

  var first_lot: Size = 0
  if @consignments.last() is some(last) {
    first_lot = last.first_lot + last.lot_count
    if last.journey.legs[..] == legs and @extend_consignment() { return }
  }

  @consignments.push(Consignment { journey: Journey(legs), first_lot, lot_count: 1 })
}

// Adds the next lot to the last consignment, unless that's full.
fn Manifest.extend_consignment(edit self) -> Bool {
  edit last = @consignments.last() else return false
  if last.lot_count >= max_consignment_lots { return false }
  last.lot_count += 1
  true
}

// A lot, while its rows are still being read.
data Draft { lot: Lot, legs: List<ListedLeg> = [] }
data ListedLeg { leg: Leg, line: Int }

const columns: [Str; 9] = [
  "lot", "product", "age_days", "leg", "start", "end", "logger", "interval_min", "worst_c",
]

// The rows may come in any order.
pub fn parse(text: Str, products: Products) -> Manifest {
  claim if succeeds { result.is_complete() }

  var drafts = Map<Text, Draft>(), names = Names {}
  each_row(manifest_file, text, columns, row => {
    name = row.name_with_ordinary_spaces("lot")
    lot = parse_lot(row, products)
    edit draft = drafts.get_or_insert(name, Draft { lot })
    if draft.lot != lot {
      fail row.error("{name} has another product or age_days on an earlier line")
    }

    draft.legs.push(ListedLeg { leg: parse_leg(row, edit names), line: row.line })
  })

  if drafts.is_empty() {
    fail BadInput { file: manifest_file, line: none, message: "there are no lots" }
  }

  var manifest = Manifest { names }
  for name, draft in drafts { manifest.add_draft(name, draft) }
  manifest
}

fn parse_lot(row: Row, products: Products) -> Lot {
  name = row.name("product")
  product = products.position(name) else fail row.error("{name} isn't in {catalog.products_file}")
  Lot { product: u32(product), age_days: row.number("age_days", "from 0 up", n => n >= 0.0) }
}

fn parse_leg(row: Row, edit names: Names) -> Leg {
  // The harm: a log that's passed over could hide a frost.
  claim if succeeds {
    (result.logger is none)
      == (row.cell("logger").is_blank() and row.cell("interval_min").is_blank())
  }

  (start, end) = (row.minute("start"), row.minute("end"))
  if start >= end { fail row.error("end must be at least a minute after start") }
  Leg {
    name: number_in(edit names.legs, row.name("leg")),
    period: Period { start, end },
    logger: parse_logger(row, edit names),
    worst: row.temperature("worst_c"),
  }
}

fn parse_logger(row: Row, edit names: Names) -> Logger? {
  if row.cell("logger").is_blank() {
    if row.cell("interval_min").is_blank() { return none }
    fail row.error("interval_min has no logger, so name the logger or empty interval_min")
  }

  name = row.name("logger")
  if name.has('/') {
    fail row.error("logger must be a file's name, with no folder")
  }

  if row.cell("interval_min").to_int() is some(minutes) and Interval.of(minutes) is some(interval) {
    return Logger { name: number_in(edit names.loggers, name), interval }
  }

  fail row.error("interval_min must be a whole number from 1 to 10080")
}

fn Manifest.add_draft(edit self, name: Str, draft: Draft) {
  listed = draft.legs.sorted_by(each => each.leg.period.start)
  @add_lot(name, draft.lot)
  @add_journey(listed.map(each => each.leg)) catch e {
    message = describe_break(listed[e.index - 1].leg, listed[e.index].leg, @names.legs)
    fail BadInput { file: manifest_file, line: listed[e.index].line, message: "{name}: {message}" }
  }
}

fn describe_break(before: Leg, after: Leg, names: Set<Text>) -> Text {
  if after.period.start < before.period.end {
    return "{names.key_at(after.name)} overlaps {names.key_at(before.name)}"
  }

  "no leg covers {minute_text(before.period.end)} to {minute_text(after.period.start)}"
}
