// The lots that were shipped, and the legs of each one's journey.
import ./catalog { Catalog }
import ./input { BadInput, Row, each_row }
import ./units { Minute, Temperature, minute_text }

pub const manifest_file = "manifest.csv"

// The minutes from `start` up to `end`, which isn't one of them.
pub data Period { start: Minute, end: Minute } where start < end

pub fn Period.minutes(self) -> Int { Int(@end) - Int(@start) }

// The most minutes that one reading stands for. A week is longer than any logger's setting.
pub type Interval = u32 where 1 <= it <= 10_080

pub data Logger { name: Text, interval: Interval }

pub data Leg { name: Text, period: Period, logger: Logger?, worst: Temperature }

// Every minute from the first leg's start to the last one's end is in exactly one leg.
pub type Journey { pub readonly legs: List<Leg> }
  claim @legs.size > 0
  claim every i in 1..@legs.size { @legs[i - 1].period.end == @legs[i].period.start }

// The leg at this index doesn't start when the one before it ends.
pub data BrokenJourney { index: Int }

pub fn Journey.new(take legs: List<Leg>) -> Journey {
  require legs.size > 0
  claim if succeeds { result.legs == old legs }

  for index in 1..legs.size {
    if legs[index - 1].period.end != legs[index].period.start { fail BrokenJourney { index } }
  }

  Journey { legs }
}

// `age_days` is how long the lot had been in storage when its journey began.
pub data Lot { name: Text, product: Text, age_days: F64, journey: Journey }

// A lot, while its rows are still being read.
data Draft { product: Text, age_days: F64, legs: List<ListedLeg> = [] }
data ListedLeg { leg: Leg, line: Int }

const columns: [Str; 9] = [
  "lot", "product", "age_days", "leg", "start", "end", "logger", "interval_min", "worst_c",
]

// The rows may come in any order. Lots are returned in the order that they're first named.
pub fn parse(text: Str, products: Catalog) -> List<Lot> {
  var drafts = Map<Text, Draft>()
  each_row(manifest_file, text, columns, row => {
    (name, product) = (row.name("lot"), row.name("product"))
    if not products.has(product) { fail row.error("{product} isn't in {catalog.products_file}") }
    age_days = row.number("age_days", "from 0 up", n => n >= 0.0)
    edit draft = drafts.get_or_insert(name, Draft { product, age_days })
    if draft.product != product or draft.age_days != age_days {
      fail row.error("{name} has another product or age_days on an earlier line")
    }

    draft.legs.push(ListedLeg { leg: parse_leg(row), line: row.line() })
  })

  if drafts.is_empty() {
    fail BadInput { file: manifest_file, line: none, message: "there are no lots" }
  }

  drafts.map((name, draft) => finish_lot(name, draft))
}

fn parse_leg(row: Row) -> Leg {
  (start, end) = (row.minute("start"), row.minute("end"))
  if start >= end { fail row.error("end must be at least a minute after start") }
  Leg {
    name: row.name("leg"),
    period: Period { start, end },
    logger: parse_logger(row),
    worst: row.temperature("worst_c"),
  }
}

fn parse_logger(row: Row) -> Logger? {
  if row.cell("logger").is_empty() { return none }
  name = row.name("logger")
  if name.has('/') {
    fail row.error("logger must be a file's name, with no folder")
  }

  if row.cell("interval_min").to_int() is some(minutes) and Interval.of(minutes) is some(interval) {
    return Logger { name, interval }
  }

  fail row.error("interval_min must be a whole number from 1 to 10080")
}

fn finish_lot(name: Str, draft: Draft) -> Lot {
  listed = draft.legs.sorted_by(each => each.leg.period.start)
  journey = Journey(listed.map(each => each.leg)) catch e {
    message = describe_break(listed[e.index - 1].leg, listed[e.index].leg)
    fail BadInput { file: manifest_file, line: listed[e.index].line, message: "{name}: {message}" }
  }

  Lot { name, product: draft.product, age_days: draft.age_days, journey }
}

fn describe_break(before: Leg, after: Leg) -> Text {
  if after.period.start < before.period.end { return "{after.name} overlaps {before.name}" }
  "no leg covers {minute_text(before.period.end)} to {minute_text(after.period.start)}"
}
