import random

// Returns the readings as `minute=temperature`, or the error.
fn parsed(text: [u8], chunk_size: Int = 1 << 20) -> Text {
  found = {
    var parser = Parser("a")
    for chunk in text.chunks(chunk_size) { parser.add(chunk) }
    parser.finish()
  } catch e {
    return "{e}"
  }

  List.filled_by(found.minutes.size, i => "{found.minutes[i]}={found.recorded[i]}").join(" ")
}

test "a log reads the same wherever its chunks end" {
  text = "\u{feff}\"Time\", temp_c\r\n1970-01-01T00:05:59Z,21.5\r\n\r\n"
    + "\"1970-01-01T01:01:00+01:00\", \"-3\"\n1970-01-02T00:00:00.5Z,0.125"
  for chunk_size in 1..=text.size {
    expect parsed(text, chunk_size) == "1=-3000 5=21500 1440=125"
  }
}

test "a log may have no readings, but it needs its header" {
  expect parsed(each("time,temp_c", "time,temp_c\n")) == ""
  expect parsed(each("", "time,temp_f\n", "1970-01-01T00:00:00Z,1\n", "time,temp_c\r1970"))
    == "logs/a.csv:1: the first line must be time,temp_c"
}

test "a damaged line is refused by its number" {
  start = "time,temp_c\n2027-03-01T09:00:00Z,21.5\n\n"
  expect parsed("{start}2027-03-01T09:1") == "logs/a.csv:4: expected a time and a temperature"
  expect parsed("{start}2027-03-01T24:00:00Z,1\n") == "logs/a.csv:4: time {units.time_form}"
  expect parsed("{start}2027-03-01T09:10:00Z,{each("", "-999", "21,5", "ERR")}\n")
    == "logs/a.csv:4: temp_c {units.temperature_form}"
}

// With chunks of one byte, every line goes to the full parser.
fn is_same_without_fast_path(text: [u8]) -> Bool { parsed(text) == parsed(text, chunk_size: 1) }

// The fast path sees `line` after `first`, and there's enough text after it for its margin.
fn log_around(first: Str, line: [u8]) -> List<u8> {
  concat(["time,temp_c\n{first}\n", line, "\n{first}\n{first}\n{first}\n"])
}

test "the fast path agrees with the full parser when any byte of a line is changed" {
  line = each(
    "2027-03-01T19:50:59Z,21.5",
    "2027-03-01T23:09:00-03:30,-9.0625\r",
    "1970-01-01T01:00:00+01:00,0",
    "9999-12-31T22:59:00-01:00,99.99",
  )

  for at in 0..line.size {
    for byte in 0..256 {
      var changed = copy line.bytes
      changed[at] = u8(byte)
      expect is_same_without_fast_path(log_around(line, changed))
    }
  }
}

test "the fast path agrees with the full parser on unusual lines, in either order" {
  lines = [
    "2016-12-31T23:59:60Z,1",
    "2016-12-31T23:59:59Z,-0",
    "2016-12-31T00:00:00Z,100.5",
    "2016-12-31T10:00:00Z,07.123456",
    "2016-12-31T10:00:00Z ,+7",
    "2016-12-31 10:00:00z,7.",
    "2016-12-31T10:00:00.999Z,-",
    "2016-12-31T11:00:00.999Z,5",
    "2016-12-31T10:00:00.123+14:00,5",
    " 2016-12-31T10:00:00Z,5",
    "\"2016-12-31T10:00:00Z\",5",
    "",
  ]

  for first in lines {
    for line in lines { expect is_same_without_fast_path(log_around(first, line)) }
  }
}

test "every minute of a day, with temperatures of every length, is read as it was written" {
  ending = each("\n", "\r\n")
  var text = "time,temp_c{ending}", expected = List<Text>()
  for minute in 0..1500 {
    temperature = minute * 125 - 60_000
    text.add("{units.minute_text(Minute(minute))},{F64(temperature) / 1000.0}{ending}")
    expected.push("{minute}={temperature}")
  }

  expect parsed(text, 4096) == expected.join(" ")
  expect parsed("{text}x\n").starts_with("logs/a.csv:1502: ")
}

// The shape of a log that the vector path can read.
data Style { start: Int, step: Int, zone: Str, offset: Int, ending: Str }

fn Style.line(self, index: Int, tenths: Int) -> Text {
  local = units.minute_text(Minute(@start + @offset + index * @step))
  "{local.first_bytes(17)}{(index * 7 % 60).zero_pad(2)}{@zone},{(F64(tenths) / 10.0).to_fixed(1)}"
    + @ending
}

const march = 30_064_320  // 2027-03-01T00:00:00Z

test "the vector path reads nearly all of a usual log, whether or not its lines have one size" {
  (zone, offset) = each(("Z", 0), ("+02:00", 120))
  style = Style { start: march, step: 10, zone, offset, ending: each("\n", "\r\n") }
  (lowest, spread) = each((100, 900), (0, 100), (-99, 1099))
  tenths = List.filled_by(1000, i => lowest + i * 37 % spread)
  lines = List.filled_by(tenths.size, i => style.line(i, tenths[i]))
  text = lines.join("")
  layout = Layout.of(lines[0].trim_suffix("\n"), march) else panic("it's a usual line")
  var minutes: List<Minute> = [march], found = [Temperature(tenths[0] * 100)].list()
  size = layout.read_lines(text, edit minutes, edit found)
  expect minutes.size > 900 and size == lines[1..minutes.size].sum(line => line.size)
  expect minutes == List.filled_by(minutes.size, i => Minute(march + 10 * i))
  expect found == tenths[..minutes.size].map(each => Temperature(each * 100))
}

// What the full parser alone makes of a log.
fn parsed_line_by_line(text: [u8]) -> Readings {
  var parser = Parser("a")
  for line in text.split('\n') { _ = parser.add_line(line) }
  parser.finish()
}

fn is_same_line_by_line(text: [u8], chunk_size: Int = 1 << 20) -> Bool {
  expected = parsed_line_by_line(text) catch e { return parsed(text, chunk_size) == "{e}" }
  var parser = Parser("a")
  found = {
    for chunk in text.chunks(chunk_size) { parser.add(chunk) }
    parser.finish()
  } catch _ {
    return false
  }

  found.minutes == expected.minutes and found.recorded == expected.recorded
}

// These are the bytes next to each limit that the vector path tests, and some that look like them.
const near_misses = "\0\t\n\r \"+,-./0123456789:;<=?OTZtz\u{b0}"

test "the vector path agrees with the full parser when a byte of a line is changed" {
  set_time_limit(120s)
  (zone, offset, ending) = each(("Z", 0, "\n"), ("+02:00", 120, "\r\n"))
  style = Style { start: march - 400, step: 1, zone, offset, ending }
  usual = each([215, 215], [95, 95], [215, 5], [-15, 5])
  lines = List.filled_by(usual.size * if usual[0] == usual[1] { 10 } else { 38 }, i => {
    style.line(i, usual[i % 2])
  })

  text = "time,temp_c\n" + lines.join("")
  from = text.size - lines[8..].sum(line => line.size)
  for at in from..from + lines[8].size {
    for byte in near_misses.bytes {
      var changed = copy text.bytes
      changed[at] = byte
      expect is_same_line_by_line(changed)
    }
  }
}

test "the vector path agrees with the full parser on long logs with a few flaws" (seed: u64) {
  var rng = random.new(seed)
  zones = [("Z", 0), ("+02:00", 120), ("-0330", -210), (".000Z", 0), (".5+01:00", 60)]
  (zone, offset) = zones[rng.below(zones.size)]
  start = [march, 50_000, 4_222_000_000, 4_223_300_000][rng.below(4)] - rng.below(9000)
  step = [1, 10, 61, -5][rng.below(4)]
  style = Style { start, step, zone, offset, ending: ["\n", "\r\n"][rng.below(2)] }
  (middle, spread) = ([-95, 0, 100, 250, 995][rng.below(5)], 1 + rng.below(12))
  var text = copy "time,temp_c\n".bytes
  for i in 0..rng.below(400) {
    text.extend(style.line(i, middle + rng.below(spread) - spread / 2))
  }

  for _ in 0..rng.below(3) {
    (at, byte) = (rng.below(text.size), near_misses.bytes[rng.below(near_misses.size)])
    match rng.below(4) {
      0 => text[at] = byte
      1 => text.insert(at, byte)
      2 => _ = text.remove(at)
      else => text.replace_range(at, at, List.filled(rng.below(6), u8('\n')))
    }
  }

  expect is_same_line_by_line(text, 1 + rng.below(12_000))
}

test "the vector path refuses a temperature with something before it" {
  style = Style { start: march, step: 1, zone: "Z", offset: 0, ending: "\n" }
  odd = each("-21.5", "121.5", ",9.5", "1,9.5", " 9.5", ".5", "-.5", "--9.5")
  other = each(215, 95)
  var lines = List.filled_by(100, i => style.line(i, if i % 2 == 0 { 215 } else { other }))
  lines[each(1, 15, 16, 17, 63, 64, 65)] = "2027-03-01T09:00:00Z,{odd}\n"
  expect is_same_line_by_line("time,temp_c\n" + lines.join(""))
}
