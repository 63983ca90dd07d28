// Returns the readings as `minute=temperature`, or the error.
fn parsed(text: [u8], chunk_size: Int = 1 << 20) -> Text {
  found = {
    var parser = Parser("a")
    for chunk in text.chunks(chunk_size) { parser.add(chunk) }
    parser.finish()
  } catch e {
    return "{e}"
  }

  List.filled_by(found.minutes.size, i => "{found.minutes[i]}={found.temperatures[i]}").join(" ")
}

test "a log reads the same wherever its chunks end" {
  text = "\u{feff}\"Time\", temp_c\r\n1970-01-01T00:05:59Z,21.5\r\n\r\n"
    + "\"1970-01-01T01:01:00+01:00\", \"-3\"\n1970-01-02T00:00:00.5Z,0.125"
  for chunk_size in 1..=text.size {
    expect parsed(text, chunk_size) == "1=-3000 5=21500 1440=125"
  }
}

test "a log may have no readings, but it needs its header" {
  expect parsed(each("time,temp_c", "time,temp_c\n")) == ""
  expect parsed(each("", "time,temp_f\n", "1970-01-01T00:00:00Z,1\n", "time,temp_c\r1970"))
    == "logs/a.csv:1: the first line must be time,temp_c"
}

test "a damaged line is refused by its number" {
  start = "time,temp_c\n2027-03-01T09:00:00Z,21.5\n\n"
  expect parsed("{start}2027-03-01T09:1") == "logs/a.csv:4: expected a time and a temperature"
  expect parsed("{start}2027-03-01T24:00:00Z,1\n") == "logs/a.csv:4: time {units.time_form}"
  expect parsed("{start}2027-03-01T09:10:00Z,{each("", "-999", "21,5", "ERR")}\n")
    == "logs/a.csv:4: temp_c {units.temperature_form}"
}

// With chunks of one byte, every line goes to the full parser.
fn is_same_without_fast_path(text: [u8]) -> Bool { parsed(text) == parsed(text, chunk_size: 1) }

// The fast path sees `line` after `first`, and there's enough text after it for its margin.
fn log_around(first: Str, line: [u8]) -> List<u8> {
  concat(["time,temp_c\n{first}\n", line, "\n{first}\n{first}\n{first}\n"])
}

test "the fast path agrees with the full parser when any byte of a line is changed" {
  line = each(
    "2027-03-01T19:50:59Z,21.5",
    "2027-03-01T23:09:00-03:30,-9.0625\r",
    "1970-01-01T01:00:00+01:00,0",
    "9999-12-31T22:59:00-01:00,99.99",
  )

  for at in 0..line.size {
    for byte in 0..256 {
      var changed = copy line.bytes
      changed[at] = u8(byte)
      expect is_same_without_fast_path(log_around(line, changed))
    }
  }
}

test "the fast path agrees with the full parser on unusual lines, in either order" {
  lines = [
    "2016-12-31T23:59:60Z,1",
    "2016-12-31T23:59:59Z,-0",
    "2016-12-31T00:00:00Z,100.5",
    "2016-12-31T10:00:00Z,07.123456",
    "2016-12-31T10:00:00Z ,+7",
    "2016-12-31 10:00:00z,7.",
    "2016-12-31T10:00:00.999Z,-",
    "2016-12-31T11:00:00.999Z,5",
    "2016-12-31T10:00:00.123+14:00,5",
    " 2016-12-31T10:00:00Z,5",
    "\"2016-12-31T10:00:00Z\",5",
    "",
  ]

  for first in lines {
    for line in lines { expect is_same_without_fast_path(log_around(first, line)) }
  }
}

test "every minute of a day, with temperatures of every length, is read as it was written" {
  ending = each("\n", "\r\n")
  var text = "time,temp_c{ending}", expected = List<Text>()
  for minute in 0..1500 {
    temperature = minute * 125 - 60_000
    text.add("{units.minute_text(Minute(minute))},{F64(temperature) / 1000.0}{ending}")
    expected.push("{minute}={temperature}")
  }

  expect parsed(text, 4096) == expected.join(" ")
  expect parsed("{text}x\n").starts_with("logs/a.csv:1502: ")
}
