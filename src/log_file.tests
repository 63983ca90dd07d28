// Returns the readings as `minute=temperature`, or the error.
fn parsed(text: [u8], chunk_size: Int = 1 << 20) -> Text {
  found = {
    var parser = Parser("a")
    for chunk in text.chunks(chunk_size) { parser.add(chunk) }
    parser.finish()
  } catch e {
    return "{e}"
  }

  List.filled_by(found.minutes.size, i => "{found.minutes[i]}={found.temperatures[i]}").join(" ")
}

test "a log reads the same wherever its chunks end" {
  text = "\u{feff}\"Time\", temp_c\r\n1970-01-01T00:05:59Z,21.5\r\n\r\n"
    + "\"1970-01-01T01:01:00+01:00\", \"-3\"\n1970-01-02T00:00:00.5Z,0.125"
  for chunk_size in 1..=text.size {
    expect parsed(text, chunk_size) == "1=-3000 5=21500 1440=125"
  }
}

test "a log may have no readings, but it needs its header" {
  expect parsed(each("time,temp_c", "time,temp_c\n")) == ""
  expect parsed(each("", "time,temp_f\n", "1970-01-01T00:00:00Z,1\n", "time,temp_c\r1970"))
    == "logs/a.csv:1: the first line must be time,temp_c"
}

test "a damaged line is refused by its number" {
  start = "time,temp_c\n2027-03-01T09:00:00Z,21.5\n\n"
  expect parsed("{start}2027-03-01T09:1") == "logs/a.csv:4: expected a time and a temperature"
  expect parsed("{start}2027-03-01T24:00:00Z,1\n") == "logs/a.csv:4: time {units.time_form}"
  expect parsed("{start}2027-03-01T09:10:00Z,{each("", "-999", "21,5", "ERR")}\n")
    == "logs/a.csv:4: temp_c {units.temperature_form}"
}
