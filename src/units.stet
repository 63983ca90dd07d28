// Temperatures and times, which are whole numbers so that limits and minutes compare exactly.
import time

// Thousandths of a degree Celsius. A number outside this range is a sensor's error code.
pub type Temperature = i32 where -100_000 <= it <= 150_000

// Minutes since 1970 began in UTC, up to the end of the year 9999.
pub type Minute = u32 where it < 4_223_371_680

pub const minutes_per_day = 1440
pub const temperature_form = "must be a temperature from -100 to 150, such as 21.5"
pub const time_form = "must be a time with its zone, from 1970 on, such as 2027-03-01T09:00:00Z"

// Digits after the third decimal are dropped. That keeps temperatures in order, so a reading that
// reached a limit still does.
pub fn parse_temperature(text: [u8]) -> Temperature? {
  is_negative = text.starts_with("-")
  unsigned = text.strip_prefix("-") else text.strip_prefix("+") else text
  (whole, fraction) = unsigned.cut('.')
  var size = (try whole.parse_digits_max(10, 999)) * 1000
  if fraction is some(digits) {
    if digits.is_empty() or not digits.all(digit => digit.is_digit()) { return none }
    for place, weight in [100, 10, 1] {
      if place < digits.size { size += Int(digits[place] - '0') * weight }
    }
  }

  Temperature.of(if is_negative { -size } else { size })
}

// Returns the minute that an RFC 3339 time falls in.
pub fn parse_minute(text: [u8]) -> Minute? {
  Minute.of((try time.parse(text)).ms().floor_div(60_000))
}

pub fn celsius(temperature: Temperature) -> F64 { F64(temperature) / 1000.0 }

pub fn minute_text(minute: Minute) -> Text {
  "{time.Timestamp.of(Moment.from_seconds(Int(minute) * 60))}"
}

test parse_temperature {
  "21.5"     => 21_500
  "+7"       => 7000
  "-0.25"    => -250
  "23.06259" => 23_062
  "-100"     => -100_000
  "150.000"  => 150_000
  "150.001"  => none
  "-999"     => none
  ""         => none
  "-"        => none
  "-+1"      => none
  "4."       => none
  "4.1234x"  => none
  "NaN"      => none
}

test parse_minute {
  "1970-01-01T00:01:59Z"      => 1
  "1970-01-01T02:30:00+02:00" => 30
  "9999-12-31T23:59:59Z"      => 4_223_371_679
  "1969-12-31T23:59:59Z"      => none
  "2027-03-01T09:00:00"       => none
  "2027-02-29T09:00:00Z"      => none
}

test "a temperature reads back as it's printed" (temperature: Temperature) {
  expect parse_temperature("{celsius(temperature)}") == temperature
}

test "a minute reads back as it's printed" (minute: Minute) {
  expect parse_minute(minute_text(minute)) == minute
}
