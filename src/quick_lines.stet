// The fast path for a log's lines. Nearly every line has the date and the zone of the one before,
// so those are only compared, and just the time of day and the temperature are parsed. A line of
// any other shape, valid or not, is left to the full parser.
import ./units { Minute, Temperature }

// Where the parts of `2027-03-01T09:00:00Z,21.5` begin.
const clock_at = 11
const zone_at = 19

// No line is read unless this many bytes remain, so that no load needs a check of its own.
const margin = 40

// What a line must share with an earlier one to be read here.
pub type Pattern {
  date: (u64, u32),  // bytes 0 to 7, and 7 to 10
  zone: u64,         // from the end of the seconds to the comma, as in `Z,` or `+02:00,`
  zone_mask: u64,
  zone_size: ZoneSize,
  midnight: Midnight,
}

type ZoneSize = Int where 1 <= it <= 8
type Midnight = Int where -1440 < it < 1 << 32

// `lines` starts with a line that the full parser took to be from `minute`.
pub fn Pattern.of(lines: [u8], minute: Minute) -> Pattern? {
  if lines.size < margin or not lines[0].is_digit() { return none }
  zone_size = try ZoneSize.of((try lines[zone_at..margin].find(',')) + 1)
  zone_mask = u64.max_value() >> (64 - 8 * zone_size)
  Pattern {
    date: date_of(lines),
    zone: lines.load_le64(zone_at) & zone_mask,
    zone_mask,
    zone_size,
    midnight: Int(minute) - (try minute_of_day(lines.load_le64(clock_at))),
  }
}

// Reads lines for as long as they fit the pattern, and returns how many bytes they had.
pub fn Pattern.read_lines(
  self,
  lines: [u8],
  edit minutes: List<Minute>,
  edit temperatures: List<Temperature>,
) -> Size {
  var at: Size = 0
  while at + margin <= lines.size {
    line = lines[at..at + margin]
    if date_of(line) != @date or (line.load_le64(zone_at) & @zone_mask) != @zone { break }
    clock = minute_of_day(line.load_le64(clock_at)) else break
    minute = Minute.of(@midnight + clock) else break
    (temperature, size) = read_temperature(line, zone_at + @zone_size) else break
    minutes.push(minute)
    temperatures.push(temperature)
    at += size
  }

  at
}

inline fn date_of(line: [u8]) -> (u64, u32) {
  require line.size >= margin

  (line.load_le64(0), line.load_le32(7))
}

// `clock` is the eight bytes of HH:MM:SS, which are all checked at once.
inline fn minute_of_day(clock: u64) -> Int? {
  // This leaves each digit's value in its byte, and 0 for a colon.
  digits = clock ^ 0x30_30_3a_30_30_3a_30_30

  // Adding 127 less a byte's limit, from 29:59:59, sets its top bit if it's over that limit.
  too_large = (digits +% 0x76_7a_7f_76_7a_7f_76_7d) | digits
  if (too_large & 0x80_80_80_80_80_80_80_80) != 0 { return none }

  // Each byte becomes the two-digit number that starts there.
  pairs = digits *% 10 +% (digits >> 8)
  minute = Int(pairs & 0xff) * 60 + Int((pairs >> 24) & 0xff)
  if minute < units.minutes_per_day { minute } else { none }
}

// Reads from `from` to the end of the line, and returns the temperature and the line's size. It
// takes up to two digits before the point and four after it.
inline fn read_temperature(line: [u8], from: Int) -> (Temperature, Size)? {
  require line.size == margin, 0 <= from <= zone_at + 8

  is_negative = line[from] == '-'
  var at = if is_negative { from + 1 } else { from }
  var size = (try digit(line[at])) * 1000
  at += 1
  if digit(line[at]) is some(ones) { (size, at) = (size * 10 + ones * 1000, at + 1) }
  if line[at] == '.' {
    size += (try digit(line[at + 1])) * 100
    at += 2
    for weight in [10, 1, 0] {
      size += (digit(line[at]) else break) * weight
      at += 1
    }
  }

  if line[at] == '\r' { at += 1 }
  if line[at] != '\n' { return none }
  (Temperature(if is_negative { -size } else { size }), at + 1)
}

inline fn digit(byte: u8) -> Int? {
  if byte.is_digit() { Int(byte - '0') } else { none }
}
