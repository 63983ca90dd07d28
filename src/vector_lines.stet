// The fastest path for a log's lines, which reads 16 at a time. They have to share their month,
// zone and line ending, and have one decimal, from -9.9 to 99.9. Any other lines, valid or not, are
// left to the slower paths.
//
// Each line is seen through a window of 32 bytes that begins 6 before it, so that its time and the
// temperature of the line before are both at fixed places:
//
//     21.5\r\n2027-03-01T09:00:00+02:00,
import masks
import time
import cpu/simd512
import ./units { Minute, Temperature, minutes_per_day }

const lanes = 16
const window_size = 32
const lead = 6

// Where the digits that may vary are in a line, and the most that each may be.
const time_digits: [(Int, u8); 8] = [
  (8, 3),
  (9, 9),
  (11, 2),
  (12, 9),
  (14, 5),
  (15, 9),
  (17, 5),
  (18, 9),
]

// What a line must share with an earlier one to be read here. A window fits if each of its bytes,
// xored with `expected`, is within `limits`. That leaves a digit's value, and 0 for a fixed byte.
pub type Layout {
  expected: [u8; 2 * window_size],
  limits: [u8; 2 * window_size],
  ending_size: EndingSize,
  line_size: LineSize,   // with a temperature of four characters
  first_size: LineSize,  // of the line that the layout was made from
  last_day: u32,
  day_zero: DayZero,  // the midnight that begins the day before the month's first
}

type EndingSize = Int where 1 <= it <= 2
type LineSize = Int where 25 <= it <= window_size
type DayZero = u32 where it < 4_222_000_000

// `line` has no line feed, and the full parser took it to be from `minute`.
pub fn Layout.of(line: [u8], minute: Minute) -> Layout? {
  time_size = (try line.find(',')) + 1
  ending = if line.ends_with("\r") { "\r\n" } else { "\n" }
  line_size = try LineSize.of(time_size + 4 + ending.size)
  if not 21 <= time_size <= window_size - lead
      or not line_size - 2 <= line.size < line_size
      or line[line.size - ending.size - 1] != '.' {
    return none
  }

  var expected = [u8(0); 2 * window_size], limits = [u8(255); 2 * window_size]
  degrees_at = lead - ending.size - 4
  expected[degrees_at..degrees_at + 4].copy_from("00.0")
  expected[degrees_at + 4..lead].copy_from(ending)
  expected[lead..lead + time_size].copy_from(line[..time_size])
  limits[degrees_at + 1..lead + time_size].fill(0)
  (limits[degrees_at + 1], limits[degrees_at + 3]) = (9, 9)
  for (at, limit) in time_digits {
    if (line[at] ^ '0') > limit { return none }
    (expected[lead + at], limits[lead + at]) = ('0', limit)
  }

  expected.copy32(0, window_size)
  limits.copy32(0, window_size)
  date = try time.Date.parse(line[..10])
  clock = two_digits(line, 11) * 60 + two_digits(line, 14)
  Layout {
    expected,
    limits,
    ending_size: ending.size,
    line_size,
    first_size: line.size + 1,
    last_day: u32(date.year_month().last_day().day),
    day_zero: try DayZero.of(Int(minute) - two_digits(line, 8) * minutes_per_day - clock),
  }
}

fn two_digits(line: [u8], at: Int) -> Int { Int(line[at] - '0') * 10 + Int(line[at + 1] - '0') }

// What 16 windows hold. `size` is how many bytes the lines whose temperatures they have would take,
// if each had nothing between its time and its temperature.
data Group { minutes: [Minute; lanes], temperatures: [Temperature; lanes], size: Int, fits: Bool }

// The windows begin `stride` bytes apart.
inline fn Layout.decode(self, bytes: [u8], stride: Int) -> Group {
  require 0 <= stride <= window_size, bytes.size >= (lanes - 1) * window_size + window_size

  var pairs = [[u32(0); lanes]; lanes / 2], largest = [u8(0); 2 * window_size]
  for pair in 0..lanes / 2 {
    var both = [u8(0); 2 * window_size]
    (first, second) = (2 * pair * stride, (2 * pair + 1) * stride)
    for k in 0..window_size { both[k] = bytes[first + k] }
    for k in 0..window_size { both[window_size + k] = bytes[second + k] }
    for k in 0..2 * window_size { both[k] ^= @expected[k] }
    for k in 0..2 * window_size { largest[k] = max(largest[k], both[k]) }
    for k in 0..lanes { pairs[pair][k] = both.load_le32(4 * k) }
  }

  // Each window is eight words, and each lane now gets the words of one window.
  var words = [[u32(0); lanes]; 6]
  for word in 0..6 {
    for k in 0..lanes { words[word][k] = pairs[k / 2][k % 2 * 8 + word] }
  }

  var minutes: [Minute; lanes] = [0; lanes], temperatures: [Temperature; lanes] = [0; lanes]
  var days = [u32(0); lanes], hours = [u32(0); lanes], firsts = [u32(0); lanes]
  shift = (2 - @ending_size) * 8
  for k in 0..lanes {
    // Each product has ten times one digit plus the next in its top byte.
    days[k] = (words[3][k] *% 0x0a01) >> 24
    hours[k] = (words[4][k] *% 0x0a_0100) >> 24
    minute = (words[5][k] *% 0x0a01_0000) >> 24
    minutes[k] = @day_zero + days[k] * minutes_per_day + hours[k] * 60 + minute

    degrees = (words[0][k] >> shift) | (words[1][k] <<% 24)
    first = degrees & 0xff
    tens = if first <= 9 { first * 100 } else { 0 }
    rest = ((degrees & 0xffff_ff00) *% 0x0a_0001) >> 24
    tenths = i32(tens + rest)
    temperatures[k] = if first == minus { -100 * i32(rest) } else { 100 * tenths }
    firsts[k] = first
  }

  wrong = masks.bitmask_x64(k => largest[k] > @limits[k]) | masks.bitmask_x16(k => {
    (days[k] -% 1 >= @last_day) | (hours[k] > 23) | ((firsts[k] > 9) & ((firsts[k] | 1) != minus))
  })

  short_lines = masks.bitmask_x16(k => firsts[k] == comma).count_ones()
  Group { minutes, temperatures, size: lanes * @line_size - short_lines, fits: wrong == 0 }
}

// A temperature's first byte is a digit, a minus sign, or the comma if it has three characters.
const comma: u32 = 0x2c ^ 0x30
const minus: u32 = 0x2d ^ 0x30

// It takes this many bytes to read any lines.
pub const min_size = (lanes + 1) * window_size

// How many lines are read at once where their sizes differ.
const batch_lines = 64

// Reads lines for as long as they fit, and returns how many bytes they had. The first of `lines` is
// the one that the layout was made from, and isn't counted, since its reading is already listed.
pub simd fn Layout.read_lines(
  self,
  lines: [u8],
  edit minutes: List<Minute>,
  edit temperatures: List<Temperature>,
) -> Size {
  simd512.enable()

  // The windows get the times from one line further on than the temperatures.
  known = temperatures.pop() else panic("the first line was read")
  var at: Size = 0, stride = @first_size
  var windows = [u8(0); (batch_lines + 32) * window_size]
  loop {
    // While the lines have one size, the windows can be read where they lie.
    while at + min_size <= lines.size {
      group = @decode(lines[at + stride - lead..], stride)
      if not group.fits or group.size != lanes * stride { break }
      minutes.extend(group.minutes)
      temperatures.extend(group.temperatures)
      at += lanes * stride
    }

    size = collect_windows(lines[at..], edit windows) else break
    var fits = true, total = 0
    for first in 0..batch_lines by lanes {
      group = @decode(windows[first * window_size..], window_size)
      minutes.extend(group.minutes)
      temperatures.extend(group.temperatures)
      fits = fits & group.fits
      total += group.size
    }

    if not fits or total != size {
      minutes.truncate(minutes.size - batch_lines)
      temperatures.truncate(temperatures.size - batch_lines)
      break
    }

    at += size
    stride = if lines.get(at + @line_size - 1) == '\n' { @line_size } else { @line_size - 1 }
  }

  if at == 0 {
    temperatures.push(known)
    return 0
  }

  minutes.pop()
  at - @first_size
}

// Copies the window of each of a batch of lines after the first, and returns where the last begins.
// It can miss one only after lines that are too short to fit a layout.
inline fn collect_windows(
  lines: [u8],
  edit windows: [u8; (batch_lines + 32) * window_size],
) -> Size? {
  var at: Size = lead, count: Size = 0
  while at + 128 <= lines.size {
    block = lines[at - lead..at + 128]
    found = masks.bitmask_x64(k => block[lead + k] == '\n')
    var ends = found
    for slot in 0..3 {
      from = ends.trailing_zeros() + 1
      windows.chunk(count + slot, window_size).copy_from(block[from..from + window_size])
      ends &= ends -% 1
    }

    if count + found.count_ones() >= batch_lines {
      ends = found
      for _ in count + 1..batch_lines { ends &= ends -% 1 }
      return at + ends.trailing_zeros() + 1
    }

    count += found.count_ones()
    at += 64
  }

  none
}
