// Writes numbers just as `to_fixed` does, without allocating for those of up to eight characters.

const spaces: u64 = 0x20_20_20_20_20_20_20_20
const zeros: u64 = 0x30_30_30_30_30_30_30_30

type Places = Int where it == 1 or it == 3

// A number's characters, in little-endian order and padded with spaces on the left.
pub data Figure { bytes: u64, size: Int }

// Returns none for a number that's too long, or so near a tie that it has to be rounded with care.
pub inline fn Figure.of(number: F64, places: Places) -> Figure? {
  scaled = number.abs() * if places == 1 { 10.0 } else { 1000.0 }
  limit = if number < 0.0 { 999_999.0 } else { 9_999_999.0 }

  // Adding 2^52 rounds to a whole number, which is then in the low bits.
  shifted = scaled + 4_503_599_627_370_496.0
  rounded = shifted - 4_503_599_627_370_496.0
  if not (scaled < limit) or (scaled - rounded).abs() == 0.5 { return none }

  // The first of the eight digits is 0, so the whole part can move down to make room for the point.
  digits = eight_digits(u32.wrap(shifted.bits()))
  point_at = 8 * (7 - places)
  whole = (digits >> 8) & ((u64(1) << point_at) - 1)
  fraction = digits & ~((u64(1) << (point_at + 8)) - 1)
  padding = (whole | (u64(1) << (point_at - 8))).trailing_zeros() / 8
  bytes = (whole | fraction | zeros) ^ (u64(0x1e) << point_at)  // That makes a 0 into a point.
  padded = bytes ^ ((zeros ^ spaces) & ((u64(1) << (8 * padding)) - 1))
  if number < 0.0 {
    return Figure { bytes: padded | (u64(0x0d) << (8 * (padding - 1))), size: 9 - padding }
  }

  Figure { bytes: padded, size: 8 - padding }
}

// Returns a digit's value in each byte, for a number below 100 million. Each step splits every part
// of the number in two, and divides by multiplying.
inline fn eight_digits(number: u32) -> u64 {
  fours = u64(number / 10_000) | (u64(number % 10_000) << 32)
  hundreds = ((fours *% 10_486) >> 20) & 0x7f_0000_007f
  twos = hundreds | ((fours -% hundreds *% 100) <<% 16)
  tens = ((twos *% 103) >> 10) & 0x0f_000f_000f_000f
  tens | ((twos -% tens *% 10) <<% 8)
}

pub inline fn add(edit out: List<u8>, number: F64, places: Places) {
  if Figure.of(number, places) is some(figure) {
    end = out.size + figure.size
    out.put_le64(figure.bytes >> (8 * (8 - figure.size)))
    out.truncate(end)
  } else {
    out.extend(number.to_fixed(places))
  }
}

fn is_written_as_usual(number: F64) -> Bool {
  var found = List<u8>()
  add(edit found, number, 1)
  add(edit found, number, 3)
  found == (number.to_fixed(1) + number.to_fixed(3)).bytes
}

test "any number is written as to_fixed writes it" (number: F64) {
  expect is_written_as_usual(number)
}

test "so are those at and around each tie, and each change of length" (start: u16) {
  for whole in [0, 9, 99, 999, 9999, 99_999, 999_999, Int(start), Int(start) * 15] {
    for fraction in [0.0, 0.0005, 0.05, 0.0625, 0.15, 0.25, 0.3, 0.85, 0.9, 0.95, 0.999, 0.9995] {
      for nudge in [1.0 - F64.epsilon(), 1.0, 1.0 + F64.epsilon()] {
        number = (F64(whole) + fraction) * nudge
        expect is_written_as_usual(number) and is_written_as_usual(-number)
      }
    }
  }
}

test "every group of four digits is split rightly" {
  for n in 0..10_000 {
    number = n * 10_000 + 9999 - n
    expect (eight_digits(u32(number)) | zeros).le_bytes()[..] == number.zero_pad(8).bytes
  }
}

test "a figure is padded with spaces" {
  expect Figure.of(-21.54, 1)?.bytes == "   -21.5".bytes.load_le64(0)
}
