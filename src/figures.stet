// Writes numbers just as `to_fixed` does, without allocating for those from 0 to 9,999.

const spaces: u64 = 0x20_20_20_20_20_20_20_20

type Places = Int where it == 1 or it == 3

// The four characters of each number below 10,000, in little-endian order, with spaces before it.
const wholes: List<u32> = List.filled_by(10_000, n => "{n}".pad_start(4).bytes.load_le32(0))

// A point and then three digits, for each number of thousandths.
const fractions: List<u32> = List.filled_by(1000, n => ".{n.zero_pad(3)}".bytes.load_le32(0))

// Returns the nearest whole number, and whether that can be used. It can't if `scaled` isn't from 0
// up to `limit`, or lies halfway, where the rounding that made it may have decided the side.
pub inline fn rounded(scaled: F64, limit: F64) -> (u32, Bool) {
  // Adding 2^52 rounds to a whole number, which is then in the low bits.
  shifted = scaled + 4_503_599_627_370_496.0
  error = scaled - (shifted - 4_503_599_627_370_496.0)
  (u32.wrap(shifted.bits()), (0.0 <= scaled) & (scaled < limit) & (error.abs() < 0.5))
}

// Returns a number's eight characters, with spaces before it. Returns none if it's negative, too
// long, or so near a tie that it has to be rounded with care.
inline fn packed(number: F64, places: Places) -> u64? {
  scale: u32 = if places == 1 { 10 } else { 1000 }
  (units, fits) = rounded(number * F64(scale), F64(scale * 10_000 - 1))
  if not fits { return none }
  text = u64(wholes[units / scale]) | (u64(fractions[units % scale * (1000 / scale)]) << 32)
  if places == 1 { (text <<% 16) | (spaces >> 48) } else { text }
}

inline fn padding(text: u64) -> Int { (text ^ spaces).trailing_zeros() / 8 }

pub inline fn size(number: F64, places: Places) -> Int {
  if packed(number, places) is some(text) {
    8 - padding(text)
  } else {
    number.to_fixed(places).size
  }
}

// Writes the number so that it ends at `end`. Any of the eight bytes before that may become spaces.
pub inline fn write_before(edit out: [u8], end: Int, number: F64, places: Places) {
  if packed(number, places) is some(text) { return out.store_le64(end - 8, text) }
  text = number.to_fixed(places)
  out[end - text.size..end].copy_from(text)
}

pub inline fn add(edit out: List<u8>, number: F64, places: Places) {
  claim (old out).is_prefix_of(out)

  text = packed(number, places) else return out.extend(number.to_fixed(places))
  end = out.size + 8 - padding(text)
  out.put_le64(text >> (8 * padding(text)))
  out.truncate(end)
}

fn is_written_as_usual(number: F64) -> Bool {
  var found = List<u8>()
  add(edit found, number, 1)
  add(edit found, number, 3)
  var padded = List<u8>.filled(320, ' ')
  write_before(edit padded, 320, number, 1)
  found == (number.to_fixed(1) + number.to_fixed(3)).bytes
    and padded == number.to_fixed(1).pad_start(320).bytes
    and size(number, 1) == number.to_fixed(1).size
}

test "any number is written as to_fixed writes it" (number: F64) {
  expect is_written_as_usual(number)
}

test "so are those at and around each tie, and each change of length" (start: u16) {
  for whole in [0, 9, 99, 999, 9999, 99_999, 999_999, Int(start), Int(start) * 15] {
    for fraction in [0.0, 0.0005, 0.05, 0.0625, 0.15, 0.25, 0.3, 0.85, 0.9, 0.95, 0.999, 0.9995] {
      for nudge in [1.0 - F64.epsilon(), 1.0, 1.0 + F64.epsilon()] {
        number = (F64(whole) + fraction) * nudge
        expect is_written_as_usual(number) and is_written_as_usual(-number)
      }
    }
  }
}

test "and so is every whole part and every fraction" {
  for n in 0..10_000 { expect is_written_as_usual(F64(n) + F64(n % 1000) / 1000.0) }
}
