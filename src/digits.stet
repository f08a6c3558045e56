// Whole numbers in decimal, eight digits at a time.

// How many bytes `write` may change.
pub const room = 24

const zeros: u64 = 0x3030_3030_3030_3030

// The four digits of each number, one to a byte, with the first in the lowest.
const quads: List<u32> = List.filled_by(10_000, n => {
  u32((n / 1000) | ((n / 100 % 10) << 8) | ((n / 10 % 10) << 16) | ((n % 10) << 24))
})

inline fn eight_digits(number: u32) -> u64 {
  u64(quads[number / 10_000]) | (u64(quads[number % 10_000]) << 32)
}

// Writes a positive number, and returns how many bytes that took.
pub inline fn write(number: Int, edit out: [u8]) -> Int {
  require number >= 1, out.size >= room

  if number < 100_000_000 {
    write_short(u32(number), edit out)
  } else {
    write_long(number, edit out)
  }
}

inline fn write_short(number: u32, edit out: [u8]) -> Int {
  digits = eight_digits(number)
  skipped_bits = digits.trailing_zeros() & 56
  out.store_le64(0, (digits | zeros) >> skipped_bits)
  8 - skipped_bits / 8
}

fn write_long(number: Int, edit out: [u8]) -> Int {
  high = number / 100_000_000
  size = if high < 100_000_000 {
    write_short(u32(high), edit out)
  } else {
    write_long(high, edit out)
  }

  out.store_le64(size, eight_digits(u32(number % 100_000_000)) | zeros)
  size + 8
}
