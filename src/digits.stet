// Whole numbers in decimal, eight digits at a time.

import masks

// How many bytes `scan` may look at, and `write` may change.
pub const room = 24

const zeros: u64 = 0x3030_3030_3030_3030

// The four digits of each number, one to a byte, with the first in the lowest.
const quads: List<u32> = List.filled_by(10_000, n => {
  u32((n / 1000) | ((n / 100 % 10) << 8) | ((n / 10 % 10) << 16) | ((n % 10) << 24))
})

inline fn eight_digits(number: u32) -> u64 {
  u64(quads[number / 10_000]) | (u64(quads[number % 10_000]) << 32)
}

// Reads a number of up to 15 digits from the start of `text`, and says how many bytes it took.
pub inline fn scan(text: [u8]) -> (Int, Int)? {
  require text.size >= room

  size = (~u32(masks.bitmask_x16(k => text[k] -% '0' < 10))).trailing_zeros()
  if 1 <= size <= 8 { return (value_of(text.load_le64(0), size), size) }
  if not (8 < size < 16) { return none }
  (
    value_of(text.load_le64(0), size - 8) * 100_000_000 + value_of(text.load_le64(size - 8), 8),
    size,
  )
}

// Returns the number that the first `count` bytes spell. Each step joins neighboring groups of
// digits, and what overflows isn't needed.
pub inline fn value_of(bytes: u64, count: Int) -> Int {
  require 1 <= count <= 8

  ones = (bytes <<% (64 - 8 * count)) & 0x0f0f_0f0f_0f0f_0f0f
  pairs = ((ones *% (1 + (10 << 8))) >> 8) & 0x00ff_00ff_00ff_00ff
  fours = ((pairs *% (1 + (100 << 16))) >> 16) & 0x0000_ffff_0000_ffff
  Int((fours *% (1 + (10_000 << 32))) >> 32)
}

// Writes a positive number, and returns how many bytes that took.
pub inline fn write(number: Int, edit out: [u8]) -> Int {
  require number >= 1, out.size >= room

  if number < 100_000_000 {
    write_short(u32(number), edit out)
  } else {
    write_long(number, edit out)
  }
}

inline fn write_short(number: u32, edit out: [u8]) -> Int {
  digits = eight_digits(number)
  skipped_bits = digits.trailing_zeros() & 56
  out.store_le64(0, (digits | zeros) >> skipped_bits)
  8 - skipped_bits / 8
}

fn write_long(number: Int, edit out: [u8]) -> Int {
  high = number / 100_000_000
  size = if high < 100_000_000 {
    write_short(u32(high), edit out)
  } else {
    write_long(high, edit out)
  }

  out.store_le64(size, eight_digits(u32(number % 100_000_000)) | zeros)
  size + 8
}
