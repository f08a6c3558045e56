// Reads the words of an ordinary line, with wide loads. `line` runs on to the end of its chunk.
//
// Each function returns none for what's unusual or wrong, or too near that end, and the line is
// then read the plain way. A word is returned with the place where it ends.
import masks
import ./digits
import ./numbering { Number }
import ./value { Value, Vector }

// Returns where the next word begins, if blanks follow the one that ends at `end`.
pub inline fn next_word(line: [u8], end: Int) -> Int? {
  pair = try line.le16(end)
  if (pair & 0xff) == ' ' and (pair >> 8) > ' ' { return end + 1 }
  at = after_blanks(line, end)
  if at > end and (try line.get(at)) > ' ' { at } else { none }
}

// Returns the line's size, if nothing but blanks follows the word that ends at `end`.
pub inline fn line_end(line: [u8], end: Int) -> Int? {
  if line.get(end) == '\n' { return end + 1 }
  blanks_end = after_blanks(line, end)
  at = blanks_end + Int(line.get(blanks_end) == '\r')
  if line.get(at) == '\n' { at + 1 } else { none }
}

inline fn after_blanks(line: [u8], from: Int) -> Int {
  var at = from
  while at < line.size and line[at] is ' ' | '\t' { at += 1 }
  at
}

// Finds the first space or control character.
pub inline fn word_end(line: [u8], at: Int) -> Int? {
  for from in at..line.size - 15 by 16 {
    block = line[from..from + 16]
    ends = masks.bitmask_x16(k => block[k] <= ' ')
    if ends != 0 { return from + ends.trailing_zeros() }
  }

  none
}

pub inline fn number(line: [u8], at: Int) -> (Number, Int)? {
  (found, size) = try digits.scan(try line.slice(at, at + digits.room))
  (try Number.of(found), at + size)
}

inline fn next_value(line: [u8], end: Int) -> (Value, Int)? {
  at = try next_word(line, end)
  text = try line.slice(at, at + value.room)
  if Value.scan(text) is some((found, size)) and text[size] <= ' ' { return (found, at + size) }
  rare_value(line, at)
}

simd fn rare_value(line: [u8], at: Int) -> (Value, Int)? {
  end = try word_end(line, at)
  if Value.scan_scientific(line[at..]) is some((found, size)) and at + size == end {
    return (found, end)
  }

  (try Value.parse_float(line[at..end]), end)
}

// Reads the rest of a point's or a load's line, and returns the line's size too.
pub inline fn number_and_vector(line: [u8], keyword_end: Int) -> (Number, Vector, Int)? {
  (found, number_end) = try number(line, try next_word(line, keyword_end))
  (x, x_end) = try next_value(line, number_end)
  (y, y_end) = try next_value(line, x_end)
  (z, z_end) = try next_value(line, y_end)
  (found, [x, y, z], try line_end(line, z_end))
}
