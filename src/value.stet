// A coordinate or a force. It's never computed with, so a short one is kept as the text that will
// be written, and doesn't have to be converted to a float and back.
//
// That changes no answer. Two decimals of up to 15 digits never round to the same float, so such a
// decimal, without its needless zeros, is already the shortest way to write its float.
import masks
import ./digits

// These are the bits of a finite float, or else the sign, `text_tag` and 13 characters of four bits
// each: the first seven in the low halves of the bytes, and the others in the high halves.
pub type Value { bits: u64 }

pub type Vector = [Value; 3]

const sign_bit: u64 = 1 << 63
const text_tag: u64 = 0x7ff0_0000_0000_0000
const max_characters = 13
const first_characters: u64 = 0x000f_0f0f_0f0f_0f0f
const last_characters: u64 = 0x0000_0f0f_0f0f_0f0f
const each_byte: u64 = 0x0101_0101_0101_0101

// For each size, this sets all the bits of the characters that are left over.
const padding: List<u64> = List.filled_by(max_characters + 1, size => {
  var bits = text_tag
  for at in size..max_characters {
    bits |= u64(15) << (if at < 7 { 8 * at } else { 8 * at - 52 })
  }

  bits
})

// How many bytes `scan` may look at, and `write` may change.
pub const room = 32

// `characters` begins with `size` digits and points.
inline fn pack(is_negative: Bool, characters: [u8], size: Int) -> Value {
  first = characters.load_le64(0) & first_characters
  last = characters.load_le64(7) & last_characters
  Value { bits: (u64(Int(is_negative)) << 63) | padding[size] | first | (last << 4) }
}

// Reads a short value such as -12.50 from the start of `text`, and says how many bytes it took. The
// caller has to see that the word ends there. If this returns none, `parse` may still succeed.
pub inline fn Value.scan(text: [u8]) -> (Value, Int)? {
  require text.size >= room

  is_negative = text[0] == '-'
  characters = text[Int(is_negative)..][..16]
  others = ~u32(masks.bitmask_x16(k => characters[k] -% '0' < 10))
  points = u32(masks.bitmask_x16(k => characters[k] == '.'))
  zeros = u32(masks.bitmask_x16(k => characters[k] == '0'))
  whole = others.trailing_zeros()
  point = points & (u32(1) << whole)
  end = (others ^ point).trailing_zeros()

  // Zeros at the end of a fraction are dropped, and so is a point with nothing after it.
  size = max(whole, (~(zeros | point) & ((u32(1) << end) - 1)).bit_width())
  has_leading_zero = ((zeros & 1) == 1) & (whole > 1)
  needs_exponent = (characters.load_le64(0) == "0.000000".bytes.load_le64(0)) & (size > 1)
  if (whole == 0) | (end == 16) | (size > max_characters) | has_leading_zero | needs_exponent {
    return none
  }

  (pack(is_negative, characters, size), Int(is_negative) + end)
}

// Like `scan`, for a value such as -1.250000e+01.
pub fn Value.scan_scientific(text: [u8]) -> (Value, Int)? {
  require text.size >= room

  is_negative = text[0] == '-'
  characters = text[Int(is_negative)..][..room - 1]
  if characters[0] is not '1'..='9' or characters[1] != '.' { return none }
  end = (~(u32(masks.bitmask_x16(k => characters[k] -% '0' < 10)) | 2)).trailing_zeros()
  [marker, sign, tens, ones] = characters[end..end + 4] else return none
  if (marker | 0x20) != 'e' or sign is not '+' | '-' { return none }
  if not (tens.is_digit() and ones.is_digit()) { return none }
  exponent = (10 * Int(tens - '0') + Int(ones - '0')) * (if sign == '-' { -1 } else { 1 })
  if not (-6 <= exponent < max_characters) { return none }

  // The digits are laid out among zeros, with the point where the exponent puts it.
  var plain = [u8('0'); room]
  whole = max(exponent, 0) + 1
  var size = whole
  for place in 0..end - 1 {
    digit = characters[place + Int(place > 0)]
    at = place + max(-exponent, 0) + Int(place > exponent)
    plain[at] = digit
    size = if digit == '0' { size } else { max(size, at + 1) }
  }

  plain[whole] = '.'
  if size > max_characters { return none }
  (pack(is_negative, plain, size), Int(is_negative) + end + 4)
}

// Returns none unless the word is a finite number.
pub fn Value.parse(word: [u8]) -> Value? {
  if word.size < room {
    var padded = [u8(' '); room]
    padded[..word.size].copy_from(word)
    scanned = Value.scan(padded)
    if scanned is some((value, size)) and size == word.size { return value }
    if Value.scan_scientific(padded) is some((value, size)) and size == word.size { return value }
  }

  Value.parse_float(word)
}

// Like `parse`, for a word that's known not to be short.
pub fn Value.parse_float(word: [u8]) -> Value? { Value { bits: (try word.to_float()).bits() } }

// Writes the fewest digits that read back as the same float, and returns how many bytes that took.
pub inline fn Value.write(self, edit out: [u8]) -> Int {
  require out.size >= room

  if (@bits & text_tag) != text_tag { return write_float(F64.from_bits(@bits), edit out) }
  sign_size = Int(@bits >> 63)
  first = @bits & first_characters
  last = (@bits >> 4) & last_characters
  out[0] = '-'
  out.store_le64(sign_size, to_ascii(first))
  out.store_le64(sign_size + 7, to_ascii(last))
  unused = (((first + each_byte) & (16 * each_byte)) >> 1) | ((last + each_byte) & (16 * each_byte))
  sign_size + max_characters - unused.count_ones()
}

// A point is 0x2e, and a digit is from 0x30 to 0x39.
inline fn to_ascii(characters: u64) -> u64 {
  (characters | (0x30 * each_byte)) ^ ((characters + 2 * each_byte) & (16 * each_byte))
}

fn write_float(float: F64, edit out: [u8]) -> Int {
  var text = ""

  // add_f64 would drop the sign of a negative zero.
  if float.bits() == sign_bit { text.add("-0") } else { text.add_f64(float) }
  out[..text.size].copy_from(text)
  text.size
}

const scales: List<F64> = List.filled_by(max_characters + 1, whole => 10.0.powi(whole - 15))

// Quickly returns the value, to about twelve digits.
pub inline fn Value.estimate(self) -> F64 {
  if (@bits & text_tag) != text_tag { return F64.from_bits(@bits) }
  first = @bits & first_characters
  last = (@bits >> 4) & last_characters

  // The point and the padding are read as zeros, so the fraction comes out ten times too small.
  first_others = ((first + 2 * each_byte) >> 4) & each_byte
  last_others = ((last + 2 * each_byte) >> 4) & each_byte
  whole = if first_others != 0 {
    first_others.trailing_zeros() / 8
  } else {
    7 + min(last_others.trailing_zeros() / 8, 6)
  }

  spelled = digits.value_of(first & ~(first_others * 15), 7) * 100_000_000
    + digits.value_of(last & ~(last_others * 15), 8)
  shrunk = F64(spelled) * scales[whole]
  whole_part = F64((shrunk + 0.5).to_int_clamped(0, 1 << 50))
  (whole_part + (shrunk - whole_part) * 10.0) * F64(1 - 2 * Int(@bits >> 63))
}
