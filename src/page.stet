// A piece of output that's being made.
import ./digits
import ./value { Value }

// `bytes` is longer than the text, so that each word can be stored with a few wide writes.
pub type Page { bytes: List<u8> = [], size: Size = 0 }

pub fn Page.new() -> Page { Page {} }

pub fn Page.clear(edit self) { @size = 0 }

pub fn Page.text(self) -> [u8] { @bytes[..@size] }

// Lets `fill` write up to `most` bytes. It returns how many of them to keep.
pub inline fn Page.add_with(edit self, most: Int, fill: fn(edit [u8]) -> Int) {
  @bytes.grow_to(@size + most, 0)
  @size += fill(edit @bytes[@size..])
}

pub fn Page.add(edit self, text: [u8]) {
  @add_with(text.size, (edit out) => put(edit out, 0, text))
}

// Each of these writes a word at `at`, and returns where it ends.
pub inline fn put(edit out: [u8], at: Int, text: [u8]) -> Int {
  out[at..at + text.size].copy_from(text)
  at + text.size
}

pub inline fn put_number(edit out: [u8], at: Int, number: Int, then: u8) -> Int {
  edit word = out[at..at + digits.room]
  size = digits.write(number, edit word)
  word[size] = then
  at + size + 1
}

pub inline fn put_value(edit out: [u8], at: Int, given: Value, then: u8) -> Int {
  edit word = out[at..at + value.room]
  size = given.write(edit word)
  word[size] = then
  at + size + 1
}
