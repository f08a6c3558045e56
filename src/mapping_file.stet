// The text format of a mapping: a line for each point, with its old number and then its new one.
import ./digits
import ./fault { Invalid, Problem }
import ./lines { Format, Reading, Tally, Words, expected }
import ./mapping { Mapping }
import ./numbering { Listing, Number }
import ./page { Page, put_number }
import ./permutation
import ./quick

const pair_form: LogLine = "`OLD NEW`"

pub type Reader { old_numbers: Listing = Listing.new(), new_numbers: List<Number> = [] }

pub fn Reader.new() -> Reader { Reader {} }

pub Reader is Format {
  Context = ()
  Part = Reader

  fn parse(edit self, first: [u8], edit words: Words) fails Problem | Invalid {
    @add_pair(first, edit words)
  }

  fn check_repeats(edit self) fails Invalid { _ = replace(edit self, Reader {}).into_mapping() }

  fn is_settled(self) -> Bool { true }
  fn context(self) -> () { () }
  fn scan(_context: (), text: [u8], edit tally: Tally) -> Reader? { scan_pairs(text, edit tally) }

  fn append(edit self, part: Reader, _earlier_lines: Int) -> Bool {
    if part.new_numbers.size > permutation.max_size - @new_numbers.size { return false }
    @old_numbers.append(part.old_numbers)
    @new_numbers.extend(part.new_numbers)
    true
  }
}

fn Reader.add_pair(edit self, first: [u8], edit words: Words) {
  second = words.next() else fail expected(pair_form)
  if words.next() is not none { fail expected(pair_form) }
  if @old_numbers.size >= permutation.max_size { fail lines.too_large() }
  @old_numbers.push(lines.to_number(first))
  @new_numbers.push(lines.to_number(second))
}

simd fn scan_pairs(text: [u8], edit tally: Tally) -> Reader? {
  var pairs = Reader {}
  pairs.new_numbers.reserve(text.size / 12)
  tally.scan(
    text,
    pairs,
    (edit part, line) => part.quick_pair(line),
    (edit part, first, edit words) => part.add_pair(first, edit words),
  )
}

inline fn Reader.quick_pair(edit self, line: [u8]) -> Int? {
  (old_number, middle) = try quick.number(line, 0)
  (new_number, end) = try quick.number(line, try quick.next_word(line, middle))
  size = try quick.line_end(line, end)
  @old_numbers.push(old_number)
  @new_numbers.push(new_number)
  size
}

pub fn finish(take reading: Reading<Reader>) -> Mapping {
  (reader, _) = reading.finish()
  reader.into_mapping()
}

fn Reader.into_mapping(take self) -> Mapping {
  Reader { old_numbers, new_numbers } = take self
  Mapping.of_pairs(old_numbers, new_numbers) catch repeated {
    fail lines.repeated_point(repeated.number)
  }
}

const pairs_per_page = 1 << 15

pub fn page_count(mapping: Mapping) -> Int { mapping.size() / pairs_per_page + 1 }

pub fn write_page(mapping: Mapping, index: Int, edit output: Page) {
  if index == 0 { output.add("# old new\n") }
  from = index * pairs_per_page
  write_pairs(mapping, from, min(from + pairs_per_page, mapping.size()), edit output)
  if index == page_count(mapping) - 1 { output.add("end\n") }
}

simd fn write_pairs(mapping: Mapping, from: Int, to: Int, edit output: Page) {
  output.add_with((to - from) * 2 * digits.room, (edit out) => {
    var at = 0
    for position in from..to {
      at = put_number(edit out, at, mapping.before.number(position), ' ')
      at = put_number(edit out, at, mapping.new_number(position), '\n')
    }

    at
  })
}
