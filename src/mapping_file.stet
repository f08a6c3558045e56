// The text format of a mapping: a line for each point, with its old number and then its new one.
import ./lines { Invalid, Problem }
import ./mapping { Mapping }
import ./numbering { Listing, Number }
import ./digits
import ./page { Page, put_number }
import ./permutation

const pair_form: LogLine = "`OLD NEW`"

pub fn read<E>(each_line: fn(fn([u8]) fails Invalid) fails E | Invalid) -> Mapping {
  var old_numbers = Listing.new(), new_numbers = List<Number>()
  _ = lines.read(each_line, (first, edit words) => {
    second = words.next() else fail Problem.expected(pair_form)
    if words.next() is not none { fail Problem.expected(pair_form) }
    if old_numbers.size >= permutation.max_size { fail Problem.too_large }
    old_numbers.push(lines.to_number(first))
    new_numbers.push(lines.to_number(second))
  })

  Mapping.of_pairs(old_numbers, new_numbers) catch repeated {
    fail Invalid { problem: :repeated_point(repeated.number) }
  }
}

pub fn write<E>(mapping: Mapping, add: fn([u8]) fails E) {
  add("# old new\n")
  lines.write_each(
    mapping.size(),
    add,
    (edit out, from, to) => write_pairs(mapping, from, to, edit out),
  )
  add("end\n")
}

simd fn write_pairs(mapping: Mapping, from: Int, to: Int, edit output: Page) {
  output.add_with((to - from) * 2 * digits.room, (edit out) => {
    var at = 0
    for position in from..to {
      at = put_number(edit out, at, mapping.before.number(position), ' ')
      at = put_number(edit out, at, mapping.new_number(position), '\n')
    }

    at
  })
}
