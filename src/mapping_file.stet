// The text format of a mapping: a line for each point, with its old number and then its new one.
import ./lines
import ./mapping { Mapping }

pub fn write<E>(mapping: Mapping, add: fn([u8]) fails E) {
  add("# old new\n")
  lines.write_each(mapping.size(), add, (edit text, position) => {
    text.add("{mapping.before.numbers[position]} {mapping.new_number(position)}\n")
  })

  add("end\n")
}
