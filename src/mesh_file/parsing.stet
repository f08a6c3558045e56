// The plain way to read a mesh's line, which accepts any valid one, or says what's wrong with it.
part of mesh_file

const any_form: LogLine = "`point`, `element`, `load`, `set`, `support` or `end`"
const point_form: LogLine = "`point NUMBER X Y Z`"
const element_form: LogLine = "`element KIND POINT...`, where KIND begins with a letter"
const load_form: LogLine = "`load POINT FX FY FZ`"
const set_form: LogLine = "`set NAME POINT...`, where NAME begins with a letter"
const support_form: LogLine = "`support WHERE AXES`, where AXES is x, y, z, xy, xz, yz or xyz"

fn Content.parse_point(edit self, keyword: [u8], edit words: Words) {
  if keyword != "point" { fail expected(any_form) }
  if @points.size >= permutation.max_size { fail lines.too_large() }
  (number, place) = number_and_vector(edit words, point_form)
  @numbers.push(number)
  @points.push(place)
}

fn Content.parse_body(edit self, numbering: Numbering, keyword: [u8], edit words: Words) {
  if keyword == "point" {
    fail Problem("all points have to come before the elements, loads, sets and supports")
  }

  if keyword == "element" {
    return parse_named_row(edit @elements, edit @kinds, numbering, edit words, element_form)
  }

  if keyword == "set" {
    return parse_named_row(edit @sets.lines, edit @sets.names, numbering, edit words, set_form)
  }

  if keyword == "support" { return @add_support(numbering, edit words) }
  if keyword != "load" { fail expected(any_form) }
  (number, force) = number_and_vector(edit words, load_form)
  @loaded.push(find(numbering, number))
  @forces.push(force)
}

// Reads the rest of an element's line or a set's, which is a name and then some points.
fn parse_named_row(
  edit all: Rows,
  edit row_names: Names,
  numbering: Numbering,
  edit words: Words,
  form: LogLine,
) {
  name = match name_rules.classify(words.next() else fail expected(form)) {
    :name(name) => name
    :has_separator(separator) => fail name_rules.problem_with(separator)
    :not_a_name => fail expected(form)
  }

  var positions = List<u32>()
  while words.next() is some(word) { positions.push(find(numbering, lines.to_number(word))) }
  if positions.is_empty() { fail expected(form) }
  if positions.size > rows.max_items - all.items.size { fail lines.too_large() }
  all.add(positions)
  row_names.add(name)
}

fn Content.add_support(edit self, numbering: Numbering, edit words: Words) {
  target = words.next() else fail expected(support_form)
  spelling = name_rules.classify(target)
  if spelling is :has_separator(separator) { fail name_rules.problem_with(separator) }
  axes = Axes.from_name(words.next()?.utf8() else "") else fail expected(support_form)
  if words.next() is not none { fail expected(support_form) }
  place: Place = if spelling is :name(name) {
    _ = @wanted_sets.get_or_insert(name, words.line_number)
    :set(name)
  } else {
    :point(find(numbering, lines.to_number(target)))
  }

  @supports.push(Support { place, axes })
}

fn find(numbering: Numbering, number: Number) -> u32 {
  numbering.position(number) else fail Problem("there's no point {number}")
}

// Reads the rest of a line that has the given form.
fn number_and_vector(edit words: Words, form: LogLine) -> (Number, Vector) {
  number = lines.to_number(words.next() else fail expected(form))
  vector = [
    next_value(edit words, form),
    next_value(edit words, form),
    next_value(edit words, form),
  ]
  if words.next() is not none { fail expected(form) }
  (number, vector)
}

fn next_value(edit words: Words, form: LogLine) -> Value {
  Value.parse(words.next() else fail expected(form))
    else fail Problem("a coordinate or a force has to be a finite number, such as -1.5 or 2e6")
}
