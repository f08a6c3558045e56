// The text format of a mesh, which README.md describes.
import ./lines { Invalid, Problem, Words }
import ./mesh { Mesh, Point, Vector }
import ./numbering { Finder, Number }
import ./permutation
import ./rows

// The comments are whole lines, each with its # and its line feed.
pub data Document { comments: List<u8>, mesh: Mesh }

// The points wait in the lists until the first line of another kind, which moves them into `body`.
type Reader { numbers: List<Number> = [], points: List<Point> = [], body: Body? = none }

// `positions` is scratch space for one element.
type Body { mesh: Mesh, finder: Finder, positions: List<u32> = [] }

const point_form: LogLine = "`point NUMBER X Y Z`"
const element_form: LogLine = "`element KIND POINT...`, where KIND begins with a letter"
const load_form: LogLine = "`load POINT FX FY FZ`"

pub fn read<E>(each_line: fn(fn([u8]) fails Invalid) fails E | Invalid) -> Document {
  var reader = Reader {}
  comments = lines.read(each_line, (keyword, edit words) => reader.parse(keyword, edit words))
  _ = reader.close_points()
  body = take reader.body else panic("the points were just closed")
  Document { comments, mesh: take body.mesh }
}

fn Reader.parse(edit self, keyword: [u8], edit words: Words) {
  if keyword == "point" { return @add_point(edit words) }
  if keyword == "element" { return @close_points().add_element(edit words) }
  if keyword == "load" { return @close_points().add_load(edit words) }
  fail Problem.expected("`point`, `element`, `load` or `end`")
}

fn Reader.add_point(edit self, edit words: Words) {
  if @body is not none { fail Problem.late_point }
  if @points.size >= permutation.max_size { fail Problem.too_large }
  (number, place) = number_and_vector(edit words, point_form)
  @numbers.push(number)
  @points.push(Point { place })
}

fn Reader.close_points(edit self) -> edit Body fails Invalid {
  if @body is none {
    mesh = Mesh.new(replace(edit @numbers, []), replace(edit @points, [])) catch repeated {
      fail Invalid { problem: :repeated_point(repeated.number) }
    }

    finder = mesh.numbering.finder()
    @body = Body { mesh, finder }
  }

  @body else panic("it was just set")
}

fn Body.add_element(edit self, edit words: Words) {
  kind = words.next()?.utf8() else fail Problem.expected(element_form)

  // Otherwise a line that left out its kind would lose its first point.
  if not kind[0].is_letter() { fail Problem.expected(element_form) }
  @positions.clear()
  while words.next() is some(word) { @positions.push(@find(lines.to_number(word))) }
  if @positions.is_empty() { fail Problem.expected(element_form) }
  if @positions.size > rows.max_items - @mesh.elements.items.size { fail Problem.too_large }

  // allow(slow-guard): the check only loops over this one element.
  @mesh.add_element(kind, @positions)
}

fn Body.add_load(edit self, edit words: Words) {
  (number, load) = number_and_vector(edit words, load_form)
  position = @find(number)
  if @mesh.points[position].load is not none { fail Problem.second_load(number) }
  @mesh.set_load(position, load)
}

fn Body.find(self, number: Number) -> u32 {
  @finder.position(number) else fail Problem.unknown_point(number)
}

// Reads the rest of a line that has the given form.
fn number_and_vector(edit words: Words, form: LogLine) -> (Number, Vector) {
  number = lines.to_number(words.next() else fail Problem.expected(form))
  var vector: Vector = [0.0; 3]
  for edit value in vector {
    word = words.next() else fail Problem.expected(form)
    value = word.to_float() else fail Problem.bad_value
  }

  if words.next() is not none { fail Problem.expected(form) }
  (number, vector)
}

pub fn Document.write<E>(self, add: fn([u8]) fails E) {
  numbers = @mesh.numbering.numbers
  add(@comments)
  lines.write_each(numbers.size, add, (edit text, position) => {
    text.add("point {numbers[position]}")
    finish_with_vector(edit text, @mesh.points[position].place)
  })

  lines.write_each(@mesh.elements.count(), add, (edit text, element) => {
    text.add("element {@mesh.kind(element)}")
    for position in @mesh.elements.row(element) { text.add(" {numbers[position]}") }
    text.push('\n')
  })

  lines.write_each(numbers.size, add, (edit text, position) => {
    load = @mesh.points[position].load else return
    text.add("load {numbers[position]}")
    finish_with_vector(edit text, load)
  })

  add("end\n")
}

// Each value is written with the fewest digits that read back as the same bits.
fn finish_with_vector(edit text: Text, vector: Vector) {
  for value in vector {
    text.push(' ')

    // add_f64 would drop the sign of a negative zero.
    if value.bits() == u64(1) << 63 { text.add("-0") } else { text.add_f64(value) }
  }

  text.push('\n')
}
