// The text format of a mesh, which README.md describes.
import ./lines { Invalid, Problem, Words }
import ./mesh { Mesh, Point, Vector }
import ./numbering { Finder, Number }
import ./permutation
import ./rows

// The comments are whole lines, each with its # and its line feed.
pub data Document { comments: List<u8>, mesh: Mesh }

// Takes a file a line at a time, so that its text is never all in memory.
pub type Reader {
  line_number: Int = 0,
  has_ended: Bool = false,
  comments: List<u8> = [],
  // The points wait here until the first line of another kind, which moves them into `body`.
  numbers: List<Number> = [],
  points: List<Point> = [],
  body: Body? = none,
}

// `positions` is scratch space for one element.
type Body { mesh: Mesh, finder: Finder, positions: List<u32> = [] }

const point_form: LogLine = "`point NUMBER X Y Z`"
const element_form: LogLine = "`element KIND POINT...`, where KIND begins with a letter"
const load_form: LogLine = "`load POINT FX FY FZ`"

pub fn Reader.new() -> Reader { Reader {} }

pub fn Reader.add_line(edit self, line: [u8]) fails Invalid {
  @line_number += 1
  @parse(line) catch Problem(problem) { fail Invalid { line: @line_number, problem } }
}

pub fn Reader.finish(take self) -> Document fails Invalid {
  if not @has_ended { fail Invalid { problem: :no_end } }
  body = take @body else panic("`end` closes the points")
  Document { comments: take @comments, mesh: take body.mesh }
}

fn Reader.parse(edit self, line: [u8]) {
  var words = Words.new(line)
  keyword = words.next() else return
  if keyword.starts_with("#") {
    @comments.extend(line.trim())
    @comments.push('\n')
    return
  }

  if @has_ended { fail Problem.after_end }
  if keyword == "point" { return @add_point(edit words) }
  if keyword == "element" { return @close_points().add_element(edit words) }
  if keyword == "load" { return @close_points().add_load(edit words) }
  if keyword != "end" { fail Problem.expected("`point`, `element`, `load` or `end`") }
  if words.next() is not none { fail Problem.after_end }
  _ = @close_points()
  @has_ended = true
}

fn Reader.add_point(edit self, edit words: Words) {
  if @body is not none { fail Problem.late_point }
  if @points.size >= permutation.max_size { fail Problem.too_large }
  (number, place) = number_and_vector(edit words, point_form)
  @numbers.push(number)
  @points.push(Point { place })
}

fn Reader.close_points(edit self) -> edit Body fails Invalid {
  if @body is none {
    mesh = Mesh.new(replace(edit @numbers, []), replace(edit @points, [])) catch repeated {
      fail Invalid { problem: :repeated_point(repeated.number) }
    }

    finder = mesh.numbering.finder()
    @body = Body { mesh, finder }
  }

  @body else panic("it was just set")
}

fn Body.add_element(edit self, edit words: Words) {
  kind = words.next()?.utf8() else fail Problem.expected(element_form)

  // Otherwise a line that left out its kind would lose its first point.
  if not kind[0].is_letter() { fail Problem.expected(element_form) }
  @positions.clear()
  while words.next() is some(word) { @positions.push(@find(lines.to_number(word))) }
  if @positions.is_empty() { fail Problem.expected(element_form) }
  if @positions.size > rows.max_items - @mesh.elements.items.size { fail Problem.too_large }

  // allow(slow-guard): the check only loops over this one element.
  @mesh.add_element(kind, @positions)
}

fn Body.add_load(edit self, edit words: Words) {
  (number, load) = number_and_vector(edit words, load_form)
  position = @find(number)
  if @mesh.points[position].load is not none { fail Problem.second_load(number) }
  @mesh.set_load(position, load)
}

fn Body.find(self, number: Number) -> u32 {
  @finder.position(number) else fail Problem.unknown_point(number)
}

// Reads the rest of a line that has the given form.
fn number_and_vector(edit words: Words, form: LogLine) -> (Number, Vector) {
  number = lines.to_number(words.next() else fail Problem.expected(form))
  var vector: Vector = [0.0; 3]
  for edit value in vector {
    word = words.next() else fail Problem.expected(form)
    value = word.to_float() else fail Problem.bad_value
  }

  if words.next() is not none { fail Problem.expected(form) }
  (number, vector)
}

pub fn Document.write<E>(self, add: fn([u8]) fails E) {
  numbers = @mesh.numbering.numbers
  add(@comments)
  lines.write_each(numbers.size, add, (edit text, position) => {
    text.add("point {numbers[position]}")
    finish_with_vector(edit text, @mesh.points[position].place)
  })

  lines.write_each(@mesh.elements.count(), add, (edit text, element) => {
    text.add("element {@mesh.kind(element)}")
    for position in @mesh.elements.row(element) { text.add(" {numbers[position]}") }
    text.push('\n')
  })

  lines.write_each(numbers.size, add, (edit text, position) => {
    load = @mesh.points[position].load else return
    text.add("load {numbers[position]}")
    finish_with_vector(edit text, load)
  })

  add("end\n")
}

// Each value is written with the fewest digits that read back as the same bits.
fn finish_with_vector(edit text: Text, vector: Vector) {
  for value in vector {
    text.push(' ')

    // add_f64 would drop the sign of a negative zero.
    if value.bits() == u64(1) << 63 { text.add("-0") } else { text.add_f64(value) }
  }

  text.push('\n')
}
