// The text format of a mesh, which README.md describes.
import ./lines { Invalid, Problem, Words }
import ./mesh { Mesh }
import ./kinds { Kinds }
import ./loads { Loads }
import ./marks { Marks }
import ./numbering { Listing, Number, Numbering }
import ./permutation
import ./rows { Rows }
import ./value { Value, Vector }
import ./digits
import ./page { Page, put, put_number, put_value }

// The comments are whole lines, each with its # and its line feed.
pub data Document { comments: List<u8>, mesh: Mesh }

// The points are sorted at the first line of another kind, which begins `body`.
type Reader { numbers: Listing = Listing.new(), points: List<Vector> = [], body: Body? = none }

type Body {
  numbering: Numbering,
  elements: Rows = Rows.new(),
  kinds: Kinds = Kinds.new(),
  loaded: List<u32> = [],
  forces: List<Vector> = [],
  has_load: Marks,
}

const point_form: LogLine = "`point NUMBER X Y Z`"
const element_form: LogLine = "`element KIND POINT...`, where KIND begins with a letter"
const load_form: LogLine = "`load POINT FX FY FZ`"

pub fn read<E>(each_line: fn(fn([u8]) fails Invalid) fails E | Invalid) -> Document {
  var reader = Reader {}
  comments = lines.read(each_line, (keyword, edit words) => reader.parse(keyword, edit words))
  _ = reader.close_points()
  body = take reader.body else panic("the points were just closed")
  loads = Loads.new(take body.loaded, take body.forces)
  mesh =
    Mesh.new(take body.numbering, take reader.points, take body.elements, take body.kinds, loads)
  Document { comments, mesh }
}

fn Reader.parse(edit self, keyword: [u8], edit words: Words) {
  if keyword == "point" { return @add_point(edit words) }
  if keyword == "element" { return @close_points().add_element(edit words) }
  if keyword == "load" { return @close_points().add_load(edit words) }
  fail Problem.expected("`point`, `element`, `load` or `end`")
}

fn Reader.add_point(edit self, edit words: Words) {
  if @body is not none { fail Problem.late_point }
  if @points.size >= permutation.max_size { fail Problem.too_large }
  (number, place) = number_and_vector(edit words, point_form)
  @numbers.push(number)
  @points.push(place)
}

fn Reader.close_points(edit self) -> edit Body fails Invalid {
  if @body is none {
    sorted = replace(edit @numbers, Listing.new()).sort_along(edit @points) catch repeated {
      fail Invalid { problem: :repeated_point(repeated.number) }
    }

    @body = Body { numbering: sorted, has_load: Marks.new(@points.size) }
  }

  @body else panic("it was just set")
}

fn Body.add_element(edit self, edit words: Words) {
  kind = words.next()?.utf8() else fail Problem.expected(element_form)

  // Otherwise a line that left out its kind would lose its first point.
  if not kind[0].is_letter() { fail Problem.expected(element_form) }
  var positions = List<u32>()
  while words.next() is some(word) { positions.push(@find(lines.to_number(word))) }
  if positions.is_empty() { fail Problem.expected(element_form) }
  if positions.size > rows.max_items - @elements.items.size { fail Problem.too_large }
  @elements.add(positions)
  @kinds.add(kind)
}

fn Body.add_load(edit self, edit words: Words) {
  (number, load) = number_and_vector(edit words, load_form)
  position = @find(number)
  if @has_load.set(position) { fail Problem.second_load(number) }
  @loaded.push(position)
  @forces.push(load)
}

fn Body.find(self, number: Number) -> u32 {
  @numbering.position(number) else fail Problem.unknown_point(number)
}

// Reads the rest of a line that has the given form.
fn number_and_vector(edit words: Words, form: LogLine) -> (Number, Vector) {
  number = lines.to_number(words.next() else fail Problem.expected(form))
  vector = [
    next_value(edit words, form),
    next_value(edit words, form),
    next_value(edit words, form),
  ]
  if words.next() is not none { fail Problem.expected(form) }
  (number, vector)
}

fn next_value(edit words: Words, form: LogLine) -> Value {
  Value.parse(words.next() else fail Problem.expected(form)) else fail Problem.bad_value
}

pub fn Document.write<E>(self, add: fn([u8]) fails E) {
  add(@comments)
  lines.write_each(
    @mesh.points.size,
    add,
    (edit out, from, to) => write_points(@mesh, from, to, edit out),
  )
  lines.write_each(
    @mesh.elements.count(),
    add,
    (edit out, from, to) => write_elements(@mesh, from, to, edit out),
  )
  lines.write_each(
    @mesh.loads.forces.size,
    add,
    (edit out, from, to) => write_loads(@mesh, from, to, edit out),
  )
  add("end\n")
}

const vector_line_room = "point ".size + digits.room + 3 * value.room

simd fn write_points(mesh: Mesh, from: Int, to: Int, edit output: Page) {
  output.add_with((to - from) * vector_line_room, (edit out) => {
    var at = 0
    for position in from..to {
      at = put(edit out, at, "point ")
      at = put_vector(edit out, at, mesh.numbering.number(position), mesh.points[position])
    }

    at
  })
}

simd fn write_elements(mesh: Mesh, from: Int, to: Int, edit output: Page) {
  mesh.kinds.each_run(from, to, (kind, first, end) => {
    mentions = Int(mesh.elements.starts[end]) - mesh.elements.starts[first]
    output.add_with(
      (end - first) * ("element  ".size + kind.size) + mentions * digits.room,
      (edit out) => {
        var at = 0
        for element in first..end {
          at = put(edit out, at, "element ")
          at = put(edit out, at, kind)
          at = put(edit out, at, " ")
          for position in mesh.elements.row(element) {
            at = put_number(edit out, at, mesh.numbering.number(position), ' ')
          }

          out[at - 1] = '\n'
        }

        at
      },
    )
  })
}

simd fn write_loads(mesh: Mesh, from: Int, to: Int, edit output: Page) {
  output.add_with((to - from) * vector_line_room, (edit out) => {
    var at = 0
    for load in from..to {
      at = put(edit out, at, "load ")
      at = put_vector(
        edit out,
        at,
        mesh.numbering.number(mesh.loads.positions[load]),
        mesh.loads.forces[load],
      )
    }

    at
  })
}

// Writes the rest of a point's or a load's line.
inline fn put_vector(edit out: [u8], start: Int, number: Number, vector: Vector) -> Int {
  var at = put_number(edit out, start, number, ' ')
  at = put_value(edit out, at, vector[0], ' ')
  at = put_value(edit out, at, vector[1], ' ')
  put_value(edit out, at, vector[2], '\n')
}
