// The text format of a mesh, which README.md describes.
import system
import ./digits
import ./fault { Invalid, Problem }
import ./lines { Format, Reading, Tally, Words, expected }
import ./loads { Loads }
import ./marks { Marks }
import ./mesh { Mesh }
import ./name_rules
import ./names { Names }
import ./numbering { Listing, Number, Numbering }
import ./page { Page, put, put_number, put_value }
import ./permutation
import ./quick
import ./rows { Rows }
import ./sets { Sets }
import ./supports { Axes, Place, Support }
import ./value { Value, Vector }

// The comments are whole lines, each with its # and its line feed.
pub data Document { comments: List<u8>, mesh: Mesh }

// What some lines of a file say. All but a point's own line give it by its position.
pub type Content {
  numbers: Listing = Listing.new(),
  points: List<Vector> = [],
  elements: Rows = Rows.new(),
  kinds: Names = Names.new(),
  loaded: List<u32> = [],
  forces: List<Vector> = [],
  sets: Sets = Sets {},
  supports: List<Support> = [],

  // The first line on which a support names each set, in order. The set itself may come later.
  wanted_sets: Map<Text, Int> = Map(),
}

// The points are sorted, and get their `numbering`, at the first line of another kind.
pub type Reader {
  all: Content = Content {},
  numbering: Numbering? = none,
  has_load: Marks = Marks.new(0),
}

const any_form: LogLine = "`point`, `element`, `load`, `set`, `support` or `end`"
const point_form: LogLine = "`point NUMBER X Y Z`"
const element_form: LogLine = "`element KIND POINT...`, where KIND begins with a letter"
const load_form: LogLine = "`load POINT FX FY FZ`"
const set_form: LogLine = "`set NAME POINT...`, where NAME begins with a letter"
const support_form: LogLine = "`support WHERE AXES`, where AXES is x, y, z, xy, xz, yz or xyz"

pub fn Reader.new() -> Reader { Reader {} }

pub fn finish(take reading: Reading<Reader>) -> Document {
  var (reader, comments) = reading.finish()
  reader.close_points()
  for name, line in reader.all.wanted_sets {
    if not reader.all.sets.has(name) {
      fail Invalid { line, problem: Problem("there's no set {system.unquoted_line(name)}") }
    }
  }

  Reader { all, numbering, .. } = take reader
  Content { points, elements, kinds, loaded, forces, sets, supports: held, .. } = take all
  sorted = take numbering else panic("the points were just closed")
  mesh = Mesh.new(sorted, points, elements, kinds, Loads.new(loaded, forces), sets, held)
  Document { comments, mesh }
}

pub Reader is Format {
  Context = Numbering?
  Part = Content

  fn parse(edit self, keyword: [u8], edit words: Words) fails Problem | Invalid {
    if keyword == "element" or keyword == "load" or keyword == "set" or keyword == "support" {
      @close_points()
    }

    numbering = @numbering else return @all.parse_point(keyword, edit words)
    @all.parse_body(numbering, keyword, edit words)
    if keyword == "load" and @all.loaded.last() is some(position) and @has_load.set(position) {
      fail Problem("point {numbering.number(position)} already has a load")
    }
  }

  fn check_repeats(edit self) fails Invalid { @close_points() }

  fn is_settled(self) -> Bool { @numbering is not none }
  fn context(self) -> Numbering? { @numbering }

  fn scan(numbering: Numbering?, text: [u8], edit tally: Tally) -> Content? {
    if numbering is some(known) {
      scan_body(known, text, edit tally)
    } else {
      scan_points(text, edit tally)
    }
  }

  fn append(edit self, part: Content, earlier_lines: Int) -> Bool {
    if part.points.size > permutation.max_size - @all.points.size { return false }
    if part.elements.items.size > rows.max_items - @all.elements.items.size { return false }
    if part.sets.lines.items.size > rows.max_items - @all.sets.lines.items.size { return false }
    for at, position in part.loaded {
      if @has_load.set(position) {
        for earlier in part.loaded[..at] { @has_load.clear(earlier) }
        return false
      }
    }

    @all.numbers.append(part.numbers)
    @all.points.extend(part.points)
    @all.elements.append(part.elements)
    @all.kinds.append(part.kinds)
    @all.loaded.extend(part.loaded)
    @all.forces.extend(part.forces)
    @all.sets.append(part.sets)
    @all.supports.extend(part.supports)
    for name, line in part.wanted_sets {
      _ = @all.wanted_sets.get_or_insert(name, earlier_lines + line)
    }

    true
  }
}

fn Reader.close_points(edit self) fails Invalid {
  if @numbering is not none { return }
  @has_load = Marks.new(@all.points.size)
  @numbering = replace(edit @all.numbers, Listing.new())
      .sort_along(edit @all.points) catch repeated {
    fail lines.repeated_point(repeated.number)
  }
}

fn Content.parse_point(edit self, keyword: [u8], edit words: Words) {
  if keyword != "point" { fail expected(any_form) }
  if @points.size >= permutation.max_size { fail lines.too_large() }
  (number, place) = number_and_vector(edit words, point_form)
  @numbers.push(number)
  @points.push(place)
}

fn Content.parse_body(edit self, numbering: Numbering, keyword: [u8], edit words: Words) {
  if keyword == "point" {
    fail Problem("all points have to come before the elements, loads, sets and supports")
  }

  if keyword == "element" {
    return parse_named_row(edit @elements, edit @kinds, numbering, edit words, element_form)
  }

  if keyword == "set" {
    return parse_named_row(edit @sets.lines, edit @sets.names, numbering, edit words, set_form)
  }

  if keyword == "support" { return @add_support(numbering, edit words) }
  if keyword != "load" { fail expected(any_form) }
  (number, force) = number_and_vector(edit words, load_form)
  @loaded.push(find(numbering, number))
  @forces.push(force)
}

// Reads the rest of an element's line or a set's, which is a name and then some points.
fn parse_named_row(
  edit all: Rows,
  edit row_names: Names,
  numbering: Numbering,
  edit words: Words,
  form: LogLine,
) {
  name = match name_rules.classify(words.next() else fail expected(form)) {
    :name(name) => name
    :has_separator(separator) => fail name_rules.problem_with(separator)
    :not_a_name => fail expected(form)
  }

  var positions = List<u32>()
  while words.next() is some(word) { positions.push(find(numbering, lines.to_number(word))) }
  if positions.is_empty() { fail expected(form) }
  if positions.size > rows.max_items - all.items.size { fail lines.too_large() }
  all.add(positions)
  row_names.add(name)
}

fn Content.add_support(edit self, numbering: Numbering, edit words: Words) {
  target = words.next() else fail expected(support_form)
  spelling = name_rules.classify(target)
  if spelling is :has_separator(separator) { fail name_rules.problem_with(separator) }
  axes = Axes.from_name(words.next()?.utf8() else "") else fail expected(support_form)
  if words.next() is not none { fail expected(support_form) }
  place: Place = if spelling is :name(name) {
    _ = @wanted_sets.get_or_insert(name, words.line_number)
    :set(name)
  } else {
    :point(find(numbering, lines.to_number(target)))
  }

  @supports.push(Support { place, axes })
}

fn find(numbering: Numbering, number: Number) -> u32 {
  numbering.position(number) else fail Problem("there's no point {number}")
}

simd fn scan_points(text: [u8], edit tally: Tally) -> Content? {
  var content = Content {}
  content.points.reserve(text.size / 32)
  tally.scan(
    text,
    content,
    (edit part, line) => part.quick_point(line),
    (edit part, keyword, edit words) => part.parse_point(keyword, edit words),
  )
}

simd fn scan_body(numbering: Numbering, text: [u8], edit tally: Tally) -> Content? {
  var content = Content {}
  content.elements.reserve(text.size / 32, text.size / 6)
  tally.scan(
    text,
    content,
    (edit part, line) => part.quick_element(numbering, line) else part.quick_load(numbering, line),
    (edit part, keyword, edit words) => part.parse_body(numbering, keyword, edit words),
  )
}

inline fn Content.quick_point(edit self, line: [u8]) -> Int? {
  if not line.starts_with("point") { return none }
  (number, place, size) = try quick.number_and_vector(line, "point".size)
  @numbers.push(number)
  @points.push(place)
  size
}

inline fn Content.quick_load(edit self, numbering: Numbering, line: [u8]) -> Int? {
  if not line.starts_with("load") { return none }
  (number, force, size) = try quick.number_and_vector(line, "load".size)
  @loaded.push(try numbering.position(number))
  @forces.push(force)
  size
}

inline fn Content.quick_element(edit self, numbering: Numbering, line: [u8]) -> Int? {
  if not line.starts_with("element") { return none }
  kind_start = try quick.next_word(line, "element".size)
  kind_end = try quick.word_end(line, kind_start)
  kind = line[kind_start..kind_end]
  new_kind = if @kinds.ends_with(kind) {
    none
  } else {
    :name(name) = name_rules.classify(kind) else return none
    some(name)
  }

  size = try @elements.add_with((edit positions) => {
    var at = try quick.next_word(line, kind_end)
    loop {
      (number, end) = try quick.number(line, at)
      positions.push(try numbering.position(number))
      at = quick.next_word(line, end) else return quick.line_end(line, end)
    }
  })

  if new_kind is some(name) { @kinds.add(name) } else { @kinds.repeat_last() }
  size
}

// Reads the rest of a line that has the given form.
fn number_and_vector(edit words: Words, form: LogLine) -> (Number, Vector) {
  number = lines.to_number(words.next() else fail expected(form))
  vector = [
    next_value(edit words, form),
    next_value(edit words, form),
    next_value(edit words, form),
  ]
  if words.next() is not none { fail expected(form) }
  (number, vector)
}

fn next_value(edit words: Words, form: LogLine) -> Value {
  Value.parse(words.next() else fail expected(form))
    else fail Problem("a coordinate or a force has to be a finite number, such as -1.5 or 2e6")
}

// A page has about half a megabyte.
const vectors_per_page = 12_000
const mentions_per_page = 60_000
const supports_per_page = 25_000

// What follows the comments, in the order that it's written.
type Section = points | elements | loads | sets | supports

// The points always have a page, so even an empty mesh has one for its comments and its `end`.
fn Section.page_count(self, mesh: Mesh) -> Int {
  match self {
    :points => mesh.points.size / vectors_per_page + 1
    :elements => mesh.elements.items.size / mentions_per_page + 1
    :loads => mesh.loads.forces.size / vectors_per_page + 1
    :sets => mesh.sets.lines.items.size.ceil_div(mentions_per_page)
    :supports => mesh.supports.size.ceil_div(supports_per_page)
  }
}

pub fn Document.page_count(self) -> Int { Section.all.sum(section => section.page_count(@mesh)) }

pub fn Document.write_page(self, index: Int, edit output: Page) {
  if index == 0 { output.add(@comments) }
  (section, local) = locate(@mesh, index)
  match section {
    :points => write_points(@mesh, local, edit output)
    :elements =>
      write_rows("element ", @mesh.elements, @mesh.kinds, @mesh.numbering, local, edit output)
    :loads => write_loads(@mesh, local, edit output)
    :sets =>
      write_rows("set ", @mesh.sets.lines, @mesh.sets.names, @mesh.numbering, local, edit output)
    :supports => write_supports(@mesh, local, edit output)
  }

  if index == @page_count() - 1 { output.add("end\n") }
}

// Returns the section that has one of the file's pages, and that page's index within it.
fn locate(mesh: Mesh, index: Int) -> (Section, Int) {
  var rest = index
  for section in Section.all {
    count = section.page_count(mesh)
    if rest < count { return (section, rest) }
    rest -= count
  }

  panic("the file has that page")
}

// Returns which of a section's lines are on one of its pages.
fn lines_on(index: Int, per_page: Int, line_count: Size) -> (Int, Int) {
  (index * per_page, min((index + 1) * per_page, line_count))
}

const vector_line_room = "point ".size + digits.room + 3 * value.room

simd fn write_points(mesh: Mesh, index: Int, edit output: Page) {
  (from, to) = lines_on(index, vectors_per_page, mesh.points.size)
  output.add_with((to - from) * vector_line_room, (edit out) => {
    var at = 0
    for position in from..to {
      at = put(edit out, at, "point ")
      at = put_vector(edit out, at, mesh.numbering.number(position), mesh.points[position])
    }

    at
  })
}

// Writes one page of the elements, or of the sets.
simd fn write_rows(
  keyword: [u8],
  all: Rows,
  row_names: Names,
  numbering: Numbering,
  index: Int,
  edit output: Page,
) {
  from = all.rows_before(index * mentions_per_page)
  to = all.rows_before((index + 1) * mentions_per_page)
  row_names.each_run(from, to, (name, first, end) => {
    mentions = Int(all.starts[end]) - all.starts[first]
    output.add_with(
      (end - first) * (keyword.size + name.size + 1) + mentions * digits.room,
      (edit out) => {
        var at = 0
        for row in first..end {
          at = put(edit out, at, keyword)
          at = put(edit out, at, name)
          at = put(edit out, at, " ")
          for position in all.row(row) {
            at = put_number(edit out, at, numbering.number(position), ' ')
          }

          out[at - 1] = '\n'
        }

        at
      },
    )
  })
}

simd fn write_loads(mesh: Mesh, index: Int, edit output: Page) {
  (from, to) = lines_on(index, vectors_per_page, mesh.loads.forces.size)
  output.add_with((to - from) * vector_line_room, (edit out) => {
    var at = 0
    for load in from..to {
      at = put(edit out, at, "load ")
      at = put_vector(
        edit out,
        at,
        mesh.numbering.number(mesh.loads.positions[load]),
        mesh.loads.forces[load],
      )
    }

    at
  })
}

fn write_supports(mesh: Mesh, index: Int, edit output: Page) {
  (from, to) = lines_on(index, supports_per_page, mesh.supports.size)
  for support in mesh.supports[from..to] {
    output.add(match support.place {
      :point(position) => "support {mesh.numbering.number(position)} {support.axes.name}\n"
      :set(name) => "support {name} {support.axes.name}\n"
    })
  }
}

// Writes the rest of a point's or a load's line.
inline fn put_vector(edit out: [u8], start: Int, number: Number, vector: Vector) -> Int {
  var at = put_number(edit out, start, number, ' ')
  at = put_value(edit out, at, vector[0], ' ')
  at = put_value(edit out, at, vector[1], ' ')
  put_value(edit out, at, vector[2], '\n')
}
