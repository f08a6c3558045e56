// Writes a mesh as pages, which can be made in any order and on any core.
part of mesh_file

// A page has about half a megabyte.
const vectors_per_page = 12_000
const mentions_per_page = 60_000
const supports_per_page = 25_000

// What follows the comments, in the order that it's written.
type Section = points | elements | loads | sets | supports

// The points always have a page, so even an empty mesh has one for its comments and its `end`.
fn Section.page_count(self, mesh: Mesh) -> Int {
  match self {
    :points => mesh.points.size / vectors_per_page + 1
    :elements => mesh.elements.items.size / mentions_per_page + 1
    :loads => mesh.loads.forces.size / vectors_per_page + 1
    :sets => mesh.sets.lines.items.size.ceil_div(mentions_per_page)
    :supports => mesh.supports.size.ceil_div(supports_per_page)
  }
}

pub fn Document.page_count(self) -> Int { Section.all.sum(section => section.page_count(@mesh)) }

pub fn Document.write_page(self, index: Int, edit output: Page) {
  if index == 0 { output.add(@comments) }
  (section, local) = locate(@mesh, index)
  match section {
    :points => write_points(@mesh, local, edit output)
    :elements =>
      write_rows("element ", @mesh.elements, @mesh.kinds, @mesh.numbering, local, edit output)
    :loads => write_loads(@mesh, local, edit output)
    :sets =>
      write_rows("set ", @mesh.sets.lines, @mesh.sets.names, @mesh.numbering, local, edit output)
    :supports => write_supports(@mesh, local, edit output)
  }

  if index == @page_count() - 1 { output.add("end\n") }
}

// Returns the section that has one of the file's pages, and that page's index within it.
fn locate(mesh: Mesh, index: Int) -> (Section, Int) {
  var rest = index
  for section in Section.all {
    count = section.page_count(mesh)
    if rest < count { return (section, rest) }
    rest -= count
  }

  panic("the file has that page")
}

// Returns which of a section's lines are on one of its pages.
fn lines_on(index: Int, per_page: Int, line_count: Size) -> (Int, Int) {
  (index * per_page, min((index + 1) * per_page, line_count))
}

const vector_line_room = "point ".size + digits.room + 3 * value.room

simd fn write_points(mesh: Mesh, index: Int, edit output: Page) {
  (from, to) = lines_on(index, vectors_per_page, mesh.points.size)
  output.add_with((to - from) * vector_line_room, (edit out) => {
    var at = 0
    for position in from..to {
      at = put(edit out, at, "point ")
      at = put_vector(edit out, at, mesh.numbering.number(position), mesh.points[position])
    }

    at
  })
}

// Writes one page of the elements, or of the sets.
simd fn write_rows(
  keyword: [u8],
  all: Rows,
  row_names: Names,
  numbering: Numbering,
  index: Int,
  edit output: Page,
) {
  from = all.rows_before(index * mentions_per_page)
  to = all.rows_before((index + 1) * mentions_per_page)
  row_names.each_run(from, to, (name, first, end) => {
    mentions = Int(all.starts[end]) - all.starts[first]
    output.add_with(
      (end - first) * (keyword.size + name.size + 1) + mentions * digits.room,
      (edit out) => {
        var at = 0
        for row in first..end {
          at = put(edit out, at, keyword)
          at = put(edit out, at, name)
          at = put(edit out, at, " ")
          for position in all.row(row) {
            at = put_number(edit out, at, numbering.number(position), ' ')
          }

          out[at - 1] = '\n'
        }

        at
      },
    )
  })
}

simd fn write_loads(mesh: Mesh, index: Int, edit output: Page) {
  (from, to) = lines_on(index, vectors_per_page, mesh.loads.forces.size)
  output.add_with((to - from) * vector_line_room, (edit out) => {
    var at = 0
    for load in from..to {
      at = put(edit out, at, "load ")
      at = put_vector(
        edit out,
        at,
        mesh.numbering.number(mesh.loads.positions[load]),
        mesh.loads.forces[load],
      )
    }

    at
  })
}

fn write_supports(mesh: Mesh, index: Int, edit output: Page) {
  (from, to) = lines_on(index, supports_per_page, mesh.supports.size)
  for support in mesh.supports[from..to] {
    output.add(match support.place {
      :point(position) => "support {mesh.numbering.number(position)} {support.axes.name}\n"
      :set(name) => "support {name} {support.axes.name}\n"
    })
  }
}

// Writes the rest of a point's or a load's line.
inline fn put_vector(edit out: [u8], start: Int, number: Number, vector: Vector) -> Int {
  var at = put_number(edit out, start, number, ' ')
  at = put_value(edit out, at, vector[0], ' ')
  at = put_value(edit out, at, vector[1], ' ')
  put_value(edit out, at, vector[2], '\n')
}
