// The text format of a mesh, which README.md describes. This file has what's read, and the rules
// that span several lines. Its parts read a line in two ways, and write a mesh out.
part mesh_file/parsing, mesh_file/scanning, mesh_file/writing

import system
import ./digits
import ./fault { Invalid, Problem }
import ./lines { Format, Reading, Tally, Words, expected }
import ./loads { Loads }
import ./marks { Marks }
import ./mesh { Mesh }
import ./name_rules
import ./names { Names }
import ./numbering { Listing, Number, Numbering }
import ./page { Page, put, put_number, put_value }
import ./permutation
import ./quick
import ./rows { Rows }
import ./sets { Sets }
import ./supports { Axes, Place, Support }
import ./value { Value, Vector }

// The comments are whole lines, each with its # and its line feed.
pub data Document { comments: List<u8>, mesh: Mesh }

// What some lines of a file say. All but a point's own line give it by its position.
pub type Content {
  numbers: Listing = Listing.new(),
  points: List<Vector> = [],
  elements: Rows = Rows.new(),
  kinds: Names = Names.new(),
  loaded: List<u32> = [],
  forces: List<Vector> = [],
  sets: Sets = Sets {},
  supports: List<Support> = [],

  // The first line on which a support names each set, in order. The set itself may come later.
  wanted_sets: Map<Text, Int> = Map(),
}

// The points are sorted, and get their `numbering`, at the first line of another kind.
pub type Reader {
  all: Content = Content {},
  numbering: Numbering? = none,
  has_load: Marks = Marks.new(0),
}

pub fn Reader.new() -> Reader { Reader {} }

pub fn finish(take reading: Reading<Reader>) -> Document {
  var (reader, comments) = reading.finish()
  reader.close_points()
  for name, line in reader.all.wanted_sets {
    if not reader.all.sets.has(name) {
      fail Invalid { line, problem: Problem("there's no set {system.unquoted_line(name)}") }
    }
  }

  Reader { all, numbering, .. } = take reader
  Content { points, elements, kinds, loaded, forces, sets, supports: held, .. } = take all
  sorted = take numbering else panic("the points were just closed")
  mesh = Mesh.new(sorted, points, elements, kinds, Loads.new(loaded, forces), sets, held)
  Document { comments, mesh }
}

pub Reader is Format {
  Context = Numbering?
  Part = Content

  fn parse(edit self, keyword: [u8], edit words: Words) fails Problem | Invalid {
    if keyword == "element" or keyword == "load" or keyword == "set" or keyword == "support" {
      @close_points()
    }

    numbering = @numbering else return @all.parse_point(keyword, edit words)
    @all.parse_body(numbering, keyword, edit words)
    if keyword == "load" and @all.loaded.last() is some(position) and @has_load.set(position) {
      fail Problem("point {numbering.number(position)} already has a load")
    }
  }

  fn check_repeats(edit self) fails Invalid { @close_points() }

  fn is_settled(self) -> Bool { @numbering is not none }
  fn context(self) -> Numbering? { @numbering }

  fn scan(numbering: Numbering?, text: [u8], edit tally: Tally) -> Content? {
    if numbering is some(known) {
      scan_body(known, text, edit tally)
    } else {
      scan_points(text, edit tally)
    }
  }

  fn append(edit self, part: Content, earlier_lines: Int) -> Bool {
    if part.points.size > permutation.max_size - @all.points.size { return false }
    if part.elements.items.size > rows.max_items - @all.elements.items.size { return false }
    if part.sets.lines.items.size > rows.max_items - @all.sets.lines.items.size { return false }
    for at, position in part.loaded {
      if @has_load.set(position) {
        for earlier in part.loaded[..at] { @has_load.clear(earlier) }
        return false
      }
    }

    @all.numbers.append(part.numbers)
    @all.points.extend(part.points)
    @all.elements.append(part.elements)
    @all.kinds.append(part.kinds)
    @all.loaded.extend(part.loaded)
    @all.forces.extend(part.forces)
    @all.sets.append(part.sets)
    @all.supports.extend(part.supports)
    for name, line in part.wanted_sets {
      _ = @all.wanted_sets.get_or_insert(name, earlier_lines + line)
    }

    true
  }
}

fn Reader.close_points(edit self) fails Invalid {
  if @numbering is not none { return }
  @has_load = Marks.new(@all.points.size)
  @numbering = replace(edit @all.numbers, Listing.new())
      .sort_along(edit @all.points) catch repeated {
    fail lines.repeated_point(repeated.number)
  }
}
