// Meshes and texts for the tests.
import random
import sim
import ./graph { Graph }
import ./loads { Loads }
import ./mesh { Mesh }
import ./names { Names }
import ./numbering { Listing, Number, Numbering }
import ./permutation { Permutation }
import ./rows { Rows }
import ./sets { Sets }
import ./value { Value, Vector }

// With so few points, generated elements often touch, overlap and repeat a point.
pub const point_count = 24
pub type Position = u32 where it < point_count
pub type Element = bar(Position, Position) | other(Few)
pub type Few = List<Position> where 1 <= it.size <= 5

fn value_of(n: Int) -> Value { Value.parse("{n}") else panic("it's a number") }

pub fn vector(x: Int, y: Int = 0, z: Int = 0) -> Vector { [value_of(x), value_of(y), value_of(z)] }

// The float that a value is written as.
pub fn float_of(given: Value) -> F64 {
  var text = [u8(0); value.room]
  size = given.write(edit text)
  text[..size].to_float() else panic("a value is written as a number")
}

pub fn numbers_in(all: Numbering) -> List<Number> {
  List.filled_by(all.size, position => all.number(position))
}

// Each point's x is its number. `loaded` has positions, and the load's z is the same number.
pub fn mesh_of(numbers: [Number], elements: [List<u32>], loaded: [u32] = []) -> Mesh {
  var points = numbers.map(number => vector(number)), kinds = Names.new()
  sorted = Listing.of(numbers).sort_along(edit points)
  for _ in elements { kinds.add("any") }
  forces = loaded.map(position => vector(0, 0, sorted.number(position)))
  Mesh.new(sorted, points, to_rows(elements), kinds, Loads.new(copy loaded, forces), Sets {}, [])
}

pub fn to_lists(elements: [Element]) -> List<List<u32>> {
  elements.map(element => match element {
    :bar(a, b) => [u32(a), u32(b)].list()
    :other(few) => few.map(position => u32(position))
  })
}

pub fn to_rows(elements: [List<u32>]) -> Rows {
  var rows = Rows.new()
  for element in elements { rows.add(element) }
  rows
}

// The graph's own indexes are scrambled, since no answer may depend on them.
pub fn graph_of(elements: [List<u32>], size: Size) -> Graph {
  var layout = List.filled_by(size, point => u32(point)), rng = random.new(elements.size)
  rng.shuffle(edit layout)
  Graph.new(to_rows(elements), Permutation.of_targets(layout) else panic("it's a permutation"))
}

pub fn positions(graph: Graph, points: [u32]) -> List<u32> {
  points.map(point => graph.position(point))
}

pub fn point_at(graph: Graph, position: u32) -> u32 {
  u32(
    graph.priorities.find_where(priority => u32.wrap(priority) == position) else panic("it's there")
  )
}

// The four-sided elements of a grid whose points are numbered row by row.
pub fn grid(width: Int, height: Int) -> List<List<u32>> {
  var elements = List<List<u32>>()
  for y in 1..height {
    for x in 1..width {
      at = y * width + x
      elements.push([u32(at - width - 1), u32(at - width), u32(at), u32(at - 1)])
    }
  }

  elements
}

pub fn scrambled(elements: [List<u32>], size: Size, seed: Int) -> List<List<u32>> {
  var labels = List.filled_by(size, point => u32(point)), rng = random.new(seed)
  rng.shuffle(edit labels)
  elements.map(element => element.map(point => labels[point]))
}

// A scrambled grid with holes, which may cut it into pieces, and with a few large rigid elements.
pub fn ragged(width: Int, height: Int, seed: Int) -> List<List<u32>> {
  var rng = random.new(seed)
  size = width * height
  holes_in_ten = rng.below(8)
  var elements = List<List<u32>>()
  for element in grid(width, height) {
    if rng.below(10) >= holes_in_ten { elements.push(element) }
  }

  for _ in 0..rng.below(3) {
    first = rng.below(size)
    elements.push(List.filled_by(1 + rng.below(90), _ => u32((first + rng.below(60)) % size)))
  }

  rng.shuffle(edit elements)
  scrambled(elements, size, seed)
}

// A scrambled strip of `size` points, with holes and cuts, and some sets to start from. Each has a
// row or two across the strip, often at an end, and may have strays or repeat the one before.
pub fn flanged(size: Size, seed: Int) -> (List<List<u32>>, List<List<u32>>) {
  var rng = random.new(seed), elements = List<List<u32>>(), sets = List<List<u32>>()
  width = 3 + rng.below(3)
  height = size / width
  cut = rng.below(height)
  for element in grid(width, height) {
    if element[0] / width != cut and rng.below(16) > 0 { elements.push(element) }
  }

  for _ in 0..1 + rng.below(4) {
    var set = List.filled_by(rng.below(2) * rng.below(4), _ => u32(rng.below(size)))
    for _ in 0..1 + rng.below(2) {
      row = [0, height - 1, cut, rng.below(height)][rng.below(4)]
      for x in 0..width { set.push(u32(row * width + x)) }
    }

    sets.push(set)
    if rng.below(4) == 0 { sets.push(set.reversed()) }
  }

  (scrambled(elements, size, seed), scrambled(sets, size, seed))
}

// A file with these lines of words, and any blanks, comments and line endings.
pub fn any_layout(lines: [List<Text>]) -> List<u8> {
  var text = "{sim.one_of(["", "", "\u{feff}"])}"
  ending = sim.one_of(["\n", "\n", "\r\n"])
  for words in lines {
    if Sim.below(8) == 0 { text.add(sim.one_of(["\n", " # a note \r\n", " ", "\t \n"])) }
    text.add(words.join(sim.one_of([" ", " ", " ", "\t", "   "])))
    text.add(sim.one_of(["", "", "", " "]) + ending)
  }

  (text + sim.one_of(["end", "end\n", "end\r\n# done"])).into_bytes()
}

// Changes, adds or removes a byte or two.
pub fn damaged(take text: List<u8>) -> List<u8> {
  for _ in 0..1 + Sim.below(2) {
    at = Sim.below(text.size)
    byte = sim.one_of(" \t\r\n#-.e019x\u{0}\u{e9}".bytes)
    match Sim.below(3) {
      0 => text[at] = byte
      1 => text.insert(at, byte)
      else => text.remove(at)
    }
  }

  text
}

// Puts one to three carriage returns anywhere, and often at the end of a line or of the file.
pub fn with_returns(take text: List<u8>) -> List<u8> {
  for _ in 0..1 + Sim.below(3) {
    at = Sim.below(text.size + 1)
    text.insert(sim.one_of([at, at, at + text[at..].find_or_end('\n')]), '\r')
  }

  text
}
