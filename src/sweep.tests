import ./party { Plan }
import ./plain
import ./samples { Element, Position, graph_of, point_at, point_count, positions }

test "a sweep, worked by hand" {
  // 1 has more neighbors than 2 and 3, which tie.
  graph = graph_of([[0, 1], [0, 3], [0, 2], [1, 4], [1, 5], [2, 6], [3, 6]], 7)
  var sweep = Sweep.new(graph), party = Party.new(graph, Plan { helpers: 0 })
  sweep.begin(point_at(graph, 0), edit party)
  sweep.advance(graph, edit party)
  expect positions(graph, sweep.order) == [0, 2, 3, 1, 6, 4, 5]
  expect sweep.layer_count == 3 and sweep.last_layer == 4 and sweep.bandwidth == 3
}

test "a sweep from any start matches the textbook's, however it's paused" (
  given: List<Element>,
  choice: u8,
  stride: u8,
) {
  elements = samples.to_lists(given)
  graph = graph_of(elements, point_count)
  neighbors = plain.neighbors_in(elements, point_count)
  var sweep = Sweep.new(graph), party = Party.new(graph, Plan { helpers: 0 })
  for piece in plain.pieces(elements, point_count) {
    start = piece[Int(choice) % piece.size]
    sweep.begin(point_at(graph, start), edit party)
    while not sweep.is_finished { sweep.advance(graph, edit party, 1 + stride % 8) }
    expected = plain.sweep(neighbors, start)
    expect positions(graph, sweep.order) == expected.order
    expect sweep.layer_count == expected.layers.size
    expect piece.size - sweep.last_layer == expected.layers.last()?.size
    expect sweep.bandwidth == expected.bandwidth
  }
}

test "a sweep from a set, worked by hand" {
  // Inside the set, 5 and 1 are joined only through 2, and 4 is on its own. 4 has the most
  // neighbors, though none of them is in the set.
  graph = graph_of([[5, 2], [2, 1], [1, 0], [0, 4], [4, 3], [4, 6]], 7)
  var sweep = Sweep.new(graph), party = Party.new(graph, Plan { helpers: 0 })
  var members = Marks.new(7)
  set = [4, 1, 2, 5, 1].map(position => point_at(graph, u32(position)))
  sweep.begin_with_set(graph, set, edit members, edit party)
  sweep.advance(graph, edit party)
  expect positions(graph, sweep.order) == [5, 2, 1, 4, 0, 3, 6] and sweep.bandwidth == 3
}

test "a sweep from any set matches the plain search's, gaps inside the set included" (
  given: List<Element>,
  sets: List<List<Position>>,
) {
  elements = samples.to_lists(given)
  graph = graph_of(elements, point_count)
  neighbors = plain.neighbors_in(elements, point_count)
  var sweep = Sweep.new(graph), party = Party.new(graph, Plan { helpers: 0 })
  var members = Marks.new(point_count)
  for piece in plain.pieces(elements, point_count) {
    for whole in sets.map(set => set.map(position => u32(position))) + [piece] {
      set = whole.filter(position => piece.has(position))
      if set.is_empty() { continue }
      sweep.begin_with_set(graph, set.map(at => point_at(graph, at)), edit members, edit party)
      sweep.advance(graph, edit party)
      expected = plain.sweep_from_set(neighbors, set)
      expect positions(graph, sweep.order) == expected
      expect sweep.bandwidth == plain.bandwidth(neighbors, expected)
    }
  }
}

test "there can be more sweeps than stamps" {
  graph = graph_of([[0, 1], [1, 2]], 3)
  var sweep = Sweep.new(graph), party = Party.new(graph, Plan { helpers: 0 })
  for turn in 0..600 {
    sweep.begin(point_at(graph, 0), edit party)
    if turn % 255 != 0 { continue }
    sweep.advance(graph, edit party)
    expect positions(graph, sweep.order) == [0, 1, 2]
  }
}

test "a layer of several batches, and large groups, match the plain search's" {
  // The hub's neighbors have from 0 to 39 more, of which some have yet another.
  var elements = List<List<u32>>(), size = u32(301)
  for spoke in 1..=300 {
    elements.push([0, u32(spoke)])
    for leaf in 0..(if spoke % 7 == 0 { spoke % 40 } else { 1 }) {
      elements.push([u32(spoke), size])
      if leaf % 3 == 1 { elements.push([size, size - 1]) }
      size += 1
    }
  }

  graph = graph_of(elements, size)
  var sweep = Sweep.new(graph), party = Party.new(graph, Plan { helpers: 0 })
  sweep.begin(point_at(graph, 0), edit party)
  sweep.advance(graph, edit party)
  expected = plain.sweep(plain.neighbors_in(elements, size), 0)
  expect positions(graph, sweep.order) == expected.order and sweep.bandwidth == expected.bandwidth
}
