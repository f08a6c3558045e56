import ./plain
import ./samples { Element, graph_of, point_count, positions }

fn has_plain_degrees(graph: Graph, elements: [List<u32>]) -> Bool {
  neighbors = plain.neighbors_in(elements, graph.size())
  List
    .filled_by(graph.size(), point => u32(point))
    .all(point => { graph.degree(point) == neighbors[graph.position(point)].size })
}

test "a graph's elements and degrees match a plain version" (given: List<Element>) {
  elements = samples.to_lists(given)
  graph = graph_of(elements, point_count)
  found = List.filled_by(graph.elements.count(), at => positions(graph, graph.elements.row(at)))
  expect found.sorted() == elements.sorted()
  expect has_plain_degrees(graph, elements)
}

test "a graph gives its elements back, with their points renumbered" (given: List<Element>) {
  elements = samples.to_lists(given)
  graph = graph_of(elements, point_count)
  turned = List.filled_by(point_count, at => samples.point_at(graph, u32((at + 1) % point_count)))
  expected = elements.map(row => row.map(at => (at + point_count - 1) % point_count))
  order = Permutation.of_targets(turned) else panic("it's a permutation")
  expect graph.into_elements(order) == samples.to_rows(expected)
}

test "degrees are right where large elements overlap" (
  given: List<Element>,
  spans: List<(u8, u8)>,
) {
  large = spans.first_items(3).map(((first, size)) => {
    List.filled_by(large_size + 1, i => u32((first + i % (size % 12 + 1)) % point_count))
  })

  elements = large + samples.to_lists(given)
  expect has_plain_degrees(graph_of(elements, point_count), elements)
}

test "degrees are right among many large elements of different sizes" (
  given: List<Element>,
  padded: List<(Element, u8)>,
) {
  large = padded.map(((element, extra)) => {
    points = samples.to_lists([element])[0]
    List.filled_by(large_size + extra % 4, i => points[i % points.size])
  })

  elements = large + samples.to_lists(given)
  expect has_plain_degrees(graph_of(elements, point_count), elements)
}

test "points are sorted by their counts of neighbors, and then by position" {
  size = each(long_list - 1, long_list)

  // No mesh that fits in a test has the larger counts, so the priorities are written out.
  degrees: List<u32> = [u32.max_value(), 0, 1 << 31, 7, (1 << 31) - 1]
  priorities = List.filled_by(size, at => (u64(degrees[at % 5]) << 32) | u64(size - 1 - at))
  graph = Graph { ..graph_of([], size), priorities }
  var points = List.filled_by(size, point => u32(point))
  expected = points.sorted_by(point => (degrees[point % 5], -Int(point)))
  graph.sort_by_priority(edit points)
  expect points == expected
}

test "an element that ties many points together is quick" {
  set_time_limit(120s)
  size = 200_000
  graph = graph_of([List.filled_by(size, point => u32(point))], size)
  expect graph.size() == size and graph.priorities.all(priority => priority >> 32 == size - 1)
}

test "two elements that share many points are quick" {
  size = 200_000
  shared = List.filled_by(size, point => u32(point))
  graph = graph_of([shared + [u32(size)], shared + [u32(size + 1)]], size + 2)
  expect graph.degree(samples.point_at(graph, 0)) == size + 1
}
