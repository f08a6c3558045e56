import ./plain
import ./samples { Element, point_count }

test "one ruler measures each piece as the plain search does, up to its limit" (
  given: List<Element>,
) {
  elements = samples.to_lists(given)
  graph = samples.graph_of(elements, point_count)
  neighbors = plain.neighbors_in(elements, point_count)
  var ruler = Ruler.new(graph)
  for positions in plain.pieces(elements, point_count) {
    order = positions.map(position => samples.point_at(graph, position))
    width = plain.bandwidth(neighbors, positions)
    expect ruler.bandwidth(graph, order) == width and ruler.bandwidth(graph, order, width) == width
    expect ruler.bandwidth(graph, order, width / 2) > width / 2 or width == 0
  }
}
