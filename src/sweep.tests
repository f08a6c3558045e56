import ./samples { Element, graph_of, point_at, point_count, positions }

test "a sweep, worked by hand" {
  // 1 has more neighbors than 2 and 3, which tie.
  graph = graph_of([[0, 1], [0, 3], [0, 2], [1, 4], [1, 5], [2, 6], [3, 6]], 7)
  var sweep = Sweep.new(graph)
  sweep.begin(point_at(graph, 0))
  sweep.advance(graph)
  expect positions(graph, sweep.order) == [0, 2, 3, 1, 6, 4, 5]
  expect sweep.layer_count == 3 and sweep.last_layer == 4 and sweep.bandwidth == 3
}

test "a sweep from any start matches the textbook's, however it's paused" (
  given: List<Element>,
  choice: u8,
  stride: u8,
) {
  elements = samples.to_lists(given)
  graph = graph_of(elements, point_count)
  var sweep = Sweep.new(graph)
  for piece in samples.plain_pieces(elements, point_count) {
    start = piece[Int(choice) % piece.size]
    sweep.begin(point_at(graph, start))
    while not sweep.is_finished() { sweep.advance(graph, 1 + stride % 8) }
    layers = samples.plain_layers(elements, start)
    expect positions(graph, sweep.order) == layers.flatten()
    expect sweep.layer_count == layers.size
    expect piece.size - sweep.last_layer == layers[layers.size - 1].size
    expect sweep.bandwidth == samples.plain_bandwidth(elements, layers.flatten())
  }
}

test "a sweep can be used more times than there are stamps" {
  graph = graph_of([[0, 1], [1, 2]], 3)
  var sweep = Sweep.new(graph)
  for turn in 0..600 {
    sweep.begin(point_at(graph, 0))
    if turn % 255 != 0 { continue }
    sweep.advance(graph)
    expect positions(graph, sweep.order) == [0, 1, 2]
  }
}
