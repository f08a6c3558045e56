import ./pieces
import ./samples { Element, point_count }

test "a sweep, worked by hand" {
  // 1 has more neighbors than 2 and 3, which tie.
  elements: List<List<u32>> = [[0, 1], [0, 3], [0, 2], [1, 4], [1, 5], [2, 6], [3, 6]]
  pieces.for_each(samples.to_rows(elements), 7, piece => {
    sweep = Sweep.new(piece, 0)
    expect sweep.order.map(point => piece.positions[point]) == [0, 2, 3, 1, 6, 4, 5]
    expect sweep.layer_count == 3 and sweep.last_layer == 4 and sweep.bandwidth == 3
  })
}

test "a sweep from any start matches the textbook's" (given: List<Element>, choice: u8) {
  elements = samples.to_lists(given)
  pieces.for_each(samples.to_rows(elements), point_count, piece => {
    start = u32(Int(choice) % piece.size())
    sweep = Sweep.new(piece, start)
    layers = samples.plain_layers(elements, piece.positions[start])
    expect sweep.order.map(point => piece.positions[point]) == layers.flatten()
    expect sweep.layer_count == layers.size
    expect piece.size() - sweep.last_layer == layers[layers.size - 1].size
    expect sweep.bandwidth == samples.plain_bandwidth(elements, layers.flatten())
  })
}
