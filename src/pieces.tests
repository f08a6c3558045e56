import ./samples { Element, point_count }

test "pieces, their elements and their degrees match a plain version" (given: List<Element>) {
  elements = samples.to_lists(given)
  var groups = List<List<u32>>(), found = List<List<u32>>()
  for_each(samples.to_rows(elements), point_count, piece => {
    groups.push(piece.positions.sorted())
    for element in 0..piece.elements.count() {
      found.push(piece.elements.row(element).map(point => piece.positions[point]))
    }

    for point, position in piece.positions {
      expect piece.degrees[point] == samples.neighbors(elements, position).size
    }
  })

  expect groups == samples.plain_pieces(elements, point_count)
  expect found.sorted() == elements.sorted()
}

test "an element that ties many points together is quick" {
  size = 200_000
  elements = samples.to_rows([List.filled_by(size, point => u32(point))])
  for_each(elements, size, piece => {
    expect piece.size() == size and piece.degrees.all(degree => degree == size - 1)
  })
}
