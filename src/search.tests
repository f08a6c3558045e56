import ./plain
import ./samples { Element, Position, point_count }

fn proposed(elements: [List<u32>], size: Size, plan: Plan = Plan { helpers: 0 }) -> List<u32> {
  proposed_with(elements, size, [], plan).0
}

fn proposed_with(
  elements: [List<u32>],
  size: Size,
  sets: [List<u32>],
  plan: Plan = Plan { helpers: 0 },
) -> (List<u32>, List<Size>) {
  graph = samples.graph_of(elements, size)
  proposal = propose(graph, plan, sets)
  (samples.positions(graph, proposal.order), proposal.pieces_swept)
}

fn proposed_bandwidth(elements: [List<u32>], size: Size) -> Int {
  var ranks = List.filled(size, 0)
  for at, position in proposed(elements, size) { ranks[position] = at }
  spans = elements.map(element => element.map(point => ranks[point]).sorted())
  spans.map(span => span[span.size - 1] - span[0]).max() else 0
}

test "each piece is as it was, or in a better, reversed Cuthill-McKee order" (
  given: List<Element>,
) {
  elements = samples.to_lists(given)
  neighbors = plain.neighbors_in(elements, point_count)
  order = proposed(elements, point_count)
  var at = 0
  for piece in plain.pieces(elements, point_count) {
    part = order[at..at + piece.size].reversed()
    expect part.sorted() == piece
    if part.reversed() != piece {
      expect part == plain.sweep(neighbors, part[0]).order
      expect plain.bandwidth(neighbors, part) < plain.bandwidth(neighbors, piece)
    }

    at += piece.size
  }

  expect order.size == point_count
}

test "a scrambled chain and a scrambled ring get the best bandwidth there is" (seed: u8) {
  chain = List.filled_by(99, i => [u32(i), u32(i + 1)].list())
  expect proposed_bandwidth(samples.scrambled(chain, 100, seed), 100) == 1
  expect proposed_bandwidth(samples.scrambled(chain + [[99, 0]], 100, seed), 100) == 2
}

test "a scrambled strip is numbered along its length" {
  length = each(40, 400)
  strip = samples.scrambled(samples.grid(length, 8), length * 8, each(0..4))

  // A layer that goes around a corner has up to 2 * 8 - 1 points.
  expect proposed_bandwidth(strip, length * 8) <= 16
}

test "a piece that's well numbered keeps its order, beside one that isn't" {
  order = proposed(samples.grid(6, 10) + [[60, 62], [62, 61]], 63)
  expect order == List.filled_by(60, point => u32(point)) + [61, 62, 60]
}

test "the order is the plain search's" (given: List<Element>) {
  elements = samples.to_lists(given)
  expect proposed(elements, point_count) == plain.propose(elements, point_count)
}

test "the order is the plain search's, on ragged meshes" (seed: u16) {
  elements = samples.ragged(16, 10, seed)
  expect proposed(elements, 160) == plain.propose(elements, 160)
}

test "the order is the plain search's, however the helpers take turns" (seed: u16, patience: u8) {
  elements = samples.ragged(8, 6, seed)
  plan = Plan { helpers: 1 + seed % 3, shared_size: 2, patience: patience % 4 }
  expected = plain.propose(elements, 48)
  simulate(() => { expect proposed(elements, 48, plan) == expected })
}

test "with starts, the order and the counts are the plain search's" (
  given: List<Element>,
  named: List<List<Position>>,
) {
  elements = samples.to_lists(given)
  sets = named.map(set => set.map(position => u32(position)))
  expect proposed_with(elements, point_count, sets)
    == plain.propose_with(elements, point_count, sets)
}

test "on strips with holes, starts often win, and leave no piece wider" {
  var wins = 0
  for seed in 0..60 {
    (elements, sets) = samples.flanged(60, seed)
    (order, counts) = proposed_with(elements, 60, sets)
    expect (order, counts) == plain.propose_with(elements, 60, sets)
    without = proposed(elements, 60)
    neighbors = plain.neighbors_in(elements, 60)
    var at = 0, narrowed = 0
    for piece in plain.pieces(elements, 60) {
      (part, before) = (order[at..at + piece.size], without[at..at + piece.size])
      if part != before {
        expect plain.bandwidth(neighbors, part) < plain.bandwidth(neighbors, before)
        narrowed += 1
      }

      at += piece.size
    }

    expect counts.sum() == narrowed
    wins += narrowed
  }

  expect wins >= 20
}

test "a start has to beat the order that a piece came in, and not just its sweeps" {
  elements = samples.grid(6, 10)
  neighbors = plain.neighbors_in(elements, 60)
  rows = List.filled_by(60, point => u32(point))
  width = plain.bandwidth(neighbors, plain.sweep_from_set(neighbors, rows[..6]))
  expect plain.trials(neighbors, rows).all(trial => trial.bandwidth > width)
  expect proposed_with(elements, 60, [copy rows[..6]]) == (rows, [0])
}

test "there can be more starts than stamps, and a tie goes to the first" {
  strip = samples.grid(4, 6)
  elements = samples.scrambled(strip + strip.map(row => row.map(point => point + 24)), 48, 1)
  ends = samples.scrambled([[0, 1, 2, 3, 24, 25, 26, 27]], 48, 1)[0]
  sets = List.filled_by(each(126, 127, 128, 300), i => [u32(i % 48)].list()) + [ends, ends]
  (order, counts) = proposed_with(elements, 48, sets)
  expect (order, counts) == plain.propose_with(elements, 48, sets)
  expect counts.last_items(2) == [2, 0]
}

test "with starts, the order is the same however the helpers take turns" (seed: u16, patience: u8) {
  (elements, sets) = samples.flanged(36, seed)
  plan = Plan { helpers: 1 + seed % 3, shared_size: 2, patience: patience % 4 }
  expected = plain.propose_with(elements, 36, sets)
  simulate(() => { expect proposed_with(elements, 36, sets, plan) == expected })
}
