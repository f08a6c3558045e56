// A plain version of the whole search, which the fast one has to agree with. It lists each point's
// neighbors, runs every sweep to its end, and shares no code with the program.

pub type Neighbors = List<List<u32>>
pub data Sweep { layers: List<List<u32>>, order: List<u32>, bandwidth: Int }

pub fn neighbors_in(elements: [List<u32>], size: Size) -> Neighbors {
  var sets = List.filled(size, Set<u32>())
  for element in elements {
    for point in element { sets[point].extend(element.filter(other => other != point)) }
  }

  sets.map(set => set.keys())
}

// Returns the points of each connected piece, with both in rising order. It uses no sweep.
pub fn pieces(elements: [List<u32>], size: Size) -> List<List<u32>> {
  var groups = List.filled_by(size, point => [u32(point)].list())
  for element in elements {
    joined = groups.filter(group => group.any(point => element.has(point))).flatten()
    groups.retain(group => not joined.has(group[0]))
    groups.push(joined.sorted())
  }

  groups.sorted()
}

// Returns the positions of the points in their proposed order.
pub fn propose(elements: [List<u32>], size: Size) -> List<u32> {
  propose_with(elements, size, []).0
}

// Also returns how many pieces took each start's candidate.
pub fn propose_with(
  elements: [List<u32>],
  size: Size,
  starts: [List<u32>],
) -> (List<u32>, List<Size>) {
  neighbors = neighbors_in(elements, size)
  var counts = List.filled(starts.size, Size(0))
  var order = List<u32>(), is_listed = List.filled(size, false)
  for first in 0..size {
    if is_listed[first] { continue }
    piece = sweep(neighbors, u32(first)).order.sorted()
    for point in piece { is_listed[point] = true }
    best = trials(neighbors, piece).min_by(trial => trial.bandwidth) else panic("there are trials")
    is_better = best.bandwidth < bandwidth(neighbors, piece)
    var candidates: List<(Int?, List<u32>)> = [
      (none, if is_better { best.order.reversed() } else { piece }),
    ]
    for start, points in starts {
      set = piece.filter(point => points.has(point))
      if not set.is_empty() {
        candidates.push((start, sweep_from_set(neighbors, set).reversed()))
      }
    }

    // A tie goes to the earliest.
    (winner, chosen) =
      candidates.min_by(one => bandwidth(neighbors, one.1)) else panic("there's one")
    if winner is some(start) { counts[start] += 1 }
    order.append(chosen)
  }

  (order, counts)
}

// Returns every sweep of the piece, of which the last eight are from the further starts.
pub fn trials(neighbors: Neighbors, piece: [u32]) -> List<Sweep> {
  var done: List<Sweep> = [sweep(neighbors, by_priority(neighbors, piece)[0])]
  loop {
    near = done[done.size - 1]
    far = sweep(neighbors, by_priority(neighbors, near.layers[near.layers.size - 1])[0])
    if far.layers.size <= near.layers.size {
      further = (spread(far) + spread(near)).map(start => sweep(neighbors, start))
      return done + [far] + further
    }

    done.push(far)
  }
}

fn spread(done: Sweep) -> List<u32> {
  last_layer = done.layers[done.layers.size - 1]
  end = done.order.last_items(max(last_layer.size, max(done.order.size / 32, 4)))
  List.filled_by(4, i => end[i * end.size / 4])
}

fn by_priority(neighbors: Neighbors, points: [u32]) -> List<u32> {
  points.sorted_by(point => (neighbors[point].size, point))
}

// The textbook's Cuthill-McKee order of the piece that has `start`.
pub fn sweep(neighbors: Neighbors, start: u32) -> Sweep {
  var layers: List<List<u32>> = [[start]], reached = Set.of([start])
  loop {
    var next = List<u32>()
    for point in layers[layers.size - 1] {
      fresh = neighbors[point].filter(other => not reached.has(other))
      reached.extend(fresh)
      next.append(by_priority(neighbors, fresh))
    }

    if next.is_empty() { break }
    layers.push(next)
  }

  order = layers.flatten()
  Sweep { bandwidth: bandwidth(neighbors, order), layers, order }
}

// A start's candidate, before it's reversed. `set` has its points in one piece.
pub fn sweep_from_set(neighbors: Neighbors, set: [u32]) -> List<u32> {
  var order = List<u32>(), turn = 0
  while by_priority(neighbors, set).first_where(point => not order.has(point)) is some(first) {
    order.push(first)
    while turn < order.size {
      fresh = neighbors[order[turn]].filter(other => set.has(other) and not order.has(other))
      order.append(by_priority(neighbors, fresh))
      turn += 1
    }
  }

  turn = 0
  while turn < order.size {
    order.append(
      by_priority(neighbors, neighbors[order[turn]].filter(other => not order.has(other)))
    )
    turn += 1
  }

  order
}

// The bandwidth of the points in `order`, if they're numbered in that order.
pub fn bandwidth(neighbors: Neighbors, order: [u32]) -> Int {
  var ranks = Map<u32, Int>(), widest = 0
  for rank, point in order { ranks[point] = rank }
  for rank, point in order {
    for other in neighbors[point] {
      widest = max(widest, rank - (ranks.get(other) else panic("a neighbor is left out")))
    }
  }

  widest
}
