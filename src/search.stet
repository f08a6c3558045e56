// Looks for a good order for a mesh's points, by reverse Cuthill-McKee from several starts.
//
// This only proposes an order. Whether it's used is decided by measuring it afresh.
import parallel
import ./pieces { Piece }
import ./rows { Rows }
import ./sweep { Sweep, priority }

// How many more starts are tried at each end of a piece.
const starts_per_end = 4

// Below this many points, a sweep takes less time than waking another core.
const parallel_size = 2000

data Trial { start: u32, bandwidth: Size }

// Returns the positions of the points in their proposed order, one piece after another.
pub fn propose(elements: Rows, point_count: Size) -> List<u32> {
  var order = List<u32>()
  order.reserve_exact(point_count)
  pieces.for_each(elements, point_count, piece => {
    for point in best_order(piece) { order.push(piece.positions[point]) }
  })

  order
}

// The order that a piece came in is a candidate too. A regular block that's numbered row by row
// beats any sweep, and it shouldn't be spoiled because another piece needs work.
fn best_order(piece: Piece) -> List<u32> {
  var given = List.filled_by(piece.size(), point => u32(point))
  given.sort_by_int(point => piece.positions[point])
  var ranks = List.filled(piece.size(), 0), given_bandwidth = 0
  for at, point in given { ranks[point] = at }
  for element in 0..piece.elements.count() {
    own = piece.elements.row(element).map(point => ranks[point])
    given_bandwidth = max(given_bandwidth, (own.max() else 0) - (own.min() else 0))
  }

  // Nothing can beat this, which spares lone points and single bars the search.
  if given_bandwidth <= 1 { return given }
  best = best_trial(piece)
  if best.bandwidth >= given_bandwidth { return given }
  Sweep.new(piece, best.start).order.reversed()
}

fn best_trial(piece: Piece) -> Trial {
  var trials = List<Trial>()
  (near, far) = find_ends(piece, edit trials)
  var starts = List<u32>()
  for start in spread_over_end(far) + spread_over_end(near) {
    if not trials.any(trial => trial.start == start) { starts.push_unique(start) }
  }

  if piece.size() < parallel_size {
    trials.append(starts.map(start => try_start(piece, start)))
  } else {
    trials.append(parallel.map(starts, start => try_start(piece, start)))
  }

  trials.min_by(trial => trial.bandwidth) else panic("finding the ends tries two starts")
}

fn try_start(piece: Piece, start: u32) -> Trial {
  Trial { start, bandwidth: Sweep.new(piece, start).bandwidth }
}

// Returns sweeps from two opposite edges of the piece. As in George and Liu's method, it keeps
// starting again from the last layer until that gives no more layers. Each sweep counts as a trial.
fn find_ends(piece: Piece, edit trials: List<Trial>) -> (Sweep, Sweep) {
  var start = u32(0)
  for point in 1..piece.size() {
    if priority(piece, u32(point)) < priority(piece, start) { start = u32(point) }
  }

  var near = Sweep.new(piece, start)
  trials.push(Trial { start, bandwidth: near.bandwidth })
  loop {
    start = near.order[near.last_layer..].min_by(point => priority(piece, point))
      else panic("a layer has a point")
    far = Sweep.new(piece, start)
    trials.push(Trial { start, bandwidth: far.bandwidth })
    if far.layer_count <= near.layer_count { return (near, far) }
    near = far
  }
}

// Picks points evenly from where a sweep ended. The last layer may be just a corner, so this takes
// in at least the last 32nd of the piece.
fn spread_over_end(done: Sweep) -> List<u32> {
  size = done.order.size
  end = done.order.last_items(max(size - done.last_layer, max(size / 32, starts_per_end)))
  List.filled_by(starts_per_end, i => end[i * end.size / starts_per_end])
}
