// Looks for a good order for a mesh's points, by reverse Cuthill-McKee from several starts.
//
// This only proposes an order. Whether it's used is decided by measuring it afresh.
import parallel
import ./graph { Graph }
import ./party { Party, Plan }
import ./pieces { Piece, Ruler }
import ./race { Race }
import ./starts

type Search {
  race: Race,
  points: List<u32> = [],  // those of the pieces so far, in their proposed order
  pieces: List<Piece> = [],
  ruler: Ruler,
}

// `order` has the graph's points, with the pieces in order of their first positions. A point with
// no connections is a piece too. `pieces_swept` says how many of them took each start's candidate.
pub data Proposal { order: List<u32>, pieces_swept: List<Size> }

// `start_sets` has the positions in each set that was named as a start.
pub fn propose(graph: Graph, plan: Plan, start_sets: [List<u32>]) -> Proposal {
  var (points, pieces) =
    party.with_helpers(graph, plan, () => order_pieces(graph, Race.new(Party.new(graph, plan))))
  var pieces_swept = List<Size>()
  if not start_sets.is_empty() {
    (points, pieces_swept) = starts.try_all(graph, plan, points, pieces, start_sets)
  }

  Proposal { order: joined(points, pieces), pieces_swept }
}

fn joined(take points: List<u32>, take pieces: List<Piece>) -> List<u32> {
  if pieces.size == 1 { return points }
  pieces.sort_by_int(piece => piece.lowest)
  var order = List<u32>()
  order.reserve_exact(points.size)
  for piece in pieces { order.extend(points[piece.start..piece.end]) }
  order
}

fn order_pieces(graph: Graph, take race: Race) -> (List<u32>, List<Piece>) {
  var search = Search { race, ruler: Ruler.new(graph) }

  // Most meshes are one piece, and then the points needn't be sorted to find where each starts.
  if graph.best_connected() is some(first) { search.add_piece(graph, first) }
  if search.points.size == graph.size() { return (take search.points, take search.pieces) }
  var is_placed = List.filled(graph.size(), false), others = List<u32>()
  for point in search.points { is_placed[point] = true }
  for point, placed in is_placed {
    if not placed { others.push(u32(point)) }
  }

  parallel.sort_by(edit others, point => graph.priorities[point])
  for first in others {
    if is_placed[first] { continue }
    start = search.points.size
    search.add_piece(graph, first)
    for point in search.points[start..] { is_placed[point] = true }
  }

  (take search.points, take search.pieces)
}

// `first` is the piece's point with the best priority.
fn Search.add_piece(edit self, graph: Graph, first: u32) {
  start = @points.size
  if graph.degree(first) == 0 {
    @points.push(first)
  } else {
    edit best = @race.run(graph, first)

    // The order that a piece came in is a candidate too. A regular block that's numbered row by row
    // beats any sweep, and it shouldn't be spoiled because another piece needs work.
    var own = best.take_order()
    own.reverse()
    if not is_surely_wider(graph, own, best.bandwidth) {
      var given = copy own
      given.sort_by_int(point => graph.position(point))
      if @ruler.bandwidth(graph, given, limit: best.bandwidth) <= best.bandwidth { own = given }
    }

    if start == 0 { @points = own } else { @points.append(own) }
  }

  lowest = if @points.size - start == graph.size() {
    0
  } else {
    graph.position(@points[start..].min_by(point => graph.position(point)) else first)
  }

  @pieces.push(Piece { lowest, start: u32(start), end: u32(@points.size) })
}

// Whether the order that a piece came in is wider than `width`, even with all the other pieces'
// points taken out of its widest gap. That spares a large piece from being sorted.
fn is_surely_wider(graph: Graph, piece: [u32], width: Int) -> Bool {
  others = graph.size() - piece.size
  others < piece.size
    and graph.widest_gap(piece, width + others, point => graph.position(point)) > width + others
}
