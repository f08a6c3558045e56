// Looks for a good order for a mesh's points, by reverse Cuthill-McKee from several starts.
//
// This only proposes an order. Whether it's used is decided by measuring it afresh.
import parallel
import ./graph { Graph }
import ./party { Party, Plan }
import ./race { Race }

// A connected piece, whose points are `size` in a row from `start`. `lowest` is its first position.
data Piece { lowest: u32, start: u32, size: u32 }

type Search {
  race: Race,
  points: List<u32> = [],  // those of the pieces so far, in their proposed order
  pieces: List<Piece> = [],
  ranks: List<u32>,  // each point's place in its piece, by the order that they came in
}

// Returns the graph's points in their proposed order, with the pieces in order of their first
// positions. A point with no connections is a piece too.
pub fn propose(graph: Graph, plan: Plan) -> List<u32> {
  party.with_helpers(graph, plan, () => order_pieces(graph, Race.new(Party.new(graph, plan))))
}

fn order_pieces(graph: Graph, take race: Race) -> List<u32> {
  var search = Search { race, ranks: List.filled(graph.size(), u32(0)) }

  // Most meshes are one piece, and then the points needn't be sorted to find where each starts.
  if best_connected(graph) is some(first) { search.add_piece(graph, first) }
  if search.points.size == graph.size() { return take search.points }
  var is_placed = List.filled(graph.size(), false), others = List<u32>()
  for point in search.points { is_placed[point] = true }
  for point, placed in is_placed {
    if not placed { others.push(u32(point)) }
  }

  parallel.sort_by(edit others, point => graph.priorities[point])
  for first in others {
    if is_placed[first] { continue }
    start = search.points.size
    search.add_piece(graph, first)
    for point in search.points[start..] { is_placed[point] = true }
  }

  search.pieces.sort_by_int(piece => piece.lowest)
  var order = List<u32>()
  order.reserve_exact(graph.size())
  for piece in search.pieces {
    order.extend(search.points[piece.start..piece.start + piece.size])
  }

  order
}

// Returns the point with the best priority, among those that have neighbors.
fn best_connected(graph: Graph) -> u32? {
  firsts = List.filled_by(graph.size().ceil_div(1 << 16), part => part << 16)
  bests = parallel.map(firsts, first => {
    var best = first, lowest = u64.max_value()
    for at, priority in graph.priorities[first..].first_items(1 << 16) {
      if priority < lowest and priority >> 32 > 0 { (best, lowest) = (first + at, priority) }
    }

    u32(best)
  })

  bests.filter(point => graph.degree(point) > 0).min_by(point => graph.priorities[point])
}

// `first` is the piece's point with the best priority.
fn Search.add_piece(edit self, graph: Graph, first: u32) {
  start = @points.size
  if graph.degree(first) == 0 {
    @points.push(first)
  } else {
    edit best = @race.run(graph, first)

    // The order that a piece came in is a candidate too. A regular block that's numbered row by row
    // beats any sweep, and it shouldn't be spoiled because another piece needs work.
    var own = best.take_order()
    own.reverse()
    if not is_surely_wider(graph, own, best.bandwidth) {
      var given = copy own
      given.sort_by_int(point => graph.position(point))
      for rank, point in given { @ranks[point] = u32(rank) }
      if not has_wider_gap(graph, given, best.bandwidth, point => @ranks[point]) { own = given }
    }

    if start == 0 { @points = own } else { @points.append(own) }
  }

  size = @points.size - start
  lowest = if size == graph.size() {
    0
  } else {
    graph.position(@points[start..].min_by(point => graph.position(point)) else first)
  }

  @pieces.push(Piece { lowest, start: u32(start), size: u32(size) })
}

// Whether the order that a piece came in is wider than `width`, even with all the other pieces'
// points taken out of its widest gap. That spares a large piece from being sorted.
fn is_surely_wider(graph: Graph, piece: [u32], width: Int) -> Bool {
  others = graph.size() - piece.size
  others < piece.size
    and has_wider_gap(graph, piece, width + others, point => graph.position(point))
}

inline fn has_wider_gap(graph: Graph, piece: [u32], width: Int, number: fn(u32) -> u32) -> Bool {
  for point in piece {
    own = graph.memberships.row(point)
    for at, element in own {
      // Each element is looked at from its first point, and only once if it lists that twice.
      row = graph.elements.row(element)
      if row[0] != point or (at > 0 and own[at - 1] == element) { continue }
      var low = number(point), high = low
      for other in row {
        (low, high) = (min(low, number(other)), max(high, number(other)))
      }

      if high - low > width { return true }
    }
  }

  false
}
