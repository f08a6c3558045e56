// Gives each piece more candidates, which are swept from the sets that were named as starts.
import ./graph { Graph }
import ./marks { Marks }
import ./party { Party, Plan }
import ./pieces { Piece, Ruler }
import ./sweep { Sweep }

// One of a start's points, with the indexes of its piece and its start.
data Member { piece: u32, start: u32, point: u32 }

// `order` has each piece's points in their best order so far, and `starts` has each start's
// positions. Returns the new order, and how many pieces took each start's candidate.
pub fn try_all(
  graph: Graph,
  plan: Plan,
  order: [u32],
  pieces: [Piece],
  starts: [List<u32>],
) -> (List<u32>, List<Size>) {
  members = by_piece(graph, order, pieces, starts)
  party.with_helpers(graph, plan, () => {
    var trials = Trials.new(graph, plan), best = copy order
    var counts = List.filled(starts.size, Size(0))
    for own in members.chunks_by(member => member.piece) {
      piece = pieces[own[0].piece]
      winner = trials.run(graph, edit best[piece.start..piece.end], own)
      if winner is some(start) { counts[start] += 1 }
    }

    (best, counts)
  })
}

// Lists the starts' points by piece, and within a piece by start.
fn by_piece(graph: Graph, order: [u32], pieces: [Piece], starts: [List<u32>]) -> List<Member> {
  var homes = List.filled(graph.size(), (u32(0), u32(0))), members = List<Member>()
  for index, piece in pieces {
    for point in order[piece.start..piece.end] {
      homes[graph.position(point)] = (u32(index), point)
    }
  }

  for start, positions in starts {
    for position in positions {
      (piece, point) = homes[position]
      members.push(Member { piece, start: u32(start), point })
    }
  }

  members.sort_by_int(member => member.piece)
  members
}

// These tables serve for every piece, since making them takes time for each point of the mesh.
type Trials { party: Party, sweep: Sweep, marks: Marks, ruler: Ruler }

fn Trials.new(graph: Graph, plan: Plan) -> Trials {
  Trials {
    party: Party.new(graph, plan),
    sweep: Sweep.new(graph),
    marks: Marks.new(graph.size()),
    ruler: Ruler.new(graph),
  }
}

// Puts a piece in the order of its narrowest candidate, and returns that one's start. Returns none,
// and changes nothing, unless it's narrower than the order that the piece has.
fn Trials.run(edit self, graph: Graph, edit order: [u32], members: [Member]) -> u32? {
  @party.leave_piece()
  var width = @ruler.bandwidth(graph, order), winner: u32? = none
  for set in members.chunks_by(member => member.start) {
    @sweep.begin_with_set(graph, set.map(member => member.point), edit @marks, edit @party)

    // A sweep's bandwidth only grows, so it's given up as soon as it can't win.
    while @sweep.bandwidth < width and not @sweep.is_finished {
      @sweep.advance(graph, edit @party, 1)
    }

    if @sweep.bandwidth >= width { continue }
    (width, winner) = (@sweep.bandwidth, set[0].start)
    order.copy_from(@sweep.order)
    order.reverse()
  }

  // No start may leave a piece wider, so a sweep's own figure isn't taken on trust.
  if winner is not none and @ruler.bandwidth(graph, order) != width {
    panic("a sweep knows its gaps")
  }

  winner
}
