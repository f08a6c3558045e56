// Finds the best sweep of a piece, among those from several starts.
//
// A sweep's bandwidth only grows as it goes on. So the sweeps race, and only the leader is
// advanced. Once the leader has finished, none of the others could beat it.
import ./graph { Graph }
import ./party { Party }
import ./sweep { Sweep }

// How many more starts are tried at each end of a piece.
const starts_per_end = 4

// A tie goes to the earlier entry. The spare sweeps are kept, since making one takes time for each
// point of the whole mesh.
pub type Race { entries: List<Sweep> = [], spare: List<Sweep> = [], party: Party }

pub fn Race.new(take party: Party) -> Race { Race { party } }

// Returns the best sweep. `first` is the point of its piece with the best priority, and no earlier
// call may have been for the same piece.
pub fn Race.run(edit self, graph: Graph, first: u32) -> edit Sweep {
  @keep(0)
  @party.leave_piece()
  first_end = @sweep_all(graph, first)

  // If each point is a neighbor of all the others, as in a lone element, every sweep ties.
  if graph.degree(first) == @entries[0].order.size - 1 { return @entries[0] }
  (near, far) = @find_ends(graph, first_end)
  stride = @entries[0].order.size / 128 + 1
  for start in far.spread.list() + near.spread.list() {
    if not @entries.any(entry => entry.order[0] == start) { @enter(graph, start) }
  }

  loop {
    leader = @entries.find_min_by(entry => entry.bandwidth) else panic("there are entries")
    if @entries[leader].is_finished { return @entries[leader] }
    @entries[leader].advance(graph, edit @party, stride)
  }
}

// Sweeps from two opposite edges of the piece. As in George and Liu's method, it keeps starting
// again from the last layer until that gives no more layers.
fn Race.find_ends(edit self, graph: Graph, first: End) -> (End, End) {
  var near = first
  loop {
    far = @sweep_all(graph, near.best)
    if far.layer_count <= near.layer_count { return (near, far) }
    near = far
  }
}

// Only the best of these sweeps stays in the race.
fn Race.sweep_all(edit self, graph: Graph, start: u32) -> End {
  @enter(graph, start)
  edit newest = @entries[@entries.size - 1]
  newest.advance(graph, edit @party)
  end = End.of(graph, newest)
  if @entries[@entries.size - 1].bandwidth < @entries[0].bandwidth { @entries.reverse() }
  @keep(1)
  end
}

fn Race.enter(edit self, graph: Graph, start: u32) {
  var sweep = @spare.pop() else Sweep.new(graph)
  sweep.begin(start, edit @party)
  @entries.push(sweep)
}

fn Race.keep(edit self, count: Int) {
  while @entries.size > count { @spare.push(@entries.remove(count)) }
}

// Where a sweep ended. `best` is the point of its last layer with the best priority.
data End { layer_count: Size, best: u32, spread: [u32; starts_per_end] }

// The spread is picked evenly. The last layer may be just a corner, so it takes in at least the
// last 32nd of the piece.
fn End.of(graph: Graph, done: Sweep) -> End {
  size = done.order.size
  best = done.order[done.last_layer..].min_by(point => graph.priorities[point])
    else panic("a layer has a point")
  end = done.order.last_items(max(size - done.last_layer, max(size / 32, starts_per_end)))
  var spread = [best; starts_per_end]
  for i, edit start in spread { start = end[i * end.size / starts_per_end] }
  End { layer_count: done.layer_count, best, spread }
}
