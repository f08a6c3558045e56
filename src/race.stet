// Finds the best sweep of a piece, among those from several starts.
//
// A sweep's bandwidth only grows as it goes on. So the sweeps race, and only those that are ahead
// are advanced. Once the leader has finished, none of the others could beat it.
import ./graph { Graph }
import ./sweep { Sweep }

// How many more starts are tried at each end of a piece.
const starts_per_end = 4

// Below this many points, a turn takes less time than waking another core.
const least_parallel_size = 30_000

// How many sweeps of a large piece are advanced at once.
const lanes = 4

// A tie goes to the earlier role, and then to the lower index.
type Role = end_finder | from_far_end | from_near_end

data Entry { sweep: Sweep, role: Role, index: Int }

fn Entry.standing(self) -> (Int, Int, Int) { (@sweep.bandwidth, Int(@role), @index) }

// The spare sweeps are kept, since making one takes time for each point of the whole mesh.
pub type Race {
  entries: List<Entry> = [],
  spare: List<Sweep> = [],
  piece_size: Size = 0,
  parallel_size: Size,
}

pub fn Race.new(parallel_size: Size = least_parallel_size) -> Race { Race { parallel_size } }

// Returns the best sweep. `first` is the point of its piece with the best priority, and no earlier
// call may have been for the same piece.
pub fn Race.run(edit self, graph: Graph, first: u32) -> edit Sweep {
  @retire(_ => true)
  for edit sweep in @spare { sweep.leave_piece() }
  @find_ends(graph, first)
  loop {
    @drop_beaten()
    if @entries[0].sweep.is_finished() { return @entries[0].sweep }
    @take_turn(graph)
  }
}

// Sweeps from two opposite edges of the piece, and enters further starts near both. As in George
// and Liu's method, it keeps starting again from the last layer until that gives no more layers.
fn Race.find_ends(edit self, graph: Graph, first: u32) {
  @enter(graph, first, :end_finder, 0)
  @entries[0].sweep.advance(graph)
  @piece_size = @entries[0].sweep.order.size
  var near = End.of(graph, @entries[0].sweep), index = 0
  loop {
    index += 1
    @enter(graph, near.best, :end_finder, index)

    // The starts at the near sweep's end will probably be needed, so spare cores begin on them.
    for at, start in near.spread { @enter(graph, start, :from_near_end, at) }
    far = @finish_end_finder(graph)
    if far.layer_count <= near.layer_count {
      for at, start in far.spread { @enter(graph, start, :from_far_end, at) }
      return
    }

    @retire(entry => entry.role is :from_near_end)
    near = far
  }
}

// The newest end finder has to finish whatever its bandwidth is, so it stays in front.
fn Race.finish_end_finder(edit self, graph: Graph) -> End {
  newest =
    @entries.find_last_where(entry => entry.role is :end_finder) else panic("one was entered")
  @entries[..newest + 1].rotate_right(1)
  while not @entries[0].sweep.is_finished() {
    @entries[1..].sort_by(entry => entry.standing())
    @take_turn(graph)
  }

  end = End.of(graph, @entries[0].sweep)
  @drop_beaten()
  end
}

fn Race.enter(edit self, graph: Graph, start: u32, role: Role, index: Int) {
  // A start that's entered twice would only tie with itself.
  is_repeat = @entries.any(entry => entry.sweep.order[0] == start and Int(entry.role) <= Int(role))
  if is_repeat and role is not :end_finder { return }
  var sweep = @spare.pop() else Sweep.new(graph)
  sweep.begin(start)
  @entries.push(Entry { sweep, role, index })
}

// Advances the first few entries, as far as the first that has finished.
fn Race.take_turn(edit self, graph: Graph) {
  if @piece_size < @parallel_size {
    return @entries[0].sweep.advance(graph, @piece_size / 8 + 16)
  }

  count = min(@entries.find_where(entry => entry.sweep.is_finished()) else @entries.size, lanes)
  stride = @piece_size / 64 + 1
  @entries[..count].parallel_each((_, edit entry) => entry.sweep.advance(graph, stride))
}

// Puts the entries in order, and drops those behind an end finder that has finished.
fn Race.drop_beaten(edit self) {
  @entries.sort_by(entry => entry.standing())
  best = @entries.find_where(entry => entry.role is :end_finder) else panic("the best one stays")
  while @entries.size > best + 1 { @spare.push(take @entries.remove(@entries.size - 1).sweep) }
}

fn Race.retire(edit self, is_over: fn(Entry) -> Bool) {
  for at in reverse 0..@entries.size {
    if is_over(@entries[at]) { @spare.push(take @entries.remove(at).sweep) }
  }
}

// Where a sweep ended. `best` is the point of its last layer with the best priority.
data End { layer_count: Size, best: u32, spread: [u32; starts_per_end] }

// The spread is picked evenly. The last layer may be just a corner, so it takes in at least the
// last 32nd of the piece.
fn End.of(graph: Graph, done: Sweep) -> End {
  size = done.order.size
  best = done.order[done.last_layer..].min_by(point => graph.priorities[point])
    else panic("a layer has a point")
  end = done.order.last_items(max(size - done.last_layer, max(size / 32, starts_per_end)))
  var spread = [best; starts_per_end]
  for i, edit start in spread { start = end[i * end.size / starts_per_end] }
  End { layer_count: done.layer_count, best, spread }
}
