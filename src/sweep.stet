// The Cuthill-McKee sweep, which numbers a piece outward in layers from a point or a set.
import ./graph { Graph }
import ./marks { Marks }
import ./party { Party }
import ./scout { Errand, Stamp }

// A sweep can be paused after any layer, and its tables can be used again for another.
pub type Sweep {
  pub readonly order: List<u32> = [],  // the points that it has reached, from the start outward
  pub readonly layer_count: Size = 0,
  pub readonly last_layer: Size = 0,  // where the last layer begins in `order`
  pub readonly bandwidth: Size = 0,   // the widest gap so far
  pub readonly is_finished: Bool = false,
  reached: Marks,
  stamp: Stamp = Stamp.new(),
}

pub fn Sweep.new(graph: Graph) -> Sweep { Sweep { reached: Marks.new(graph.size()) } }

pub fn Sweep.begin(edit self, start: u32, edit party: Party) {
  @reset(edit party)
  _ = @reached.set(start)
  @order.push(start)
}

// Begins with a set as the first layer, in the order of a sweep that keeps inside it. Its points
// are all in one piece, and may repeat. `members` is scratch space, which is clear between calls.
pub fn Sweep.begin_with_set(
  edit self,
  graph: Graph,
  take points: List<u32>,
  edit members: Marks,
  edit party: Party,
) {
  @reset(edit party)
  points.retain(point => not members.set(point))
  graph.sort_by_priority(edit points)
  for start in points {
    if @reached.set(start) { continue }
    @last_layer = @order.size
    @order.push(start)
    while @add_layer(graph, edit party, point => members.has(point)) {}
  }

  members.clear_all(points)

  // The scouts have seen the points around the set, and have to find them again.
  (@stamp, @last_layer) = (party.next_stamp(), 0)
}

fn Sweep.reset(edit self, edit party: Party) {
  @reached.clear_all(@order)
  @order.clear()
  @stamp = party.next_stamp()
  (@layer_count, @last_layer, @bandwidth, @is_finished) = (1, 0, 0, false)
}

// Hands over the order. The sweep has to begin again before it's used.
pub fn Sweep.take_order(edit self) -> List<u32> {
  @reached.clear_all(@order)
  @order.take()
}

// Adds layers until it has `count` more points, or there are no more.
pub fn Sweep.advance(edit self, graph: Graph, edit party: Party, count: Int = Size.largest()) {
  goal = @order.size + count
  while not @is_finished and @order.size < goal {
    if @add_layer(graph, edit party, _ => true) { @layer_count += 1 } else { @is_finished = true }
  }
}

// Adds the last layer's new neighbors that are wanted, and returns whether there were any.
fn Sweep.add_layer(edit self, graph: Graph, edit party: Party, is_wanted: fn(u32) -> Bool) -> Bool {
  end = @order.size
  for part in 0..party.send(@order[@last_layer..], @last_layer, @stamp) {
    @add(party.collect(graph, part), is_wanted)
  }

  if @order.size == end { return false }
  @last_layer = end
  true
}

fn Sweep.add(edit self, errand: Errand, is_wanted: fn(u32) -> Bool) {
  var size = @order.size, widest = @bandwidth
  @order.grow_by(errand.points.size, 0)
  edit order = @order[..]
  for at, point in errand.points {
    if not is_wanted(point) or @reached.set(point) { continue }

    // A point's earliest neighbor is the one that reached it, so no other gap can be wider.
    widest = max(widest, size - errand.parents[at])
    order[size] = point
    size += 1
  }

  @order.truncate(size)
  @bandwidth = widest
}
