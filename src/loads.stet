// The forces on a mesh. Few points have one, so they're kept apart from the coordinates.
import ./permutation { Permutation }
import ./value { Vector }

// The point at positions[i] has the load forces[i].
pub type Loads { pub readonly positions: List<u32>, pub readonly forces: List<Vector> }
  claim @positions.size == @forces.size and @positions.size <= permutation.max_size
  tested claim @positions.is_sorted()

pub fn Loads.new(take positions: List<u32>, take forces: List<Vector>) -> Loads {
  require positions.size == forces.size, positions.size <= permutation.max_size

  if not positions.is_sorted() {
    var sources = List.filled_by(positions.size, i => u32(i))
    sources.sort_by_int(i => positions[i])
    moves = Permutation.of_sources(sources) else panic("a sort keeps each index")
    moves.apply(edit positions)
    moves.apply(edit forces)
  }

  Loads { positions, forces }
}

// Has each load follow its point.
pub fn Loads.follow(edit self, moves: Permutation) {
  Loads { positions, forces } = replace(edit self, Loads.new([], []))
  self = Loads.new(positions.map(position => moves.targets[position]), forces)
}

pub fn Loads.at(self, position: Int) -> Vector? {
  index = @positions.partition_point(other => other < position)
  if (try @positions.get(index)) == position { @forces[index] } else { none }
}
