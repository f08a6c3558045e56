// The forces on a mesh. Few points have one, so they're kept apart from the coordinates.
import ./permutation { Permutation }
import ./value { Vector }

// The point at positions[i] has the load forces[i].
pub type Loads { pub readonly positions: List<u32>, pub readonly forces: List<Vector> }
  claim @positions.size == @forces.size and @positions.size <= permutation.max_size

  // They're in order of position, and no point has two.
  claim every i in 1..@positions.size { @positions[i - 1] < @positions[i] }

// The load of a point, if it has one. Each load that's stored is some point's.
pub spec fn Loads.at(self, position: Int) -> Vector? {
  opaque

  claim (result is not none) == any own in @positions { own == position }
  claim every i, own in @positions {
    if own == position { identical(result, @forces[i]) }
  }

  @forces[try @positions.find_where(own => own == position)]
}

// No position may be listed twice.
pub fn Loads.new(take positions: List<u32>, take forces: List<Vector>) -> Loads {
  require positions.size == forces.size, positions.size <= permutation.max_size
  claim result.positions.size == positions.size
  claim every i, position in positions { identical(result.at(position), forces[i]) }
  claim every position in result.positions { positions.has(position) }

  sort(edit positions, edit forces)
  for i in 1..positions.size {
    if positions[i - 1] == positions[i] { panic("a point has two loads") }
  }

  Loads { positions, forces }
}

// Has each load follow its point.
pub fn Loads.follow(edit self, moves: Permutation) {
  claim @forces.size == old @forces.size
  claim every position, target in moves.targets { identical(@at(target), (old self).at(position)) }
  claim every position in @positions { position < moves.targets.size }

  for edit position in @positions { position = moves.targets[position] }
  spec moved = @positions
  prove every i, position in old @positions {
    position < moves.targets.size and moved[i] == moves.targets[position]
  }

  prove moved.all_distinct(p => p)
  sort(edit @positions, edit @forces)
}

// Sorts the positions, and moves each force along with its own.
fn sort(edit positions: [u32], edit forces: [Vector]) {
  require positions.size == forces.size, positions.size <= permutation.max_size
  claim positions.is_sorted()
  claim if (old positions).all_distinct(p => p) { positions.all_distinct(p => p) }
  claim every position in positions { (old positions).has(position) }
  claim every i, position in old positions {
    any j in 0..positions.size {
      positions[j] == position and identical(forces[j], (old forces)[i])
    }
  }

  if positions.is_sorted() { return }
  var sources = List.filled_by(positions.size, i => u32(i))
  sources.sort_by_int(i => positions[i])
  spec order = sources
  moves = Permutation.of_sources(sources) else panic("a sort keeps each index")
  moves.apply(edit positions)
  moves.apply(edit forces)
  prove every j, source in order { positions[j] == (old positions)[source] }
}

// Two sets of loads are the same if each point has the same load in both.
pub proof fn points_decide(a: Loads, b: Loads) {
  require every position: u32 { identical(a.at(position), b.at(position)) }
  claim identical(a, b)

  prove every position in a.positions { b.positions.has(position) } by {
    prove a.at(position) is not none
  }

  prove every position in b.positions { a.positions.has(position) } by {
    prove b.at(position) is not none
  }

  same_members_sorted(a.positions, b.positions, (x, y) => x < y)
  prove every i in 0..a.forces.size { identical(a.forces[i], b.forces[i]) } by {
    prove identical(a.at(a.positions[i]), b.at(a.positions[i]))
  }
}
