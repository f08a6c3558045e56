// The Cuthill-McKee sweep, which numbers a piece outward in layers from one starting point.
import ./pieces { Piece }

pub data Sweep {
  order: List<u32>,  // the piece's points, from the start outward
  layer_count: Size,
  last_layer: Size,  // where the last layer begins in `order`
  bandwidth: Size,
}

// Points with fewer neighbors go first, and then those with lower numbers.
pub inline fn priority(piece: Piece, point: u32) -> u64 {
  (u64(piece.degrees[point]) << 32) | u64(piece.positions[point])
}

pub fn Sweep.new(piece: Piece, start: u32) -> Sweep {
  var is_reached = List.filled(piece.size(), false)
  var is_crossed = List.filled(piece.elements.count(), false)

  // The spare item lets the inner loop store each point before it knows whether to keep it, which
  // saves a branch that can't be predicted.
  var order = List.filled(piece.size() + 1, start), reached = 1
  is_reached[start] = true
  var layer_count = 1, layer_start = 0, layer_end = 1, bandwidth = 0
  for at in 0..piece.size() {
    if at == layer_end {
      layer_count += 1
      (layer_start, layer_end) = (at, reached)
    }

    first_new = reached
    for element in piece.memberships.row(order[at]) {
      if replace(edit is_crossed[element], true) { continue }
      for point in piece.elements.row(element) {
        order[reached] = point
        reached += Int(not replace(edit is_reached[point], true))
      }
    }

    if reached > first_new {
      order[first_new..reached].sort_by(point => priority(piece, point))

      // A point's earliest neighbor is the one that reached it, so no other gap can be wider.
      bandwidth = max(bandwidth, reached - 1 - at)
    }
  }

  order.truncate(piece.size())
  Sweep { order, layer_count, last_layer: layer_start, bandwidth }
}
