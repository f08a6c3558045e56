// Lists the points so that those near each other in space are mostly near each other in the list.
//
// The search lays its tables out in this order, so that it stays in the cache however scrambled the
// numbers are. No answer depends on it, and useless coordinates only make the search slower.
import ./radix
import ./value { Vector }

const sample_size = 1024
const max_axis_bits = 14

// Space is cut into cells, and `codes` has the bits that each slice adds to its cells' keys.
data Axis { low: F64, scale: F64, codes: List<u32> }

// Returns the points' positions, in order of about as many cells as there are points. Those are in
// slabs across the mesh's longest side, as a sweep's layers tend to be, and in Z-order within a
// slab.
pub fn order(points: [Vector]) -> List<u32> {
  if points.is_empty() { return [] }
  bits = min(u64(points.size).bit_width(), radix.max_key_bits)
  axes = fit_axes(points, bits)
  radix.sorted_indexes(points.size, bits, position => key(axes, points[position]))
}

inline fn key(axes: [Axis], point: Vector) -> u32 {
  var code = u32(0)
  for k in 0..3 {
    slice = (point[k].estimate() - axes[k].low) * axes[k].scale
    code |= axes[k].codes[slice.to_int_clamped(0, axes[k].codes.size - 1)]
  }

  code
}

fn fit_axes(points: [Vector], bits: Int) -> List<Axis> {
  spans = List.filled_by(3, k => span(points, k))

  // Each bit of the key halves the cells along their longest side.
  var cuts = List<Int>(), slices = [1; 3]
  for _ in 0..bits {
    sides = List.filled_by(3, k => if slices[k] == 1 << max_axis_bits {
      -1.0
    } else {
      spans[k].1 / F64(slices[k])
    })

    longest = sides.find_max_by(side => side) else panic("there are three sides")
    slices[longest] *= 2
    cuts.push(longest)
  }

  var codes = List.filled(3, List.filled(1, u32(0)))
  for at, k in cuts.sorted_by(cut => cut != cuts[0]) {
    codes[k] = codes[k].flat_map(code => [code, code | (u32(1) << (bits - 1 - at))].list())
  }

  List.filled_by(3, k => Axis {
    low: spans[k].0,
    scale: F64(slices[k]) / spans[k].1,
    codes: codes[k],
  })
}

// Returns the start and the length of the range that has all but a few stray points.
fn span(points: [Vector], axis: Int) -> (F64, F64) {
  count = min(points.size, sample_size)

  // Stepping by a large prime avoids the rows of a regular mesh.
  sample = List
    .filled_by(count, i => points[i * 2_654_435_761 % points.size][axis].estimate())
    .sorted_by(x => x)
  low = sample[count / 256]
  (low, sample[count - 1 - count / 256] - low)
}
