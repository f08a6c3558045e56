import random

test "each item arrives at its target, with any sizes of region and block" (
  size: u8,
  bits: u8,
  seed: u8,
) {
  var targets = List.filled_by(Int(size) + 1, i => u32(i)), rng = random.new(seed)
  match seed % 4 {
    0 => {}
    1 => targets.reverse()
    else => rng.shuffle(edit targets)
  }

  var items = List.filled_by(targets.size, i => i)
  block_bits = Int(bits) % 4
  to_targets(edit items, targets, Sizes { region_bits: block_bits + bits / 4 % 4, block_bits })
  for source, target in targets { expect items[target] == source }
}
