// Lemmas about runs of numbers.
part of numbering

proof fn spelled_rises(firsts: [Int], starts: [Int]) {
  require are_runs(firsts, starts), are_apart(firsts, starts)
  claim spelled(firsts, starts).strictly_sorted((a, b) => a < b)

  if firsts.size > 0 {
    spelled_rises(firsts[..firsts.size - 1], starts[..firsts.size])
  }
}

// A numbering can be stored in only one way, so `==` compares the numbers.
pub proof fn numbers_decide(a: Numbering, b: Numbering) {
  require a.numbers() == b.numbers()
  claim identical(a, b)

  runs_agree(a.firsts.keys, a.starts.keys, b.firsts.keys, b.starts.keys)
  directory.keys_decide(a.firsts, b.firsts)
  directory.keys_decide(a.starts, b.starts)
}

proof fn runs_agree(firsts: [Int], starts: [Int], other_firsts: [Int], other_starts: [Int]) {
  require are_runs(firsts, starts), are_apart(firsts, starts)
  require are_runs(other_firsts, other_starts), are_apart(other_firsts, other_starts)
  require spelled(firsts, starts) == spelled(other_firsts, other_starts)
  claim firsts == other_firsts and starts == other_starts

  count = firsts.size
  other_count = other_firsts.size
  if count == 0 or other_count == 0 { return }
  numbers = spelled(firsts, starts)
  start = starts[count - 1]
  other_start = other_starts[other_count - 1]
  prove start == 0 or numbers[start - 1] + 1 < numbers[start]
  prove other_start == 0 or numbers[other_start - 1] + 1 < numbers[other_start]
  runs_agree(
    firsts[..count - 1],
    starts[..count],
    other_firsts[..other_count - 1],
    other_starts[..other_count],
  )
}
