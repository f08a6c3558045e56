// What holds a mesh still.

pub type Axes = x | y | z | xy | xz | yz | xyz

// A point is given by its position, and a set by its name.
pub type Place = point(u32) | set(Text)

pub data Support { place: Place, axes: Axes }

pub fn are_below(all: [Support], limit: Int) -> Bool {
  claim result == every support in all { is_below(support, limit) }

  all.all(support => support.place is not :point(position) or position < limit)
}

pub spec fn is_below(support: Support, limit: Int) -> Bool {
  if support.place is :point(position) { position < limit }
}

// Has each support follow its point. One that names a set needn't change.
pub fn follow(edit all: [Support], targets: [u32]) {
  claim have_followed(old all, targets, all)

  for edit support in all {
    if support.place is :point(position) { support.place = :point(targets[position]) }
  }
}

pub spec fn have_followed(before: [Support], targets: [u32], after: [Support]) -> Bool {
  after.size == before.size and every i, support in before {
    after[i].axes == support.axes and match support.place {
      :point(position) => position < targets.size and after[i].place == :point(targets[position])
      :set(_) => after[i].place == support.place
    }
  }
}
