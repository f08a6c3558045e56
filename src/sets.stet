// A mesh's named sets of points. Their lines are kept as they came, since a set may be a path.
import ./kinds { Kinds }
import ./rows { Rows }

// Each row has the positions of one line's points. Lines with the same name make one set.
pub data Sets { lines: Rows = Rows.new(), names: Kinds = Kinds.new() }

pub fn Sets.has(self, name: Str) -> Bool { @names.has(name) }

pub fn Sets.append(edit self, more: Sets) {
  @lines.append(more.lines)
  @names.append(more.names)
}
