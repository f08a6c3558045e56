// A mesh's named sets of points. Their lines are kept as they came, since a set may be a path.
import ./names { Names }
import ./rows { Rows }

// Each row has the positions of one line's points. Lines with the same name make one set.
pub data Sets { lines: Rows = Rows.new(), names: Names = Names.new() }

pub fn Sets.has(self, name: Str) -> Bool { @names.has(name) }

// Returns the positions in each of the named sets. No name may be repeated.
pub fn Sets.points_of(self, wanted: [Text]) -> List<List<u32>> {
  var found = Map.of(wanted, name => (name, List<u32>()))
  @names.each_run(0, @lines.count(), (name, first, end) => {
    if edit found.get(name) is some(points) {
      points.extend(@lines.items[@lines.starts[first]..@lines.starts[end]])
    }
  })

  found.values()
}

pub fn Sets.append(edit self, more: Sets) {
  @lines.append(more.lines)
  @names.append(more.names)
}
