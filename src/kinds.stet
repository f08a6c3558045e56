// The kinds of a mesh's elements, such as tet4, which are only passed through. The names of its set
// lines are kept the same way.

// Elements of one kind mostly come together. `name` is an index into the names.
data Run { end: u32, name: u32 }

pub type Kinds { runs: List<Run> = [], names: List<Text> = [], indexes: Map<Text, u32> = Map() }

pub fn Kinds.new() -> Kinds { Kinds {} }

pub fn Kinds.count(self) -> Size { @runs.last()?.end else 0 }

pub fn Kinds.has(self, name: Str) -> Bool { @indexes.has(name) }

// Adds `count` more elements.
pub fn Kinds.add(edit self, name: Str, count: Int = 1) { @add_run(@index_of(name), count) }

pub inline fn Kinds.ends_with(self, name: [u8]) -> Bool {
  @runs.last() is some(run) and @names[run.name].bytes == name
}

// Adds one more element of the last kind.
pub inline fn Kinds.repeat_last(edit self) { @runs[@runs.size - 1].end += 1 }

pub fn Kinds.append(edit self, more: Kinds) {
  names = more.names.map(name => @index_of(name))
  var start = 0
  for run in more.runs {
    @add_run(names[run.name], run.end - replace(edit start, run.end))
  }
}

fn Kinds.index_of(edit self, name: Str) -> u32 {
  index = @indexes.get_or_insert(name, u32(@names.size))
  if index == @names.size { @names.push(name) }
  index
}

fn Kinds.add_run(edit self, name: u32, count: Int) {
  end = u32(@count() + count)
  if @runs.last()?.name == name { @runs.pop() }
  @runs.push(Run { end, name })
}

// Cuts the elements from..to into runs of one kind, and visits each with its name.
pub inline fn Kinds.each_run(self, from: Int, to: Int, visit: fn(Str, Int, Int)) {
  var start = from
  for run in @runs[@runs.partition_point(earlier => earlier.end <= from)..] {
    if start >= to { break }
    visit(@names[run.name], start, min(Int(run.end), to))
    start = run.end
  }
}
