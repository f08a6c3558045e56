// A name for each of many rows, such as the kinds of the elements, or the names of the set lines.

// Rows with one name mostly come together. `name` is an index into the names.
data Run { end: u32, name: u32 }

pub type Names { runs: List<Run> = [], names: List<Text> = [], indexes: Map<Text, u32> = Map() }

pub fn Names.new() -> Names { Names {} }

pub fn Names.count(self) -> Size { @runs.last()?.end else 0 }

pub fn Names.has(self, name: Str) -> Bool { @indexes.has(name) }

// Adds the name of one more row.
pub fn Names.add(edit self, name: Str) { @add_run(@index_of(name), 1) }

pub inline fn Names.ends_with(self, name: [u8]) -> Bool {
  @runs.last() is some(run) and @names[run.name].bytes == name
}

// Adds one more row with the last name.
pub inline fn Names.repeat_last(edit self) { @runs[@runs.size - 1].end += 1 }

pub fn Names.append(edit self, more: Names) {
  names = more.names.map(name => @index_of(name))
  var start = 0
  for run in more.runs {
    @add_run(names[run.name], run.end - replace(edit start, run.end))
  }
}

fn Names.index_of(edit self, name: Str) -> u32 {
  index = @indexes.get_or_insert(name, u32(@names.size))
  if index == @names.size { @names.push(name) }
  index
}

fn Names.add_run(edit self, name: u32, count: Int) {
  end = u32(@count() + count)
  if @runs.last()?.name == name { @runs.pop() }
  @runs.push(Run { end, name })
}

// Cuts the rows from..to into runs that share a name, and visits each with that name.
pub inline fn Names.each_run(self, from: Int, to: Int, visit: fn(Str, Int, Int)) {
  var start = from
  for run in @runs[@runs.partition_point(earlier => earlier.end <= from)..] {
    if start >= to { break }
    visit(@names[run.name], start, min(Int(run.end), to))
    start = run.end
  }
}
