// How a fault in a mesh, a mapping or a table is reported. Each message is worded in the module
// that has its rule.

// What's wrong, before it's known on which line.
pub data Problem { message: LogLine }

// `line` is none if the problem isn't on any one line.
pub data Invalid { line: Int? = none, problem: Problem }

Invalid is Shown {
  fn text(self) -> LogLine {
    if @line is some(line) { "line {line}: {@problem.message}" } else { @problem.message }
  }
}

pub fn Problem.new(take message: LogLine) -> Problem { Problem { message } }
