// What's wrong with an input, in words for the person who wrote it.

// The failure of anything that reads a piece of one line.
pub data Mistake { message: Text }

// A finding with no line is about the whole input.
pub data Finding { line: Int?, message: Text }

pub type Findings { pub readonly all: List<Finding> }

pub fn Findings.new() -> Findings { Findings { all: [] } }

pub fn Findings.add_error(edit self, line: Int?, message: Str) {
  @all.push(Finding { line, message })
}

pub fn Findings.error_count(self) -> Int { @all.size }

pub fn Findings.has_errors(self) -> Bool { @error_count() > 0 }

// Returns a line for each finding, in the order of the input.
pub fn Findings.describe(self, source: Str) -> List<Text> {
  @all.sorted_by(finding => finding.line else 0).map(finding => {
    place = if finding.line is some(line) { "{source}:{line}" } else { "{source}" }
    "{place}: error: {finding.message}"
  })
}
