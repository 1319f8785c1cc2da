// What's wrong with an input, in words for the person who wrote it.

// The failure of anything that reads a piece of one line.
pub data Mistake { message: Text }

// Why plots that were read can't be used as they were asked to be. Each detail is a further line.
pub data Refusal { message: Text, details: List<Text> = [] }

// An error leaves a price in doubt. After a warning, the plot can still be read as it's written.
pub type Severity = error | warning

// A finding with no line is about the whole input.
pub data Finding { line: Int?, severity: Severity, message: Text }

pub type Findings { pub readonly all: List<Finding> }

pub fn Findings.new() -> Findings { Findings { all: [] } }

pub fn Findings.add_error(edit self, line: Int?, message: Str) {
  @all.push(Finding { line, severity: :error, message })
}

pub fn Findings.add_warning(edit self, line: Int, message: Str) {
  @all.push(Finding { line, severity: :warning, message })
}

pub fn Findings.error_count(self) -> Int { @all.count(finding => finding.severity == :error) }

pub fn Findings.has_errors(self) -> Bool { @error_count() > 0 }

// Returns a line for each finding, in the order of the input.
pub fn Findings.describe(self, source: Str) -> List<Text> {
  @all.sorted_by(finding => finding.line else 0).map(finding => {
    place = if finding.line is some(line) { "{source}:{line}" } else { "{source}" }
    "{place}: {finding.severity.name}: {finding.message}"
  })
}
