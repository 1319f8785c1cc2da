// The command line. Only this module reads files or prints.
import cli
import io
import printf
import ./findings { Findings }
import ./price_list
import ./reader
import ./survey { Survey }

// Reads and writes stem-and-leaf plots of market prices. A file named - is standard input.
type Command =
  | prices(plot: cli.FileOrDash)  // list every price in a plot, as CSV
  | check(plots: Files)           // look for misplaced digits and other mistakes

Command is cli.Cli

type Files = List<cli.FileOrDash> where it.size > 0

// Why a run ends early. The details have been printed by then.
table Stop    | exit_code: u8 {
  refused     | 1
  cannot_read | 2
  output_lost | 3
}

fn tell(message: Str) { io.print_error(printf.replace_control_chars(message)) }

fn stop(reason: Stop, message: Str) -> Stop {
  tell("stemplot: {message}")
  reason
}

fn print(text: Str) {
  io.with_stdout(add => add(text)) catch e {
    fail stop(:output_lost, "the output is incomplete: {e}")
  }
}

fn source_name(file: cli.FileOrDash) -> Text {
  if file.path() is none { "standard input" } else { printf.replace_control_chars(file.text()) }
}

fn read_text(file: cli.FileOrDash) -> Text {
  bytes = io.reader_or_stdin(file.path()).read_all() catch e {
    fail stop(:cannot_read, e.unquoted())
  }

  bytes.into_text() else fail stop(:cannot_read, "{source_name(file)}: it isn't UTF-8 text")
}

// Reads a plot, and reports what's wrong with it. Returns none if it has an error.
fn load(file: cli.FileOrDash) -> Survey? {
  var findings = Findings()
  found = reader.read(read_text(file), edit findings)
  for line in findings.describe(source_name(file)) { tell(line) }
  found
}

fn check_plots(files: Files) {
  var is_clean = true
  for file in files {
    var findings = Findings()
    found = reader.read(read_text(file), edit findings)
    name = source_name(file)
    for line in findings.describe(name) { print("{printf.replace_control_chars(line)}\n") }
    if found is some(quotes) and findings.all.is_empty() {
      print("{name}: {quotes.size().with_noun("price", "prices")}, and no mistakes found\n")
    } else {
      is_clean = false
    }
  }

  if not is_clean { fail Stop.refused }
}

fn run(command: Command) {
  match command {
    :prices(file) => print(price_list.write(load(file) else fail Stop.refused))
    :check(files) => check_plots(files)
  }
}

fn main() -> u8 {
  command = cli.read<Command>("stemplot") catch e { return cli.report(e) }
  run(command) catch reason { return reason.exit_code }
  0
}
