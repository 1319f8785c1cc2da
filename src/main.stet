// The command line. Only this module reads files or prints.
import cli
import io
import printf
import ./combine
import ./compare
import ./dates { Dates }
import ./findings { Findings, Refusal }
import ./key
import ./layout
import ./price { Precision }
import ./price_list
import ./reader
import ./selection
import ./split { Split }
import ./survey { Source, Survey }
import ./trend
import ./trend_csv
import ./weeks
import ./writer

// A plot with more rows than this comes with advice on how to shorten it.
const rows_on_a_page = 50

// Reads and writes stem-and-leaf plots of market prices. A file named - is standard input.
type Command =
  | prices(plot: cli.FileOrDash)                  // list every price in a plot, as CSV
  | check(plots: Files)                           // look for misplaced digits and other mistakes
  | compare(plots: Files, Comparing)              // compare the markets by their medians
  | trend(plots: Files, Comparing, Reporting)     // follow each market's median from week to week
  | redraw(plots: Files, Drawing)                 // combine plots, and draw them as one
  | draw(list: cli.FileOrDash, Drawing, Listing)  // draw a plot from a CSV list of prices

// Comparing and Drawing each have their own --market, since its help differs.
data Comparing {
  markets: List<Text>,  // use only these markets
  cut: Cutting,
}

data Drawing {
  markets: List<Text>,  // draw only this market. Of two, the first goes on the left
  cut: Cutting,
  split: Split?,  // give each stem 1, 2 or 5 rows, in place of the number that suits
  title: Words?,  // the new plot's title
}

data Cutting {
  precision: Precision?,  // cut prices to this step, such as 1 or 0.1, and list what's lost
}

data Reporting {
  csv: Bool,  // give just the table's rows, as CSV for a spreadsheet
}

data Listing {
  unit: Unit?,         // what the prices are counted in, such as "cedis per kg"
  dates: List<Dates>,  // when the prices were quoted, such as 2026-12-08
}

Command is cli.Cli
Comparing is cli.Cli { markets as "-m --market NAME" }
Drawing is cli.Cli { markets as "-m --market NAME", split as "--split" }
Cutting is cli.Cli { precision as "--precision STEP" }
Reporting is cli.Cli
Listing is cli.Cli { dates as "--date DATE" }

type Files = List<cli.FileOrDash> where it.size > 0
type Unit = Text where key.is_unit(it), "has to be words, such as cedis"
type Words = Text where survey.is_printable(it), "can't have a control character"

// Where an input comes from, by whatever name or link it's reached.
type Origin = standard_input | file(device: Int, inode: Int)

// A file that has been read, with a line for each finding. It has no quotes if one is an error.
type Loaded { name: Text, quotes: Survey?, findings: List<Text> }

// The plots with just their chosen markets, and the pool of them all.
type Gathered { chosen: List<Source>, quotes: Survey }

// Why a run ends early. The details have been printed by then.
table Stop    | exit_code: u8 {
  refused     | 1
  cannot_read | 2
  output_lost | 3
}

// Whatever is drawn or compared is what `gather` returned, so its rules hold for every command.
claim before writer.draw(quotes, _) {
  last gather returned gathered and quotes == Survey { ..gathered.quotes, title: quotes.title }
}

claim before compare.report(quotes) { last gather returned gathered and quotes == gathered.quotes }

claim before trend.report(markets, quotes) {
  last gather returned gathered
    and quotes == gathered.quotes
    and last weeks.follow(gathered.chosen, gathered.quotes) returned followed
    and markets == followed
}

claim before trend_csv.write(markets, quotes, sources) {
  last gather returned gathered
    and quotes == gathered.quotes
    and sources == gathered.chosen
    and last weeks.follow(gathered.chosen, gathered.quotes) returned followed
    and markets == followed
}

fn tell(message: Str) { io.print_error(printf.replace_control_chars(message)) }

fn stop(reason: Stop, message: Str) -> Stop {
  tell("stemplot: {message}")
  reason
}

fn refuse(refusal: Refusal) -> Stop {
  reason = stop(:refused, refusal.message)
  for line in refusal.details { tell(line) }
  reason
}

fn print(text: Str) {
  io.with_stdout(add => add(text)) catch e {
    fail stop(:output_lost, "the output is incomplete: {e}")
  }
}

fn source_name(file: cli.FileOrDash) -> Text {
  if file.path() is none { "standard input" } else { printf.replace_control_chars(file.text()) }
}

// Calls `admit` before it reads, since a pipe that's read again would be empty, or would wait.
fn read_bytes(file: cli.FileOrDash, admit: fn(Origin) fails Stop) -> List<u8> {
  if file.path() is some(path) {
    if io.stat(path) is some(found) { admit(:file(found.device, found.inode)) }
    return io.reader(path).read_all()
  }

  admit(:standard_input)
  redirected = io.open_stdin() else return io.read_stdin()
  found = redirected.stat()
  admit(:file(found.device, found.inode))
  redirected.read_all()
}

fn admit_any(_origin: Origin) fails Stop {}

// Reads a file, unless `admit` refuses where it comes from.
fn load(
  file: cli.FileOrDash,
  read: fn(Str, edit Findings) -> Survey?,
  admit: fn(Origin) fails Stop = admit_any,
) -> Loaded {
  name = source_name(file)
  bytes = read_bytes(file, admit) catch io.Error(e) { fail stop(:cannot_read, e.unquoted()) }
  text = bytes.into_text() else fail stop(:cannot_read, "{name}: it isn't UTF-8 text")
  var findings = Findings()
  quotes = read(text, edit findings)
  Loaded { name, quotes, findings: findings.describe(name) }
}

// Reports what's wrong with a file, and returns none if it has an error.
fn accept(take loaded: Loaded) -> Source? {
  for line in loaded.findings { tell(line) }
  Source { name: loaded.name, quotes: try loaded.quotes }
}

fn load_list(file: cli.FileOrDash, listing: Listing, options: Drawing) -> Source {
  coarsest = options.cut.precision else Precision.ones()
  loaded = load(
    file,
    (text, edit findings) => price_list.read(text, coarsest, options.markets, edit findings),
  )
  var source = accept(loaded) else fail Stop.refused
  source.quotes.unit = survey.tidy(listing.unit else "")
  source.quotes.dates = dates.union(listing.dates)
  source
}

// Reads every plot, so that all of their mistakes are reported in one run.
fn load_all(files: Files) -> List<Source> {
  // No plot is left out. If one has an error, nothing is used.
  claim if succeeds { result.size == files.size }

  var seen = Set<Origin>()
  sources = files.filter_map(file => {
    accept(load(file, reader.read, origin => admit_once(file, origin, edit seen)))
  })

  if sources.size < files.size { fail Stop.refused }
  sources
}

fn admit_once(file: cli.FileOrDash, origin: Origin, edit seen: Set<Origin>) {
  if not seen.add(origin) {
    fail stop(:refused, "{source_name(file)} is given twice, which would double its quotes")
  }
}

// Keeps the named markets, and says what's left out of each plot that lacks one of them.
fn choose(sources: [Source], names: [Text]) -> List<Source> {
  claim if succeeds {
    every source in sources {
      if selection.omission(source, names) is some(line) { tell("stemplot: {line}") called }
    }
  }

  chosen = selection.select(sources, names)
  for source in sources {
    if selection.omission(source, names) is some(line) { tell("stemplot: {line}") }
  }

  chosen
}

// Combines the named markets, in the order of `names`, and reports any detail that's lost.
fn gather(sources: [Source], names: [Text], precision: Precision?) -> Gathered {
  // Only the order of the markets differs from what choosing and combining give.
  claim if succeeds {
    selection.select(sources, names) returns chosen
      and combine.combine(chosen, precision) returns pooled
      and result.chosen == chosen
      and is_permutation(result.quotes.markets, pooled.quotes.markets)
      and result.quotes == Survey { ..pooled.quotes, markets: result.quotes.markets }
  }

  claim if succeeds { result.quotes.is_exact() }
  claim before combine.combine(_, _) { choose(sources, names) returned _ }

  chosen = choose(sources, names) catch refusal { fail refuse(refusal) }
  var combined = combine.combine(chosen, precision) catch refusal { fail refuse(refusal) }
  for line in combined.losses { tell(line) }
  if combined.quotes.size() == 0 { fail stop(:refused, "there are no prices") }
  combined.quotes.markets.sort_by(market => names.find_where(name => market.is_named(name)) else 0)
  Gathered { chosen, quotes: combined.quotes }
}

fn follow_weeks(sources: [Source], options: Comparing, reporting: Reporting) {
  gathered = gather(sources, options.markets, options.cut.precision)
  markets = weeks.follow(gathered.chosen, gathered.quotes) catch refusal { fail refuse(refusal) }
  if reporting.csv {
    print(trend_csv.write(markets, gathered.quotes, gathered.chosen))
  } else {
    print(trend.report(markets, gathered.quotes))
  }
}

fn draw_plot(sources: [Source], options: Drawing) {
  var quotes = gather(sources, options.markets, options.cut.precision).quotes
  if quotes.markets.size > 2 {
    names = quotes.markets.map(market => market.name).join(", ")
    fail stop(:refused, "a plot has room for two markets. Choose with --market from {names}")
  }

  if options.title is some(title) { quotes.title = survey.tidy(title) }
  plan = layout.arrange(quotes, options.split)
  print(writer.draw(quotes, plan))
  if plan.rows.size > rows_on_a_page {
    tell(
      "stemplot: keeping every digit took {plan.rows.size} rows. A coarser --precision takes fewer"
    )
  }
}

fn check_plots(files: Files) {
  var is_clean = true
  for file in files {
    loaded = load(file, reader.read)
    for line in loaded.findings { print("{printf.replace_control_chars(line)}\n") }
    if loaded.quotes is some(quotes) and loaded.findings.is_empty() {
      print("{loaded.name}: {quotes.size().with_noun("price", "prices")}, and no mistakes found\n")
    } else {
      is_clean = false
    }
  }

  if not is_clean { fail Stop.refused }
}

fn run(command: Command) {
  match command {
    :prices(file) => print(price_list.write(load_all([file])[0].quotes))
    :check(files) => check_plots(files)
    :compare(files, options) => {
      print(compare.report(gather(load_all(files), options.markets, options.cut.precision).quotes))
    }
    :trend(files, options, reporting) => follow_weeks(load_all(files), options, reporting)
    :redraw(files, options) => draw_plot(load_all(files), options)
    :draw(file, options, listing) => draw_plot([load_list(file, listing, options)], options)
  }
}

fn main() -> u8 {
  command = cli.read<Command>("stemplot") catch e { return cli.report(e) }
  run(command) catch reason { return reason.exit_code }
  0
}
