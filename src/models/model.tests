// A simple model of what the commands should say. It uses none of the program's own code.

// ---- Plots

pub type Steps = Int where 0 <= it <= 60

pub type Town = ho | wa | yeji

pub type Spelling = lower | upper

pub type Order = unsorted | sorted

// The quotes on the two sides of a plot, in the order that they were given.
pub data Quoted { left: List<Steps>, right: List<Steps>, in_tens: Bool }

// A week's plot whose two markets are any two of the towns.
pub data Plot { quoted: Quoted, left: Town, right: Town, spelling: Spelling, order: Order }
  where left != right

pub type Plots = List<Plot> where 1 <= it.size <= 3

pub fn Spelling.of(self, town: Town) -> Text {
  if self == :upper { town.name.upper_ascii() } else { town.name }
}

// Writes a plot as a collector might, with each digit added outward as it's quoted.
pub fn Quoted.written(self, order: Order = :unsorted) -> Text {
  eleven = if @in_tens { 110 } else { 11 }
  var text = "Order: {order.name}\nKey: 1|1|1 = {eleven} and {eleven}\n"
  for stem in 0..=6 {
    var row = "|{stem}|"
    for steps in @left {
      if steps / 10 == stem { row = "{steps % 10}{row}" }
    }

    for steps in @right {
      if steps / 10 == stem { row = "{row}{steps % 10}" }
    }

    text += "{row}\n"
  }

  text
}

// The rows begin on line 4.
pub fn Plot.written(self) -> Text {
  "{@spelling.of(@left)} | | {@spelling.of(@right)}\n{@quoted.written(@order)}"
}

pub fn Plot.has(self, town: Town) -> Bool { @left == town or @right == town }

pub fn Plot.sides(self) -> List<(Town, List<Steps>)> {
  [(@left, @quoted.left), (@right, @quoted.right)]
}

// Returns a town's prices in order, cut to `step`.
pub fn cedis_at(town: Town, plots: [Plot], step: Int) -> List<Int> {
  var prices = List<Int>()
  for plot in plots {
    if not plot.has(town) { continue }
    worth = if plot.quoted.in_tens { 10 } else { 1 }
    for steps in if plot.left == town { plot.quoted.left } else { plot.quoted.right } {
      prices.push(steps * worth / step * step)
    }
  }

  prices.sorted()
}

// ---- Choosing markets

// The markets that are named with --market. None means all of them.
pub data Choice { towns: List<(Town, Spelling)> } where towns.size <= 4

pub fn Choice.has(self, town: Town) -> Bool {
  @towns.is_empty() or @towns.any(own => own.0 == town)
}

pub fn Choice.is_in(self, plots: [Plot]) -> Bool {
  @towns.all(own => plots.any(plot => plot.has(own.0)))
}

pub fn Choice.options(self) -> Text {
  @towns.map(((town, spelling)) => "-m {spelling.of(town)}").join(" ")
}

// Returns the line that a plot gets if it lacks a chosen market, and has one that's left out.
pub fn Plot.omission(self, file: Str, choice: Choice) -> Text? {
  var seen = List<Town>(), missing = List<Text>()
  for (town, spelling) in choice.towns {
    if not @has(town) and not seen.has(town) { missing.push(spelling.of(town)) }
    seen.push(town)
  }

  left_out = [@left, @right].filter(town => not choice.has(town)).map(town => @spelling.of(town))
  if missing.is_empty() or left_out.is_empty() { return none }
  "stemplot: {file} has no {missing.join(" or ")}. Left out: {left_out.join(", ")}"
}

// ---- Notes

pub const advice = "one of them may belong on another row"

// Returns a note for each chosen side of a row where a price is written after a higher one.
pub fn Plot.doubts(self, file: Str, choice: Choice) -> List<Text> {
  if @order == :unsorted { return [] }
  worth = if @quoted.in_tens { 10 } else { 1 }
  var notes = List<Text>()
  for stem in 0..=6 {
    for (town, quotes) in @sides() {
      if not choice.has(town) { continue }
      row = quotes.filter(steps => steps / 10 == stem).map(steps => steps * worth)
      for at in 1..row.size {
        if row[at] >= row[at - 1] { continue }
        place = "{file}:{4 + stem}, {@spelling.of(town)}"
        notes.push("Note: {place}: {row[at]} is written after {row[at - 1]}, so {advice}.")
        break
      }
    }
  }

  notes
}

// Returns the sentence that counts what steps of 10 would cost a plot, if it's used and is finer.
pub fn Plot.loss_summary(self, file: Str, choice: Choice) -> Text? {
  sides = @sides().filter(side => choice.has(side.0))
  if sides.is_empty() or @quoted.in_tens { return none }
  chosen = sides.flat_map(side => side.1)
  prices = if chosen.size == 1 { "1 price" } else { "{chosen.size} prices" }
  is_whole_file = chosen.size == @quoted.left.size + @quoted.right.size
  counted = if is_whole_file { "its {prices}" } else { "the {prices} chosen from it" }
  changed = chosen.count(steps => steps % 10 != 0)
  "Cutting {file} from steps of 1 to steps of 10 changes {changed} of {counted}."
}

// Returns the remarks, in lower case, for cutting a town's prices from steps of `from` to `to`.
pub fn Plot.cuts(self, file: Str, town: Town, from: Int, to: Int) -> List<Text> {
  changed = cedis_at(town, [self], from).filter(cedis => cedis % to != 0)
  changes = Set.of(changed).keys().map(cedis => {
    times = changed.count(other => other == cedis)
    "{cedis} to {cedis / to * to}" + if times > 1 { " ({times} times)" } else { "" }
  })

  changes.chunks(4).map(few => "cut in {file}, {town.name}: {few.join(", ")}.")
}

// A plot that may be redrawn before trend gets it. The first redraw cuts it to steps of 10.
pub data Handled { plot: Plot, week: Fortnight, redraws: Redraws }

pub type Fortnight = Int where 0 <= it <= 1

pub type Redraws = Int where 0 <= it <= 3

pub type Pile = List<Handled> where 1 <= it.size <= 3

// ---- Dates

// Days are counted from Monday 2026-12-21, so that four weeks cross a year's end.
pub type DayCount = Int where 0 <= it <= 27

pub fn date_after(count: Int) -> Text {
  if count <= 10 { "2026-12-{21 + count}" } else { "2027-01-{(count - 10).zero_pad(2)}" }
}

// A plot with its line of dates, where none stands for `unknown`. With no dates it has no line.
pub data Trip { plot: Plot, days: List<DayCount?> } where days.size <= 3

pub type Trips = List<Trip> where 1 <= it.size <= 4

pub type Diary = List<(Plot, DayCount)> where 1 <= it.size <= 6

pub fn Trip.written(self) -> Text {
  words = @days.map(day => day.map(count => date_after(count)) else "unknown")
  @plot.written() + if words.is_empty() { "" } else { "Date: {words.join(",")}" }
}

pub fn Trip.known(self) -> List<DayCount> { @days.filter_map(day => day) }

pub fn Trip.is_vague(self) -> Bool { @days.is_empty() or @days.has(none) }

// The chosen towns that it has quotes from.
pub fn Trip.towns(self, choice: Choice) -> List<Town> {
  @plot.sides().filter(side => choice.has(side.0) and side.1.size > 0).map(side => side.0)
}

// Returns every refusal that would name a true clash, in lower case.
pub fn clashes(trips: [Trip], choice: Choice) -> List<Text> {
  var lines = List<Text>()
  for later in 0..trips.size {
    for earlier in 0..later {
      (a, b) = (trips[earlier], trips[later])
      for town in a.towns(choice).filter(town => b.towns(choice).has(town)) {
        for day in a.known().filter(day => b.known().has(day)) {
          shared_day = "plot{earlier} and plot{later} both have {town.name} on {date_after(day)}"
          lines.push("stemplot: {shared_day}, which would double its quotes\n")
        }
      }
    }
  }

  lines
}

// Returns why trend can't put one of the plots in a week.
pub fn week_refusal(trips: [Trip], choice: Choice) -> Text? {
  for at, trip in trips {
    if trip.towns(choice).size > 0 and trip.is_vague() {
      return "stemplot: plot{at} has prices with no date\n"
    }
  }

  for at, trip in trips {
    if trip.towns(choice).size > 0 and trip.known().any(day => day / 7 != trip.known()[0] / 7) {
      return "stemplot: plot{at} covers more than one week\n"
    }
  }

  none
}

// ---- Medians and trends

pub fn table_row(town: Town, prices: [Int]) -> Text {
  doubled = prices[(prices.size - 1) / 2] + prices[prices.size / 2]
  median = "{doubled / 2}" + if doubled % 2 == 1 { ".5" } else { "" }
  "{town.name} {prices.size} {prices[0]} {median} {prices[prices.size - 1]}"
}

fn halved(twice: Int) -> Text {
  "{twice / 2}" + if twice % 2 == 1 { ".5" } else { "" }
}

fn sign_of(change: Int) -> Str { ["-", "", "+"][change.sign() + 1] }

fn percent_between(from: Int, to: Int) -> Text {
  if from == 0 { return "n/a" }
  tenths = (2000 * (to - from).abs() + from) / (2 * from)
  "{sign_of(to - from)}{tenths / 10}.{tenths % 10}%"
}

// Returns trend's report as far as its notes, in lower case and with single spaces.
pub fn trend_by_hand(trips: [Trip], choice: Choice, step: Int) -> List<Text> {
  var towns = choice.towns.map(own => own.0)
  if towns.is_empty() {
    towns = trips.flat_map(trip => trip.plot.sides().map(side => side.0))
  }

  var rows = List<Text>(), sentences = List<Text>(), empty = List<Text>()
  for town in Set.of(towns) {
    var history = List<(Int, Int)>()  // each week's number, and twice its median
    for number in 0..4 {
      in_week = trips.filter(trip => trip.known().any(day => day / 7 == number))
      prices = cedis_at(town, in_week.map(trip => trip.plot), step)
      if prices.is_empty() { continue }
      twice = prices[(prices.size - 1) / 2] + prices[prices.size / 2]
      var row = "{town.name} {date_after(7 * number)} {prices.size} {halved(twice)}"
      if history.last() is some((before, from)) {
        row += " {sign_of(twice - from)}{halved((twice - from).abs())}"
        row += " {percent_between(from, twice)}"
        if number - before > 1 { row += " over {number - before} weeks" }
      }

      rows.push(row)
      history.push((number, twice))
    }

    match history {
      [] => empty.push("{town.name} has no quotes.")
      [(_, only)] => sentences.push("at {town.name} the median was {halved(only)}.")
      else => {
        (from, to) = (history[0].1, history[history.size - 1].1)
        change = "from {halved(from)} to {halved(to)} ({percent_between(from, to)})"
        sentences.push("at {town.name} the median went {change}.")
      }
    }
  }

  ["market week quotes median change percent"] + rows + [""] + sentences + empty
}

// Returns the cells that --csv gives for one of the rows from `trend_by_hand`.
pub fn cells_by_hand(row: Str, trips: [Trip], step: Int) -> List<Text> {
  words = row.words().list()
  town = Town.from_name(words[0]) else panic("a row begins with its town")
  var doubts = List<Text>(), cuts = List<Text>()
  for at, trip in trips {
    if trip.known().any(day => date_after(day / 7 * 7) == words[1]) {
      doubts += trip.plot.doubts("plot{at}", Choice { towns: [(town, :lower)] })
      cuts += trip.plot.cuts("plot{at}", town, 1, step)
    }
  }

  var cells: List<Text> = List.filled(8, "")
  for at, word in words.first_items(6) {
    if word != "n/a" { cells[at] = word.replace("+", "").replace("%", "") }
  }

  span = words[min(6, words.size)..].join(" ")
  noted = (doubts + cuts).join(" ").replace("Note: ", "").lower_ascii()
  cells[7] = [span, noted].filter(remark => not remark.is_empty()).join("; ")
  cells
}

// ---- Lists

// A line of a list, whose price is some hundreds, tens, ones, tenths or hundredths.
pub data Listed { town: Town, count: Steps, places: Places }

pub type Places = Int where 0 <= it <= 4

pub fn Listed.written(self) -> Text {
  ten_thousandths = @count * 10.pow(6 - @places)
  "{@town.name}, {ten_thousandths / 10000}.{(ten_thousandths % 10000).zero_pad(4)}\n"
}
