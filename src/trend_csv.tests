import ./combine
import ./helpers { market_of, precision_of, source_of }
import ./price
import ./price_list
import ./survey { Doubt, Market }

fn written(sources: [Source]) -> Text {
  pooled = combine.combine(sources, none).quotes
  write(weeks.follow(sources, pooled), pooled, sources)
}

test "a fall keeps its sign even if it rounds to nothing, and a rise has none" {
  sources = [
    source_of("plot", [market_of("Ho", "2001")], days: "2026-12-08"),
    source_of("plot", [market_of("Ho", "2000 2001")], days: "2026-12-15"),
    source_of("plot", [market_of("Ho", "2001")], days: "2026-12-22"),
    source_of("plot", [market_of("Ho", "0")], days: "2026-12-29"),
    source_of("plot", [market_of("Ho", "0")], days: "2027-01-05"),
  ]
  expect written(sources) == """
    market,week,quotes,median,change,percent,unit,remarks
    Ho,2026-12-07,1,2001,,,,
    Ho,2026-12-14,2,2000.5,-0.5,-0.0,,
    Ho,2026-12-21,1,2001,0.5,0.0,,
    Ho,2026-12-28,1,0,-2001,-100.0,,
    Ho,2027-01-04,1,0,0,,,

    """
}

fn falling(name: Str, unit: Str) -> Text {
  written([
    source_of("plot", [market_of(name, "50")], days: "2026-12-08", unit: unit),
    source_of("plot", [market_of(name, "45")], days: "2026-12-15", unit: unit),
  ])
}

test "text can't run as a formula, and is written as prices would, beside bare figures" {
  (text, cell) = each(
    ("=Ho", `"'=Ho"`),
    ("+Ho", `"'+Ho"`),
    ("-Ho", `"'-Ho"`),
    ("@Ho", `"'@Ho"`),
    ("Ho;=Wa", `"Ho;'=Wa"`),
    (`Ho, "old"`, `"Ho, ""old"""`),
    ("n/a", "n/a"),
    ("Ɔda 5%", "Ɔda 5%"),
  )
  expect falling(text, text).lines()[2] == "{cell},2026-12-14,1,45,-5,-10.0,{cell},"
  listed = price_list.write(source_of("plot", [market_of(text, "45")]).quotes)
  expect listed.starts_with("market,price\n{cell},")
}

test "every line has the heading's cells, whatever the name and unit" (name: Text, unit: Text) {
  odd = each("", ",", "\"", ",=")
  lines = csv.rows(falling(name + odd, odd + unit), ',')
  expect lines.map(line => line.size) == [8, 8, 8]
  expect lines[2].map(cell => csv.unescape_formula(cell))
    == [name + odd, "2026-12-14", "1", "45", "-5", "-10.0", odd + unit, ""]
}

fn doubt_at(name: Str) -> Text {
  "old:3, {name}: 42 is written after 47, so one of them may belong on another row."
}

test "a doubt is remarked on in the row that has its prices, and other notes in none" {
  (ho, wa) = (market_of("Ho", "42 47"), market_of("Wa", "42 47"))
  sources = [
    source_of("plot", [ho, wa], days: "2026-12-08", notes: [
      "rain",
      doubt_at("Yeji"),
      doubt_at("WA"),
    ]),
    source_of("plot", [ho, market_of("Wa", "")], days: "2026-12-22", notes: [
      doubt_at("Ho"),
      doubt_at("Wa"),
    ]),
    source_of("plot", [market_of("HO", "42 47"), wa], days: "2026-12-23", notes: [doubt_at("HO")]),
  ]
  expect written(sources) == """
    market,week,quotes,median,change,percent,unit,remarks
    Ho,2026-12-07,2,44.5,,,,
    Ho,2026-12-21,4,44.5,0,0.0,,"over 2 weeks; {doubt_at("Ho")} {doubt_at("HO")}"
    Wa,2026-12-07,2,44.5,,,,"{doubt_at("WA")}"
    Wa,2026-12-21,2,44.5,0,0.0,,over 2 weeks

    """
}

test "a plot's kept doubts come before those in its digits" {
  (inner, outer) = (price.read("47"), price.read("42"))
  ho = Market { ..market_of("Ho", "42 47"), doubts: [Doubt { line: 3, inner, outer }] }
  plot = source_of("new", [ho], days: "2026-12-08", notes: [doubt_at("Ho")])
  expect remarks_in([plot]) == ["{doubt_at("Ho")} {doubt_at("Ho").replace("old:", "new:")}"]
}

// Returns what a redraw leaves of a plot in steps of 0.1, once it's cut to whole cedis.
fn cut_and_redrawn(file: Str, markets: [Market]) -> Source {
  fine = source_of(file, markets, "0.1", days: "2026-12-08")
  cut = combine.combine([fine], precision_of("1")).quotes
  Source { name: "plot", quotes: Survey { ..cut, notes: cut.notes.map(note => survey.tidy(note)) } }
}

fn remarks_in(sources: [Source]) -> List<Text> {
  csv.rows(written(sources), ',')[1..].map(cells => csv.unescape_formula(cells[7]))
}

test "a kept cut goes to its own market, whatever the markets and its file are called" (
  file: Text,
) {
  names = ["Accra", "Makola, Accra", "Old, Makola, Accra", "4.5 to 4, Ho"]
  cut_name = each(names)
  whole = each("", "Cutting ") + file + each("", " ", ", Makola", ": 4.5 to 4", " from steps of 1.")
  markets = names.map(name => market_of(name, if name == cut_name { "44.8" } else { "44" }))
  note = survey.tidy("{whole}, {cut_name}: 44.8 to 44")
  expect remarks_in([cut_and_redrawn(whole, markets)])
    == names.map(name => if name == cut_name { "Cut in {note}." } else { "" })
}

test "a kept cut is found without its summary, but a note that just looks like one isn't" {
  (note, is_cut) = each(
    ("a, b.txt, HO: 44.8 to 44", true),
    ("Monday, Ho: 40 to 44", false),
    ("Monday, Ho: 44 to 40", false),
    ("Monday, Ho: 44 to 44", false),
    ("Monday, Ho: 44.2 to 44.8", false),
    ("Monday, Ho: ask Ama to call", false),
    ("Ho: 44.8 to 44", false),
  )
  plot = source_of("plot", [market_of("Ho", "40 44")], days: "2026-12-08", notes: [note])
  expect remarks_in([plot]) == [if is_cut { "Cut in {note}." } else { "" }]
}

test "a cut isn't remarked on once its prices have been dropped, and others collected" {
  var plot = cut_and_redrawn("tue", [market_of("Ho", "44.8 47.5")])
  plot.quotes.markets = [market_of("Ho", "60 61")]
  expect remarks_in([plot]) == [""]
}
