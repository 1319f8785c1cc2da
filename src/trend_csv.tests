import ./combine
import ./dates
import ./helpers { market_of, survey_of }
import ./price_list
import ./survey { Market }

fn plot_on(day: Str, markets: [Market], unit: Str = "", notes: [Text] = []) -> Source {
  quotes = Survey { ..survey_of("1", []), dates: dates.read(day), markets, unit, notes }
  Source { name: "plot", quotes }
}

fn written(sources: [Source]) -> Text {
  pooled = combine.combine(sources, none).quotes
  write(weeks.follow(sources, pooled), pooled, sources)
}

test "a fall keeps its sign even if it rounds to nothing, and a rise has none" {
  sources = [
    plot_on("2026-12-08", [market_of("Ho", "2001")]),
    plot_on("2026-12-15", [market_of("Ho", "2000 2001")]),
    plot_on("2026-12-22", [market_of("Ho", "2001")]),
    plot_on("2026-12-29", [market_of("Ho", "0")]),
    plot_on("2027-01-05", [market_of("Ho", "0")]),
  ]
  expect written(sources) == """
    market,week,quotes,median,change,percent,unit,remarks
    Ho,2026-12-07,1,2001,,,,
    Ho,2026-12-14,2,2000.5,-0.5,-0.0,,
    Ho,2026-12-21,1,2001,0.5,0.0,,
    Ho,2026-12-28,1,0,-2001,-100.0,,
    Ho,2027-01-04,1,0,0,,,

    """
}

fn falling(name: Str, unit: Str) -> Text {
  written([
    plot_on("2026-12-08", [market_of(name, "50")], unit),
    plot_on("2026-12-15", [market_of(name, "45")], unit),
  ])
}

test "text can't run as a formula, and is written as prices would, beside bare figures" {
  (text, cell) = each(
    ("=Ho", `"'=Ho"`),
    ("+Ho", `"'+Ho"`),
    ("-Ho", `"'-Ho"`),
    ("@Ho", `"'@Ho"`),
    ("Ho;=Wa", `"Ho;'=Wa"`),
    (`Ho, "old"`, `"Ho, ""old"""`),
    ("n/a", "n/a"),
    ("Ɔda 5%", "Ɔda 5%"),
  )
  expect falling(text, text).lines()[2] == "{cell},2026-12-14,1,45,-5,-10.0,{cell},"
  listed = price_list.write(plot_on("unknown", [market_of(text, "45")]).quotes)
  expect listed.starts_with("market,price\n{cell},")
}

test "every line has the heading's cells, whatever the name and unit" (name: Text, unit: Text) {
  odd = each("", ",", "\"", ",=")
  lines = csv.rows(falling(name + odd, odd + unit), ',')
  expect lines.map(line => line.size) == [8, 8, 8]
  expect lines[2].map(cell => csv.unescape_formula(cell))
    == [name + odd, "2026-12-14", "1", "45", "-5", "-10.0", odd + unit, ""]
}

fn doubt_at(name: Str) -> Text {
  "old:3, {name}: 42 is written after 47, so one of them may belong on another row."
}

test "a doubt is remarked on in the row that has its prices, and other notes in none" {
  (ho, wa) = (market_of("Ho", "42 47"), market_of("Wa", "42 47"))
  sources = [
    plot_on("2026-12-08", [ho, wa], notes: ["rain", doubt_at("Yeji"), doubt_at("WA")]),
    plot_on("2026-12-22", [ho, market_of("Wa", "")], notes: [doubt_at("Ho"), doubt_at("Wa")]),
    plot_on("2026-12-23", [market_of("HO", "42 47"), wa], notes: [doubt_at("HO")]),
  ]
  expect written(sources) == """
    market,week,quotes,median,change,percent,unit,remarks
    Ho,2026-12-07,2,44.5,,,,
    Ho,2026-12-21,4,44.5,0,0.0,,"over 2 weeks; {doubt_at("Ho")} {doubt_at("HO")}"
    Wa,2026-12-07,2,44.5,,,,"{doubt_at("WA")}"
    Wa,2026-12-21,2,44.5,0,0.0,,over 2 weeks

    """
}
