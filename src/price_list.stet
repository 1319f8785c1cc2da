// Prices as CSV, with a line for each quote.
import csv
import ./survey { Survey }

const header: List<Text> = ["market", "price"]

pub fn write(quotes: Survey) -> Text {
  var writer = csv.Writer.for_people(',', line_ending: :lf)
  writer.write_row(header)
  for market in quotes.markets {
    for quote in market.prices {
      writer.write_row([market.name, quotes.precision.show(quote)])
    }
  }

  writer.take_text()
}
