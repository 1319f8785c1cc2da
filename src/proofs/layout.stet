part of layout

spec fn is_increasing(numbers: [Int]) -> Bool {
  every j in 0..numbers.size {
    every i in 0..j { numbers[i] < numbers[j] }
  }
}

// Whether one side of a row has just those of `prices` that belong on the row with this number.
spec fn Row.shows(self, side: Int, scale: Scale, prices: [Price], number: Int) -> Bool {
  every quote: Price {
    scale.precision.times_on_row(@stem, @leaves.get(side) else [], quote)
      == prices
        .filter(other => scale.row_of(other) == number)
        .count(other => scale.precision.cut(other) == quote)
  }
}

proof fn only_own_row_has(scale: Scale, prices: [Price], number: Int, quote: Price) {
  claim prices
      .filter(other => scale.row_of(other) == number)
      .count(other => scale.precision.cut(other) == quote)
    == if scale.row_of(quote) == number {
      prices.count(other => scale.precision.cut(other) == quote)
    } else {
      0
    }

  prove every other in prices {
    scale.row_of(scale.precision.cut(other)) == scale.row_of(other)
  }
}

// A price is counted on its own row if that's there, and on no other.
proof fn counted_once(
  rows: [Row],
  numbers: [Int],
  side: Int,
  scale: Scale,
  prices: [Price],
  quote: Price,
) {
  require rows.size == numbers.size, is_increasing(numbers)
  require every at, row in rows { row.shows(side, scale, prices, numbers[at]) }
  claim times_on_rows(rows, side, scale.precision, quote)
    == if numbers.has(scale.row_of(quote)) {
      prices.count(other => scale.precision.cut(other) == quote)
    } else {
      0
    }

  if rows.size > 0 {
    last = rows.size - 1
    counted_once(rows[..last], numbers[..last], side, scale, prices, quote)
    only_own_row_has(scale, prices, numbers[last], quote)
  }
}

proof fn rows_share_out(rows: [Row], numbers: [Int], side: Int, scale: Scale, prices: [Price]) {
  require rows.size == numbers.size, is_increasing(numbers)
  require every at, row in rows { row.shows(side, scale, prices, numbers[at]) }
  require every quote in prices { numbers.has(scale.row_of(quote)) }
  claim every quote: Price {
    times_on_rows(rows, side, scale.precision, quote)
      == prices.count(other => scale.precision.cut(other) == quote)
  }

  prove every quote: Price {
    times_on_rows(rows, side, scale.precision, quote)
      == prices.count(other => scale.precision.cut(other) == quote)
  } by {
    counted_once(rows, numbers, side, scale, prices, quote)
  }
}

// Whether each quote is below the rows, on them or above them, and in just one of those places.
spec fn is_shared_out(prices: [Price], scale: Scale, first: Int, last: Int) -> Bool {
  every quote: Price {
    prices.count_of(quote)
      == prices.filter(other => scale.row_of(other) < first).count_of(quote)
        + prices
          .filter(other => first <= scale.row_of(other) <= last)
          .count(other => scale.precision.cut(other) == quote)
        + prices.filter(other => scale.row_of(other) > last).count_of(quote)
  }
}

proof fn shared_out(prices: [Price], scale: Scale, first: Int, last: Int) {
  require first <= last, every quote in prices { scale.precision.holds(quote) }
  claim is_shared_out(prices, scale, first, last)
}
