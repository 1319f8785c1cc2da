# Notes

## Rules that must always hold
1. Each digit beside a stem is one quote, worth what the key says. Digits on the left are read outward from the center.
2. A digit on a row that can't hold it is pointed out to me, and no price from that plot is used. It's never moved for me, since it could belong to either neighboring row.
3. Redrawing keeps every price, in its own market, as many times as it was quoted.
4. I'm always told which prices lose detail. Plots of different precision are never combined without that, and a row of the CSV that has a cut price says so, however often the plot was redrawn.
5. A market's median is exact, with at least half of its quotes at or below it, and at least half at or above it.
6. Prices in different units are never mixed.
7. If a price that's drawn, compared or followed by `trend` came from digits that got a warning, the result says so, however often it's redrawn.
8. `--market` never passes over a plot's market in silence while that plot lacks one that I asked for.
9. In `trend`, each chosen quote counts in exactly one row: that of its own market, and the week when it was quoted.
10. A market's quotes from a known day are never counted from two plots, however often they've been redrawn.
11. `trend --csv` has the table's rows and figures, and each of its lines has as many cells as the heading, whatever the names and units are.
12. In a list that's accepted, each line but a heading or an empty one is exactly one quote.
13. A list's valid prices in markets that I left out never change the rows or key.

## Other rules

### Prices, names and units
- A price isn't negative, and has up to 11 digits and 6 decimals, so that all arithmetic is exact. A comma in a number is refused, since 1,250 has two readings.
- Markets are matched by name, ignoring case and invisible characters, whichever side they're on. Without a heading they're called Left and Right, or Unnamed if there's one. A name needs a letter, and can't have `|`, `:` or `#`.
- Units are matched by their words, ignoring case and invisible characters, and cedi, cedis, GHS, GH₵, GH¢ and ₵ are one word, with or without a full stop. A `/` is a word of its own, and isn't the same as `per`. A full stop at the end of a unit is dropped. Pesewas aren't converted, and a key with no unit only matches another with none.

### Reading a plot
- Any line break ends a line of a plot or a list, including a word processor's soft break and a page break.
- A heading is a plot's first line with a bar, if its center is empty or `Stem`, and it has some words. So `Stem | Leaf` frees the rows from matching the key, and a line of bare bars doesn't. Rows of `LO` and `HI` have to match like any others.
- One side of a row gets one warning, and so one note, which names the first two digits that are out of order. A warning makes `check` exit with 1. The other commands print it and read the plot as it's written.
- An extreme can't have finer digits than the key allows. It may equal its market's nearest price on the rows.
- If a short plot with repeated, unmarked stems fits both halves and fifths, it's read in the way that misplaces fewer digits, and as halves on a tie. Likewise, rows that are all marked `*` are lower halves, unless upper halves misplace fewer.
- A plot's dates may come in any order, and one that's repeated counts once. `unknown` may be in any case, like the plot's other words. The calendar begins on Monday 0001-01-01, so the year 0000 is an error.

### Lists
- A list has no key, so `draw` uses steps of 1, or those of `--precision`, or finer ones if a chosen price needs them. Final zeros don't count, so 4.50 takes steps of 0.1. Only then does `--precision` cut them, with a note that names those finer steps.
- A faulty line in any market is an error. A line that has only empty cells, such as `,`, counts as empty.
- Without the heading `market,price`, a comma only has two readings if there's a digit on each side of it, so `Stall 1, 250` is read.
- `prices` puts a `'` before a market's name that a spreadsheet would run as a formula, and `draw` takes it off again.
- `draw --date` takes whatever a `Date:` line does, including `unknown` and several dates. If it's given more than once, every date is kept.

### Choosing and combining
- With `--market`, plots that have none of those markets don't count toward the precision or the unit.
- The line on what `--market` leaves out gives the missing names as they were first typed, and the others in the plot's order, even if they have no quotes. It's printed even if the plots then can't be combined or drawn, but not if one of them has an error, or if a name is in none of them.
- Giving the same file twice to `compare`, `redraw` or `trend` is refused, whether by a name, a link or `- < file`. A copy, or a plot that comes through a pipe, counts as another plot. Plots with no prices at all are refused too.
- A clash is refused before a difference in units or precision, and those before a plot that `trend` can't put in a week. Then the first plot with an unknown date is named, even if one that covers several weeks comes before it.
- Of several clashes, the one that's named is in the first file that clashes with an earlier one. It's that file's leftmost such market and earliest such day, with the market spelled as the earlier file has it.
- Each plot's own notes are followed by its doubts, by line and left side first, and notes of lost detail come last. A doubt shows its market and prices as its own file has them, even if they're then cut.
- A note of lost detail counts "the 3 prices chosen from it" if `--market` leaves out any of the file's quotes, and otherwise "its 3 prices". Leaving out a market with no quotes doesn't change it.

### Drawing
- Titles are joined in the plots' order. One that's exactly the same as an earlier one, case and all, is dropped.
- The suitable number of rows is twice the square root of the larger market's number of quotes, from 5 to 20. The split that comes nearest is used, and the one with fewer rows on a tie. For that, every row from the lowest to the highest counts, and `LO` and `HI` don't. Digits are never dropped to get nearer, but over 50 rows brings advice to try `--precision`.
- The rows reach every price within 1.5 interquartile ranges of its market's quartiles, or within one stem if that's farther. Prices beyond the rows are listed as extremes.
- More than ten empty rows in a run are drawn as `...`.

### Trends
- A change that rounds to no percent keeps its sign, as in `-0.0%`. In the CSV such a fall is `-0.0`, and such a rise is `0.0`. From a median of 0 the percent is `n/a` even if nothing changed, and so it is in the market's sentence.
- In the CSV, each cell of text is quoted by itself, so a figure never is, though `prices` may quote a whole line.
- A row's `remarks` have "over N weeks" first, then a semicolon if notes follow, with a space between each two. Cuts that were kept from a redraw come before those that `--precision` makes now, and each kind of note goes plot by plot.
- A plot's note only counts for a row if the plot has quotes in that row. A kept cut also needs the market to have one of the prices that it lists, as they'd be at the plot's precision. If a comma leaves it unclear where the file's name ends and the market's begins, the `Cutting` note above it decides.
