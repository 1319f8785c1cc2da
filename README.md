# stemplot

stemplot is a command for people who collect market prices, and record them as stem-and-leaf plots. It recovers every quote from a plot, and catches digits that were put on the wrong row. It also compares markets by their medians, follows those from week to week, and redraws several weeks as one plot.

## How to read a plot
This is examples/dec08.txt, which has one day's quotes from two markets.

    Date: 2026-12-08
    Key: 2 | 4 | 5 = 42 and 45 cedis per bucket

    Makola |   | Kejetia
     8 5 2 | 4 | 0 1 3
       1 0 | 5 | 2

The middle column holds the *stems*, which are a price's leading digits. Each digit beside a stem is a *leaf*, and stands for one quote that ends in that digit. The *key* says what they're worth, so here stem 4 with leaf 5 is 45 cedis.

Each market has a side, and is read outward from the middle. So Kejetia's quotes are 40, 41, 43 and 52, and Makola's are 42, 45, 48, 50 and 51.

## A first run
Build the program from the project's top folder, and put it on your PATH as `stemplot`.

    stet build
    cp tmp/main tmp/stemplot
    export PATH="$PWD/tmp:$PATH"
    cd examples

Every example on this page runs there as it's shown. This one compares the two markets above.

    $ stemplot compare dec08.txt
    Market   Quotes  Lowest  Median  Highest
    Kejetia       4      40      42       52
    Makola        5      42      48       51

    The median at Kejetia is 42 cedis per bucket.
    At Makola it's 6 cedis per bucket higher than at Kejetia.

There are six commands, and `stemplot COMMAND --help` lists the options of each.

| Command | What it does |
|-|-|
| `stemplot check PLOT...` | looks for misplaced digits and other mistakes |
| `stemplot prices PLOT` | lists every quote, as CSV |
| `stemplot compare PLOT...` | pools the plots, and compares the markets' medians |
| `stemplot trend PLOT...` | follows each market's median from week to week. `--csv` gives it for a spreadsheet |
| `stemplot redraw PLOT...` | pools the plots, and draws them with a suitable number of rows |
| `stemplot draw LIST` | draws a plot from lines of `market,price`, or just `price` |

A file named `-` is standard input, and no file is ever changed. The exit code is 1 for a faulty plot or a refusal, 2 for a bad option or an unreadable file, and 3 if output was lost.

## Checking a plot
A stem with many leaves can be split over several rows. In slip.txt, row `2L` is for leaves 0 to 4, and `2H` is for 5 to 9.

    $ stemplot check week1.txt slip.txt
    week1.txt: 20 prices, and no mistakes found
    slip.txt:4: error: the 7 on the right is on the wrong row: this one holds leaves 0 to 4 of stem 2
    slip.txt:6: warning: reading outward on the right, 2 comes after 4: one of them may belong on another row

No price is used from a plot that has an error. A plot that only has a warning is read as it's written.

## Combining plots
`compare` and `redraw` pool all the plots that you give them, and match the markets by name. Prices that are far from the rest are drawn in full, on the rows `LO` and `HI`.

    $ stemplot compare week1.txt week2.txt
    Market   Quotes  Lowest  Median  Highest
    Kejetia      18      12    38.5       46
    Makola       21      38      45       95

    The median at Kejetia is 38.5 cedis per bucket.
    At Makola it's 6.5 cedis per bucket higher than at Kejetia.

    $ stemplot redraw week1.txt week2.txt --title Tomatoes
    Title: Tomatoes
    Key: 2 | 3 | 5 = 32 and 35 cedis per bucket

         Makola |    | Kejetia
                | LO | 12
                | 3L | 2 4
            9 8 | 3H | 5 5 6 6 8 8 9
    4 3 2 2 0 0 | 4L | 0 0 0 1 2 3
    8 7 5 5 5 5 | 4H | 5 6
      3 2 0 0 0 | 5L |
              6 | 5H |
             95 | HI |

A plot's *precision* is the step from one leaf to the next. week1.txt is in whole cedis and week3.txt is in tenths, so combining them would lose detail.

    $ stemplot redraw week1.txt week3.txt
    stemplot: the plots differ in precision. To accept this loss, add --precision 1
    Cutting week3.txt from steps of 0.1 to steps of 1 changes 5 of its 7 prices.
    week3.txt, Makola: 43.5 to 43, 43.8 to 43
    week3.txt, Kejetia: 40.5 to 40 (2 times), 42.5 to 42

With `--precision 1` the plot is drawn, and that list goes beneath it as notes.

`--market NAME`, or `-m NAME`, chooses a market. Spellings aren't guessed at, but a plot that lacks a chosen market, and has another that's left out, gets a line on standard error.

    $ stemplot compare week1.txt typo.txt -m Makola
    stemplot: typo.txt has no Makola. Left out: Makolla, Kejetia
    Market  Quotes  Lowest  Median  Highest
    Makola      11      38      45       95

    The median at Makola is 45 cedis per bucket.

A redrawn plot is sorted, which would hide a digit that was out of order. So `redraw`, `compare` and `trend` turn each warning about a market that they show into a note, which this page calls a *doubt*. Later redraws keep all of a plot's notes, and `check` passes them.

    $ stemplot redraw okra.txt
    okra.txt:5: warning: reading outward on the right, 2 comes after 7: one of them may belong on another row
    Date: 2026-12-08
    Key: 4 | 5 = 45 cedis

       | Makola
    4L | 1 2
    4H | 7
    5L | 3 4

    Note: okra.txt:5, Makola: 42 is written after 47, so one of them may belong on another row.

## Dates and trends
`trend` follows each market's median through plots that have dates.

    $ stemplot trend dec08.txt dec17.txt jan05.txt
    Market   Week        Quotes  Median  Change  Percent
    Makola   2026-12-07       5      48
    Makola   2026-12-14       4      54      +6   +12.5%
    Makola   2027-01-04       2    51.5    -2.5    -4.6%  over 3 weeks
    Kejetia  2026-12-07       4      42

    At Makola the median went from 48 to 51.5 cedis per bucket (+7.3%).
    At Kejetia the median was 42 cedis per bucket.

A week runs from Monday to Sunday, and is named by its Monday. A market has a row for each week in which it has quotes, which pools that week's plots. Markets come in the order of `--market`, or else as the files first name them.

Change is the exact difference from the market's previous row. Percent is that as a share of the earlier median, to one decimal, with halves going away from zero, or `n/a` if that median is 0. Options, precision, units and notes work as in `compare`.

`trend` never guesses at a week. It refuses a plot that has chosen quotes, if a date of it is unknown, or its dates lie in several weeks.

`redraw` keeps the dates of each plot that gives it a quote: each once, earliest first, and `unknown` last. If none is known, there's no line. So a day isn't counted twice: `compare`, `redraw` and `trend` refuse two plots that share a known date, if both have quotes from the same chosen market.

    $ stemplot redraw dec08.txt dec17.txt | stemplot compare - dec08.txt
    stemplot: standard input and dec08.txt both have Makola on 2026-12-08, which would double its quotes

## A trend for a spreadsheet
`trend --csv` writes the same table as CSV.

    $ stemplot trend --csv dec08.txt dec17.txt jan05.txt
    market,week,quotes,median,change,percent,unit,remarks
    Makola,2026-12-07,5,48,,,cedis per bucket,
    Makola,2026-12-14,4,54,6,12.5,cedis per bucket,
    Makola,2027-01-04,2,51.5,-2.5,-4.6,cedis per bucket,over 3 weeks
    Kejetia,2026-12-07,4,42,,,cedis per bucket,

Add `> tomatoes.csv` to save it. It has the table's rows, and nothing beneath them. Figures have no `+` or `%`, and one that's blank or `n/a` is an empty cell. Text is quoted as in `prices`, and gets a `'` if it could run as a formula. The other options and the refusals are those of `trend`.

If a row has a price from digits that got a warning, the note about that goes under its `remarks`, even if the plot has been redrawn since. After those come the notes that list its cut prices, whether `--precision` cuts them now or an earlier `redraw` did. Other notes are left out. What `--precision` loses is also listed on standard error.

    $ stemplot trend --csv --precision 1 dec17.txt fine.txt
    Cutting fine.txt from steps of 0.1 to steps of 1 changes 3 of its 3 prices.
    fine.txt, Makola: 44.8 to 44, 44.9 to 44 (2 times)
    market,week,quotes,median,change,percent,unit,remarks
    Makola,2026-12-14,4,54,,,cedis per bucket,
    Makola,2027-01-04,3,44,-10,-18.5,cedis per bucket,"over 3 weeks; Cut in fine.txt, Makola: 44.8 to 44, 44.9 to 44 (2 times)."

## Drawing a plot from a list
A *list* has a line for each quote, which is either `market,price` or just a price. `prices` makes a list from a plot, and `draw` makes a plot from a list.

    $ cat list.csv
    market,price
    Makola,42
    Makola,45
    Makola,51

    $ stemplot draw list.csv --unit cedis --date 2026-12-08
    Date: 2026-12-08
    Key: 4 | 5 = 45 cedis

       | Makola
    4t | 2
    4f | 5
    4s |
    4. |
    5* | 1

These prices are close together, so each stem is split into five rows, with two digits to a row.

If a market's name ends in a digit, begin a list with the heading `market,price`, since `Stall 1,250` has two readings. A name may be in quotation marks, which have to close on the same line, so a ditto mark is an error.

## Writing a plot
A plot is a text file like those above. Its columns needn't line up, and a line that starts with `#` is a comment.

- **The key** is required: `Key: 4 | 5 = 4.5 cedis`, or `Key: 2 | 4 | 5 means GH₵42 and GH₵45 per kg`. The words around the price are its unit. `Title:` and `Note:` lines are optional, and so is the heading that names the markets.
- **Dates** are optional, and go on one line: `Date: 2026-12-08`, or several with commas between them. `unknown` may stand for a date, and no line means `unknown`.
- **Rows** are `stem | leaves` or `leaves | stem | leaves`, lowest stem first. Each digit is one quote, with or without spaces, so `431 | 5 |` is 51, 53 and 54. If a plot has no heading, each row needs as many bars as the key, or it's an error.
- **Split rows** in halves are marked `4L 4H`, `4* 4.`, `4 4*` or `4- 4+`, and in fifths `4* 4t 4f 4s 4.`. Or just repeat each stem two or five times, and keep the empty rows.
- **Extremes** are written in full, on rows with `LO` or `HI` for a stem. A plot of one market can also say `HI: 95, 120`. Each is a further quote, so put a summary in a `Note:`. `LO` and `HI` may be in any case, but `Low` and `High` are errors.

A digit that its split row can't hold is an error, and so is a row out of order, or an extreme that lies among its market's other prices. A digit out of order in its row is a warning. If you write digits as they're quoted, add the line `Order: unsorted`. A stray digit that happens to fit where it landed can't be caught.

## Limits

### Reading a plot
- A space ends an extreme, so `LO: 1 050` is two quotes, 1 and 50. Write `1050`.
- A key has one scale. In `Key: 4 | 5 = 45 cedis at Ho and 4.5 cedis at Makola`, all that follows 45 is taken as the unit, and Makola's 4.2 is read as 42.
- In a short plot with repeated, unmarked stems, a misplaced digit can pass `check`, if the rows then fit another split. Mark the rows to have it caught.
- A plot doesn't show where it ends. One that's cut short after a row passes `check`, without its later prices or its notes.

### Precision
- Finer prices are cut, never rounded.
- Plots of different precision are refused until `--precision` is given.

### Dates
- Quotes with no known date can still count twice, as in a copy of their plot, or a redrawn plot that's given with it.
- All of a plot's dates count for all of its markets. If Makola's Tuesday and Kejetia's Thursday are redrawn as one plot, that's refused beside Makola's Thursday.

### Titles
- `compare` and `trend` neither check titles nor show them, so a week of Tomatoes and a week of Okra make one trend.
- Titles are joined with `; `, and a joined title isn't taken apart again. So a plot that's added to each week can grow into `Tomatoes; Tomatoes after rain; Tomatoes`. `--title` replaces it.

### The number of rows
- Two markets that are far apart can be drawn with too few rows to show their shapes, since the empty rows between them count, even if they're drawn as `...`. `--split` gives more.
- The number of rows that's aimed for is rounded down, so 12 quotes aim for 6 and not 6.93, and can get 5 rows where 8 would be nearer.

### Lists
- A list carries no precision, so a plot in steps of 10 needs `--precision 10` to come back from `prices` and `draw` as it was.
- A list carries no dates, so give them to `draw` again with `--date`.
- A list carries no notes either, so a doubt or a cut doesn't come back from `prices` and `draw`, or reach the CSV after that.
- A list carries no unit. If you join two lists, `draw` pools them without a word, even cedis with pesewas, or whole cedis with tenths. Use `redraw` on the plots, which refuses both.

### The CSV
- `trend --csv` knows a redrawn plot's doubts and cuts by the words of their notes. If you add words to such a note, its remark can vanish without a warning, though the table still shows it. So put your own words in another `Note:`. If you rename a market by hand, give an unnamed plot a heading, or correct a price that was cut, change the note to match.
- A note stays when `redraw --market` leaves out its market. If you then add new quotes for that market to the plot, the CSV puts the old doubt on their row, though they're sound. It does that with an old cut too, but only if a new quote equals one of the prices as they were cut.
- CSV is plain UTF-8. If Excel garbles a sign such as ₵, import the file as UTF-8.

## What's proved, and what's tested
A rule that's *proved* has been shown by Stet's prover to hold for every input. One that's *only tested* has been tried on examples, or on generated inputs. The proofs cover the runs that finish, and don't rule out a crash.

In short, the proofs cover the middle of the work: turning a plot's digits into prices, finding digits on the wrong row, combining prices, taking medians, sorting quotes into weeks, and placing them on rows. The two ends, which take a file's text apart and print the answer, are mostly only tested.

These jobs are only tested, wherever they come up:
- deciding whether two names, or two units, are the same
- printing reports and messages, and the words, figures and line numbers in notes and messages
- reading and writing CSV, and writing a price or a date as text
- the exit codes, and how each command passes on its files and options

Each part below lists what's proved, and then says where that proof stops.

### Reading a plot
- Each digit beside a stem becomes one leaf, read outward on the left.
- A leaf's price is its stem and digit, scaled so that the key's example is true.
- Each market gets one price for each leaf and each extreme on its own side, and no others.
- If no heading was found, every row of leaves that's read has as many bars as the key.
- A plot is refused just when an error was found in it. When several plots are loaded, none is skipped.

**Only tested:** Taking a file apart into its key, dates, heading, rows, cells and extremes is only tested. So are reading the key and the dates, counting the key's bars, and holding `LO` and `HI` rows to that count. That a correct plot is accepted is tested on generated plots in every notation.

### Misplaced digits
- Rows are split as their marks say, or are counted off in turn if they have none, or else the plot is refused. Of the readings that are tried, the one that misplaces the fewest digits is used.
- Every row is checked. It gets one error for each digit that it can't hold, and one if it's out of order.
- In a plot that's accepted, each price on a row is lower than all those on the rows below it, and no extreme lies among the prices on its market's rows.
- A market has a doubt for each row where its digits are out of order, and for no other. A plot that says it's unsorted has none.

**Only tested:** Tests check which half or fifth each mark stands for, and which reading is chosen on a tie. They also check that the warning is printed, and names the same two digits as the doubt.

### Reading a list
- A list that's accepted gives as many quotes as it has lines, apart from headings and empty ones.
- Its precision is the coarsest that holds every chosen price, up to steps of 1, or those of `--precision`. The other markets' prices play no part in that.

**Only tested:** Finding the line breaks, telling which lines are headings or empty, and reading each line's market and price are only tested. Tests also check that a correct list is accepted, and that a market that's left out changes nothing else in the rows or key.

### Combining plots
Two plots *clash* if they share a known date, and both have quotes from the same chosen market.
- Plots are combined just when no two of them clash, their units match, and their precisions agree. With `--precision`, that means none is coarser than the one you asked for. Without it, they must all be the same.
- Each chosen market gets all of its own quotes, as many times as they were quoted, and no others.
- No price changes unless `--precision` is given, and then it only loses its finer digits.
- The result has the dates of the plots that give it a quote, including `unknown`, and no others. Each is there once, earliest first. A plot that would clash with one of those plots clashes with the result too.
- The result keeps each plot's notes, and adds one for each doubt about a chosen market. It ends with a note for each plot that's cut, and an entry for every price that changes.
- A line on what `--market` leaves out is made just when a plot lacks a chosen market, and has one that isn't chosen. It's passed on for printing before any plots are combined.
- The prices, unit and notes that are drawn or compared are the ones that combining gave.

**Only tested:** Tests check that no unchanged price is listed as cut, and that a file that's given twice is noticed. They also check the order of one plot's doubts, and which clash is named.

### Drawing
- The layout puts each quote in exactly one place on its own market's side, and adds none. That place is either a row that can hold it, or among the extremes.
- The layout's rows go upward.

**Checked on every run, and not proved:** Before the text is printed, it's read back. It has to give the same markets, prices, precision, unit, title, dates and notes, with no error or warning.

**Only tested:** A test with its own reader checks that a person would read the text as the program does. Choosing the number of rows, the extremes and the gaps is only tested too.

### Medians
- A market's median is its middle price, or exactly halfway between the middle two.
- At least half of its quotes are at or below it, and at least half are at or above it.

**Only tested:** Tests check the ranking of the markets, and the differences between them.

### Trends
- Each chosen quote is sorted into exactly one week of its own market, which is the Monday to Sunday that all of its plot's dates lie in. A week has no other prices, and a market's weeks go earliest first.
- Sorting into weeks is refused just when a plot with chosen quotes has an unknown date, or covers several weeks.
- A percent is rounded to the nearest tenth, with halves going away from zero. There's none just when the earlier median is 0.

**Only tested:** Turning those weeks into rows is only tested. That means taking each week's median in the proved way, choosing which two to compare, and giving the change, the signs and "over N weeks". Tests also check the order of the markets, that no week is empty, and which refusal is given.

### A trend as CSV
- The CSV is made from the same weeks as the table.
- Each doubt or cut that's found is filed under its own market and week. Every price that `--precision` cuts in that run is found.

**Only tested:** Finding doubts and cuts among a redrawn plot's notes is only tested. So are printing the remarks on the right rows and in order, giving other rows none, and listing what `--precision` loses on standard error. Tests also check that the rows and figures are the table's, that every line has the heading's eight cells, and that text is quoted and can't run as a formula.

### Running the proofs and tests
`stet prove` checks the proofs, and `stet test --scripts` runs the tests. Each module's tests are beside it in src/. Those in src/commands/ run whole commands, and compare `redraw`, `compare` and `trend` with a simple model in src/models/. The scripts in test/ run the built program on 200,000 quotes, on 10,400 plots, and on this page's examples.
