# stemplot

Reads and writes stem-and-leaf plots of market prices, including back-to-back plots and split rows. It recovers every quote, catches digits on the wrong row, compares markets by their medians, and redraws several weeks as one plot.

Build it with `stet build`, and copy tmp/main to a folder on your PATH as `stemplot`.

| Command | What it does |
|-|-|
| `stemplot check PLOT...` | looks for misplaced digits and other mistakes |
| `stemplot prices PLOT` | lists every quote, as CSV |
| `stemplot compare PLOT...` | pools the plots, and compares the markets' medians |
| `stemplot redraw PLOT...` | pools the plots, and draws them with a suitable number of rows |
| `stemplot draw LIST` | draws a plot from lines of `market,price`, or just `price` |

A file named `-` is standard input, and `stemplot COMMAND --help` lists the options. No file is ever changed. The exit code is 1 for a faulty plot or a refusal, 2 for a bad option or an unreadable file, and 3 if output was lost.

## Examples
Run these in examples/.

    $ stemplot check week1.txt slip.txt
    week1.txt: 20 prices, and no mistakes found
    slip.txt:4: error: the 7 on the right is on the wrong row: this one holds leaves 0 to 4 of stem 2
    slip.txt:6: warning: reading outward on the right, 2 comes after 4: one of them may belong on another row

    $ stemplot compare week1.txt week2.txt
    Market   Quotes  Lowest  Median  Highest
    Kejetia      18      12    38.5       46
    Makola       21      38      45       95

    The median at Kejetia is 38.5 cedis per bucket.
    At Makola it's 6.5 cedis per bucket higher than at Kejetia.

    $ stemplot redraw week1.txt week2.txt --title Tomatoes
    Title: Tomatoes
    Key: 2 | 3 | 5 = 32 and 35 cedis per bucket

         Makola |    | Kejetia
                | LO | 12
                | 3L | 2 4
            9 8 | 3H | 5 5 6 6 8 8 9
    4 3 2 2 0 0 | 4L | 0 0 0 1 2 3
    8 7 5 5 5 5 | 4H | 5 6
      3 2 0 0 0 | 5L |
              6 | 5H |
             95 | HI |

    $ stemplot redraw week1.txt week3.txt
    stemplot: the plots differ in precision. To accept this loss, add --precision 1
    Cutting week3.txt from steps of 0.1 to steps of 1 changes 5 of its 7 prices.
    week3.txt, Makola: 43.5 to 43, 43.8 to 43
    week3.txt, Kejetia: 40.5 to 40 (2 times), 42.5 to 42

With `--precision 1` the plot is drawn, and that list goes beneath it as notes.

## Writing a plot
A plot is a text file like the one drawn above. Its columns needn't line up, and a line that starts with `#` is a comment.

- **The key** is required: `Key: 4 | 5 = 4.5 cedis`, or `Key: 2 | 4 | 5 means GH₵42 and GH₵45 per kg`. The words around the price are its unit. `Title:` and `Note:` lines are optional, and so is the heading that names the markets.
- **Rows** are `stem | leaves` or `leaves | stem | leaves`, lowest stem first. Each digit is one quote, with or without spaces, so `431 | 5 |` is 51, 53 and 54.
- **Split rows** in halves are marked `4L 4H`, `4* 4.`, `4 4*` or `4- 4+`, and in fifths `4* 4t 4f 4s 4.`. Or just repeat each stem two or five times, and keep the empty rows.
- **Extremes** are written in full, on rows with `LO` or `HI` for a stem. A plot of one market can also say `HI: 95, 120`.

A digit that its split row can't hold is an error, and so is a row out of order, or an extreme that lies among its market's other prices. A digit out of order in its row is a warning. If you write digits as they're quoted, add the line `Order: unsorted`. A stray digit that happens to fit where it landed can't be caught.

## What's proved, and what's tested
Proved for every input:
- Each digit on one side of a row becomes one leaf, read outward on the left. Each leaf becomes one price, at a precision that makes the key's example true, unless the price would pass 11 digits.
- Given which half or fifth of its stem a row is, there's one error for each digit that it can't hold. A plot with an error yields no prices.
- Putting one market's weeks together keeps the number of quotes, and keeps each price as many times if none needs cutting.
- Plots of different precision are only combined if a precision was asked for, and never at a finer one than was recorded. Each plot that's cut gets a note, and the prices that change are counted exactly.
- A median is the middle price, or exactly halfway between the middle two. At least half of the quotes are at or below it, and at least half at or above it.

Checked on every run: before a plot is printed, it's read back, and has to give each market exactly the prices that it was drawn from, with no error or warning.

Only tested: taking a file apart into its key, rows and extremes; working out how its rows are split; matching the names of markets and units; choosing the rows and extremes to draw; CSV; and the wording and printing of reports, including the list of lost detail.
