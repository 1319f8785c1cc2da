# Reviews

## 2027-01-08, after `trend --csv`
Two small bugs were found. Neither changes a price, a count or a median.

### What was tried
- 3,000 generated sets of plots against a separate model: every notation, steps from 0.000001 to 10,000,000, dates from year 1 to 9999, and names and units with commas, quotes and formula signs. They went through `prices` and `draw`, repeated `redraw`, `trend` and `trend --csv`. All prices, medians, changes, percents, cells and counts of doubts agreed.
- 40,000 damaged copies of the example plots, with no crash.
- By hand: odd keys, headings, extremes and dates, byte-order marks, odd file names, pipes, a file cut short, a full disk, and the limits in README.md. No spreadsheet program was tried.
- A million quotes, which take 2 to 4 seconds in `draw`, `redraw` and `trend --csv`.

### Bugs
**1. Two markets that are far apart are redrawn with too few rows.** Run `stemplot redraw far.txt` on:

    Key: 2 | 4 | 5 = 42 and 45 cedis
    Makola | | Ho
    9876543210 | 4 |
     | 16 | 0123456789

- Right answer: halves. SPEC.md asks for a suitable number of rows. By NOTES.md that's 6 for 10 quotes, and "the split that comes nearest is used". With `--split`, whole stems give 2 rows, halves 4 and fifths 10. Halves are also nearest if the `...` counts as a row.
- What it did: it drew whole stems, so each market is a single row, and shows no shape. It does the same with 40 quotes at Makola, which call for 12 rows.

**2. `trend --csv` can put a doubt on a row that has no doubted price.** Here Tuesday's doubtful Makola quotes are dropped, and collected again on Thursday.

    tue.txt                                thu.txt
    Date: 2026-12-08                       Date: 2026-12-10
    Key: 2 | 4 | 5 = 42 and 45 cedis       Key: 4 | 5 = 45 cedis
    Makola | | Ho                          | Makola
    2 7 | 4 | 1                            6 | 0 1

    stemplot redraw tue.txt | stemplot redraw - -m Ho | stemplot redraw - thu.txt | stemplot trend --csv -

- Right answer: `Makola,2026-12-07,2,60.5,,,cedis,` with no remarks. The row has just 60 and 61, which got no warning. README.md gives a row a note if it "has a price from digits that got a warning", and says that other notes are left out. NOTES.md puts a doubt "on the row that it affects".
- What it did: that row's remarks are `tue.txt:4, Makola: 42 is written after 47, so one of them may belong on another row.` So the file that's sent out casts doubt on a sound median.

### For the owner to decide
README.md or NOTES.md names these gaps. Each was tried, and could hurt.
1. **Should the CSV say when prices were cut?** With 4.9 in one week, and 5 in whole cedis in the next, `trend --csv --precision 1` shows a rise of 25.0, where the quotes rose by 2%. Only standard error says why, so whoever gets the file isn't told. If the first week was cut by an earlier `redraw`, nothing is said even there, though the table has the note.
2. **Should a doubt leave the CSV when its note is edited?** Add "Ask Ama." to the end of a redrawn plot's note, or give an unnamed plot a heading, and the remark is gone without a word. The table still shows it. README.md only warns about renaming.
3. **Should a list carry doubts?** After `prices tue.txt | draw - --date 2026-12-08`, the CSV has the doubted prices and no remark.
4. **Should an undated copy of a dated plot be noticed?** `compare` on thu.txt and such a copy counts 4 quotes in place of 2, without a word.

These aren't named anywhere, and also pass without a word.

5. **Should a back-to-back key need rows with two bars?** Under `Key: 2 | 4 | 5 = 42 and 45`, a left side that's written as `2 | 4` and `51 | 5` is read as 24 and 515, and not as 42, 51 and 55.
6. **Should an extreme with a leading zero be refused?** Beside 1251 and 1252, `LO: 1 050` is read as two quotes, 1 and 50, and the median is 650.5. A key refuses a number that's spaced like that.
7. **Should `compare` and `trend` say when titles differ?** A week titled Tomatoes and a week titled Okra make one trend, and neither title is shown.
8. **Should a plot show where it ends?** A redrawn plot that's cut short after a row passes `check`, without its later prices or its notes.

## 2027-01-08, a second look
The code is as it was for the review above, so its bugs and questions are still open. Four more bugs were found. The first loses quotes, though only from an unusual list. The others change no price, count or median.

### What was tried
- 3,000 generated plots, in every notation, against NOTES.md's rules on drawing: the split, the extremes, the gaps, the advice on rows, and that a second redraw changes nothing. Only the split disagreed (bug 4).
- 3,240 split plots with one digit moved to the next row. All but seven got just one error, on the right line and side. Those seven were short and unmarked, and could be read with another split.
- 2,500 sets of plots through `compare`, against a separate model: the ranking, the differences, each price that's listed as cut, the lines on what `--market` leaves out, and which clash is named. All agreed.
- About 10,000 runs with a control, invisible or odd character in a file's name, a title, a note, a unit or a market's name. There was no crash, and names came back the same from `prices` and `draw`.
- 10,000 plots with 20,000 different markets, 300,000 errors in one plot, and 900,000 cut prices. None took over 5 seconds.
- By hand: ordinary content that looks like a row, an extreme, a key or CSV quoting; lists that are joined; a plot that's added to each week; and standard input that's partly read or given twice.

### Bugs
**1. Ditto marks in a list can swallow quotes without a word.** Run `stemplot draw ditto.csv` on:

    Makola,45
    ",46
    Ho,40
    ",41

- Right answer: an error for the lines with a ditto mark. NOTES.md says "Any line break ends a line of a plot or a list", so there are four lines, each with a price.
- What it did: it exited with 0, and drew two quotes: 45 at Makola, and 41 at a market called `,46 Ho,40`. With `-m Makola` it drew just the 45, with no sign of anything wrong. Two ditto lines straight after `Makola,45` are refused, so few such lists get through.

**2. `draw --market` takes its precision from a market that's left out.** Run `stemplot draw list.csv -m Makola` on:

    Makola,42
    Makola,45
    Makola,51
    Ho,40.25

- Right answer: steps of 1, as when Ho's line is deleted. NOTES.md has finer steps only "if a price needs them", and no price that's drawn does. SPEC.md asks for a suitable number of rows.
- What it did: it drew `Key: 420 | 5 = 42.05`, and the rows `420 | 0`, `450 | 0` and `510 | 0` with `...` between them, which show no shape. `compare` then refuses that plot beside one in whole cedis. `--precision 1` gets round it, but leaves a note that 0 prices were cut.

**3. A plot that's added to each week repeats its title.** Give w1.txt, w3.txt and w4.txt the title `Tomatoes`, and w2.txt `Tomatoes after rain`.

    stemplot redraw w1.txt w2.txt | stemplot redraw - w3.txt | stemplot redraw - w4.txt

- Right answer: `Title: Tomatoes; Tomatoes after rain`, as when all four are redrawn at once. NOTES.md says "A title that several of them share is kept once."
- What it did: `Title: Tomatoes; Tomatoes after rain; Tomatoes; Tomatoes`, which grows by one each week.

**4. The split isn't always the nearest one, even with no gap.** Run `stemplot draw` on a list of 29, 32, 35, 36, 36, 42, 45, 47, 48, 48, 56 and 62, one to a line.

- Right answer: halves. By NOTES.md the suitable number of rows is twice the square root of 12, which is 6.93. Halves give 8 rows, and whole stems 5.
- What it did: it drew whole stems. 66 of the 3,000 generated plots missed the nearest split. The tests expect the number to be rounded down, which NOTES.md doesn't say, so it may be the rule's wording that's wrong.

### For the owner to decide
Each of these passes without a word. The numbers go on from the review above.

9. **Should `draw` take two lists that are joined?** `(stemplot prices a.txt; stemplot prices b.txt) | stemplot draw -` skips the second heading, and pools 45 cedis with 50 pesewas, or whole cedis with tenths. `redraw` refuses both pairs. README.md says that a list carries no precision, but not that it carries no unit.
10. **Should `High: 52` count as a quote?** Beneath rows that hold 38, 40, 42, 45 and 52, it may be meant as a summary. It's read as a second 52, so the median goes from 42 to 43.5, and `check` finds no mistake. NOTES.md lets an extreme equal a price on the rows, but README.md only names `LO` and `HI`, and not `Low` and `High`.
11. **Should rows with two bars need a back-to-back key?** This is question 5 the other way round. Under `Key: 4 | 5 = 45`, the row `4 | 025 | 3` ends with a count of its leaves. It's read as 254 and 253 in two markets, and not as 40, 42 and 45.
12. **Should a key with a second scale be refused?** Under `Key: 4 | 5 = 45 cedis at Ho and 4.5 cedis at Makola`, all that follows 45 is taken as the unit. Makola's 4.2 is read as 42, and `check` finds no mistake.

## 2027-01-08, what the owner decided
The ticket "Five misleading answers, worst first" mended the second review's bugs 1 and 2, and settled questions 1, 5, 10 and 11. The other findings stay as they are, and README.md's limits name them.
