# Reviews

## 2027-01-08, after `trend --csv`
Two small bugs were found. Neither changes a price, a count or a median.

### What was tried
- 3,000 generated sets of plots against a separate model: every notation, steps from 0.000001 to 10,000,000, dates from year 1 to 9999, and names and units with commas, quotes and formula signs. They went through `prices` and `draw`, repeated `redraw`, `trend` and `trend --csv`. All prices, medians, changes, percents, cells and counts of doubts agreed.
- 40,000 damaged copies of the example plots, with no crash.
- By hand: odd keys, headings, extremes and dates, byte-order marks, odd file names, pipes, a file cut short, a full disk, and the limits in README.md. No spreadsheet program was tried.
- A million quotes, which take 2 to 4 seconds in `draw`, `redraw` and `trend --csv`.

### Bugs
**1. Two markets that are far apart are redrawn with too few rows.** Run `stemplot redraw far.txt` on:

    Key: 2 | 4 | 5 = 42 and 45 cedis
    Makola | | Ho
    9876543210 | 4 |
     | 16 | 0123456789

- Right answer: halves. SPEC.md asks for a suitable number of rows. By NOTES.md that's 6 for 10 quotes, and "the split that comes nearest is used". With `--split`, whole stems give 2 rows, halves 4 and fifths 10. Halves are also nearest if the `...` counts as a row.
- What it did: it drew whole stems, so each market is a single row, and shows no shape. It does the same with 40 quotes at Makola, which call for 12 rows.

**2. `trend --csv` can put a doubt on a row that has no doubted price.** Here Tuesday's doubtful Makola quotes are dropped, and collected again on Thursday.

    tue.txt                                thu.txt
    Date: 2026-12-08                       Date: 2026-12-10
    Key: 2 | 4 | 5 = 42 and 45 cedis       Key: 4 | 5 = 45 cedis
    Makola | | Ho                          | Makola
    2 7 | 4 | 1                            6 | 0 1

    stemplot redraw tue.txt | stemplot redraw - -m Ho | stemplot redraw - thu.txt | stemplot trend --csv -

- Right answer: `Makola,2026-12-07,2,60.5,,,cedis,` with no remarks. The row has just 60 and 61, which got no warning. README.md gives a row a note if it "has a price from digits that got a warning", and says that other notes are left out. NOTES.md puts a doubt "on the row that it affects".
- What it did: that row's remarks are `tue.txt:4, Makola: 42 is written after 47, so one of them may belong on another row.` So the file that's sent out casts doubt on a sound median.

### For the owner to decide
README.md or NOTES.md names these gaps. Each was tried, and could hurt.
1. **Should the CSV say when prices were cut?** With 4.9 in one week, and 5 in whole cedis in the next, `trend --csv --precision 1` shows a rise of 25.0, where the quotes rose by 2%. Only standard error says why, so whoever gets the file isn't told. If the first week was cut by an earlier `redraw`, nothing is said even there, though the table has the note.
2. **Should a doubt leave the CSV when its note is edited?** Add "Ask Ama." to the end of a redrawn plot's note, or give an unnamed plot a heading, and the remark is gone without a word. The table still shows it. README.md only warns about renaming.
3. **Should a list carry doubts?** After `prices tue.txt | draw - --date 2026-12-08`, the CSV has the doubted prices and no remark.
4. **Should an undated copy of a dated plot be noticed?** `compare` on thu.txt and such a copy counts 4 quotes in place of 2, without a word.

These aren't named anywhere, and also pass without a word.

5. **Should a back-to-back key need rows with two bars?** Under `Key: 2 | 4 | 5 = 42 and 45`, a left side that's written as `2 | 4` and `51 | 5` is read as 24 and 515, and not as 42, 51 and 55.
6. **Should an extreme with a leading zero be refused?** Beside 1251 and 1252, `LO: 1 050` is read as two quotes, 1 and 50, and the median is 650.5. A key refuses a number that's spaced like that.
7. **Should `compare` and `trend` say when titles differ?** A week titled Tomatoes and a week titled Okra make one trend, and neither title is shown.
8. **Should a plot show where it ends?** A redrawn plot that's cut short after a row passes `check`, without its later prices or its notes.
