# The Window of Three Leashes

This program shows how three quantities, such as your household bills, overtake one another over time. It
draws three columns of a CSV as dogs, whose leashes climb a stained-glass window and swing sideways with
their values. **A crossing is one quantity overtaking another.** The leashes cross there, and the one whose
value changed more passes on top. Above them, a rose window shows the braid pulled tight, without the
crossings that merely undo each other.

## A first walk
Build the program, save a small CSV, and ask for its chronicle, which tells every crossing in words.

```sh
stet build -o leashes
cat > bills.csv <<'END'
Month,Gas,Power,Water,Rent
2025-01,90,60,30,900
2025-02,50,62,30,900
2025-03,80,61,31,900
2025-04,20,60,32,950
END
./leashes bills.csv --show chronicle
```

It says which columns it took on standard error, and then prints the chronicle.

```text
leashes: walking Gas, Power and Water, dated by Month
  2025-02: Power overtakes Gas, passing under
  2025-03: Gas overtakes Power, passing over
* 2025-04: Power overtakes Gas, passing under
* 2025-04: Water overtakes Gas, passing under
4 crossings, 2 left in the rose (*)
```

In February, Power overtakes Gas, and passes under it because Gas changed more. March undoes that crossing,
so only the two starred ones are left in the rose. To draw the window, save it as an SVG and open that in a
browser.

```sh
./leashes bills.csv --title "Our Lady of the Meter" -o window.svg
```

Without a file, the program invents a sample. The seed chooses its data and the dogs' breeds, and
`--show sample` prints its CSV.

```sh
./leashes -o window.svg
./leashes --seed 3 -o window.svg
./leashes --show sample > sample.csv
```

`./leashes --help` lists every option. The examples below use the two files that were made here.

It's proved that the crossings are exactly the overtakings, and that the rose keeps their tangle. Reading the
CSV and drawing the picture are only tested. [The last section](#whats-proved-and-whats-only-tested) says just
where that line falls.

## Reading the window
- **The braid** climbs from the walker's fist, one row or period at a time, with higher values to the right.
  Where two leashes cross, the dog whose value changed more is on top.
- **The panes** on the right have the leader's colour (ruby, sapphire or emerald), and each lasts as
  long as that lead does. Those on the left show who is last (amber, amethyst or citrine). A key
  below the inscription says whose each colour is.
- **The dogs** are in their finishing order, above their last values.
- **The rose** is the braid pulled tight and bent into a ring, clockwise from the clasp, with the
  leader on the inside. Each crossing's date is in the petal beside it. Pulling can slide one crossing
  past another, so it's common for some dates to be out of order, as they were in 523 of 1,263 roses from
  random data. Only 95 dates fit, but you can hover over any crossing for its own.

A few hundred steps look best. Without `--by` nothing is smoothed away, so 100,000 rows of noise take
3 seconds, 500 MB of memory and a file of 240 MB.

## Periods, spans and dates
You can walk part of a file, or gather its rows into longer steps. This example draws the sample's
quarterly means from 2023 to June 2025. It then adds up a ledger by month, reading its dates with the day first.

```sh
./leashes sample.csv --by quarter --from 2023 --to 2025-06 -o window.svg
cat > ledger.csv <<'END'
Date,Gas,Power,Water
03/01/2025,90,,
20/01/2025,,60,30
04/02/2025,25,62,
18/02/2025,25,,31
END
./leashes ledger.csv --by month --take sum --date-order dmy -o window.svg
```

- **`--by day|week|month|quarter|year`** makes one step of each period, in calendar order, dated like
  2025-03-09, 2025-W10 (an ISO week), 2025-03, 2025-Q1 or 2025. A timestamp belongs to the day written
  in it, whatever its offset, and even at 24:00. A date that doesn't fit in one period, as 2025-03 by week, is
  refused.
- **`--take mean|sum|last`** gives a period's value, by default the mean. Each column is gathered from
  its own filled cells, so a ledger with one bill to a row can be drawn. A period with values for only
  one or two columns is left out, even for a sum, and standard error says so. So write 0 where you paid
  nothing. Crossings go by the exact values. Only a mean written under a dog is rounded, to two more
  decimals than any chosen cell has.
- **`--from DATE` and `--to DATE`** each take an ISO year, month or day, and include all of it. They work
  alone or together, with or without `--by`. A row is kept if all of its date is in the span, so
  `--from 2025-01-15` drops a row dated 2025-01. The whole file is still read, checked and ordered first.
- **`--date-order dmy|mdy|ymd`** reads dates such as 31/01/2025, 1.2.2025 or 2025-1-2, with a four-digit
  year and perhaps a 24-hour time (9:05 or 09:05:30). They then count as ISO dates, here and below, and
  are shown as ISO ones. The order is never guessed.

With any of these, every row that has a value needs a date that can be read.

**A partly filled period gives a smaller sum, or a mean of fewer days,** and nothing marks it. That can
make a crossing, most often in the first or last period, where the file or the span stops part way
through. Choose `--from` and `--to` so that they take in whole periods.

## Small dogs beside a big one
**`--scale linear|log`** chooses the tall window's scale, by default the linear one. With `log`, equal
distances are equal ratios, so 20 to 200 is as wide as 200 to 2,000, and the inscription says "on a
logarithmic scale".

```sh
./leashes bills.csv Rent Gas Power --scale log -o window.svg
```

- **It runs between round numbers** (1, 2 or 5 times a power of ten): the nearest at or below the smallest
  value walked, and the nearest at or above the largest. If those are the same, it takes in one more on
  each side. Both bars mark all of its round numbers, if there are nine or fewer. Otherwise they mark
  from three to nine evenly spaced powers of ten, so its ends may have no mark.
- **Zero and negative values have no place on it.** If any value walked is one, you get the linear window,
  and standard error names the first. Only the steps count, after `--from`, `--to` and `--by`, so a refund
  does no harm if its month's sum is above zero.
- **The chronicle, the rose and the values under the dogs don't change.** The dog on top is still the one
  that changed by the larger amount, though its leash may now swing less: 100 to 30 passes over 2 to 40.

## Which columns are walked
Unless you name three columns and `--date`, the program guesses the rest, and says on standard error what it
walked, as in the first example. That line ends `in numbered rows` if there are no dates. A dates' column with
no name goes by its place, as in `column 1`. A run with no file gets no such line.
- **The dates** come from a column named Date, Time, Timestamp, Year, Quarter, Month, Week, Day, Period, Step
  or T, in any case, and earlier in this list wins. Failing that, they come from the first column in which
  most rows have an ISO date of their own that isn't just digits, or else from the first column of text.
  Numbers under any of those names but Date or Year give way to such an ISO column, and a Time with no dates
  gives way to a Day that has them.
- **The dogs** are the first three other columns in which most filled cells are numbers. A column with no
  name, or with one from that list, is passed over.

**The guesses can be wrong,** so read that line.
- Year wins over a Month of 2024-08, and then `--from 2024-07` drops all of 2024.
- Invoice numbers such as 2025-040 are ISO dates (the year's 40th day), and win if they come first.
- If a column such as Posted repeats its dates, the payees before it can be taken instead.
- A column that's half dashes, or more, is passed over for the next.
- Any column of numbers can become a dog, even a customer's number, or dates like 20250101 under Billed.

**To overrule them,** name the three dogs after the file, and the dates with `--date`. Either works alone.
A `-` in a chosen column is refused, so write 0 or leave the cell blank.

```sh
./leashes bills.csv Gas Power Rent --date Month -o window.svg
```

## What it makes of a CSV
- **The separator is the tab, semicolon, comma or bar that fits.** One fits if it gives the names, and every
  row but the summaries, the same number of cells, three at least. If none does, the file is refused.
- **If several fit, it's the one with the most names, of those that give three columns of numbers.** A comma
  between two digits doesn't count towards the names, and a tie goes by the order above. The limit is that a
  wrong separator can give numbers too. If `Draws a,b,c,d,e,f` is over `4,8,15,16,23,42` in a semicolon file of
  five columns, the commas win, and the dogs are b, c and d. The commas in 1,200,000 can do the same, if
  every row has just as many as the names do. Put quotation marks round one such name to settle it.
- **Summary rows are left out.** A row is one if its date is exactly Total, Totals, Subtotal, Grand
  total, Sum, Average or Mean, in any case, with or without a closing colon. "Total 2025", "Median"
  and "Summe" are walked like any other date. So is a row that says Total in some other column than
  the dates', which `--date` chooses. If the rows are only numbered, just a column with no name, or one
  that's otherwise blank, can mark a summary. A summary's quotation marks still have to be valid CSV.
- **A newest-first file is turned round,** equal dates included, if every date is an ISO one, none is
  later than the one above it, and the last is earlier than the first. Summaries, and rows left out for
  a missing value, don't count. So use `--newest-first` if the dates are all equal, or aren't all ISO
  ones, or one is out of place. If the days fall but each day's rows run forward, they come out backward
  within the day, and only putting the time in the date mends that. `--no-sort` keeps the file's order.
- **If no date is an ISO one, the rows keep the file's order,** and standard error says so, since
  02/01/2025 above 01/01/2025 would be walked backward. Add `--date-order` to have such dates read, or
  `--newest-first` to turn the file round. There's no warning with `--newest-first` or `--no-sort`, or if the
  dates are whole numbers that never fall.
- **A file with no row of names is refused,** if every cell of its first row is a number or an ISO
  date. If those really are the names, name three columns. A blank cell is neither, so
  `,2023,2024,2025` is a row of names. But so is a first row of data that has a blank, an NA, a word or
  a date such as 1/2/25, and that row isn't walked.

## What's proved, and what's only tested
The proofs begin after the CSV has been read, and end before anything is drawn or put in words. Handing
your options and numbers to the proved parts, and from one part to the next, is only tested.

These are proved about the braid and the rose, for any rows of numbers:
- Every overtaking is exactly one crossing, in the first row where the passer is ahead, and nothing else
  is a crossing. A tie isn't one, but a dog that passes by way of a tie still gets its crossing.
- The dog that changed more since the row before is on top, or after equal changes the one that was
  chosen first.
- The braid's crossings are in the rows' order.
- In the braid and in the rose, each crossing swaps two dogs that are side by side. Together they take the
  dogs from their starting order to their finishing order.
- The rose has exactly the tangle of the full braid. (The proof compares their twist and Burau matrix,
  which is known to settle that for three strands.)
- Each of the rose's crossings is one of the braid's, with the same dogs, row and top dog, and none is
  used twice.
- Tightening always ends, and leaves no slack: however you slide a leash past the other two's
  crossings, none comes next to one that undoes it. It needn't be the shortest braid with that tangle.

These are proved about `--by`, for the rows within `--from` and `--to`:
- Each row counts towards its own period and no other, and the periods are taken in order. Which period a
  day is in is only tested.
- Each step has exactly the mean, sum or last of its period's filled cells, with no rounding. That each
  period with all three values becomes one step, in order, and that the others are reported, is only tested.

These are proved about `--scale log`:
- The scale is logarithmic if you ask for it and every value walked is above zero, and otherwise linear.
- The nearest round numbers on each side of a value are found exactly. That the scale's ends are those of
  the smallest and largest values, widened if they're the same, is only tested.
- Every round number between the ends is chosen for a mark, if there are nine or fewer. Otherwise three
  to nine of them are. Either way they're in order. Their places and labels are only tested.

These are proved about the command:
- It saves no file but `--out`, and only after checking that `--out` is safe to save to, and isn't the
  CSV that it read. That those checks give the right answers is only tested.
- It uses no clock, and no randomness but the seed's.

Every run checks that each move that tightens the braid is a legal one, and that no mean loses a remainder on
its way into the braid. The program stops if one of its own checks fails. That none ever does is only tested.

The rest is only tested:
- Tests cover reading the CSV: its separator, its row of names, its numbers in each notation, its decimal mark,
  mixed units, missing values, the line of a mistake, finding the dates, and sorting or reversing by them, with
  a warning where the order is a guess.
- They check that the line on standard error names the columns that were walked, and that a sign means the same
  inside the brackets and outside.
- They cover reading dates with `--date-order`, which rows are in a span, the periods' names, and the rounding
  of a written mean. A script compares the built program with Python's calendar and exact fractions.
- They read files with and without summary rows, under each separator, to check that those never make or undo a
  crossing, within the two limits in NOTES.md. A script checks that a survey's rating of Average doesn't change
  its chronicle, or slow it much.
- They cover the drawing, the chronicle's words and the warnings. Tests read the SVG back to check both
  scale bars, which leash is on top, each pane's colour, the key, the carved dates, and that each petal has
  the date of the crossing beside it. They also follow the painted leashes, to check that the rose shows the
  braid's tangle. Others check that the curves cross only where the data does.
- They check that equal distances on a logarithmic scale are equal ratios, that its labels stay apart, and that
  it changes neither the chronicle, the rose nor the values under the dogs. A script compares the built
  program's windows with exact fractions. The labels' widths are estimates, since the viewer chooses the font.
- They check that `--out` replaces only a window, a chronicle or an empty file, whatever the input and through
  links too, and that a run that fails or is killed never leaves `--out` half written. A killed one can leave
  a hidden file beside it, which the next save to that name removes.

A window or a chronicle whose words you've changed still counts as one, so `--out` replaces it. It looks
at the file just before it saves, and takes no lock. Nothing stops the shell's own `>` or `>>` from
writing to the CSV.
