# Reviews

## 2027-01-06, of 57b439c (with `--scale log`)
One small bug, which refuses a good file. Nothing was found in `--scale log`, and no lost file or panic.

### What was tried
- 2,500 random ledgers against a model in exact fractions, with `--by`, `--take`, `--from` and
  `--date-order`, on both scales: the crossings, who is on top, the marks, each leash's place at each step,
  the values under the dogs, and that the rose is the same. Six windows were looked at in a browser.
- 4,000 files with and without summary rows, under each separator. 12,000 files of odd cells and dates.
- By hand: rare ISO forms, years 0000 and 9999, notations of numbers, markup and control characters in
  names, a file cut short, a file given twice over, and the program piped into itself.
- `--out` through links, onto its own input, onto streams, over cut and doubled windows, and with a write
  that fails part way.
- About 100,000 rows of noise, ties, exponents of ±324, and braids built to be slow to tighten. None
  took over 4 seconds.

### Bug
**1. A summary row with an extra cell can get a good semicolon file refused.** Give this to
`leashes - --show chronicle`. Its last two rows end in a semicolon.

    Month;Gas;Power;Water
    2025-01;1,5;2,5;3,5
    2025-02;4,5;2,5;3,5
    Total;6,0;5,0;7,0;
    Mean;3,0;2,5;3,5;

- **Right:** Gas overtakes Power and Water in 2025-02, as it does without those two rows. NOTES.md says
  that a file is read as if its summary rows weren't there, and that they may have any number of cells.
- **Seen:** exit code 1, and "a row has a different number of cells than the header, on line 2". Line 2
  has the header's four cells.
- **One such row is enough if the names have commas.** Under `Month;Gas, kWh;Power, kWh;Water, m3`, twelve
  months of the same kind are walked. Add `Total;84,0;66,0;90,0;` and it exits with 1, saying "three columns
  of numbers are needed". Naming the columns and adding `--decimal comma` doesn't help.

### For the owner to decide
Each of these follows README.md or NOTES.md, but could hurt. Only the last gives a warning.
1. **A Year column wins over a Month column of ISO dates.** With rows such as `2024,2024-08,6,5,9` under
   `Year,Month,Gas,Power,Water`, `--from 2024-07` drops all of 2024, and its crossings. A newest-first file
   within one year is walked backward. `--date Month` avoids it. Should the finer dates win?
2. **A newest-first file is walked backward if none of its dates is an ISO one,** as with `02/01/2025` above
   `01/01/2025`, or with `2025-01-01 9:00`, `2025-01-01 10:00:00 UTC` or `202501`. The wrong dog overtakes.
   Should there be a warning when no date can be read?
3. **Other totals are walked, and make false crossings.** After `Jan,10,2,3` and `Feb,1,2,3`, the row
   `Total 2025,11,4,6` adds two, and takes the two real ones out of the rose. So does a total with no
   label. `2024,Total,…` under `Year,Month` is walked too.
4. **A file with no names can lose its first row.** `Jan,1,5,9` above `Feb,6,5,9` and `Mar,7,5,9` is taken
   for the names, and February's crossing is gone.
5. **A partly filled period can make a crossing.** With `--by month --take sum`, a file that stops on
   2 February has Gas overtake Power, whose main bill comes on the 20th. Should the last period be flagged?
6. **`--out` replaces a window whose words you've edited,** and the edits are lost.
7. **With `--scale log`, close values hide each other.** Leashes from 1,001 to 1,003 lie within 3 of the
   scale's 750 pixels, and each is 19 wide, so their crossings can't be seen. The ticket's ends require it.
8. **With `--scale log`, one bill of 0 makes the whole window linear** (the open question in NOTES.md).
   README.md advises writing 0 for a month with nothing paid, so the monthly script is likely to meet it.

## 2027-01-06, a second look, of e73cc88 (the same code)
Four bugs: two refuse a good file, one is slow, and one leaves a stray file. Nothing was found in the drawing
or the samples, and no panic or lost file. The first review's bug is still there.

### What was tried
- 300 random windows, on both scales, painted by Chromium with their textures taken off. The pixels matched
  the data at about 3,000 crossings of the braid and 11,000 points in the panes, and matched the hover text
  at 1,500 crossings of the rose. Windows of 8,760 and 20,000 rows open too.
- 2,004 seeds, with negative and extreme ones. All gave different samples, which draw the same from their
  CSV, and work with `--scale log`. Odd titles and command lines.
- Files as other programs export them: byte order marks, each line ending, blank lines, cells of several
  lines, accounting formats, commas in names, and columns that only look like dates or summaries.
- Wide files, up to 16,384 columns, and means over 900 different counts.
- Four runs saving to one `--out` at once, and runs killed while saving. `--out` itself was never left cut.

### Bugs
Give each file to `leashes - --show chronicle`.

**1. Commas in the names can get a good semicolon, tab or bar file refused,** with no summary row in it.

    Month;Gas, kWh;Power, kWh;Water, cold, m3
    2025-01;1,5;2,5;3,5
    2025-02;4,5;2,5;3,5

- **Right:** Gas overtakes the other two in 2025-02, as it does if the last name is `Water, m3`. NOTES.md
  allows these separators, and every row has four cells.
- **Seen:** exit code 1, and "a row has a different number of cells than the header, on line 2". It doesn't
  help to have 24 rows, to name the columns or to add `--decimal comma`. Quoting the names gives "an unquoted
  cell contains a quote". No option gives the separator.
- **It needn't have decimal commas.** A tab file named `Date`, `Rent, flat, USD`, `Gas, USD` and `Power, USD`
  is refused too, if each rent is `1,200.00` or each date is like `Jan 1, 2025`.
- **A short summary row can do the same to a comma file.** Under `Month,Gas,Power,Water,Tags`, four rows like
  `2025-01,1,5,9,a;b` are walked. Put a line of just `Subtotal` after the first, and it's refused with that
  message about line 2. NOTES.md says that a summary row may have any number of cells.

**2. An accountant's brackets are refused if the sign is outside them,** as a spreadsheet's accounting format
writes it.

    Month,Gas,Power,Water
    2025-01,$90.00,$60.00,$30.00
    2025-02,$(20.00),$61.00,$31.00
    2025-03,$70.00,$62.00,$32.00

- **Right:** four crossings, as with `($20.00)`. NOTES.md allows a currency sign and an accountant's brackets,
  and a minus is read on either side of the sign.
- **Seen:** exit code 1, and `line 3: "$(20.00)" under Gas isn't a number`. So too with `(20.00) €` and `(20)%`.
- **It can also give the wrong dogs, with no warning.** Under `Month,Shop,Cafe,Web,Staff`, let Shop go
  `$(20.00)`, `$(10.00)`, `$30.00`, while the others stay at `$5.00`, `$9.00` and `2`. Shop should overtake Cafe
  and Web. It's passed over for Staff, and the answer is "0 crossings", with exit code 0.

**3. A wide file takes minutes if its other columns have the word "Average",** as a survey's ratings do.

    import random
    print("Respondent,Food,Drink,Tip," + ",".join(f"Q{i}" for i in range(250)))
    for row in range(20000):
        scores = [random.randrange(100) for _ in range(3)]
        print(f"R{row}", *scores, *random.choices(["Poor", "Average", "Good", "Excellent"], k=250), sep=",")

- **Right:** a second or two. No row is a summary. With "Fair" for "Average", the same chronicle takes 1.5
  seconds, and with `--date Respondent` it takes 0.6.
- **Seen:** 145 seconds, for 34 MB. With 5,000 rows and 200 ratings it's 21 seconds, against 0.2.

**4. A run that's killed while saving leaves a half-written file beside `--out`.** Run 20,000 rows of noise with
`-o w.svg`, and send SIGINT, SIGTERM or SIGKILL once it has begun to write.
- **Right:** README.md says that "a run that fails or is killed leaves no half-written file".
- **Seen:** a hidden `.w.svg.….saving~`, with up to 10 MB of the 48 in these tries. The harm is small, since `w.svg`
  is untouched, and the next save to that name removes it.

### For the owner to decide
An owner could want each of these, but they could hurt. None gives a warning.
1. **Invoice numbers can be taken for the dates.** `2025-040` is ISO for the year's 40th day. Under
   `Invoice,Issued,Gas,Power,Water`, invoices `2025-001`, `2025-002` and `2025-040`, issued in January, February
   and June, are put by `--by month` in January, January and February, and both crossings are lost.
   `--date Issued` avoids it. Should dates like 2025-02-15 win?
2. **A ledger with two rows a day loses its dates,** unless their column is named like a time. Under
   `Payee,Posted,Gas,Power,Water`, the payees become the dates. So a newest-first file is walked backward, and the
   wrong dog overtakes, though every date is an ISO one.
3. **Dates such as 20250101 become a dog,** under a name such as Billed or Datum, and the third real column is
   dropped. Under Date they're read as ISO dates. NOTES.md doesn't give this exception to "most rows have their
   own ISO date". Years under Jahr become a dog too.
4. **A column is passed over if half of its filled cells aren't numbers,** as with an accountant's `-` for zero,
   and the next column is walked in its place. The chronicle needn't name the dogs, so it may not show. Should
   standard error name the columns and dates that were guessed? That would show these first four.
5. **Ditto marks swallow rows.** After `2025-02,1,5,9,"`, the row `2025-03,6,5,9,"` is part of February's note, and
   its crossing is gone. That's valid CSV, but it also happens with a space before each mark, which isn't.
6. **A Time column beside Date has no say in `--take last`.** If the days rise, but 20:00 is above 08:00 within
   each, the morning's reading is taken as the day's last.
7. **Full timestamps are too small to read.** `2025-01-01T10:00:00.000+01:00` is written 6 pixels high, on the wall
   and in the rose, where a month gets 19 or more.
