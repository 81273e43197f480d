# Reviews

## 2027-01-06, of 57b439c (with `--scale log`)
One small bug, which refuses a good file. Nothing was found in `--scale log`, and no lost file or panic.

### What was tried
- 2,500 random ledgers against a model in exact fractions, with `--by`, `--take`, `--from` and
  `--date-order`, on both scales: the crossings, who is on top, the marks, each leash's place at each step,
  the values under the dogs, and that the rose is the same. Six windows were looked at in a browser.
- 4,000 files with and without summary rows, under each separator. 12,000 files of odd cells and dates.
- By hand: rare ISO forms, years 0000 and 9999, notations of numbers, markup and control characters in
  names, a file cut short, a file given twice over, and the program piped into itself.
- `--out` through links, onto its own input, onto streams, over cut and doubled windows, and with a write
  that fails part way.
- About 100,000 rows of noise, ties, exponents of ±324, and braids built to be slow to tighten. None
  took over 4 seconds.

### Bug
**1. A summary row with an extra cell can get a good semicolon file refused.** Give this to
`leashes - --show chronicle`. Its last two rows end in a semicolon.

    Month;Gas;Power;Water
    2025-01;1,5;2,5;3,5
    2025-02;4,5;2,5;3,5
    Total;6,0;5,0;7,0;
    Mean;3,0;2,5;3,5;

- **Right:** Gas overtakes Power and Water in 2025-02, as it does without those two rows. NOTES.md says
  that a file is read as if its summary rows weren't there, and that they may have any number of cells.
- **Seen:** exit code 1, and "a row has a different number of cells than the header, on line 2". Line 2
  has the header's four cells.
- **One such row is enough if the names have commas.** Under `Month;Gas, kWh;Power, kWh;Water, m3`, twelve
  months of the same kind are walked. Add `Total;84,0;66,0;90,0;` and it exits with 1, saying "three columns
  of numbers are needed". Naming the columns and adding `--decimal comma` doesn't help.

### For the owner to decide
Each of these follows README.md or NOTES.md, but could hurt. Only the last gives a warning.
1. **A Year column wins over a Month column of ISO dates.** With rows such as `2024,2024-08,6,5,9` under
   `Year,Month,Gas,Power,Water`, `--from 2024-07` drops all of 2024, and its crossings. A newest-first file
   within one year is walked backward. `--date Month` avoids it. Should the finer dates win?
2. **A newest-first file is walked backward if none of its dates is an ISO one,** as with `02/01/2025` above
   `01/01/2025`, or with `2025-01-01 9:00`, `2025-01-01 10:00:00 UTC` or `202501`. The wrong dog overtakes.
   Should there be a warning when no date can be read?
3. **Other totals are walked, and make false crossings.** After `Jan,10,2,3` and `Feb,1,2,3`, the row
   `Total 2025,11,4,6` adds two, and takes the two real ones out of the rose. So does a total with no
   label. `2024,Total,…` under `Year,Month` is walked too.
4. **A file with no names can lose its first row.** `Jan,1,5,9` above `Feb,6,5,9` and `Mar,7,5,9` is taken
   for the names, and February's crossing is gone.
5. **A partly filled period can make a crossing.** With `--by month --take sum`, a file that stops on
   2 February has Gas overtake Power, whose main bill comes on the 20th. Should the last period be flagged?
6. **`--out` replaces a window whose words you've edited,** and the edits are lost.
7. **With `--scale log`, close values hide each other.** Leashes from 1,001 to 1,003 lie within 3 of the
   scale's 750 pixels, and each is 19 wide, so their crossings can't be seen. The ticket's ends require it.
8. **With `--scale log`, one bill of 0 makes the whole window linear** (the open question in NOTES.md).
   README.md advises writing 0 for a month with nothing paid, so the monthly script is likely to meet it.
