# Notes

## Rules that must always hold
1. Every crossing is a real overtaking, and every overtaking is a crossing. A tie isn't one. The dog whose
   value changed more is on top. Rounding has no say in any of this.
2. The rose has exactly the tangle of the full braid. Every crossing in it really happened, on the date
   beside it, and none is left that merely undoes another.
3. All three leashes are drawn on the one scale that the window shows. The chronicle and the rose are the
   same on either scale.
4. My numbers are never misread, and moving a sign from inside the brackets to outside never changes a
   value. A cell that isn't a number is refused, with its line.
5. The same file and seed always give the same window.
6. A run never harms my file, and `--out` never destroys a file that isn't a window or a chronicle.
7. With `--by`, every filled cell in the span belongs to exactly one period, and no cell outside it does.
8. Adding summary rows, of any length, never changes whether a file is walked, or how, so they never make or
   undo a crossing. This has two limits:
   - Where two separators both fit and both give three columns of numbers, a summary row can tip the
     choice. No option to name the separator is wanted.
   - A row too short to reach the dates' column isn't a summary, so the file is refused for a short row.

## Other rules
These add to what SPEC.md and README.md say.

### Numbers
- Numbers are compared exactly, as written. They may have a currency or percent sign, thousands in
  threes, an accountant's brackets, or an exponent up to ±324.
- A sign may have a space beside it, so `($20)`, `$ (20)`, `(20) €` and `(20)%` are each −20. Brackets with a
  minus, two signs, and a lone `-` or `$ -` aren't numbers.
- A chosen column is refused if it holds two different signs (of currency or percent), or a percent
  sign and a bare number other than zero, even in a row with a missing value. The message gives the
  first cell that clashes with one above it. Different columns may have different signs, and are
  compared as written, so 50% in one is above 0.6 in another.
- With semicolons between the cells, a comma in any chosen cell makes the comma the decimal mark.
  Otherwise it's the point. `--decimal` overrides both. Without it, a file that isn't separated by commas
  is refused if its chosen cells all fit either mark and would differ, as with 1.200 among whole numbers.
- A chosen cell that's blank, NA, N/A, NaN or null is missing. Without `--by`, its row is left out, and
  standard error says so, unless there's a span and the row isn't dated inside it. Two steps are needed.

### Dates and their order
- A Time column gives way to a Day column if most of Day's filled cells are ISO dates, even repeated ones.
  A bare 2300 doesn't count as a date in either, and the times aren't used for sorting. Under any name but
  Day, such as Billed, the dates need `--date` to win over Time.
- If every date is an ISO year, month, day or timestamp, the rows are sorted by it, to the nanosecond.
  A timestamp may leave out its seconds, its minutes or its offset, which is then UTC's. Rows are evenly
  spaced, whatever their dates.
- `--newest-first` turns the file round before any sorting, and it's then never taken as newest first
  again. Sorting keeps the order of rows with equal dates.
- A doubtful order is drawn, with a warning. A newest-first file gets one if any of its dates were equal. The
  warning gives a line if sorting does anything but reverse distinct dates, or if only some of the dates are
  ISO ones, in which case no rows are sorted.
- Among whole numbers that aren't all ISO dates, as in 1001, 1000, 999, none counts as one. Only the dates of
  rows that are kept count towards the warning that no date is an ISO one.
- A date that `--date-order` reads has the same separator twice, and one or two digits for its day, month
  and hour. It counts as an ISO one even in finding the row of names and the dates' column.
- 2025-W10 and 2025-Q1 date steps, but aren't read as dates, in the file or after `--from` and `--to`.

### Spans and periods
- With `--by`, `--from`, `--to` or `--date-order`, there has to be a date column. The first row with a chosen
  value and no readable date is refused, with its line and text, even outside the span. A row with no chosen
  value may have any date.
- A warning about the order may give a line outside the span.
- A date that's too long for its period is refused only inside the span. So `--by month --from 2025`
  walks a file that has only yearly rows before 2025.
- With `--by`, a row with any chosen value counts, towards "newest first" too. `last` is the column's
  last filled cell in the rows' order. A period with no values is skipped silently.
- A mean under a dog has its halves rounded away from zero, and no trailing zeros. Cells outside the span
  count towards its decimals. A linear scale's marks are no finer than its last decimal place.

### The window
- Dogs that are level keep their places, and their leashes show as stripes. Dogs that start level part
  without crossing.
- After a tie, only the last step's change counts. So if Gas goes 0, 10, 10 and Power goes 10, 10, 9,
  Power is on top.
- The rose is tightened with the braid's ends held, so nothing slips away through its clasp.
- Only an outright winner is crowned.
- A scale's labels shrink until none overlap.
- The inscription says what `--by` took, such as "monthly means" or "weekly last values".

### The command
- The line that names the columns comes before any warning, and a file that's refused gets none. Summary
  rows are counted on a line of their own.
- To `--out`, a window or a chronicle is a single one, with nothing before or after it. So it refuses a
  chronicle with a line added, as it does a sample's CSV, and there's no `--force`. It writes to pipes,
  devices and `/dev/stdout`.
- The exit code is 1 for a file that can't be read, used or written, and 2 for a bad command line. That
  includes `--take` without `--by`, `--by` with `--no-sort`, a DATE that's malformed or impossible, a
  span that ends before it begins, and a `--scale` other than `linear` or `log`.
