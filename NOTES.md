# Notes

## Open questions about the spec
- **Which is right if two separators both fit, and both give three columns of numbers?** README.md gives the
  rule, which keeps every such file that was read rightly. But a row like `Total;5;7;9` is a summary only
  between semicolons. Between commas it's a short row, so adding it rules the commas out. Where they had
  wrongly won, that mends the reading, against rule 14. An option to name the separator would settle it.
- **Is a line of just `Subtotal` a summary if the dates aren't in the first column?** A summary is known by
  its date, so for now it isn't, and the file is refused for a short row.

## Rules that must always hold
1. Every crossing is a real overtaking, and every overtaking is a crossing. A tie isn't one.
2. At each crossing, the dog whose value changed more is on top.
3. The rose has exactly the tangle of the full braid.
4. Every crossing in the rose really happened, on the date beside it, and none is left that merely
   undoes another.
5. All three leashes are drawn on the one scale that the window shows.
6. My numbers are never misread. A cell that isn't a number is refused, with its line.
7. The same file and seed always give the same window, and making it never harms my file.
8. `--out` never destroys a file that isn't a window or a chronicle.
9. A summary row never makes or undoes a crossing.
10. With `--by`, every filled cell in the span belongs to exactly one period, and no cell outside it does.
11. Rounding never makes or hides a crossing, or changes who is on top.
12. The chronicle and the rose are the same on either scale.
13. Moving a sign from inside the brackets to outside never changes a value.
14. Adding summary rows, of any length, never changes whether a file is walked, or how.

## Other rules
- Numbers are compared exactly, as written. They may have a currency or percent sign, thousands in
  threes, an accountant's brackets, or an exponent up to ±324.
- The sign may be inside the brackets or outside, with or without a space, so `($20)`, `$ (20)`, `(20) €` and
  `(20)%` are each −20. Brackets with a minus, two signs, and a lone `-` or `$ -` aren't numbers.
- A chosen column is refused if it holds two different signs (of currency or percent), or a percent
  sign and a bare number other than zero, even in a row with a missing value. The message gives the
  first cell that clashes with one above it. Different columns may have different signs, and are
  compared as written, so 50% in one is above 0.6 in another.
- With semicolons between the cells, a comma in any chosen cell makes the comma the decimal mark.
  Otherwise it's the point. `--decimal` overrides both. Without it, a file that isn't separated by commas
  is refused if its chosen cells all fit either mark and would differ, as with 1.200 among whole numbers.
- A chosen cell that's blank, NA, N/A, NaN or null is missing. Without `--by`, its row is left out, and
  standard error says so, unless there's a span and the row isn't dated inside it. Two steps are needed.
- A file is read as if its summary rows (see README.md) weren't there, even with `--no-sort`. They may
  have any number of cells, and have no say in the columns, the decimal mark, the order or the row
  numbers. Standard error counts them, on a line of their own.
- The line that names the columns comes before any warning. A file that's refused gets none.
- A Time column with no ISO date gives way to a Day column in which most filled cells are ISO dates,
  even repeated ones. A bare 2300 doesn't count as a date there. The times aren't used for sorting.
  Under any name but Day, such as Billed, the dates need `--date` to win over Time.
- If every date is an ISO year, month, day or timestamp, the rows are sorted by it, to the nanosecond.
  A timestamp may leave out its seconds, its minutes or its offset, which is then UTC's. Otherwise the
  rows keep the file's order, or its reverse with `--newest-first`, as rows with equal dates do unless
  the next rule applies. Rows are evenly spaced either way. `--no-sort` turns the sorting off.
- Without `--newest-first` or `--no-sort`, a file whose ISO dates never rise, and end earlier than they
  began, is reversed whole, equal dates included. If any were equal, standard error says so.
- Any other doubtful order is drawn, with a warning that gives a line: if sorting does anything but
  reverse distinct dates, or if only some of the dates are ISO ones (unless all are whole numbers).
- Among whole numbers that aren't all ISO dates, as in 1001, 1000, 999, none counts as one. So they get the
  warning for a file with no ISO date if they ever fall. Only the dates of rows that are kept count for it.
- With `--by`, `--from`, `--to` or `--date-order`, there has to be a date column, and every row with a
  chosen value needs a date that can be read, even outside the span. The first that has none is
  refused, with its line and text. A row with no chosen value may have any date.
- A date that `--date-order` reads counts as an ISO one in every rule, from finding the row of names to
  sorting. It has the same separator twice, and one or two digits for its day, month and hour.
- A span never changes the columns, the decimal mark or the order. So a warning about the order may
  give a line outside it.
- A date that's too long for its period is refused only inside the span. So `--by month --from 2025`
  walks a file that has only yearly rows before 2025.
- A timestamp at 24:00 belongs to the day written in it. 2025-W10 and 2025-Q1 date steps, but aren't read
  as dates, in the file or after `--from` and `--to`.
- With `--by`, a row with any chosen value counts, towards "newest first" too. `last` is the column's
  last filled cell in the rows' order. A period with no values is skipped silently.
- A mean under a dog has its halves rounded away from zero, and no trailing zeros. Cells outside the span
  count towards its decimals. A linear scale's marks are no finer than its last decimal place.
- A scale's labels shrink until none overlap.
- The inscription says what `--by` took, such as "monthly means" or "weekly last values".
- Dogs that are level keep their places, and their leashes show as stripes. A crossing is dated by
  the first row in which the passer is ahead. Dogs that start level part without crossing.
- After equal changes, the dog whose column was chosen first is on top, so that an even swap and its
  return undo each other.
- After a tie, only the last step's change counts. So if Gas goes 0, 10, 10 and Power goes 10, 10, 9,
  Power is on top.
- The rose holds only real crossings, even where a shorter braid has the same tangle.
- The rose is tightened with the braid's ends held, so nothing slips away through its clasp.
- Only an outright winner is crowned.
- Whatever the input, `--out` replaces only an empty file, or one that holds a single window or
  chronicle with nothing before or after it. It refuses any other, even a sample's CSV or a chronicle
  with a line added, and there's no `--force`. It writes to pipes, devices and `/dev/stdout`.
- The exit code is 1 for a file that can't be read, used or written, and 2 for a bad command line. That
  includes `--take` without `--by`, `--by` with `--no-sort`, a DATE that's malformed or impossible, a
  span that ends before it begins, and a `--scale` other than `linear` or `log`.
