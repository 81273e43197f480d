# The Window of Three Leashes

Turns three columns of a CSV into a cathedral window of braided dog leashes, as an SVG. Build it with
`stet build -o leashes`, and open what it makes in a browser.

    ./leashes -o window.svg                          # a sample
    ./leashes --seed 3 -o window.svg                 # other data, other dogs
    ./leashes --show sample > bills.csv              # the sample's CSV
    ./leashes bills.csv Water Gas Electricity --title "Our Lady of the Meter" -o window.svg
    ./leashes bills.csv --show chronicle             # every crossing, in words

If you name no columns, it takes the first three that hold numbers. `--help` has the other options.

## What it makes of a CSV
- **Summary rows are left out.** A row is one if its date is exactly Total, Totals, Subtotal, Grand
  total, Sum, Average or Mean, in any case, with or without a closing colon. "Total 2025", "Median"
  and "Summe" are walked like any other date. So is a row that says Total in some other column than
  the dates', which `--date` chooses. If the rows are only numbered, just a column with no name, or one
  that's otherwise blank, can mark a summary. A summary's quotation marks still have to be valid CSV.
- **A newest-first file is turned round,** equal dates included, if every date is an ISO one, none is
  later than the one above it, and the last is earlier than the first. Rows that are left out don't
  count. So use `--newest-first` if the dates are all equal, or aren't all ISO ones, or one is out of
  place. If the days fall but each day's rows run forward, they come out backward within the day, and
  only putting the time in the date mends that. `--no-sort` keeps the file's order.
- **A file with no row of names is refused,** if every cell of its first row is a number or an ISO
  date. If those really are the names, name three columns. A blank cell is neither, so
  `,2023,2024,2025` is a row of names. But so is a first row of data that has a blank, an NA, a word or
  a date such as 1/2/25, and that row isn't walked.

## Reading the window
- **The braid** climbs from the walker's fist, one row at a time, with higher values to the right.
  Where two leashes cross, the dog whose value changed more is on top.
- **The panes** on the right have the leader's colour (ruby, sapphire or emerald), and each lasts as
  long as that lead does. Those on the left show who is last (amber, amethyst or citrine). A key
  below the inscription says whose each colour is.
- **The dogs** are in their finishing order, above their last values.
- **The rose** is the braid pulled tight and bent into a ring, clockwise from the clasp, with the
  leader on the inside. Each crossing's date is in the petal beside it. Pulling can slide one crossing
  past another, so a few dates may be out of order. Only 95 dates fit, but you can hover over any
  crossing for its own.

A few hundred rows look best. Nothing is ever smoothed away, so 100,000 rows of noise take 3 seconds,
500 MB of memory and a file of 240 MB.

## What's proved, and what's tested
Proved, for any rows of numbers, about the braid and the knot that every window and chronicle is made
from:
- A dog gets a crossing in just those rows where it's ahead of another that it was behind when they
  last differed, and it gets exactly one. So touching is no crossing, and passing by way of a tie is one.
- The dog that changed more since the row before is on top, or after equal changes the one that was
  chosen first.
- The crossings are in the rows' order. In the braid and in the rose, each is between the two dogs
  that it names, which are side by side there, and together they lead from the first row's order to
  the last's.
- The rose's braid has exactly the tangle of the full one. (They have the same twist and Burau
  matrix, which is known to settle that for three strands.) Each of its crossings is one of the full
  braid's, with the same dogs, row and top dog, and none is used twice.
- Tightening always ends, and leaves no slack: however you slide a leash past the other two's
  crossings, none comes next to one that undoes it. That needn't be the shortest braid (see NOTES.md).

Proved about the command:
- It saves no file but `--out`, and only after its checks have said that `--out` is safe to save to,
  and isn't the CSV that it read. The checks themselves are only tested.
- It uses no clock, and no randomness but the seed's.

Checked on every run: each move that tightens the braid is a legal one. That the program never stops
on that check, or on any other of its own, is only tested.

The proofs begin after the CSV has been read, and end before anything is drawn or put in words. These
are only tested:
- Reading the CSV: its row of names, its numbers in each notation, its decimal mark, mixed units,
  missing values, the line of a mistake, finding the dates, and sorting or reversing by them, with a
  warning where the order is a guess.
- That a summary row never makes or undoes a crossing. A test reads files with and without them.
- All of the drawing, and the chronicle's words. Tests read the SVG back to check both scale bars,
  which leash is on top, each pane's colour, the key, the carved dates, and that each petal has the date of the
  crossing beside it. They also follow the painted leashes, to check that the rose shows the braid's
  tangle. Others check that the curves cross only where the data does.
- That `--out` replaces only a window, a chronicle or an empty file, whatever the input and through
  links too, and that a run that fails or is killed leaves no half-written file.

A window or a chronicle whose words you've changed still counts as one, so `--out` replaces it. It looks
at the file just before it saves, and takes no lock. Nothing stops the shell's own `>` or `>>` from
writing to the CSV.
