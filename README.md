# The Window of Three Leashes

Turns three columns of a CSV into a cathedral window of braided dog leashes, as an SVG. Build it with
`stet build -o leashes`, and open what it makes in a browser.

    ./leashes -o window.svg                          # a sample
    ./leashes --seed 3 -o window.svg                 # other data, other dogs
    ./leashes --show sample > bills.csv              # the sample's CSV
    ./leashes bills.csv Water Gas Electricity --title "Our Lady of the Meter" -o window.svg
    ./leashes bills.csv --show chronicle             # every crossing, in words

If you name no columns, it takes the first three that hold numbers. `--help` has the other options.

## Reading the window
- **The braid** climbs from the walker's fist, one row at a time, with higher values to the right.
  Where two leashes cross, the dog whose value changed more is on top.
- **The panes** on the right have the leader's colour (ruby, sapphire or emerald), and each lasts as
  long as that lead does. Those on the left show who is last (amber, amethyst or citrine).
- **The dogs** are in their finishing order, above their last values.
- **The rose** is the braid pulled tight and bent into a ring, clockwise from the clasp. Each
  crossing's date is in the petal beside it. Pulling can slide one crossing past another, so a few
  dates may be out of order. Only 95 dates fit, but you can hover over any crossing for its own.

A few hundred rows look best. Nothing is ever smoothed away, so 100,000 rows of noise take 3 seconds,
500 MB of memory and a file of 240 MB.

## What's proved, and what's tested
Proved, for any rows of numbers:
- At every crossing, a dog that wasn't ahead of another in one row is ahead of it in the next. If one
  of them changed more, it's the one on top.
- A dog that's behind another in one row and ahead in the next always gets a crossing.
- The rose's braid has exactly the tangle of the full one. (They have the same twist and Burau
  matrix, which is known to settle that for three strands.) Each of its crossings is one of the full
  braid's, with the same dogs, row and top dog, and none is used twice.

Checked on every run: each move that tightens the braid is a legal one.

Only tested:
- Ties: touching is no crossing, and passing by way of a tie is exactly one.
- That a crossing's place among the three leashes fits the dogs that it names.
- That no slack is left in the rose, for every braid of eight crossings and thousands of longer ones.
- Reading the CSV, its numbers and its dates, and that `--out` spares the file.
- All of the drawing. Tests read the SVG back to check the shared scale, which leash is on top and
  the rose's dates, and check that the curves cross only where the data does.
