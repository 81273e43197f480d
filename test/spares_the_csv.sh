#!/bin/sh
# Tries the ways in which a real shell and disk can point --out at a CSV.
set -eu

# It starts with a blank line, so that it still has its names once a line has been read.
{ echo; "$PROGRAM" --show sample; } > original.csv
walking='leashes: walking Gas, Electricity and Water, dated by Month'

refuses() {
  rm -f bills.csv soft.csv hard.csv
  cp original.csv bills.csv
  ln -s bills.csv soft.csv
  ln bills.csv hard.csv
  status=0
  sh -c "$1" 2> message || status=$?
  if [ $status != 1 ] || [ "$(cat message)" != "$message" ] ||
    ! cmp -s bills.csv original.csv; then
    echo "$1: exited with $status, and said: $(cat message)"
    exit 1
  fi
}

for out in bills.csv soft.csv hard.csv; do
  message='leashes: --out would overwrite the CSV'
  refuses '"$PROGRAM" bills.csv -o '$out
  refuses '"$PROGRAM" soft.csv -o '$out
  refuses '"$PROGRAM" - -o '$out' < bills.csv'
  refuses '"$PROGRAM" /dev/stdin -o '$out' < bills.csv'

  message="leashes: --out won't replace \"$out\", which isn't a window or a chronicle. Choose another name"
  refuses '"$PROGRAM" -o '$out
  refuses '"$PROGRAM" --show sample -o '$out

  message="$walking
$message"
  refuses '"$PROGRAM" original.csv -o '$out
  refuses '"$PROGRAM" - -o '$out' < original.csv'
  refuses 'cat bills.csv | "$PROGRAM" - -o '$out
  refuses 'cat bills.csv | "$PROGRAM" /dev/stdin -o '$out
  refuses 'head -20 bills.csv | "$PROGRAM" - -o '$out

  # An input that's open for writing, or partly read, looks like a pipe too.
  refuses '"$PROGRAM" - -o '$out' <> bills.csv'
  refuses '{ read -r first_line; "$PROGRAM" - -o '$out'; } < bills.csv'
done

# An earlier window is replaced, and a stream is written to.
"$PROGRAM" bills.csv > window.svg
for command in '"$PROGRAM" bills.csv -o other' '"$PROGRAM" - -o other < bills.csv' \
  'cat bills.csv | "$PROGRAM" - -o /dev/stdout | cat > other' \
  '"$PROGRAM" bills.csv -o /dev/stdout > other'; do
  "$PROGRAM" --seed 1 > other
  sh -c "$command"
  cmp other window.svg
done

"$PROGRAM" -o /dev/null

# A stream that the shell has pointed at a file adds to it.
for stream in /dev/stdout /dev/fd/1 /dev/stderr /dev/fd/2; do
  cp original.csv log
  "$PROGRAM" bills.csv Gas Electricity Water --date Month -o $stream >> log 2>&1
  cat original.csv window.svg | cmp - log
done
