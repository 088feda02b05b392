#!/bin/sh
set -eu
# Checks 100,000 lines that disagree everywhere, with marks. Each takes seconds, unless every
# disagreement looks at each of its places, or at each line or entry to find the nearest.

# The first four arguments are awk expressions, for the number and the symbol of the nth line as the
# listing has them, and then as the index does. The next two say whether that line and that entry
# are checked. Then come the exit code and the end of the summary.
check() {
  awk 'BEGIN {
    print "[columns number 1-6 label 8-15 operation 17-20 operand 22-50]\n[page 1]" > "listing"
    print "[page 2]" > "index"
    for (n = 1; n <= 100000; n++) {
      printf "%06d          ADD  %s\n", '"$1, $2"' > "listing"
      print '"$4, $3"' > "index"
      if ('"$5"') print "[checked]" > "listing"
      if ('"$6"') print "[checked]" > "index"
    }
  }'
  code=0
  timeout 60 "$PROGRAM" listing index > out || code=$?
  [ "$code" = "$7" ] || { echo "$*: expected exit code $7 within a minute, but got $code"; exit 1; }
  tail -n 1 out | grep -qF ": $8 to inspect." || { echo "$*: got $(tail -n 1 out)"; exit 1; }
}

# No symbol and no number is in both files.
check 'n * 2' '"A" n' 'n * 2 + 1' 'sprintf("B%06d", n)' 1 1 0 nothing

# Every line has the same number, and every entry the same symbol.
check 7 '"R1"' 'n + 7' '"R1"' 1 1 0 nothing

# Here they all move to the first entry, with the other unchecked ones under "Or else:".
check 7 '"R1"' 'n + 1000' '"R1"' 1 'n == 100000' 1 '1 place'
[ "$(grep -c 'entry R1, row' out)" = 99999 ]
