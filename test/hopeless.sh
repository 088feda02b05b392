#!/bin/sh
set -eu
# Checks files that disagree almost everywhere. Each takes seconds, unless the search compares every
# disagreement with every other.

# Checks 50,000 lines. The arguments are awk expressions, for the number and the symbol of the nth
# line as the listing has them, and then as the index does.
check() {
  awk 'BEGIN {
    print "[columns number 1-6 label 8-15 operation 17-20 operand 22-50]\n[page 1]" > "listing"
    print "[page 2]" > "index"
    for (n = 1; n <= 50000; n++) {
      printf "%06d          ADD  %s\n", '"$1, $2"' > "listing"
      print '"$4, $3"' > "index"
    }
  }'
  code=0
  timeout 60 "$PROGRAM" listing index > out || code=$?
  [ "$code" = 1 ] || { echo "$*: expected exit code 1 within a minute, but got $code"; exit 1; }
}

# One symbol is on every line, and the index is one line out.
check 'n * 2' '"R1"' 'n * 2 + 1' '"R1"'

# The numbers start again every few lines, and the listing has other symbols, or constants.
check 'n % 4' '"W0RD" n' 'n % 4' 'sprintf("WORD%05d", n)'
check 'n % 4' '"0UT" n' 'n % 4' 'sprintf("OUT%05d", n)'

# Every line has the same number and the same symbol, which the index has on other lines.
check 7 '"R1"' 'n + 7' '"R1"'

# The numbers run backward, and no symbol is in both files.
check '50001 - n' '"A" n' n 'sprintf("B%05d", n)'

# A table of 4,000 random names and their values, whose fifth line is skipped.
awk 'function name(  text) {
  while (length(text) < 6) {
    state = state * 16807 % 2147483647
    text = text sprintf("%c", 65 + state % 26)
  }
  return text
}
BEGIN {
  state = 1
  print "[columns number 1-5 label 7-12 operation 14-18 operand 20-50]\n[page 1]" > "listing"
  for (n = 1; n <= 4000; n++) {
    label = name()
    value = name()
    if (n != 5) printf "%05d %s EQU   %s\n", ++typed, label, value > "listing"
    print label, n "\n" value, n
  }
}' | LC_ALL=C sort > entries
{ echo '[page 2]'; cat entries; } > index
code=0
timeout 30 "$PROGRAM" listing index > out || code=$?
[ "$code" = 1 ] || { echo "a skipped line: expected exit code 1 in 30 s, but got $code"; exit 1; }
