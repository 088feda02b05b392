#!/bin/sh
set -eu
# Checks 100,000 lines that disagree everywhere, with marks. Each takes seconds, unless every
# disagreement looks at each of its places, or at each line or entry to find the nearest.
. "$(dirname "$0")/helpers.sh"

# The first six arguments are write_pairs's expressions. Then come the exit code and the end of the
# summary.
check() {
  trying=$*
  write_pairs 100000 "$1" "$2" "$3" "$4" "$5" "$6"
  proofread "$7"
  expect_summary "$8 to inspect"
}

# No symbol and no number is in both files.
check 'n * 2' '"A" n' 'n * 2 + 1' 'sprintf("B%06d", n)' 1 1 0 nothing

# Every line has the same number, and every entry the same symbol.
check 7 '"R1"' 'n + 7' '"R1"' 1 1 0 nothing

# Here they all move to the first entry, with the other unchecked ones under "Or else:".
check 7 '"R1"' 'n + 1000' '"R1"' 1 'n == 100000' 1 '1 place'
expect_count 99999 'entry R1, row'
