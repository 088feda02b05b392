#!/bin/sh
set -eu
# Checks files that disagree almost everywhere. Each takes seconds, unless the search compares every
# disagreement with every other.
. "$(dirname "$0")/helpers.sh"

# Checks 50,000 lines. The arguments are write_pairs's expressions.
check() {
  trying=$*
  write_pairs 50000 "$@"
  proofread 1
}

# One symbol is on every line, and the index is one line out.
check 'n * 2' '"R1"' 'n * 2 + 1' '"R1"'

# The numbers start again every few lines, and the listing has other symbols, or constants.
check 'n % 4' '"W0RD" n' 'n % 4' 'sprintf("WORD%05d", n)'
check 'n % 4' '"0UT" n' 'n % 4' 'sprintf("OUT%05d", n)'

# Every line has the same number and the same symbol, which the index has on other lines.
check 7 '"R1"' 'n + 7' '"R1"'

# The numbers run backward, and no symbol is in both files.
check '50001 - n' '"A" n' n 'sprintf("B%05d", n)'
