#!/bin/sh
set -eu
# Checks 100,000 continuation rows, spread over many lines or all in one. Each takes seconds, unless
# every row or disagreement looks at the rest of its line.
. "$(dirname "$0")/helpers.sh"

# Each line has $1 such rows, and the awk expression $2 is what the nth has from column 21 on. The
# awk statement $3 prints the nth entry. Then come the exit code and the end of the summary.
check() {
  trying=$*
  awk -v rows="$1" 'BEGIN {
    print "[columns number 1-6 label 8-15 operation 17-19 operand 22-50]" > "listing"
    print "[lines continued]" > "listing"
    print "[page 2001]"
    for (n = 0; n < 100000; n++) {
      if (n % 50 == 0) print "[page " (n / 50 + 1) "]" > "listing"
      if (n % rows == 0) printf "%06d          ADD  1,\n", ++line > "listing"
      symbol = sprintf("WORD%05d", n)
      printf "%20s%s,  SEE WORD00001\n", "", '"$2"' > "listing"
      '"$3"'
    }
  }' > index
  proofread "$4"
  expect_summary "$5"
}

listed='print symbol, line'
check 100000 '" " symbol' "$listed" 0 'no disagreements'

check 3 'n % 101 == 100 ? sprintf(" W0RD%05d", n) : " " symbol' "$listed" 1 '990 places to inspect'
expect_count 990 'Suggested: Read W0RD\([0-9]*\) as WORD\1\.$'

# Every row is misaligned.
check 100000 symbol "$listed" 1 '1 place to inspect'
expect_count 100000 'line 000001, row'

# Every entry is checked and lacks the line, so every use moves to it.
check 100000 '" " symbol' 'print symbol "\n[checked]"' 1 '1 place to inspect'
expect_count 100000 'line 000001, row'
