#!/bin/sh
set -eu
# Checks a listing of 100,000 lines and 5,000 symbols, as typed well and as typed hopelessly.
. "$(dirname "$0")/helpers.sh"

# Writes the files listing and index. Every $1th line has a slip, and the index is $2 lines out.
write_files() {
  trying=$*
  awk -v every="$1" -v shift="$2" 'BEGIN {
    print "[columns number 1-6 label 8-15 operation 17-20 operand 22-50]" > "listing"
    for (line = 1; line <= 100000; line++) {
      if (line % 50 == 1) print "[page " (line + 49) / 50 "]" > "listing"
      symbol = line % 31 == 0 ? 0 : line * 7919 % 5000  # One symbol is on thousands of lines.
      uses[symbol] = uses[symbol] " " (line + shift)
      prefix = line % every == 0 ? "W0RD" : "WORD"
      printf "%06d          ADD  %s%04d  SEE WORD0001\n", line, prefix, symbol > "listing"
    }
    print "[page 2001]" > "index"
    for (symbol = 0; symbol < 5000; symbol++) printf "WORD%04d%s\n", symbol, uses[symbol] > "index"
  }'
}

write_files 999999 0
proofread 0
grep -qx 'Checked 100,000 lines against 5,000 index entries: no disagreements.' out

write_files 101 0
proofread 1
expect_count 990 'Suggested: Read W0RD\([0-9]*\) as WORD\1\.$'
expect_summary '990 places to inspect'

write_files 999999 1
proofread 1
grep -q 'places to inspect' out
