#!/bin/sh
set -eu
# Checks programs with random names, in which one mistake upsets thousands of references. Each takes
# seconds, unless the search goes on for as long as one reading uncovers another.
. "$(dirname "$0")/helpers.sh"
export LC_ALL=C

# An awk function that draws a name of six letters. The variable state is its seed.
draw_name='function name(  text) {
  while (length(text) < 6) {
    state = state * 16807 % 2147483647
    text = text sprintf("%c", 65 + state % 26)
  }
  return text
}'

# The program has $1 lines, each with two names. The awk expression $2 is the nth line's operand.
# The typist skips line $3, and begins each further row of an entry with $4. The files uses and
# references get each symbol and line as they're typed.
write_files() {
  awk -v lines="$1" -v skipped="$3" "$draw_name"'
  BEGIN {
    state = lines + skipped
    print "[columns number 1-6 label 8-13 operation 15-17 operand 19-50]\n[page 1]" > "listing"
    for (n = 1; n <= lines; n++) labels[n] = name()
    for (n = 1; n <= lines; n++) {
      operand = '"$2"'
      print labels[n], n "\n" operand, n
      if (n == skipped) continue
      printf "%06d %s ADD %s\n", ++typed, labels[n], operand > "listing"
      print labels[n], typed "\n" operand, typed > "uses"
    }
  }' | sort -u -k1,1 -k2,2n | awk -v indent="$4" '
    BEGIN { printf "[page 2]" }
    $1 != symbol { printf "\n%s", entry = symbol = $1; count = 0 }
    ++count % 10 == 0 {
      printf "\n%s%s", indent, $2
      if (indent == "") { entry = $2; next }
      print entry, $2 > "references"
      next
    }
    { printf " %s", $2; print entry, $2 > "references" }
  ' > index
}

# The symbols and lines that the report says only the file $1 has.
reported() {
  awk -v file="$1" '{ sub(/^ *(Disagrees:)? */, "") }
    $1 == "The" && $2 == file && $3 == "has" && $5 == "on" {
      for (at = 7; $at != "but"; at++) print $4, $at + 0
    }' out | sort -u
}

check() {
  trying=$*
  write_files "$@"
  proofread 1

  sort -u -o uses uses
  sort -u -o references references
  comm -23 uses references > unlisted
  comm -13 uses references > unused
  reported listing | cmp -s - unlisted || fail "$*: the wrong uses are reported"
  reported index | cmp -s - unused || fail "$*: the wrong references are reported"
}

# A line is skipped near the start of a table, or near its end.
check 100000 'name()' 5 ' '
check 100000 'name()' 96000 ' '

# How long such a table takes depends on its names, and these 4,000 once took minutes.
trying='a table of 4,000 whose fifth line is skipped'
echo '[page 2]' > index
awk "$draw_name"'
BEGIN {
  state = 1
  print "[columns number 1-5 label 7-12 operation 14-18 operand 20-50]\n[page 1]" > "listing"
  for (n = 1; n <= 4000; n++) {
    label = name()
    value = name()
    if (n != 5) printf "%05d %s EQU   %s\n", ++typed, label, value > "listing"
    print label, n "\n" value, n
  }
}' | sort >> index
proofread 1 30

# Here each label is used on another line.
check 20000 'labels[n * 7919 % lines + 1]' 5 ' '

# The index has lost its indentation, so most of a register's rows are entries.
check 100000 '"R" n % 4' 0 ''
