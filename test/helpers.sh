# What the scripts share. Each runs in an empty folder, and $PROGRAM is the built tool.

fail() {
  echo "$*"
  exit 1
}

# Runs a command, saves what it prints in the files out and err, and checks its exit code.
expect_exit() {
  expected_code=$1
  shift
  code=0
  "$@" > out 2> err || code=$?
  [ "$code" = "$expected_code" ] ||
    fail "${trying:-$*}: expected exit code $expected_code, but got $code: $(cat err)"
}

# Runs the tool on the files listing and index, and expects exit code $1. It has $2 seconds, or a
# minute, and the code is 124 if it takes longer. A failure is named by $trying.
proofread() {
  expect_exit "$1" timeout "${2:-60}" "$PROGRAM" listing index
}

# The summary has to end with $1.
expect_summary() {
  tail -n 1 out | grep -qF ": $1." || fail "$trying: got $(tail -n 1 out)"
}

# The report has to have $1 lines that match the pattern $2.
expect_count() {
  count=$(grep -c "$2" out || true)
  [ "$count" = "$1" ] || fail "$trying: expected $1 lines with '$2', but got $count"
}

# Writes $1 lines with one symbol each, and an entry for each line. The rest are awk expressions:
# the number and the symbol of the nth line as the listing has them, and then as the index does, and
# whether that line and that entry are checked.
write_pairs() {
  awk -v lines="$1" 'BEGIN {
    print "[columns number 1-6 label 8-15 operation 17-20 operand 22-50]\n[page 1]" > "listing"
    print "[page 2]" > "index"
    for (n = 1; n <= lines; n++) {
      printf "%06d          ADD  %s\n", '"$2, $3"' > "listing"
      print '"$5, $4"' > "index"
      if ('"${6:-0}"') print "[checked]" > "listing"
      if ('"${7:-0}"') print "[checked]" > "index"
    }
  }'
}
