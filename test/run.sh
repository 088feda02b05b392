#!/bin/sh
set -eu
# Tests the output and exit codes of the built program, $PROGRAM. It runs in an empty folder.
. "$(dirname "$0")/helpers.sh"

expect_text() {
  grep -qF -- "$2" "$1" || fail "expected '$2' in $1, but got: $(cat "$1")"
}

cat > listing <<'END'
[columns number 1-4 label 6-11 operation 13-16 operand 18-40]
[page 1]
0001 LOOP   TRA  LOOP
0002        TRA  LOOP
END
printf '[page 2]\nLOOP 1 2\n' > index
expect_exit 0 "$PROGRAM" listing index
expect_text out agree

printf '[page 2]\nL0OP 1 2\n' > index
before=$(cksum listing index)
expect_exit 1 "$PROGRAM" listing index
expect_text out L0OP
[ "$(cksum listing index)" = "$before" ] || fail "a file was changed"

if [ -w /dev/full ]; then
  expect_exit 3 sh -c '"$PROGRAM" listing index > /dev/full'
  expect_text err 'the report is incomplete'
fi

expect_exit 2 "$PROGRAM" listing missing
expect_text err 'no such file or folder'

expect_exit 0 "$PROGRAM" --help
expect_text out usage
