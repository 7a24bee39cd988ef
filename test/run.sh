#!/bin/sh
# Tests the output and exit codes of the built program, $PROGRAM. It runs in an empty folder.
set -eu

# Runs a command, saves what it prints in the files out and err, and checks its exit code.
expect_exit() {
  expected_code=$1
  shift
  code=0
  "$@" > out 2> err || code=$?
  if [ "$code" != "$expected_code" ]; then
    echo "$*: expected exit code $expected_code, but got $code: $(cat err)"
    exit 1
  fi
}

expect_text() {
  grep -qF -- "$2" "$1" || { echo "expected '$2' in $1, but got: $(cat "$1")"; exit 1; }
}

printf 'element,amplitude,phase\nA1,1,175\n' > baseline.csv
printf 'element,amplitude,phase\nA1,1,-172\n' > tonight.csv

# A preview doesn't even make the archive's folder.
expect_exit 0 "$PROGRAM" baseline.csv tonight.csv --phase-limit 5 --ratio-limit 1.25 \
  --archive reports --from array@example.org --to ann@example.org --relay "127.0.0.1:$PORT" \
  --changes --preview
expect_text out 'A1  new  phase'
expect_exit 1 test -e reports

# Nothing listens on $PORT, so the report is only archived.
expect_exit 4 "$PROGRAM" baseline.csv tonight.csv --phase-limit 5 --ratio-limit 1.25 \
  --archive reports --from array@example.org --to ann@example.org --relay "127.0.0.1:$PORT"
expect_text reports/*/comparison.csv '"A1","flagged","phase","1","1","1","175","-172","13"'
expect_exit 1 test -e reports/*/mailed

expect_exit 0 "$PROGRAM" --help
expect_text out usage
