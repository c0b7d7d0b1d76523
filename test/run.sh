#!/bin/sh
# Tests the output and exit codes of the built program, $PROGRAM. It runs in an empty folder.
set -eu

# Runs a command, saves what it prints in the files out and err, and checks its exit code.
expect_exit() {
  expected_code=$1
  shift
  code=0
  "$@" > out 2> err || code=$?
  if [ "$code" != "$expected_code" ]; then
    echo "$*: expected exit code $expected_code, but got $code: $(cat err)"
    exit 1
  fi
}

expect_text() {
  grep -qF -- "$2" "$1" || { echo "expected '$2' in $1, but got: $(cat "$1")"; exit 1; }
}

for date in 2026-01-04 2026-01-11 2026-01-18 2026-01-25; do
  mkdir -p news/$date
  echo "sermon of $date" > "news/$date/sermon $date.txt"
  echo 'Ask the deacon' > "news/$date/hall hire.txt"
done
expect_exit 2 "$PROGRAM" news
expect_text err 'give --issue 2026-01-25'

expect_exit 0 "$PROGRAM" news --issue 2026-01-25
expect_text out 'nothing is lacking'

cp -R news/2026-01-25 news/2026-02-01
expect_exit 1 "$PROGRAM" news --issue 2026-02-01
expect_text out '1 piece needs attention'
expect_text out 'the same as on 25 Jan 2026'

expect_exit 2 "$PROGRAM" missing
expect_text err 'no such file or folder'

expect_exit 0 "$PROGRAM" --help
expect_text out usage
