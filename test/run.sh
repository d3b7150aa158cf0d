#!/bin/sh
# Tries the built program, $PROGRAM, with its Python, on real files. It runs in an empty folder.
set -eu

# Runs a command, saves what it prints in the files out and err, and checks its exit code.
expect_exit() {
  expected_code=$1
  shift
  code=0
  "$@" > out 2> err || code=$?
  if [ "$code" != "$expected_code" ]; then
    echo "$*: expected exit code $expected_code, but got $code: $(cat err)"
    exit 1
  fi
}

expect_text() {
  grep -qF -- "$2" "$1" || { echo "expected '$2' in $1, but got: $(cat "$1")"; exit 1; }
}

cp "$(dirname "$0")/../tariff.csv" .

expect_exit 0 "$PROGRAM" quote tariff.csv --to 8100 --kg 21.5 --cm 130x40x30
expect_text out 'total   18.54'

expect_exit 1 "$PROGRAM" quote tariff.csv --to 9900 --kg 1 --cm 30x20x10
expect_text err 'unknown zone "FIELDPOST"'

expect_exit 0 "$PROGRAM" check tariff.csv
expect_text out 'No gaps or conflicts.'

expect_exit 0 "$PROGRAM" compare tariff.csv
expect_text out 'have their old price'

sed 's/8.04/8.05/' tariff.csv > mine.csv
expect_exit 1 "$PROGRAM" compare mine.csv
expect_text out 'old total 12.54, new total 12.55'

expect_exit 2 "$PROGRAM" quote missing.csv --to 8100 --kg 1 --cm 30x20x10
expect_text err 'no such file or folder'

expect_exit 0 "$PROGRAM" --help
expect_text out usage
