#!/bin/sh
# Tests the output and exit codes of the built program, $PROGRAM.
set -eu

example=$PWD/example
work=$(mktemp -d)
trap 'rm -rf "$work"' EXIT
cd "$work"

# Runs a command, saves what it prints in the files out and err, and checks its exit code.
expect_exit() {
  expected_code=$1
  shift
  code=0
  "$@" > out 2> err || code=$?
  if [ "$code" != "$expected_code" ]; then
    echo "$*: expected exit code $expected_code, but got $code: $(cat err)"
    exit 1
  fi
}

expect_text() {
  grep -qF -- "$2" "$1" || { echo "expected '$2' in $1, but got: $(cat "$1")"; exit 1; }
}

cp -R "$example" office
expect_exit 0 "$PROGRAM" office --on 2027-01-07
expect_text out 'Kōrero Mai*?'

# Today is the local date, which at UTC+14 is always later than at UTC-12.
echo "today,$(TZ=EAST-14 date +%F),marae" >> office/occasions.csv
echo 'Wiremu,gives pepeha,shown,today,Mere' >> office/observations.csv
echo 'Wiremu,converses,shown,today,Mere' >> office/observations.csv
echo "yesterday,$(TZ=WEST+10 date +%F),class" >> office/occasions.csv
echo 'Wiremu,converses,shown,yesterday,Mere' >> office/observations.csv
expect_exit 0 env TZ=EAST-14 "$PROGRAM" office
grep -q '^Wiremu .*Pihinga' out
expect_exit 0 env TZ=WEST+12 "$PROGRAM" office
grep -q '^Wiremu  *-?  *-? ' out

expect_exit 2 "$PROGRAM" missing
expect_text err 'no such file or folder'

expect_exit 0 "$PROGRAM" --help
expect_text out usage
