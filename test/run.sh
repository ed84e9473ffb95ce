#!/bin/sh
# Tests the output and exit codes of the built program, $PROGRAM. It runs in an empty folder.
set -eu

# Runs a command, saves what it prints in the files out and err, and checks its exit code.
expect_exit() {
  expected_code=$1
  shift
  code=0
  "$@" > out 2> err || code=$?
  if [ "$code" != "$expected_code" ]; then
    echo "$*: expected exit code $expected_code, but got $code: $(cat err)"
    exit 1
  fi
}

expect_text() {
  grep -qF -- "$2" "$1" || { echo "expected '$2' in $1, but got: $(cat "$1")"; exit 1; }
}

printf 'slot,capacity_kw,other_load_kw\n0,100,30\n1,100,10\n' > site
printf 'bus,arrival_slot,departure_slot,energy_kwh,charger_kw\nA,0,2,60,50\n' > buses

expect_exit 0 "$PROGRAM" buses site --slot-minutes 60
expect_text out '"peak_kw": 50.000'

expect_exit 1 "$PROGRAM" buses site --slot-minutes 30
expect_text out '"shortfall_kw_slots": 20.000'

expect_exit 2 "$PROGRAM" missing site --slot-minutes 60
expect_text err 'no such file or folder'

expect_exit 3 "$PROGRAM" buses site --slot-minutes 60 --max-iterations 0
expect_text err stalled

if [ -w /dev/full ]; then
  expect_exit 4 sh -c '"$PROGRAM" buses site --slot-minutes 60 > /dev/full'
  expect_text err 'the output is incomplete'
  expect_exit 4 sh -c '"$PROGRAM" buses site --slot-minutes 60 --table > /dev/full'
  expect_text err 'the output is incomplete'
fi

expect_exit 0 "$PROGRAM" --help
expect_text out usage
