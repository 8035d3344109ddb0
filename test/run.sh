#!/bin/sh
# Tests the output and exit codes of the built program, $PROGRAM. It runs in an empty folder.
set -e
set -u

# Runs a command, saves what it prints in the files out and err, and checks its exit code.
expect_exit() {
  expected_code=$1
  shift
  code=0
  "$@" > out 2> err || code=$?
  if [ "$code" != "$expected_code" ]; then
    echo "$*: expected exit code $expected_code, but got $code: $(cat err)"
    exit 1
  fi
}

expect_text() {
  grep -qF -- "$2" "$1" || { echo "expected '$2' in $1, but got: $(cat "$1")"; exit 1; }
}

printf 'brass key: 30\nshell: 24\n' > drawer
expect_exit 0 "$PROGRAM" drawer
expect_text out 'pivot at 5/9 (55.6%): 24 g × 5 = 30 g × 4'

printf 'feather: 0\n' > drawer
expect_exit 1 "$PROGRAM" drawer
expect_text err 'line 1: a trinket has to weigh at least 1 g'

printf '%s: 1000000000000\n' a b c d > drawer
expect_exit 1 "$PROGRAM" drawer
expect_text err 'line 1: a trinket can weigh at most 100000 g'

printf 'brass key: 30\nshell: 24\n' > drawer
if [ -w /dev/full ]; then
  expect_exit 101 sh -c '"$PROGRAM" --build --width 50 drawer > /dev/full'
  expect_text err 'the sheet is incomplete'
fi

expect_exit 2 "$PROGRAM" missing
expect_text err 'no such file or folder'

expect_exit 0 "$PROGRAM" --help
expect_text out usage

# A plan this large is printed from several cores. Losing it still has to be reported.
awk 'BEGIN { for (i = 1; i <= 20000; i++) print "bead " i ": " 1 + i * i % 997 }' > drawer
if [ -w /dev/full ]; then
  expect_exit 101 sh -c '"$PROGRAM" drawer > /dev/full'
  expect_text err 'the plan is incomplete'
fi

{ "$PROGRAM" drawer 2> err || echo "$?" > code; } | head -n 1 > out
expect_text out '20000 trinkets'
expect_text code 141
