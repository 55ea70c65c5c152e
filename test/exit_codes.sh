#!/bin/sh
# Checks the exit codes and messages of the built program, $PROGRAM.
set -eu

# Runs the program with its output going to the file $2, and checks that it exits with $1.
expect_exit() {
  expected=$1 output=$2
  shift 2
  code=0
  "$PROGRAM" "$@" > "$output" 2> err || code=$?
  [ "$code" = "$expected" ] || { echo "$*: exit code $code, not $expected: $(cat err)"; exit 1; }
}

printf 'mark top\n| 1:0/1 |\njump top once\n' > good.tab
expect_exit 0 out good.tab
grep -qxF 'Duration: 0:04.000 (2 bars)' out

printf 'mark top\n| 1:0/1 |\njump top\n' > endless.tab
expect_exit 1 out endless.tab
grep -qxF 'endless.tab:3:1: the song never ends: this jump is taken again and again' err
[ ! -s out ]

expect_exit 2 out missing.tab
expect_exit 2 out --no-such-option

if [ -w /dev/full ]; then expect_exit 3 /dev/full good.tab; fi
