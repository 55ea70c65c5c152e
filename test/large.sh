#!/bin/sh
# Runs very long and very deep songs through the built program, $PROGRAM.
set -eu

bar='| 6:0/8 5:2 (4:2 3:1) 2:0 1:0 2:0 3:1 4:2 |'

# Plays song.tab, and checks that every bar is reached and the duration is the one given.
expect_duration() {
  "$PROGRAM" song.tab > out
  printf 'Duration: %s\nNever reached: none\n' "$1" > expected
  tail -n 2 out | diff expected -
}

echo "repeat 200000 { $bar }" > song.tab
expect_duration '6666:40.000 (200,000 bars)'

seq 50000 | awk -v bar="$bar" '{ print "mark m" $1, bar, "jump m" $1, "once" }' > song.tab
expect_duration '3333:20.000 (100,000 bars)'

{
  seq 100000 | sed 's/.*/repeat 1 {/'
  echo "mark deep $bar"
  seq 100000 | sed 's/.*/}/'
  echo 'jump deep once'
} > song.tab
expect_duration '0:04.000 (2 bars)'

{
  echo "riff r0 { $bar }"
  seq 100000 | awk '{ print "riff r" $1 " { play r" $1 - 1 " }" }'
  echo 'play r100000 +2'
} > song.tab
expect_duration '0:02.000 (1 bar)'
