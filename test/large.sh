#!/bin/sh
# Runs very long and very deep songs through the built program, $PROGRAM.
set -eu

bar='| 6:0/8 5:2 (4:2 3:1) 2:0 1:0 2:0 3:1 4:2 |'

# Plays song.tab, and checks that every bar is reached and the duration is the one given.
expect_duration() {
  "$PROGRAM" song.tab > out
  printf 'Duration: %s\nNever reached: none\n' "$1" > expected
  tail -n 2 out | diff expected -
}

echo "repeat 200000 { $bar }" > song.tab
expect_duration '6666:40.000 (200,000 bars)'

seq 50000 | awk -v bar="$bar" '{ print "mark m" $1, bar, "jump m" $1, "once" }' > song.tab
expect_duration '3333:20.000 (100,000 bars)'

{
  seq 100000 | sed 's/.*/repeat 1 {/'
  echo "mark deep $bar"
  seq 100000 | sed 's/.*/}/'
  echo 'jump deep once'
} > song.tab
expect_duration '0:04.000 (2 bars)'

{
  echo "riff r0 { $bar }"
  seq 100000 | awk '{ print "riff r" $1 " { play r" $1 - 1 " }" }'
  echo 'play r100000 +2'
} > song.tab
expect_duration '0:02.000 (1 bar)'

# Plays song.tab, and checks that it's refused as endless, with nothing printed.
expect_endless() {
  code=0
  "$PROGRAM" song.tab > out 2> err || code=$?
  [ "$code" = 1 ]
  [ ! -s out ]
  grep -qF 'the song never ends' err
}

# One jump back is taken on each of many passes, and still the song ends.
long_lap="repeat 50000 { jump b mark a $bar jump c mark b jump a mark c }"
echo "$long_lap" > song.tab
expect_duration '1666:40.000 (50,000 bars)'

# The same passes are one lap of an endless song.
echo "mark top $long_lap jump top" > song.tab
expect_endless

# A song only turns endless after many jumps.
{
  seq 50000 | awk -v bar="$bar" '{ print "mark m" $1, bar, "jump m" $1, "once" }'
  echo 'jump m1'
} > song.tab
expect_endless

# A long lap only begins on the last of many passes, each of which took the same jump back.
lap="ending 50000 { repeat 50000 { $bar } }"
echo "repeat 50000 { jump b mark a ending 1-49999 { jump c } $lap mark b jump a mark c }" > song.tab
expect_endless

# Each of these takes exactly 2,000,000 steps.
echo 'repeat 999999 { ending 1 { | 1:0/2 1:2 | } }' > song.tab
expect_duration '0:02.000 (1 bar)'
printf 'repeat 666666 { jump a mark a }\n| 1:0/2 r |\n' > song.tab
expect_duration '0:02.000 (1 bar)'

# So does this, with every kind of note. Each pass slides down from the one before.
lick='(s3:5 2:5v)/8 (h3:7 s2:8) (~3:7b9 p2:5) (~3:7 6:x) 6:x 3:0 h3:36b42v s3:9'
echo "| 3:9/2 3:9 | repeat 222222 { | $lick | }" > song.tab
expect_duration '7407:26.000 (222,223 bars)'
[ "$(grep '^G |' out | grep -oF '|\5-' | wc -l)" -eq 222222 ]

# And this, whose capo moves under a held note before every bar but the first.
echo '| 3:13/2 3:13 | repeat 333333 { capo 12 | ~3:1/1 | capo 0 | ~3:13/1 | capo 0 }' > song.tab
expect_duration '22222:14.000 (666,667 bars)'
[ "$(grep -cxF '[capo 12]' out)" -eq 333333 ]
[ "$(grep -cxF '[capo 0]' out)" -eq 333333 ]

# Plays song.tab, and checks that it's soon refused as too long, at the line and column given.
expect_too_long() {
  code=0
  timeout 10 "$PROGRAM" song.tab > out 2> err || code=$?
  [ "$code" = 1 ] || { echo "exit code $code, and not too long at $1"; exit 1; }
  [ ! -s out ]
  echo "song.tab:$1: the song is too long: it takes more than 2,000,000 steps" | diff - err
}

# These are the same two songs, with one step more.
echo 'repeat 999999 { ending 1 { | 1:0/2 1:2/4 1:3 | } }' > song.tab
expect_too_long 1:17
printf 'repeat 666666 { jump a mark a }\n| 1:0/2 r |\ntempo 90\n' > song.tab
expect_too_long 3:1

printf 'repeat 999999 { capo 2 }\n| 1:0/2 1:2 |\ncapo 2\n' > song.tab
expect_too_long 3:1

echo 'repeat 1000000000000 { ending 1 { | r/1 | } }' > song.tab
expect_too_long 1:24

{
  echo 'riff r0 { | 1:0/1 | }'
  seq 40 | awk '{ print "riff r" $1 " { play r" $1 - 1 " play r" $1 - 1 " }" }'
  echo 'play r40'
} > song.tab
expect_too_long 42:1

# 49 passes take 40,002 steps each. The 50th has room for its own, a beat and 39,900 endings.
{
  echo 'repeat 40000 {'
  seq 40000 | awk '{ print "ending " $1 " { | r/1 | }" }'
  echo '}'
} > song.tab
expect_too_long 39902:1

# The first 1,999 laps take 1,999,000 steps.
{
  echo 'mark a'
  seq 40000 | sed 's/.*/jump a once/'
} > song.tab
expect_too_long 1002:1

# Plays song.tab, and checks that it's refused at once for its riff's name of $1 letters.
expect_name_too_long() {
  code=0
  timeout 10 "$PROGRAM" song.tab > out 2> err || code=$?
  [ "$code" = 1 ]
  [ ! -s out ]
  echo "song.tab:1:6: a riff's name may have at most 40 characters, but this has $1" | diff - err
}

letters() { seq "$1" | sed 's/.*/a/' | tr -d '\n'; }

{ echo "riff $(letters 100000) { |"; seq 25000 | sed 's/.*/r\/1 |/'; echo '}'; } > song.tab
expect_name_too_long 100000
echo "riff $(letters 10000) { | r/1 | } repeat 600000 { play $(letters 10000) }" > song.tab
expect_name_too_long 10000
