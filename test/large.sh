#!/bin/sh
# Runs very long and very deep songs through the built program, $PROGRAM.
set -eu

bar='| 6:0/8 5:2 (4:2 3:1) 2:0 1:0 2:0 3:1 4:2 |'

# Plays song.tab, and checks that every bar is reached and the duration is the one given.
expect_duration() {
  "$PROGRAM" song.tab > out
  printf 'Duration: %s\nNever reached: none\n' "$1" > expected
  tail -n 2 out | diff expected -
}

# Plays song.tab, and checks that it's soon refused, at the line and column $1 and with the message
# $2, and that nothing else is printed.
expect_refusal() {
  code=0
  timeout 10 "$PROGRAM" song.tab > out 2> err || code=$?
  [ "$code" = 1 ] || { echo "exit code $code, and not refused at $1: $2"; exit 1; }
  [ ! -s out ]
  echo "song.tab:$1: $2" | diff - err
}

endless='the song never ends: this jump is taken again and again'
too_long='the song is too long: it takes more than 2,000,000 steps'
name_too_long="a riff's name may have at most 40 characters, but this has"

echo "repeat 200000 { $bar }" > song.tab
expect_duration '6666:40.000 (200,000 bars)'

seq 50000 | awk -v bar="$bar" '{ print "mark m" $1, bar, "jump m" $1, "once" }' > song.tab
expect_duration '3333:20.000 (100,000 bars)'

{
  seq 100000 | sed 's/.*/repeat 1 {/'
  echo "mark deep $bar"
  seq 100000 | sed 's/.*/}/'
  echo 'jump deep once'
} > song.tab
expect_duration '0:04.000 (2 bars)'

{
  echo "riff r0 { $bar }"
  seq 100000 | awk '{ print "riff r" $1 " { play r" $1 - 1 " }" }'
  echo 'play r100000 +2'
} > song.tab
expect_duration '0:02.000 (1 bar)'

# One jump back is taken on each of many passes, and still the song ends.
long_lap="repeat 50000 { jump b mark a $bar jump c mark b jump a mark c }"
echo "$long_lap" > song.tab
expect_duration '1666:40.000 (50,000 bars)'

# The same passes are one lap of an endless song.
echo "mark top $long_lap jump top" > song.tab
expect_refusal 1:113 "$endless"

# A song only turns endless after many jumps.
{
  seq 50000 | awk -v bar="$bar" '{ print "mark m" $1, bar, "jump m" $1, "once" }'
  echo 'jump m1'
} > song.tab
expect_refusal 50001:1 "$endless"

# A long lap only begins on the last of many passes, each of which took the same jump back.
lap="ending 50000 { repeat 50000 { $bar } }"
echo "repeat 50000 { jump b mark a ending 1-49999 { jump c } $lap mark b jump a mark c }" > song.tab
expect_refusal 1:141 "$endless"

# Each of these takes exactly 2,000,000 steps.
echo 'repeat 999999 { ending 1 { | 1:0/2 1:2 | } }' > song.tab
expect_duration '0:02.000 (1 bar)'
printf 'repeat 666666 { jump a mark a }\n| 1:0/2 r |\n' > song.tab
expect_duration '0:02.000 (1 bar)'

# So does this, with every kind of note. Each pass slides down from the one before.
lick='(s3:5 2:5v)/8 (h3:7 s2:8) (~3:7b9 p2:5) (~3:7 6:x) 6:x 3:0 h3:36b42v s3:9'
echo "| 3:9/2 3:9 | repeat 222222 { | $lick | }" > song.tab
expect_duration '7407:26.000 (222,223 bars)'
[ "$(grep '^G |' out | grep -oF '|\5-' | wc -l)" -eq 222222 ]

# And this, whose capo moves under a held note before every bar but the first.
echo '| 3:13/2 3:13 | repeat 333333 { capo 12 | ~3:1/1 | capo 0 | ~3:13/1 | capo 0 }' > song.tab
expect_duration '22222:14.000 (666,667 bars)'
[ "$(grep -cxF '[capo 12]' out)" -eq 333333 ]
[ "$(grep -cxF '[capo 0]' out)" -eq 333333 ]

# These are the same two songs, with one step more.
echo 'repeat 999999 { ending 1 { | 1:0/2 1:2/4 1:3 | } }' > song.tab
expect_refusal 1:17 "$too_long"
printf 'repeat 666666 { jump a mark a }\n| 1:0/2 r |\ntempo 90\n' > song.tab
expect_refusal 3:1 "$too_long"

printf 'repeat 999999 { capo 2 }\n| 1:0/2 1:2 |\ncapo 2\n' > song.tab
expect_refusal 3:1 "$too_long"

# The limit falls inside this bar, but its mistake comes first.
printf 'repeat 1999997 { }\n| 1:0/4 ~1:1 r r |\n' > song.tab
expect_refusal 2:9 'nothing to tie 1:1 to: string 1 is at fret 0 in bar 1'

echo 'repeat 1000000000000 { ending 1 { | r/1 | } }' > song.tab
expect_refusal 1:24 "$too_long"

{
  echo 'riff r0 { | 1:0/1 | }'
  seq 40 | awk '{ print "riff r" $1 " { play r" $1 - 1 " play r" $1 - 1 " }" }'
  echo 'play r40'
} > song.tab
expect_refusal 42:1 "$too_long"

# 49 passes take 40,002 steps each. The 50th has room for its own, a beat and 39,900 endings.
{
  echo 'repeat 40000 {'
  seq 40000 | awk '{ print "ending " $1 " { | r/1 | }" }'
  echo '}'
} > song.tab
expect_refusal 39902:1 "$too_long"

# The first 1,999 laps take 1,999,000 steps.
{
  echo 'mark a'
  seq 40000 | sed 's/.*/jump a once/'
} > song.tab
expect_refusal 1002:1 "$too_long"

letters() { seq "$1" | sed 's/.*/a/' | tr -d '\n'; }

{ echo "riff $(letters 100000) { |"; seq 25000 | sed 's/.*/r\/1 |/'; echo '}'; } > song.tab
expect_refusal 1:6 "$name_too_long 100000"
echo "riff $(letters 10000) { | r/1 | } repeat 600000 { play $(letters 10000) }" > song.tab
expect_refusal 1:6 "$name_too_long 10000"
