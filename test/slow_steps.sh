#!/bin/sh
# Checks that a step takes no longer for being written at length, or the limit wouldn't keep the
# built program, $PROGRAM, from being busy. Each song takes well under a second.
set -eu

# Repeats the passage in the file `passage` without end, after the riffs in the file `riffs`.
expect_prompt_refusal() {
  { cat riffs; echo 'repeat 1000000000000 {'; cat passage; echo '}'; } > song.tab
  code=0
  timeout 10 "$PROGRAM" song.tab > out 2> err || code=$?
  if [ "$code" != 1 ] || ! grep -qF 'the song is too long' err; then
    echo "$1: exit code $code, and not too long"
    failed=1
  fi
}

failed=0
name=$(seq 1000000 | sed 's/.*/a/' | tr -d '\n')
riff_name=$(echo "$name" | cut -c 1-40)

: > riffs
{ echo 'ending 3000001'; seq 3000003 2 3200000 | sed 's/^/,/'; echo '{ }'; } > passage
expect_prompt_refusal 'an ending with many passes'

echo "riff $riff_name { | 1:0/1 | }" > riffs
echo "play $riff_name play $riff_name +1" > passage
expect_prompt_refusal 'a riff with a long name'

echo "riff a { | r/1 | } riff $riff_name { play a last | ~1:0/1 | }" > riffs
echo "| 1:0/1 | play $riff_name" > passage
expect_prompt_refusal 'a last bar with a long name'

{ echo 'riff a {'; seq 100000 | sed 's/.*/| r\/1 |/'; echo '}'; } > riffs
echo 'play a' > passage
expect_prompt_refusal 'a riff with many bars'

{
  echo 'riff r0 { | r/1 | }'
  seq 100000 | awk '{ print "riff r" $1 " { play r" $1 - 1 " }" }'
} > riffs
seq 100000 | sed 's/.*/play r100000 last | r\/1 |/' > passage
expect_prompt_refusal 'deep riffs whose only bar is replaced'

: > riffs
{ echo 'time 99/1 | r/64t'; seq 9503 | sed 's/.*/r/'; echo '|'; } > passage
expect_prompt_refusal 'the bar with the most beats'

{ echo 'ending 1-1000000000000'; seq 100000 | sed 's/.*/,1/'; echo '{ }'; } > passage
expect_prompt_refusal 'an ending that names a pass many times'

echo "jump $name after $name jump $name mark $name" > passage
expect_prompt_refusal 'a mark with a long name'

{ echo "# $name"; seq 100000 | sed 's/.*/mark m& time 3\/4/'; } > passage
expect_prompt_refusal 'all that takes no step'

{ echo 'jump a'; seq 100000 | sed 's/.*/jump a after a/'; echo 'mark a'; } > passage
expect_prompt_refusal 'many jumps that are jumped over'

{
  seq 100000 | sed 's/.*/repeat 1 {/'
  echo 'repeat 1000000000000 { jump b mark a jump c mark b jump a mark c }'
  seq 100000 | sed 's/.*/}/'
} > passage
expect_prompt_refusal 'jumps deep in repeats'

exit $failed
