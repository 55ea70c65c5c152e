#!/bin/sh
# Checks that a step takes no longer for being written at length, or the limit wouldn't keep the
# built program, $PROGRAM, from being busy. Each song takes well under a second.
set -eu

# Repeats the passage in the file `passage` without end, after the riffs in the file `riffs`.
expect_prompt_refusal() {
  { cat riffs; echo 'repeat 1000000000000 {'; cat passage; echo '}'; } > song.tab
  code=0
  timeout 10 "$PROGRAM" song.tab > out 2> err || code=$?
  if [ "$code" != 1 ] || ! grep -qF 'the song is too long' err; then
    echo "$1: exit code $code, and not too long"
    failed=1
  fi
}

failed=0
name=$(seq 1000000 | sed 's/.*/a/' | tr -d '\n')

: > riffs
{ echo 'ending 3000001'; seq 3000003 2 3200000 | sed 's/^/,/'; echo '{ }'; } > passage
expect_prompt_refusal 'an ending with many passes'

echo "riff $name { | 1:0/1 | }" > riffs
echo "play $name play $name +1" > passage
expect_prompt_refusal 'a riff with a long name'

exit $failed
