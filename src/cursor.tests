import ./helpers { played }

test "a repeat is played as many times as it says" {
  expect played(`| r/1 | repeat 3 { | r/1 | r/1 | } | r/1 |`) == "1 2 3 2 3 2 3 4"
  expect played(`repeat 1 { | r/1 | } repeat 2 { }`) == "1"
}

test "an inner repeat starts afresh on each pass of the outer one" {
  expect played(`repeat 2 { | r/1 | repeat 2 { | r/1 | } }`) == "1 2 2 1 2 2"
}

test "a tie at the start of a repeat has to hold on every pass" {
  expect played(`| 1:3/1 | repeat 2 { | ~1:3/2 1:3 | }`) == "1 2 2"
  expect played(`| 1:3/1 | repeat 2 { | ~1:3/2 1:5 | }`)
    == "nothing to tie 1:3 to: string 1 is at fret 5 when bar 2 follows bar 2"
}
