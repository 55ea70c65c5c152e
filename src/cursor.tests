import ./helpers { played }

test "a repeat is played as many times as it says" {
  expect played(`| r/1 | repeat 3 { | r/1 | r/1 | } | r/1 |`) == "1 2 3 2 3 2 3 4"
  expect played(`repeat 1 { | r/1 | } repeat 2 { }`) == "1"
}

test "an inner repeat starts afresh on each pass of the outer one" {
  expect played(`repeat 2 { | r/1 | repeat 2 { | r/1 | } }`) == "1 2 2 1 2 2"
}

test "a tie at the start of a repeat has to hold on every pass" {
  expect played(`| 1:3/1 | repeat 2 { | ~1:3/2 1:3 | }`) == "1 2 2"
  expect played(`| 1:3/1 | repeat 2 { | ~1:3/2 1:5 | }`)
    == "nothing to tie 1:3 to: string 1 is at fret 5 when bar 2 follows bar 2"
}

test "each ending plays on its numbered passes" {
  expect played(`repeat 2 { | r/1 | ending 1 { | r/1 | } ending 2 { | r/1 | } }`) == "1 2 1 3"
  expect played(`repeat 5 { | r/1 | ending 5, 1-2 { | r/1 | } }`) == "1 2 1 2 1 1 1 2"
}

test "endings may overlap, come early, or name a pass that never comes" {
  expect played(`repeat 2 { ending 2 { | r/1 | } ending 1-2 { | r/1 | } ending 3 { | r/1 | } }`)
    == "2 1 2"
}

test "an ending counts the passes of the nearest repeat around it" {
  expect played(`repeat 2 { repeat 3 { ending 3 { | r/1 | } } ending 1 { | r/1 | } }`) == "1 2 1"
  expect played(`repeat 2 { ending 2 { repeat 2 { ending 1 { | r/1 | } | r/1 | } } }`) == "1 2 2"
}

test "a tie into the second ending continues the bar before the first" {
  expect played(`repeat 2 { | 1:3/1 | ending 1 { | 1:5/1 | } ending 2 { | ~1:3/1 | } }`)
    == "1 2 1 3"
  expect played(`repeat 2 { | 1:3/1 | ending 1 { | 1:5/1 | } ending 2 { | ~1:5/1 | } }`)
    == "nothing to tie 1:5 to: string 1 is at fret 3 when bar 3 follows bar 1"
}
