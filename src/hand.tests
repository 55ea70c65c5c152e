import ./helpers { played }

test "a note is held across beats and bars, while others are struck" {
  expect played("| (6:3 1:0)/2 (~6:3 1:2) | ~6:3/1 | tempo 60 | ~6:3/1 |") == "1 2 3"
}

test "a tie needs the same string and fret in the beat just before it" {
  expect played("| 3:5/1 | ~3:7/1 |")
    == "nothing to tie 3:7 to: string 3 is at fret 5 when bar 2 follows bar 1"
  expect played("| 3:5/2 ~2:5 |") == "nothing to tie 2:5 to: string 2 isn't sounding in bar 1"
  expect played("| 3:5/2 {each("r", "1:0")}/4 ~3:5 |")
    == "nothing to tie 3:5 to: string 3 isn't sounding in bar 1"
  expect played("| ~1:0/1 |")
    == "nothing to tie 1:0 to: string 1 isn't sounding when bar 1 opens the song"
}

test "retuning a string ends its note, and only its note" {
  expect played("| 6:0/1 | tuning D A D G B E | ~6:0/1 |")
    == "nothing to tie 6:0 to: string 6 has been retuned when bar 2 follows bar 1"
  expect played("| 5:0/1 | tuning D A D G B E | ~5:0/1 |") == "1 2"
}

test "another spelling of a pitch isn't a retuning" {
  expect played("| (6:0 2:0)/1 | tuning Fb A D G Cb E | (~6:0 ~2:0)/1 |") == "1 2"
}

test "nothing is tied from a muted note" {
  expect played("| 6:5/2 6:x/4 ~6:5 |") == "nothing to tie 6:5 to: string 6 is muted in bar 1"
}
