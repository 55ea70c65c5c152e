import ./helpers { played }

test "a note is held across beats and bars, while others are struck" {
  expect played("| (6:3 1:0)/2 (~6:3 1:2) | ~6:3/1 | tempo 60 | ~6:3/1 |") == "1 2 3"
}

test "a tie needs the same string and fret in the beat just before it" {
  expect played("| 3:5/1 | ~3:7/1 |")
    == "nothing to tie 3:7 to: string 3 is at fret 5 when bar 2 follows bar 1"
  expect played("| 3:5/2 ~2:5 |") == "nothing to tie 2:5 to: string 2 isn't sounding in bar 1"
  expect played("| 3:5/2 {each("r", "1:0")}/4 ~3:5 |")
    == "nothing to tie 3:5 to: string 3 isn't sounding in bar 1"
  expect played("| ~1:0/1 |")
    == "nothing to tie 1:0 to: string 1 isn't sounding when bar 1 opens the song"
}

test "retuning a string ends its note, and only its note" {
  expect played("| 6:0/1 | tuning D A D G B E | ~6:0/1 |")
    == "nothing to tie 6:0 to: string 6 has been retuned when bar 2 follows bar 1"
  expect played("| 5:0/1 | tuning D A D G B E | ~5:0/1 |") == "1 2"
}

test "another spelling of a pitch isn't a retuning" {
  expect played("| (6:0 2:0)/1 | tuning Fb A D G Cb E | (~6:0 ~2:0)/1 |") == "1 2"
}

test "nothing is tied from a muted note" {
  expect played("| 6:5/2 6:x/4 ~6:5 |") == "nothing to tie 6:5 to: string 6 is muted in bar 1"
}

test "a hammer-on goes up, a pull-off down, and a slide either way, with open strings at fret 0" {
  expect played("| 3:0/4 h3:1 p3:0 s3:36 | s3:0/1 | h3:36/1 | p3:35/1 |") == "1 2 3 4"

  low = each(4, 5)
  expect played("| 3:5/2 h3:{low} |")
    == "can't play the hammer-on to 3:{low}: string 3 is at fret 5 and not a lower one in bar 1"
  expect played("| 3:{low}/2 p3:5 |")
    == "can't play the pull-off to 3:5: string 3 is at fret {low} and not a higher one in bar 1"
  expect played("| 3:5/2 s3:5 |")
    == "can't play the slide to 3:5: string 3 is at fret 5 already in bar 1"
}

test "each needs a note on its own string just before it, in the same tuning" {
  (note, name) =
    each(("h6:7", "hammer-on to 6:7"), ("p6:3", "pull-off to 6:3"), ("s6:7", "slide to 6:7"))
  refusal = "can't play the {name}: string 6"
  expect played("| {note}/1 |") == "{refusal} isn't sounding when bar 1 opens the song"
  expect played("| 6:5/2 {each("r", "5:5")}/4 {note} |") == "{refusal} isn't sounding in bar 1"
  expect played("| 6:5/2 6:x | {note}/1 |") == "{refusal} is muted when bar 2 follows bar 1"
  expect played("| 6:5/1 | tuning D A D G B E | {note}/1 |")
    == "{refusal} has been retuned when bar 2 follows bar 1"
  expect played("| 6:5/1 | tuning Fb A D G B D | {note}/1 |") == "1 2"
}

test "a link is judged each time that it's played, and only then" {
  expect played(`| 3:5/1 | repeat 2 { | h3:7/2 3:9 | }`)
    == "can't play the hammer-on to 3:7: string 3 is at fret 9 and not a lower one"
      + " when bar 2 follows bar 2"
  expect played("| 3:5/1 | mark a | s3:7/1 | jump a once")
    == "can't play the slide to 3:7: string 3 is at fret 7 already when bar 2 follows bar 2"
  expect played("| 3:5/1 | jump a | p3:9/1 | mark a | h3:7/1 | stop | s1:1/1 |") == "1 3"
}

test "frets are compared after shifts" {
  song = `riff a { | h3:2/1 | } | 3:5/1 | play a`
  expect played("{song} +4") == "1 a.1+4"
  expect played("{song} +3")
    == "can't play the hammer-on to 3:5: string 3 is at fret 5 and not a lower one"
      + " when bar a.1+3 follows bar 1"
}

test "a link goes by the frets, whatever their bends" {
  expect played("| 3:7b13/4 h3:8 p3:7b9 s3:9 | ~3:9b11/2 ~3:9 |") == "1 2"
  expect played("| 3:7b9/2 ~3:9 |") == "nothing to tie 3:9 to: string 3 is at fret 7 in bar 1"
  expect played("| 3:7b9/2 p3:8 |")
    == "can't play the pull-off to 3:8: string 3 is at fret 7 and not a higher one in bar 1"
}

test "an open string can't be bent, however it's come to" {
  expect played("| {each("r/2 3:0b2", "3:0/2 ~3:0b1", "3:2/2 p3:0b2", "3:2/2 s3:0b6v")} |")
    == "can't play the bend on 3:0: string 3 is open in bar 1"
  expect played("| 3:0v/1 | stop | 3:0b2/1 |") == "1"
}

test "whether a bent string is open is judged after the shift" {
  expect played(`riff a { | 3:0b2/1 | } play a +5`) == "a.1+5"
  expect played(`riff cry { | 3:2b4/1 | } play cry play cry -2`)
    == "can't play the bend on 3:0: string 3 is open when bar cry.1-2 follows bar cry.1"
  expect played(`riff a { | r/1 | } play a +5 last | 3:0b2/1 |`)
    == "can't play the bend on 3:0: string 3 is open when bar 1 opens the song"
}

test "of two mistakes in a beat, the thinner string's comes first, and a link before its bend" {
  expect played("| r/2 (h3:5 2:0b2) |") == "can't play the bend on 2:0: string 2 is open in bar 1"
  expect played("| r/2 p3:0b2 |")
    == "can't play the pull-off to 3:0: string 3 isn't sounding in bar 1"
}

test "a tie over a move of the capo stays at its fret of the neck" {
  expect played("| 3:5/1 | capo 2 | ~3:3/2 ~3:3 | ~3:3/1 | capo 0 | ~3:5/1 |") == "1 2 3 4"
  expect played("capo 2 | 3:1/1 | capo 0 | ~3:3/1 | capo 5 capo 0 | ~3:3/1 |") == "1 2 3"

  fret = each(0, 5)
  expect played("| 3:{fret}/1 | capo 2 | ~3:{fret}/1 |")
    == "nothing to tie 3:{fret} to: string 3 is at neck fret {fret}, and moving the capo puts this"
      + " note at neck fret {fret + 2} when bar 2 follows bar 1"
}

test "a hammer-on, a pull-off and a slide go by the neck too" {
  expect played("| 3:5/1 | capo 2 | h3:4/1 | capo 0 | p3:5/1 | capo 1 | s3:5/1 |") == "1 2 3 4"

  (note, name) = each(
    ("capo 2 | h3:6", "hammer-on to 3:6"),
    ("capo 4 | p3:4", "pull-off to 3:4"),
    ("capo 2 | s3:6", "slide to 3:6"),
  )

  expect played("capo 3 | 3:5/1 | {note}/1 |")
    == "can't play the {name}: string 3 is at neck fret 8, and moving the capo puts this note at"
      + " neck fret 8 when bar 2 follows bar 1"
}

test "a link is judged under the capo that a repeat or a jump brings back" {
  song = each(`repeat 2 { | ~3:5/1 | capo 1 }`, "mark a | ~3:5/1 | capo 1 jump a once")
  expect played("| 3:5/1 | {song}")
    == "nothing to tie 3:5 to: string 3 is at neck fret 5, and moving the capo puts this note at"
      + " neck fret 6 when bar 2 follows bar 2"
}

test "under one capo, a refusal counts frets from it" {
  expect played("capo 2 | 3:5/1 | ~3:7/1 |")
    == "nothing to tie 3:7 to: string 3 is at fret 5 when bar 2 follows bar 1"
  expect played("| 3:5/1 | capo 2 | 3:5/2 ~3:3 |")
    == "nothing to tie 3:3 to: string 3 is at fret 5 in bar 2"
}

test "a capo doesn't make up for a retuning" {
  expect played("| 6:0/1 | tuning D A D G B E capo 2 | ~6:0/1 |").starts_with("nothing to tie 6:0")
  expect played("| 6:2/1 | tuning D A D G B E capo 2 | ~6:0/1 |")
    == "nothing to tie 6:0 to: string 6 has been retuned when bar 2 follows bar 1"
}

test "a string that's open at the capo can't be bent, and a shift can't go behind the capo" {
  expect played("| 3:2/1 | capo 2 | {each("", "~")}3:0b2/1 |")
    == "can't play the bend on 3:0: string 3 is open when bar 2 follows bar 1"
  expect played(`riff a { | 3:0/1 | } capo 2 play a -1`)
    == "bar a.1-1 would need fret -1 on string 3"
  expect played(`riff a { | 3:0b6/1 | } capo 12 play a +36`) == "a.1+36"
}

test "no note is carried over a move of the capo from at or behind either capo" {
  (before, note, attempt, from, capo) = each(
    ("| 3:1/1 | capo 2", "h3:0", "can't play the hammer-on to 3:0", 1, 2),
    ("| 3:0/1 | capo 5", "s3:0", "can't play the slide to 3:0", 0, 5),
    ("| 3:2b4/1 | capo 2", "~3:0", "nothing to tie 3:0 to", 2, 2),
    ("capo 2 | 3:0/1 | capo 0", "~3:2", "nothing to tie 3:2 to", 2, 2),
    ("capo 4 | 3:0/1 | capo 1", "p3:1", "can't play the pull-off to 3:1", 4, 4),
  )

  expect played("{before} | {note}/1 |")
    == "{attempt}: string 3 is at neck fret {from} and not above the capo at fret {capo}"
      + " when bar 2 follows bar 1"
  expect played("{before} stop | {note}/1 |") == "1"
}

test "a note that's just above both capos is carried, even to an open string" {
  expect played("| 3:3/1 | capo 2 | ~3:1/2 p3:0 |") == "1 2"
  expect played("| 3:3/1 | capo 2 | {each("p", "s")}3:0/1 |") == "1 2"
  expect played("capo 2 | 3:1/1 | capo 0 | p3:0/1 |") == "1 2"
}

test "an open string is carried if the capo is back where it was" {
  expect played("capo 2 | 3:0/1 | capo 5 capo 2 | ~3:0/1 | capo 2 | h3:1/1 |") == "1 2 3"
}

test "a note that has another fault too is refused for that, and not for being behind the capo" {
  expect played("| 3:1/1 | capo 2 | p3:0/1 |")
    == "can't play the pull-off to 3:0: string 3 is at neck fret 1, and moving the capo puts this"
      + " note at neck fret 2 when bar 2 follows bar 1"
  expect played("| 6:1/1 | tuning D A D G B E capo 2 | h6:3/1 |")
    == "can't play the hammer-on to 6:3: string 6 has been retuned when bar 2 follows bar 1"
  expect played("| 3:1/1 | capo 2 | h3:0b2/1 |")
    == "can't play the bend on 3:0: string 3 is open when bar 2 follows bar 1"
}
