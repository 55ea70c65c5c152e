import ./helpers { refusal }

test "bars share a bar line or have their own, and are numbered as they're written" {
  expect read_song(Source("| r/1 | r/1 |\n| r/1 || r/1 |")).bars
      .map(bar => bar.name.text())
      .join(" ")
    == "1 2 3 4"
}

test "a time signature holds for the bars written after it" {
  meters =
    read_song(Source("| r/1 | time 3/4 | r/2. | r/2. |")).bars.map(bar => bar.bar.meter.text())
  expect meters.join(" ") == "4/4 3/4 3/4"
  expect refusal("time 3/4 | r/1 |") == "11: this bar is 1/4 of a whole note too long for 3/4 time"
}

test "an unknown instruction or an impossible tempo is refused" {
  expect refusal("tempi 90") == "0: expected `|` or an instruction, but found `tempi`"
  expect refusal("tempo 0") == "6: expected a tempo from 1 to 999, but found `0`"
  expect refusal("tempo 1000") == "6: expected a tempo from 1 to 999, but found `1000`"
}

test "a capo is at a fret from 0 to 12, and isn't moved inside a riff" {
  expect refusal("capo {each(0..=12)}") == "accepted"

  wanted = "5: expected a fret for the capo from 0 to 12, but found"
  wrong = each("13", "256", "99999999999999999999", "-1", "+2", "2.5", "II", "|")
  expect refusal("capo {wrong}") == "{wanted} `{wrong}`"
  expect refusal("capo ") == "{wanted} the end of the song"
  expect refusal(`riff a { capo 2 }`)
    == "9: expected `|`, `play`, `time` or `}` in a riff, but found `capo`"
}

test "a tuning names all six strings" {
  expect refusal("tuning D A D G A | r/1 |")
    == "17: expected a pitch for string 1, such as E, F# or Bb, but found `|`"
}

test "a repeat needs a count and both braces" {
  expect refusal(`repeat 0 { }`)
    == "7: expected how many times to play it, from 1 up, but found `0`"
  expect refusal(`repeat 2 | r/1 |`) == "9: expected `\{`, but found `|`"
  expect refusal(`| r/1 | repeat 2 { | r/1 |`) == "8: this block has no closing `}`"
  expect refusal(`repeat 2 { } }`) == "13: there's no block for this `}` to close"
}

test "an ending is inside a repeat, and lists its passes" {
  expect refusal(`ending 1 { }`) == "0: an ending has to be inside a repeat"
  passes = each("0", "3-1", "1-", "last")
  expect refusal("repeat 2 \{ ending {passes} \{ } }")
    == "18: expected a pass such as 2 or 1-3, but found `{passes}`"
}

test "a jump names exactly one mark" {
  expect refusal("mark coda jump cdoa") == "15: there's no mark named cdoa"
  expect refusal("mark a mark a") == "12: there's already a mark named a"
  expect refusal("jump | r/1 |") == "5: expected a name such as verse-2, but found `|`"
}

test "a missing mark is reported only once the rest of the text reads well" {
  expect refusal("jump a | r/2 |") == "9: this bar is 1/2 of a whole note too short for 4/4 time"
}

test "a jump's words in another order get a hint" {
  expect refusal("mark a jump a no-repeats once")
    == "25: a jump's words go in this order: jump MARK once after MARK no-repeats"
}

test "waiting for a mark that nothing jumps to is a mistake" {
  expect refusal("mark a stop after a") == "7: nothing jumps to a, so this would never happen"
  expect refusal("stop after a") == "11: there's no mark named a"
}

test "a time signature in a riff stays in it" {
  meters = read_song(Source(`time 3/4 riff a { | r/2. | time 2/4 | r/2 | } | r/2. |`)).bars
  expect meters.map(bar => bar.bar.meter.text()).join(" ") == "3/4 2/4 3/4"
}

test "each mistake in a riff is named" {
  expect refusal(`play a`) == "5: no riff named a has been defined yet"
  expect refusal(`riff a { play a }`) == "14: no riff named a has been defined yet"
  expect refusal(`riff a { }`) == "5: riff a has no bars"
  expect refusal(`riff a { | r/1 | } riff a { }`) == "24: there's already a riff named a"
  expect refusal(`riff a { tempo 9 }`)
    == "9: expected `|`, `play`, `time` or `}` in a riff, but found `tempo`"
  expect refusal(`riff a { | r/1 | } play a +37`)
    == "26: expected a shift from -36 to +36, with its sign, but found `+37`"
  expect refusal(`riff a { | r/1 | } play a 5`)
    == "26: expected a shift from -36 to +36, with its sign, but found `5`"
}

test "a riff's name has at most 40 characters, and a mark's has no limit" {
  name = "second-verse-rhythm-guitar-with-the-fill"
  expect refusal("riff {name} \{ | 3:3/1 | } play {name} capo 2 | ~3:1/2 p3:0 |") == "accepted"
  expect refusal("riff {name}s \{ | 3:3/1 | } play {name}s")
    == "5: a riff's name may have at most 40 characters, but this has 41"
  expect refusal("mark {name}s jump {name}s once") == "accepted"
}

test "only one bar can replace a riff's last" {
  expect refusal(`riff a { | r/1 | } play a last | r/1 | r/1 |`)
    == "39: `last` takes one bar, so begin the next with its own `|`"
}

test "a last bar with its own time has to fill that" {
  expect refusal(`riff a { | r/1 | } play a last time 2/4 | r/1 |`)
    == "42: this bar is 1/2 of a whole note too long for 2/4 time"
  expect refusal(`riff a { | r/1 | } play a last time 2/4 | r/2 | | r/2 |`)
    == "50: this bar is 1/2 of a whole note too short for 4/4 time"
  expect refusal(`riff a { | r/1 | } play a last time | r/1 |`)
    == "36: expected a number of beats from 1 to 99, but found `|`"
}
