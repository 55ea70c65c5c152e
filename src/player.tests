import ./helpers { played_bars }

// Returns each bar's tempo, the pitch of its thickest string and its time.
fn settings(text: Str) -> Text {
  played_bars(text)
    .map(
      played => "{played.tempo} {played.setup.tuning.pitches[5].text()} {played.bar.meter.text()}"
    )
    .join(", ")
}

test "tempo and tuning cross a jump, but a bar keeps its time" {
  expect settings("mark a | r/1 | tempo 60 tuning D A D G B E time 2/4 | r/2 | jump a once")
    == "120 E 4/4, 60 D 2/4, 60 D 4/4, 60 D 2/4"
}

test "a setting acts each time that it's reached, and only then" {
  expect settings("mark a tempo 90 | r/1 | tempo 60 jump a once") == "90 E 4/4, 90 E 4/4"
  expect settings("jump a tempo 60 tuning D A D G B E mark a | r/1 |") == "120 E 4/4"
}

test "the capo is the last one that the player came to, across repeats and jumps" {
  (song, capos) = each(
    ("mark a | r/1 | capo 4 | r/1 | jump a once", "0 4 4 4"),
    ("mark a capo 1 | r/1 | capo 4 jump a once", "1 1"),
    ("capo 2 jump a capo 4 mark a tuning D A D G B E | r/1 |", "2"),
    (`riff a { | r/1 | } repeat 3 { play a ending 2 { capo 12 } }`, "0 0 12"),
  )

  expect played_bars(song).map(played => "{played.setup.capo}").join(" ") == capos
}
