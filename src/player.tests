import ./reader

fn settings(text: Str) -> Text {
  var heard = List<Text>()
  _ = perform(reader.read_song(text), played => {
    heard.push("{played.tempo} {played.tuning.pitches[5].text()} {played.bar.meter.text()}")
  })

  heard.join(", ")
}

test "tempo and tuning cross a jump, but a bar keeps its time" {
  expect settings("mark a | r/1 | tempo 60 tuning D A D G B E time 2/4 | r/2 | jump a once")
    == "120 E 4/4, 60 D 2/4, 60 D 4/4, 60 D 2/4"
}

test "a setting acts each time that it's reached, and only then" {
  expect settings("mark a tempo 90 | r/1 | tempo 60 jump a once") == "90 E 4/4, 90 E 4/4"
  expect settings("jump a tempo 60 tuning D A D G B E mark a | r/1 |") == "120 E 4/4"
}
