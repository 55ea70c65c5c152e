import ./reader

fn settings(text: Str) -> Text {
  var heard = List<Text>()
  _ = perform(reader.read_song(text), played => {
    heard.push("{played.tempo} {played.setup.tuning.pitches[5].text()} {played.bar.meter.text()}")
  })

  heard.join(", ")
}

test "tempo and tuning cross a jump, but a bar keeps its time" {
  expect settings("mark a | r/1 | tempo 60 tuning D A D G B E time 2/4 | r/2 | jump a once")
    == "120 E 4/4, 60 D 2/4, 60 D 4/4, 60 D 2/4"
}

test "a setting acts each time that it's reached, and only then" {
  expect settings("mark a tempo 90 | r/1 | tempo 60 jump a once") == "90 E 4/4, 90 E 4/4"
  expect settings("jump a tempo 60 tuning D A D G B E mark a | r/1 |") == "120 E 4/4"
}

fn capos(text: Str) -> List<Int> {
  var heard = List<Int>()
  _ = perform(reader.read_song(text), played => heard.push(played.setup.capo))
  heard
}

test "the capo is the last one that the player came to, across repeats and jumps" {
  expect capos("mark a | r/1 | capo 4 | r/1 | jump a once") == [0, 4, 4, 4]
  expect capos("mark a capo 1 | r/1 | capo 4 jump a once") == [1, 1]
  expect capos("capo 2 jump a capo 4 mark a tuning D A D G B E | r/1 |") == [2]
  expect capos(`riff a { | r/1 | } repeat 3 { play a ending 2 { capo 12 } }`) == [0, 0, 12]
}
