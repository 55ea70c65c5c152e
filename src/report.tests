import ./helpers { output }

test "bars that are never reached are listed with their lines" {
  song = "repeat 2 \{ | r/1 |\n ending 3 \{ | r/1 |\n r/1 | } }"
  expect output(song)
    .ends_with("Duration: 0:04.000 (2 bars)\nNever reached:\n  bar 2 (line 2)\n  bar 3 (line 3)\n")
  expect output("| r/1 |").ends_with("Duration: 0:02.000 (1 bar)\nNever reached: none\n")
}

test "a riff's bar is never reached if the riff isn't played, or it's always replaced" {
  song = "riff a \{ | r/1 | r/1 | }\nriff b \{ | r/1 | }\nplay a last | r/1 |"
  expect output(song).ends_with("Never reached:\n  bar a.2 (line 1)\n  bar b.1 (line 2)\n")
}

test "an empty song takes no time" {
  expect output("# to do") == "Duration: 0:00.000 (0 bars)\nNever reached: none\n"
}

test "nothing is printed if a mistake comes late in the song" {
  var pieces = 0
  expect unroll(Source(`repeat 99 { | r/1 | } | ~1:0/1 |`), _ => pieces += 1) fails _
  expect pieces == 0
}
