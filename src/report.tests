import ./helpers { output }
import ./random_songs { Style }

test "bars that are never reached are listed with their lines" {
  song = "repeat 2 \{ | r/1 |\n ending 3 \{ | r/1 |\n r/1 | } }"
  expect output(song)
    .ends_with("Duration: 0:04.000 (2 bars)\nNever reached:\n  bar 2 (line 2)\n  bar 3 (line 3)\n")
  expect output("| r/1 |").ends_with("Duration: 0:02.000 (1 bar)\nNever reached: none\n")
}

test "a riff's bar is never reached if the riff isn't played, or it's always replaced" {
  song = "riff a \{ | r/1 | r/1 | }\nriff b \{ | r/1 | }\nplay a last | r/1 |"
  expect output(song).ends_with("Never reached:\n  bar a.2 (line 1)\n  bar b.1 (line 2)\n")
}

test "an empty song takes no time" {
  expect output("# to do") == "Duration: 0:00.000 (0 bars)\nNever reached: none\n"
}

test "nothing is printed if a mistake comes late in the song" {
  var pieces = 0
  expect unroll(`repeat 99 { | r/1 | } | ~1:0/1 |`, _ => pieces += 1) fails _
  expect pieces == 0
}

test "a damaged song is played or refused, and never crashes" (seed: Int, at: u16, piece: Piece) {
  text = random_songs.write(random_songs.compose(seed, each(Style.all)))
  cut = Int(at) % text.size
  damaged = text[..cut] + piece.text + if piece is :truncation { "" } else { text[cut + 1..] }
  _ = output(damaged) catch problem {
    expect problem.offset <= damaged.size
    return
  }
}

test "any message that has a character outside ASCII gives its code" (seed: Int) {
  (odd, code) = each(("\u{80}", "U+0080"), ("\u{200b}", "U+200B"), ("\u{1f3b8}", "U+1F3B8"))
  text = random_songs.write(random_songs.compose(seed, :with_capo))
  for cut in 0..=text.size by 1 + text.size / 40 {
    _ = output("{text[..cut]}{odd}é{text[cut..]}") catch problem {
      expect problem.message.contains("U+") == not problem.message.bytes.is_ascii()
      expect problem.message.bytes.is_ascii() or problem.message.ends_with(code)
      continue
    }
  }
}

table Piece  | text: Str {
  truncation | ""
  nothing    | ""
  space      | " "
  bar_line   | "|"
  open       | "\{"
  close      | "}"
  chord      | "("
  slash      | "/"
  tie        | "~"
  slide      | "s"
  bend       | "b"
  vibrato    | "v"
  mute       | "x"
  minus      | "-"
  zero       | "0"
  accent     | "é"
}
