// Random songs that are cut short, or have a stray character in them.
import ./helpers { output }
import ./random_songs { Style }

table Piece  | text: Str {
  truncation | ""
  nothing    | ""
  space      | " "
  bar_line   | "|"
  open       | "\{"
  close      | "}"
  chord      | "("
  slash      | "/"
  tie        | "~"
  slide      | "s"
  bend       | "b"
  vibrato    | "v"
  mute       | "x"
  minus      | "-"
  zero       | "0"
  accent     | "é"
}

test "a damaged song is played or refused, and never crashes" (seed: Int, at: u16, piece: Piece) {
  text = random_songs.write(random_songs.compose(seed, each(Style.all)))
  cut = Int(at) % text.size
  damaged = text[..cut] + piece.text + if piece is :truncation { "" } else { text[cut + 1..] }
  _ = output(damaged) catch problem {
    expect problem.offset <= damaged.size
    return
  }
}

test "any message that has a character outside ASCII gives its code" (seed: Int) {
  (odd, code) = each(("\u{80}", "U+0080"), ("\u{200b}", "U+200B"), ("\u{1f3b8}", "U+1F3B8"))
  text = random_songs.write(random_songs.compose(seed, :with_capo))
  for cut in 0..=text.size by 1 + text.size / 40 {
    _ = output("{text[..cut]}{odd}é{text[cut..]}") catch problem {
      expect problem.message.contains("U+") == not problem.message.bytes.is_ascii()
      expect problem.message.bytes.is_ascii() or problem.message.ends_with(code)
      continue
    }
  }
}
