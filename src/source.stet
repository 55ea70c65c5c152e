// Says what white space is. A song is only ever read from a Source, so nothing else has to know.

// A song's text, whose only white space is in `white_space`. Each line and each character keeps its
// place, and every offset in the program is one in this text.
pub type Source { pub readonly text: Text }

pub const white_space = ascii_set(" \t\n")

// Only LF ends a comment, or counts as a line in a message, so each of these becomes one. CR LF is
// first, so that it's one line break and not two.
const line_breaks: List<Text> = ["\r\n", "\r", "\u{b}", "\u{c}", "\u{85}", "\u{2028}", "\u{2029}"]

pub fn Source.new(contents: Str) -> Source {
  var text = Text(contents.trim_prefix("\u{feff}"))
  for line_break in line_breaks {
    // Looking is much quicker than copying, and few songs have more than one kind.
    if text.contains(line_break) { text = text.replace(line_break, "\n") }
  }

  Source { text: if text.bytes.is_ascii() { text } else { with_plain_spaces(text) } }
}

// Any other white space outside ASCII is a space.
fn with_plain_spaces(text: Str) -> Text {
  var plain = ""
  for c in text.chars {
    plain.push_char(if Int(c) > 0x7f and c.is_space() { ' ' } else { c })
  }

  plain
}

test "white space is made plain, and nothing else changes" {
  expect Source("\u{feff}a\r\nb\r\r\nc\n\rd\u{85}é\u{a0}\t\u{200b}\u{feff}").text
    == "a\nb\n\nc\n\nd\né \t\u{200b}\u{feff}"
}

test "all the white space that's left is in the set that ends a word" {
  for code in 0..0x10000 {
    c = Char.of(u32(code)) else continue
    text = Source("a{c}").text
    expect white_space.has(text[1]) == c.is_space()
  }
}
