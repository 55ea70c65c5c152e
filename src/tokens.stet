// Splits a song's text into words and punctuation. Line breaks count as spaces, and a `#` at the
// start of a word begins a comment, so that F# is still a word.
import scan
import ./problem { Problem }
import ./source { Source, white_space }

const punctuation = ascii_set("|\{}(),/")
const word_ends = ascii_set_where(byte => punctuation.has(byte) or white_space.has(byte))

// The text is empty at the end of the song.
pub data Token { text: Str, offset: Size }

pub fn Token.problem(self, message: Str) -> Problem { Problem { offset: @offset, message } }

pub fn Token.unexpected(self, wanted: Str) -> Problem {
  found = if @text.is_empty() { "the end of the song" } else { quote(@text) }
  @problem("expected {wanted}, but found {found}")
}

// A character outside ASCII may be invisible, or look like another, so the first one is named.
fn quote(word: Str) -> Text {
  for c in word.chars {
    if Int(c) > 0x7f {
      return "`{word}`, which contains U+{Int(c).hex(4).upper_ascii()}"
    }
  }

  "`{word}`"
}

pub type Tokens { scanner: scan.Scanner }

pub fn Tokens.new(source: Source) -> Tokens {
  Tokens { scanner: scan.new(source.text, scan.Comments { line: "#" }) }
}

pub fn Tokens.next(edit self) -> Token {
  first = @scanner.skip_to_token()
  offset = @scanner.offset()
  if first is some(byte) and punctuation.has(byte) {
    _ = @scanner.next()
  } else {
    _ = @scanner.eat_until_one_of(word_ends)
  }

  Token { text: @scanner.text[offset..@scanner.offset()], offset }
}

pub fn Tokens.peek(self) -> Token {
  var ahead = copy self
  ahead.next()
}

// Consumes the next token if it's this one.
pub fn Tokens.eat(edit self, text: Str) -> Bool {
  if @peek().text != text { return false }
  _ = @next()
  true
}

pub fn Tokens.demand(edit self, text: Str) {
  token = @next()
  if token.text != text { fail token.unexpected("`{text}`") }
}

pub fn Tokens.name(edit self) -> Token {
  token = @next()
  is_name = token.text.get(0) is some(first)
    and first.is_letter()
    and token.text.bytes.all(byte => byte.is_letter() or byte.is_digit() or byte is '-' | '_')
  if not is_name { fail token.unexpected("a name such as verse-2") }
  token
}

// Consumes a number from `lowest` to `highest`.
pub fn Tokens.number(edit self, wanted: Str, lowest: Int, highest: Int) -> Int {
  claim if succeeds { lowest <= result <= highest }

  token = @next()
  if whole_number(token.text) is some(number) and lowest <= number <= highest { return number }
  fail token.unexpected("{wanted} from {lowest} to {highest}")
}

// Reads a number that's only digits, with no sign.
pub fn whole_number(text: Str) -> Int? { Int.of(try text.to_u64()) }

test "punctuation needs no spaces, and comments are skipped" {
  source = Source("F#|(1:2)/8. # a comment |\r\né")
  var tokens = Tokens.new(source)
  for text in ["F#", "|", "(", "1:2", ")", "/", "8.", "é", "", ""] {
    expect tokens.next().text == text
  }
}
