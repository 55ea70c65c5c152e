// Reads the notes of one bar, and the other values that music is written with.
import ./music { Bar, Beat, Bend, Dots, Fret, Length, Link, Meter, Note, NoteValue, Sound, Strings }
import ./problem { Problem }
import ./tokens { Token, Tokens, whole_number }
import ./tuning { Capo, Pitch, Tuning }

// Reads a time signature, such as `6/8`.
pub fn read_meter(edit tokens: Tokens) -> Meter {
  count = tokens.number("a number of beats", 1, music.most_beats)
  tokens.demand("/")
  below = tokens.next()
  unit = note_value(below.text) else fail below.unexpected("1, 2, 4, 8, 16, 32 or 64")
  Meter { count, unit }
}

// Reads six pitches, from the thickest string to the thinnest.
pub fn read_tuning(edit tokens: Tokens) -> Tuning {
  var pitches = tuning.standard.pitches
  for i in reverse 0..music.string_count {
    token = tokens.next()
    pitches[i] = Pitch.parse(token.text)
      else fail token.unexpected("a pitch for string {i + 1}, such as E, F# or Bb")
  }

  Tuning { pitches }
}

pub fn read_capo(edit tokens: Tokens) -> Capo {
  Capo(tokens.number("a fret for the capo", 0, tuning.highest_capo))
}

// Reads a fret shift, such as `+5`. It's 0 if there's none.
pub fn read_shift(edit tokens: Tokens) -> Int {
  if tokens.peek().text.get(0) is not some('+' | '-' | '0'..='9') { return 0 }

  token = tokens.next()
  most = music.highest_fret
  if not token.text[0].is_digit()
      and token.text.to_int() is some(shift)
      and -most <= shift <= most {
    return shift
  }

  fail token.unexpected("a shift from -{most} to +{most}, with its sign")
}

// Reads a bar from its first beat to its closing `|`.
pub fn read_bar(edit tokens: Tokens, meter: Meter) -> Bar {
  first = read_beat(edit tokens, none)
  var beats: List<Beat> = [first], length = first.length
  while not tokens.eat("|") {
    if not starts_beat(tokens.peek()) { fail tokens.peek().unexpected("a note or `|`") }
    beat = read_beat(edit tokens, length)
    length = beat.length
    beats.push(beat)
  }

  Bar.new(meter, beats) catch misfit {
    amount = music.as_fraction(misfit.excess.abs())
    fault = if misfit.excess > 0 { "long" } else { "short" }
    message = "this bar is {amount} of a whole note too {fault} for {meter.text()} time"
    fail Problem { offset: first.offset, message }
  }
}

pub fn starts_beat(token: Token) -> Bool {
  // A link's letter may also begin a word, such as `play` or `stop`.
  (_, rest) = cut_link(token.text)
  token.text is "(" | "r" or token.text.starts_with("~") or rest.get(0) is some('0'..='9')
}

// A beat that gives no length is as long as the one before it in the bar.
fn read_beat(edit tokens: Tokens, previous: Length?) -> Beat {
  start = tokens.next()
  var strings = music.silence
  if start.text == "(" {
    loop {
      add_note(edit strings, tokens.next())
      if tokens.eat(")") { break }
    }
  } else if start.text != "r" {
    add_note(edit strings, start)
  }

  length = if tokens.eat("/") {
    token = tokens.next()
    parse_length(token.text) else fail token.unexpected("a length such as 4, 8. or 16t")
  } else {
    previous else fail start.problem("the first note of a bar needs a length, such as /4")
  }

  Beat { strings, length, offset: start.offset }
}

// A note's parts, before its numbers are checked. A muted note has no fret.
data WrittenNote {
  string: Int,
  fret: Int? = none,
  link: Link? = none,
  bent_to: Int? = none,
  has_vibrato: Bool = false,
}

// Returns the link that a note begins with, if any, and the rest of it.
fn cut_link(text: Str) -> (Link?, Str) {
  match text.get(0) {
    some('~') => (:tie, text[1..])
    some('h') => (:hammer_on, text[1..])
    some('p') => (:pull_off, text[1..])
    some('s') => (:slide, text[1..])
    else => (none, text)
  }
}

// Reads a note such as `3:5`, which is fret 5 of string 3, `s3:7b9v` with a link, a bend and
// vibrato, or a muted `3:x`.
fn parse_note(text: Str) -> WrittenNote? {
  if text.strip_suffix(":x") is some(string) {
    return WrittenNote { string: try whole_number(string) }
  }

  (link, rest) = cut_link(text)
  (string, frets) = rest.trim_suffix("v").cut(':')
  (fret, bend) = (try frets).cut('b')
  WrittenNote {
    string: try whole_number(string),
    fret: try whole_number(fret),
    link,
    bent_to: if bend is some(digits) { try whole_number(digits) } else { none },
    has_vibrato: rest.ends_with("v"),
  }
}

fn malformed_note(token: Token) -> Problem {
  wanted = match token.text.cut(':').1 {
    some(frets) if frets.has('x') => "a muted note by itself, such as 6:x"
    some(frets) if frets.has('b') or frets.has('v') => "a bend or vibrato, such as 3:7b9 or 3:7b9v"
    else => "a string and a fret, such as 3:5"
  }

  token.unexpected(wanted)
}

fn add_note(edit strings: Strings, token: Token) {
  written = parse_note(token.text) else fail malformed_note(token)
  string = written.string
  if not 1 <= string <= music.string_count {
    fail token.problem("there's no string {string}: they go from 1 to {music.string_count}")
  }

  sound = written.sound(token)
  if strings[string - 1] is not :silent {
    fail token.problem("string {string} already has a note in this chord")
  }

  strings[string - 1] = sound
}

fn WrittenNote.sound(self, token: Token) -> Sound {
  number = @fret else return :muted
  fret = Fret.of(number)
    else fail token.problem("there's no fret {number}: they go from 0 to {music.highest_fret}")
  var note = Note { fret, link: @link, has_vibrato: @has_vibrato }
  if @bent_to is some(target) {
    if not 1 <= target - fret <= music.widest_bend {
      fail token.problem(
        "a bend goes up by 1 to {music.widest_bend} frets, not from {fret} to {target}"
      )
    }

    note.bend = Bend(target - fret)
  }

  :note(note)
}

fn parse_length(text: Str) -> Length? {
  dotted = text.trim_suffix("t")
  plain = dotted.trim_suffix(".").trim_suffix(".")
  Length {
    value: try note_value(plain),
    dots: Dots(dotted.size - plain.size),
    is_triplet: text.ends_with("t"),
  }
}

fn note_value(text: Str) -> NoteValue? { NoteValue.of(try whole_number(text)) }
