// The notes of the open strings, and the capo.
import ./music { Fret }

table Letter | semitones: Int {
  c          | 0
  d          | 2
  e          | 4
  f          | 5
  g          | 7
  a          | 9
  b          | 11
}

table Accidental | sign: Str | semitones: Int {
  natural        | ""        | 0
  sharp          | "#"       | 1
  flat           | "b"       | -1
}

pub type Pitch { letter: Letter, accidental: Accidental = :natural }

// Reads a name such as E, F# or Bb.
pub fn Pitch.parse(text: Str) -> Pitch? {
  for letter in Letter.all {
    for accidental in Accidental.all {
      pitch = Pitch { letter, accidental }
      if pitch.text() == text { return pitch }
    }
  }

  none
}

pub fn Pitch.text(self) -> Text { "{@letter.name.upper_ascii()}{@accidental.sign}" }

// The pitch's place on the circle of fifths, where C is 0. A sharp takes it seven further round.
spec fn Pitch.fifths(self) -> Int {
  natural = match @letter {
    :f => -1
    :c => 0
    :g => 1
    :d => 2
    :a => 3
    :e => 4
    :b => 5
  }

  match @accidental {
    :natural => natural
    :sharp => natural + 7
    :flat => natural - 7
  }
}

// Counts semitones up from C, so that D# and Eb come out the same.
pub fn Pitch.semitone(self) -> Int {
  // The claims on links compare pitches by this, so it's checked another way: a fifth is 7
  // semitones.
  claim result == (7 * @fifths()).floor_mod(12)

  (@letter.semitones + @accidental.semitones).floor_mod(12)
}

// The first pitch is that of string 1, the thinnest.
pub data Tuning { pitches: [Pitch; music.string_count] }

pub const standard = Tuning {
  pitches: [
    Pitch { letter: :e },
    Pitch { letter: :b },
    Pitch { letter: :g },
    Pitch { letter: :d },
    Pitch { letter: :a },
    Pitch { letter: :e },
  ],
}

// Names the strings as players do, from the thickest.
pub fn Tuning.text(self) -> Text { @pitches.reversed().map(pitch => pitch.text()).join(" ") }

expect standard.text() == "E A D G B E"

// The fret of the neck that the capo is at, which is 0 if there's none.
pub const highest_capo = 12
pub type Capo = u8 where it <= highest_capo

// How the guitar is set up for a bar.
pub data Setup { tuning: Tuning = standard, capo: Capo = 0 }

// Frets are written as counted from the capo. This counts one from the nut.
pub fn Setup.neck_fret(self, fret: Fret) -> Int { Int(@capo) + fret }

test "a pitch is a capital letter, perhaps sharp or flat" {
  name = each("A", "F#", "Bb")
  expect Pitch.parse(name)?.text() == name
  expect Pitch.parse(each("", "H", "e", "E2", "F##")) is none
}
