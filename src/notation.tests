import ./helpers { refusal }
import ./source { Source }

fn bar_of(text: Str) -> Bar {
  source = Source(text)
  var tokens = Tokens.new(source)
  read_bar(edit tokens, music.common_time)
}

fn meter_of(text: Str) -> Meter {
  source = Source(text)
  var tokens = Tokens.new(source)
  read_meter(edit tokens)
}

test "a bar has notes, chords, ties and rests" {
  beats = bar_of("6:0/2 (~6:0 1:36)/4 r |").beats
  expect beats.size == 3
  expect beats[0].strings == [:silent, :silent, :silent, :silent, :silent, :note(Note { fret: 0 })]
  tied = Note { fret: 0, link: :tie }
  expect beats[1].strings
    == [:note(Note { fret: 36 }), :silent, :silent, :silent, :silent, :note(tied)]
  expect beats[2].strings == music.silence
}

test "a length lasts until the next one" {
  beats = bar_of("r/8t r r r/4. r/8 r/8.. r/32 |").beats
  expect beats.map(beat => beat.length.ticks()) == [64, 64, 64, 288, 96, 168, 24]
}

test "a bar that isn't exactly full is refused" {
  expect refusal("| r/4 r r |") == "2: this bar is 1/4 of a whole note too short for 4/4 time"
  expect refusal("| r/1 r/64t |") == "2: this bar is 1/96 of a whole note too long for 4/4 time"
}

test "each mistake in a note is named" {
  expect refusal("| |") == "2: expected a string and a fret, such as 3:5, but found `|`"
  expect refusal("| ()/1 |") == "3: expected a string and a fret, such as 3:5, but found `)`"
  expect refusal("| 1:-1/1 |") == "2: expected a string and a fret, such as 3:5, but found `1:-1`"
  expect refusal("| 0:1/1 |") == "2: there's no string 0: they go from 1 to 6"
  expect refusal("| 7:1/1 |") == "2: there's no string 7: they go from 1 to 6"
  expect refusal("| 1:37/1 |") == "2: there's no fret 37: they go from 0 to 36"
  expect refusal("| (2:1 2:3)/1 |") == "7: string 2 already has a note in this chord"
  expect refusal("| 1:0 |") == "2: the first note of a bar needs a length, such as /4"
  expect refusal("| 1:0/3 |") == "6: expected a length such as 4, 8. or 16t, but found `3`"
  expect refusal("| 1:0/2... |") == "6: expected a length such as 4, 8. or 16t, but found `2...`"
  expect refusal("| 1:0/1") == "7: expected a note or `|`, but found the end of the song"
}

test "a note has at most one link" {
  sounds = bar_of("3:5/8 ~3:5 h3:7 p3:5 s3:9/2 |").beats.map(beat => beat.strings[2])
  expect sounds == [
    :note(Note { fret: 5 }),
    :note(Note { fret: 5, link: :tie }),
    :note(Note { fret: 7, link: :hammer_on }),
    :note(Note { fret: 5, link: :pull_off }),
    :note(Note { fret: 9, link: :slide }),
  ]

  note = each("~h3:5", "h~3:5", "hp3:5", "ss3:5", "h", "h3", "H3:5", "3:h5", "3:5h7")
  expect refusal("| (1:0 {note})/1 |")
    == "7: expected a string and a fret, such as 3:5, but found `{note}`"
}

test "a bend and then vibrato may follow any note, and a bend may sound above the neck" {
  sounds = bar_of("3:0b1/4 3:0v s3:7b9v ~3:36b42 |").beats.map(beat => beat.strings[2])
  expect sounds == [
    :note(Note { fret: 0, bend: 1 }),
    :note(Note { fret: 0, has_vibrato: true }),
    :note(Note { fret: 7, link: :slide, bend: 2, has_vibrato: true }),
    :note(Note { fret: 36, link: :tie, bend: 6 }),
  ]
}

test "any other bend or vibrato is refused at its note" {
  target = each(0, 6, 7, 14, Int.max_value())
  expect refusal("| (1:0 3:7b{target})/1 |")
    == "7: a bend goes up by 1 to 6 frets, not from 7 to {target}"
  expect refusal("| 3:37b38/1 |") == "2: there's no fret 37: they go from 0 to 36"

  note = each("3:7b", "3:b9", "3:7bv", "3:7vb9", "3:7vv", "3:7b9b10", "3:7b+9", "3:7b9r7", "3:v")
  expect refusal("| (1:0 {note})/1 |")
    == "7: expected a bend or vibrato, such as 3:7b9 or 3:7b9v, but found `{note}`"
}

test "a muted note has its string to itself, and takes nothing else" {
  expect bar_of("(6:x 1:x)/1 |").beats[0].strings
    == [:muted, :silent, :silent, :silent, :silent, :muted]
  expect refusal("| (2:x 2:3)/1 |") == "7: string 2 already has a note in this chord"
  expect refusal("| 7:x/1 |") == "2: there's no string 7: they go from 1 to 6"

  note = each("~6:x", "h6:x", "p6:x", "s6:x", "6:xv", "6:xb2", "6:2bx")
  expect refusal("| {note}/1 |")
    == "2: expected a muted note by itself, such as 6:x, but found `{note}`"
}

test "a time signature is a count over a note value" {
  expect meter_of("6/8") == Meter { count: 6, unit: 8 }
  expect meter_of(each("0/4", "100/4", "4/3", "4/0", "4", "")) fails Problem { .. }
}
