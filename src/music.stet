// Notes, their lengths, and the bars that they fill.
import ./problem { Problem }

pub const string_count = 6
pub const highest_fret = 36

// Time is counted in ticks, of a size that makes every length a whole number of them, down to a
// double-dotted 64th in a triplet.
pub const ticks_per_whole = 768

// A fret and a bend are bytes, since every beat has room for six of each.
pub type Fret = u8 where it <= highest_fret

// The fraction of a whole note, so 4 is a quarter note.
pub type NoteValue = Int where it is 1 | 2 | 4 | 8 | 16 | 32 | 64
pub type Dots = Int where 0 <= it <= 2
pub data Length { value: NoteValue, dots: Dots = 0, is_triplet: Bool = false }

pub fn Length.ticks(self) -> Int {
  // Nothing is rounded. A dot makes a note 3/2 as long, two dots 7/4, and a triplet 2/3.
  claim result * @value * 4 * (if @is_triplet { 3 } else { 2 })
    == ticks_per_whole * 2 * (if @dots == 0 { 4 } else if @dots == 1 { 6 } else { 7 })
  claim 0 < result <= 2 * ticks_per_whole

  plain = ticks_per_whole / @value
  dotted = 2 * plain - (plain >> @dots)
  if @is_triplet { dotted * 2 / 3 } else { dotted }
}

pub const most_beats = 99
pub type BeatCount = Int where 1 <= it <= most_beats

// A time signature.
pub data Meter { count: BeatCount, unit: NoteValue }

pub const common_time = Meter { count: 4, unit: 4 }

pub fn Meter.ticks(self) -> Int {
  claim result * @unit == @count * ticks_per_whole

  @count * (ticks_per_whole / @unit)
}

pub fn Meter.text(self) -> Text { "{@count}/{@unit}" }

// A tempo counts quarter notes to the minute, whatever the time signature.
pub const fastest_tempo = 999
pub type Tempo = Int where 1 <= it <= fastest_tempo

// A note with a link isn't struck. It comes from its string's note in the beat played before it.
pub type Link = tie | hammer_on | pull_off | slide

// How many frets higher a note sounds for being bent, so a shift has no need to change it.
pub const widest_bend = 6
pub type Bend = u8 where it <= widest_bend

pub data Note { fret: Fret, link: Link? = none, bend: Bend = 0, has_vibrato: Bool = false }

// A muted string is struck, but has no fret.
pub type Sound = silent | muted | note(Note)

// What each string plays. The first is string 1, the thinnest.
pub type Strings = [Sound; string_count]

pub const silence: Strings = [:silent; string_count]

// A note, a chord or a rest. An `offset`, here and elsewhere, is a position in the song's text.
pub data Beat { strings: Strings, length: Length, offset: Size }

pub type Bar { pub readonly meter: Meter, pub readonly beats: List<Beat> }
  // The lengths of its notes fill every bar exactly.
  claim @beats.sum(beat => beat.length.ticks()) == @meter.ticks()
  // So every bar takes a step, which is why playing ends.
  claim not @beats.is_empty()

// How many ticks the beats are over a full bar, which is negative if they fall short.
pub data Misfit { excess: Int }

pub fn Bar.new(meter: Meter, take beats: List<Beat>) -> Bar {
  claim fails == ((old beats).sum(beat => beat.length.ticks()) != meter.ticks())
  claim if succeeds { result.meter == meter and result.beats == old beats }

  excess = beats.sum(beat => beat.length.ticks()) - meter.ticks()
  if excess != 0 { fail Misfit { excess } }

  Bar { meter, beats }
}

// `string` is a position in a beat.
pub data OffNeck { string: Int, fret: Int }

pub fn OffNeck.problem(self, bar_name: Str, offset: Size) -> Problem {
  Problem { offset, message: "bar {bar_name} would need fret {@fret} on string {@string + 1}" }
}

// Each note is on the same string as before, and played the same way, with its fret moved by the
// shift.
spec fn are_shifted(written: Strings, shift: Int, played: Strings) -> Bool {
  every i in 0..string_count {
    match written[i] {
      :note(note) => played[i] is :note(moved)
        and moved.fret == note.fret + shift
        and moved.link == note.link
        and moved.bend == note.bend
        and moved.has_vibrato == note.has_vibrato
      :silent | :muted => played[i] == written[i]
    }
  }
}

spec fn stay_on_neck(strings: Strings, shift: Int) -> Bool {
  every i in 0..string_count {
    if strings[i] is :note(note) { 0 <= note.fret + shift <= 36 }
  }
}

pub spec fn Bar.can_shift(self, shift: Int) -> Bool {
  every beat in @beats { stay_on_neck(beat.strings, shift) }
}

// A shift changes nothing but the frets.
pub spec fn Bar.is_shift_of(self, written: Bar, shift: Int) -> Bool {
  @meter == written.meter and @beats.size == written.beats.size and every at in 0..@beats.size {
    @beats[at].length == written.beats[at].length
      and are_shifted(written.beats[at].strings, shift, @beats[at].strings)
  }
}

// Moves every note up the neck by a number of frets, or down if that's negative.
pub fn Bar.shifted(self, shift: Int) -> Bar {
  claim succeeds == @can_shift(shift)
  claim if succeeds { result.is_shift_of(self, shift) }

  Bar { meter: @meter, beats: shift_beats(@beats, shift) }
}

pub fn shift_beats(written: [Beat], shift: Int) -> List<Beat> {
  var beats = List<Beat>()
  for beat in written {
    beats.push(Beat { ..beat, strings: shift_strings(beat.strings, shift) })
  }

  beats
}

fn shift_strings(strings: Strings, shift: Int) -> Strings {
  claim succeeds == stay_on_neck(strings, shift)
  claim if succeeds { are_shifted(strings, shift, result) }

  var shifted = strings
  for string, sound in strings {
    :note(note) = sound else continue
    fret = note.fret + shift
    shifted[string] = :note(Note { ..note, fret: Fret.of(fret) else fail OffNeck { string, fret } })
  }

  shifted
}

// Writes a number of ticks as a fraction of a whole note, in its lowest terms.
pub fn as_fraction(ticks: Int) -> Text {
  divisor = ticks.gcd(ticks_per_whole)
  "{ticks / divisor}/{ticks_per_whole / divisor}"
}
