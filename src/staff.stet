// Draws played bars as tablature, a line of bars at a time.
import ./music { Beat, Length, Note, Sound, Strings }
import ./player { PlayedBar, may_follow }
import ./tuning { Setup }

const page_width = 80
const ticks_per_column = music.ticks_per_whole / 8

// The rows of a drawing, which are all equally wide: bar names, the strings, and note lengths.
type Drawing { names: Text, strings: List<Text>, lengths: Text }

fn Drawing.width(self) -> Int { @names.size }

fn Drawing.append(edit self, other: Drawing) {
  @names += other.names
  for i, row in other.strings { @strings[i] += row }
  @lengths += other.lengths
}

fn Drawing.text(self) -> Text {
  "{@names.trim_end()}\n{@strings.join("\n")}\n{@lengths.trim_end()}\n\n"
}

pub type Staff {
  line: Drawing? = none,
  previous: PlayedBar? = none,
  // Every bar that it was given, in order.
  pub readonly drawn: ProofOnly<List<PlayedBar>> = proof_only([]),
}
  claim @previous == @drawn.last()

pub fn Staff.new() -> Staff { Staff {} }

// Adds a bar, and returns any text that's now ready to print.
pub fn Staff.add(edit self, played: PlayedBar) -> Text {
  claim @drawn == old @drawn + [played]

  // Every sign is chosen from this bar and the one that was drawn just before it.
  claim before sign_for(previous, bar, _, _) { previous == (old @drawn).last() and bar == played }

  @drawn = proof_only(@drawn + [played])
  drawing = draw_bar(@previous, played)
  heading = describe_changes(@previous, played)
  @previous = played
  if heading.is_empty()
      and edit @line is some(line)
      and line.width() + drawing.width() <= page_width {
    line.append(drawing)
    return ""
  }

  ready = @flush() + heading
  var new_line = draw_margin(played)
  new_line.append(drawing)
  @line = new_line
  ready
}

// Ends the current line, and returns its text.
pub fn Staff.flush(edit self) -> Text { @line.take()?.text() else "" }

fn describe_changes(previous: PlayedBar?, played: PlayedBar) -> Text {
  var changes = List<Text>()
  Setup { tuning, capo } = played.setup
  if previous?.setup.tuning != tuning { changes.push("tuning {tuning.text()}") }
  if (previous?.setup.capo else 0) != capo { changes.push("capo {capo}") }
  if previous?.tempo != played.tempo { changes.push("tempo {played.tempo}") }
  if previous?.bar.meter != played.bar.meter { changes.push("time {played.bar.meter.text()}") }
  if changes.is_empty() { "" } else { "[{changes.join(", ")}]\n" }
}

fn draw_margin(played: PlayedBar) -> Drawing {
  strings = played.setup.tuning.pitches.map(pitch => "{pitch.text().pad_end(2)}|")
  Drawing { names: "   ", strings, lengths: "   " }
}

fn draw_bar(previous: PlayedBar?, played: PlayedBar) -> Drawing {
  var strings = List<Text>.filled(music.string_count, "-"), lengths = " "
  for at, beat in played.bar.beats {
    width = beat_width(beat)
    for i, sound in beat.strings {
      // A sign takes the place of the dash that every beat has before it.
      if sign_for(previous, played, at, i) is some(sign) {
        _ = strings[i].pop()
        strings[i] += sign.text
      }

      text = sound_text(sound)
      strings[i] += text
      for _ in text.size..width { strings[i].push('-') }
    }

    lengths += length_text(beat).pad_end(width)
  }

  name = played.name.text()
  width = max(lengths.size, name.size + 1)
  Drawing {
    names: " {name}".pad_end(width + 1),
    strings: strings.map(row => "{row.pad_end(width, '-')}|"),
    lengths: lengths.pad_end(width + 1),
  }
}

table Sign   | text: Str {
  hammer_on  | "h"
  pull_off   | "p"
  slide_up   | "/"
  slide_down | `\`
  release    | "r"
}

// What each sign, or the lack of one, tells a reader about a note and the one played before it.
// The capo went up the neck by `capo_move` frets between them.
spec fn is_true_sign(sign: Sign?, before: Sound, sound: Sound, capo_move: Int) -> Bool {
  :note(note) = sound else return sign is none
  link = note.link else return sign is none
  :note(held) = before else return false
  rise = capo_move + note.fret - held.fret
  match sign {
    some(:hammer_on) => link is :hammer_on and rise > 0
    some(:pull_off) => link is :pull_off and rise < 0
    some(:slide_up) => link is :slide and rise > 0
    some(:slide_down) => link is :slide and rise < 0
    some(:release) => link is :tie and rise == 0 and held.bend > note.bend
    none => link is :tie and rise == 0 and held.bend <= note.bend
  }
}

spec fn notes_before(previous: PlayedBar?, played: PlayedBar, at: Int) -> Strings {
  if played.bar.beats.get(at - 1) is some(beat) { return beat.strings }
  if previous is some(earlier) { player.last_notes(earlier.bar) } else { music.silence }
}

// Returns the sign that goes before what a string plays in one of a bar's beats.
fn sign_for(previous: PlayedBar?, played: PlayedBar, at: Size, string: Size) -> Sign? {
  require at < played.bar.beats.size and string < music.string_count

  // `report.draw` claims that each bar that's drawn may follow the one before it.
  claim if may_follow(previous, played) {
    before = notes_before(previous, played, at)
    capo_move = if at == 0 and previous is some(earlier) {
      played.setup.capo - earlier.setup.capo
    } else {
      0
    }

    is_true_sign(result, before[string], played.bar.beats[at].strings[string], capo_move)
  }

  :note(note) = played.bar.beats[at].strings[string] else return none
  link = try note.link
  (before, was) = if at > 0 {
    (played.bar.beats[at - 1].strings[string], played.setup)
  } else {
    earlier = previous else panic("the player refuses a link that opens the song")
    (earlier.bar.beats[earlier.bar.beats.size - 1].strings[string], earlier.setup)
  }

  :note(held) = before else panic("the player refuses a link from no note")
  match link {
    :tie => if note.bend < held.bend { :release } else { none }
    :hammer_on => :hammer_on
    :pull_off => :pull_off
    :slide => {
      is_up = was.neck_fret(held.fret) < played.setup.neck_fret(note.fret)
      if is_up { :slide_up } else { :slide_down }
    }
  }
}

// Longer notes get more room, and there's always a gap before the next one.
fn beat_width(beat: Beat) -> Int {
  var width = max(2 + beat.length.ticks() / ticks_per_column, length_text(beat).size + 1)
  for sound in beat.strings { width = max(width, sound_text(sound).size + 1) }
  width
}

fn sound_text(sound: Sound) -> Text {
  match sound {
    :silent => ""
    :muted => "x"
    :note(note) => note_text(note)
  }
}

fn note_text(note: Note) -> Text {
  var text = "{note.fret}"
  if note.bend > 0 { text += "b{note.fret + note.bend}" }
  if note.link == :tie { text = "({text})" }
  if note.has_vibrato { text += "~" }
  text
}

fn length_text(beat: Beat) -> Text {
  Length { value, dots, is_triplet } = beat.length
  rest = if beat.strings == music.silence { "r" } else { "" }
  triplet = if is_triplet { "t" } else { "" }
  "{rest}{value}{".".repeat(dots)}{triplet}"
}
