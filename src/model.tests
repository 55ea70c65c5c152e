// A slow and plain player, written from README.md, that shares no code with the real one. It reads
// a song as a flat list of lines.

pub data ModelTime { count: Int, unit: Int }

// `lead` is what's written in front: nothing, ~, h, p or s.
pub data ModelNote {
  string: Int,
  fret: Int,
  lead: Text = "",
  bent_to: Int? = none,
  has_vibrato: Bool = false,
}

pub data ModelBeat { notes: List<ModelNote>, muted_strings: List<Int>, length: Text }
pub data ModelBar { name: Text, time: ModelTime, beats: List<ModelBeat> }
pub data ModelJump { target: Int?, is_once: Bool, after: Int?, has_no_repeats: Bool }
pub data ModelPlay { riff: Int, shift: Int, last: ModelBar?, gives_time: Bool = false }

pub type Line =
  | bar(ModelBar)
  | play(ModelPlay)
  | tempo(Int)
  | tune(List<Text>)  // from string 1 to string 6
  | capo(Int)
  | time(ModelTime)
  | repeat(Int)
  | ending(List<Int>)
  | close
  | mark(Int)
  | jump(ModelJump)

// `time` is the one that the text opens with, above the riffs.
pub data ModelSong { time: ModelTime, riffs: List<List<Line>>, lines: List<Line> }

pub type Outcome =
  | finished
  | endless
  | wrong_pass
  | off_neck
  | broken_tie
  | broken_move
  | open_bend
  | caught_by_capo
  | too_long

// Returns the lines that open the blocks around a line, from the outermost.
fn blocks_around(lines: [Line], at: Int) -> List<Int> {
  var open = List<Int>()
  for i, line in lines[..at] {
    if line is :repeat(_) | :ending(_) { open.push(i) }
    if line is :close { _ = open.pop() }
  }

  open
}

// `no_repeats` says of each line whether it's a jump whose `no-repeats` still lasts.
data State { at: Int, passes: List<Int>, taken: List<Bool>, no_repeats: List<Bool> }

// It's over for each jump that the player is at, or past.
fn State.end_no_repeats(edit self) {
  for line in 0..=@at { @no_repeats[line] = false }
}

fn State.enter(edit self, lines: [Line], opener: Int) -> Bool {
  if lines[opener] is :repeat(times) {
    @passes[opener] = if @no_repeats[opener..].has(true) { times } else { 1 }
    return true
  }

  repeat = blocks_around(lines, opener).last_where(i => lines[i] is :repeat(_))
    else panic("an ending is in a repeat")
  lines[opener] is :ending(numbers) and numbers.has(@passes[repeat])
}

fn State.has_jumped_to(self, lines: [Line], mark: Int) -> Bool {
  for i, line in lines {
    if @taken[i] and line is :jump(jump) and jump.target == mark { return true }
  }

  false
}

// `steps` leaves out those of bars and riffs. A `}` that starts another pass is a visit to its
// repeat.
pub data Visit { at: Int, steps: Int }

// Returns the lines in the order that they're visited. An endless song is followed for some laps of
// its loop, and three are enough to have tried every tie.
pub fn visit(lines: [Line], laps: Int = 3) -> (List<Visit>, Outcome) {
  var visited = List<Visit>(), seen = Map<State, Int>()
  var state = State {
    at: 0,
    passes: lines.map(_ => 0),
    taken: lines.map(_ => false),
    no_repeats: lines.map(_ => false),
  }

  while state.at < lines.size {
    state.end_no_repeats()
    seen.increment(state)
    if seen.get(state) == laps + 1 { return (visited, :endless) }

    here = state.at
    is_step = lines[here] is :repeat(_) | :ending(_) | :jump(_) | :tempo(_) | :tune(_) | :capo(_)
    visited.push(Visit { at: here, steps: if is_step { 1 } else { 0 } })
    state.at += 1
    match lines[here] {
      :repeat(_) | :ending(_) => if not state.enter(lines, here) {
        while blocks_around(lines, state.at).has(here) { state.at += 1 }
      }
      :close => {
        opener = blocks_around(lines, here).last() else panic("blocks are balanced")
        if lines[opener] is :repeat(times) and state.passes[opener] < times {
          state.passes[opener] += 1
          state.at = opener + 1
          visited.push(Visit { at: opener, steps: 1 })
        }
      }
      :jump(jump) => {
        if jump.is_once and state.taken[here] { continue }
        if jump.after is some(mark) and not state.has_jumped_to(lines, mark) { continue }

        target = jump.target else return (visited, :finished)
        state.taken[here] = true
        state.no_repeats[here] = jump.has_no_repeats
        state.at = lines.find(:mark(target)) else panic("every mark is placed")
        state.end_no_repeats()
        visited[visited.size - 1].steps += blocks_around(lines, state.at).size
        for opener in blocks_around(lines, state.at) {
          if blocks_around(lines, here).has(opener) { continue }
          if not state.enter(lines, opener) { return (visited, :wrong_pass) }
        }
      }
      :bar(_) | :play(_) | :tempo(_) | :tune(_) | :capo(_) | :time(_) | :mark(_) => {}
    }
  }

  (visited, :finished)
}

// Returns a line's bars, each with its shift.
pub fn bars_of(riffs: [List<Line>], line: Line) -> List<(ModelBar, Int)> {
  if line is :bar(bar) { return [(bar, 0)] }
  :play(play) = line else return []
  var bars = riffs[play.riff]
    .flat_map(inner => bars_of(riffs, inner))
    .map(((bar, shift)) => (bar, shift + play.shift))
  if play.last is some(last) { bars[bars.size - 1] = (last, 0) }
  bars
}

// For each of a line's bars, returns how many plays are come to just before it.
fn plays_before(riffs: [List<Line>], line: Line) -> List<Int> {
  :play(play) = line else return bars_of(riffs, line).map(_ => 0)
  var counts = riffs[play.riff].flat_map(inner => plays_before(riffs, inner))
  counts[0] += 1
  counts
}

pub const standard_tuning: List<Text> = ["E", "B", "G", "D", "A", "E"]

// These are the only two pitches that the random songs spell in more than one way.
table usual_name(pitch: Str) -> Str {
  "Fb" => "E"
  "Gb" => "F#"
  else => pitch
}

// What a reader of the output can tell about a bar. A beat has what's drawn on each string, with
// any sign.
pub data HeardBeat { strings: List<Text>, length: Text }

pub data Heard {
  label: Text,
  beats: List<HeardBeat>,
  tuning: List<Text>,
  capo: Int,
  tempo: Int,
  time: ModelTime,
}

fn hear(beat: ModelBeat, shift: Int, capo: Int, held: [Sound]) -> HeardBeat {
  var strings = List<Text>.filled(6, "")
  for note in beat.notes {
    fret = note.fret + shift
    is_from_below = held.any(sound => sound.string == note.string and sound.fret < capo + fret)
    sounds_as = (note.bent_to else note.fret) + shift
    is_released =
      held.any(sound => sound.string == note.string and sound.sounds_as > capo + sounds_as)
    frets = if note.bent_to is none { "{fret}" } else { "{fret}b{sounds_as}" }
    strings[note.string - 1] = match note.lead {
      "~" => if is_released { "r({frets})" } else { "({frets})" }
      "s" => if is_from_below { "/{frets}" } else { "\\{frets}" }
      else => "{note.lead}{frets}"
    }

    if note.has_vibrato { strings[note.string - 1] += "~" }
  }

  for string in beat.muted_strings { strings[string - 1] = "x" }

  is_rest = beat.notes.is_empty() and beat.muted_strings.is_empty()
  HeardBeat { strings, length: if is_rest { "r{beat.length}" } else { beat.length } }
}

// If the song is refused, `complaint` is a part of the message. If it's too long, `last_line` is
// the one that takes the step too many.
pub data Performance {
  heard: List<Heard> = [],
  reached: Set<Text> = Set(),
  outcome: Outcome,
  complaint: Text,
  steps: Int = 0,
  last_line: Int? = none,
}

fn too_long(at: Int) -> Performance {
  Performance { outcome: :too_long, complaint: "the song is too long", last_line: at }
}

// Its frets are those of the neck.
data Sound { string: Int, fret: Int, sounds_as: Int, pitch: Text, capo: Int }

// Returns the refusal of a note that can't come from any of those held.
fn refuse_lead(lead: Str, sound: Sound, capo: Int, held: [Sound]) -> Performance? {
  frets = held
    .filter(before => before.string == sound.string and before.pitch == sound.pitch)
    .map(before => before.fret)
  note = "{sound.string}:{sound.fret - capo}"
  if lead == "~" and not frets.has(sound.fret) {
    return Performance { outcome: :broken_tie, complaint: "nothing to tie {note} to" }
  }

  name = match lead {
    "h" if not frets.any(fret => fret < sound.fret) => "hammer-on"
    "p" if not frets.any(fret => fret > sound.fret) => "pull-off"
    "s" if not frets.any(fret => fret != sound.fret) => "slide"
    else => return none
  }

  Performance { outcome: :broken_move, complaint: "{name} to {note}: string {sound.string}" }
}

// Whether the capo has moved since a note was played, and it's at or behind either place.
fn is_caught(held: Sound, capo: Int) -> Bool {
  held.capo != capo and [held.capo, capo].any(place => held.fret <= place)
}

pub fn play(song: ModelSong, limit: Int = 2_000_000) -> Performance {
  (visited, outcome) = visit(song.lines)
  complaint = if outcome is :wrong_pass { "isn't played on pass" } else { "never ends" }
  var performance = Performance { outcome, complaint }
  var tempo = 120, tuning = standard_tuning, capo = 0, held = List<Sound>()
  for Visit { at, steps } in visited {
    performance.steps += steps
    if performance.steps > limit { return too_long(at) }

    line = song.lines[at]
    if line is :tempo(new_tempo) { tempo = new_tempo }
    if line is :tune(new_tuning) { tuning = new_tuning }
    if line is :capo(new_capo) { capo = new_capo }
    plays = plays_before(song.riffs, line)
    for i, (bar, shift) in bars_of(song.riffs, line) {
      performance.steps += plays[i]
      if performance.steps > limit { return too_long(at) }

      within_limit = bar.beats.first_items(limit - performance.steps)
      label = bar.name + if shift == 0 { "" } else if shift > 0 { "+{shift}" } else { "{shift}" }
      for note in within_limit.flat_map(beat => beat.notes) {
        if 0 <= note.fret + shift <= 36 { continue }
        return Performance {
          outcome: :off_neck,
          complaint: "bar {label} would need fret {note.fret + shift} on string {note.string}",
        }
      }

      var beats = List<HeardBeat>()
      for beat in within_limit {
        var sounds = List<Sound>()
        for ModelNote { string, fret, lead, bent_to, .. } in beat.notes {
          sound = Sound {
            string,
            fret: capo + fret + shift,
            sounds_as: capo + (bent_to else fret) + shift,
            pitch: usual_name(tuning[string - 1]),
            capo,
          }

          if refuse_lead(lead, sound, capo, held) is some(refusal) { return refusal }
          if bent_to is not none and sound.fret == capo {
            return Performance { outcome: :open_bend, complaint: "bend on {string}:0" }
          }

          if lead != ""
              and held.any(before => before.string == string and is_caught(before, capo)) {
            return Performance { outcome: :caught_by_capo, complaint: "not above the capo" }
          }

          sounds.push(sound)
        }

        beats.push(hear(beat, shift, capo, held))
        held = sounds
      }

      performance.steps += bar.beats.size
      if performance.steps > limit { return too_long(at) }

      performance.heard.push(Heard { label, beats, tuning, capo, tempo, time: bar.time })
      performance.reached.add(bar.name)
    }
  }

  performance
}
