// Makes up songs for the model, and writes them out. Few marks are used, and most bars begin and
// end on the same note, so that jumps and ties often meet.
import random
import ./model { Line, ModelBar, ModelBeat, ModelJump, ModelNote, ModelPlay, ModelSong, ModelTime }

const mark_count = 3
const drone_fret = 3

// Most of these make bars last for a fraction of a millisecond, and 128 often for exactly a half.
pub const tempos: List<Int> = [1, 60, 90, 97, 128, 999]

// A plain song has only struck notes and ties. An ornate one has every kind of note, and so
// does one with a capo.
pub type Style = plain | ornate | with_capo

type Composer {
  rng: random.Rng,
  style: Style,
  drone_string: Int,
  time: ModelTime = ModelTime { count: 4, unit: 4 },
  riffs: List<List<Line>> = [],
  prefix: Text = "",
  bar_count: Int = 0,
}

fn Composer.one_in(edit self, n: Int) -> Bool { @rng.below(n) == 0 }

fn Composer.ornament_in(edit self, n: Int) -> Bool { @style is not :plain and @one_in(n) }

// Returns lengths that add up to one note of this value.
fn Composer.divide(edit self, value: Int) -> List<Text> {
  match @rng.below(12) {
    0 if value <= 32 => @divide(2 * value) + @divide(2 * value)
    1 if value <= 16 => ["{2 * value}.", "{4 * value}"]
    2 if value <= 8 => ["{8 * value}", "{2 * value}.."]
    3 if value <= 32 => ["{value}t", "{2 * value}t"]
    4 if value <= 32 => ["{2 * value}t", "{2 * value}t", "{2 * value}t"]
    5 if value <= 32 => ["{2 * value}.t", "{2 * value}"]
    else => ["{value}"]
  }
}

// Returns lengths that fill a bar. Each binary digit of its count of beats is one note's worth.
fn Composer.rhythm(edit self, time: ModelTime) -> List<Text> {
  var lengths = List<Text>(), left = time.count, value = time.unit
  while left > 0 {
    if left % 2 == 1 or value == 1 {
      lengths += @divide(value)
      left -= 1
    } else {
      left /= 2
      value /= 2
    }
  }

  lengths
}

// Returns a hammer-on, a pull-off or a slide, which now and then stays put or goes the wrong way.
fn Composer.move_from(edit self, held: ModelNote) -> ModelNote {
  fret = @rng.below(13)
  lead = if @one_in(40) {
    ["h", "p", "s"][@rng.below(3)]
  } else if fret == held.fret {
    ""
  } else if @one_in(2) {
    "s"
  } else if fret > held.fret {
    "h"
  } else {
    "p"
  }

  ModelNote { string: held.string, fret, lead }
}

// Returns a rest, a note or a chord. Its links mostly suit the notes that it expects to follow.
fn Composer.notes(
  edit self,
  before: [ModelNote],
  tie_odds: Int,
  has_drone: Bool,
) -> List<ModelNote> {
  var notes = List<ModelNote>()
  for string in 1..=6 {
    earlier = before.first_where(note => note.string == string)
    if earlier is some(held) and @one_in(tie_odds) {
      notes.push(ModelNote { ..held, lead: "~" })
    } else if has_drone and string == @drone_string {
      // Some bars end elsewhere, so that a slide after them may go either way.
      fret = if @ornament_in(4) { 2 * @rng.below(7) } else { drone_fret }
      notes.push(ModelNote { string, fret })
    } else if earlier is some(held) and @ornament_in(4) {
      notes.push(@move_from(held))
    } else if @one_in(5) {
      fret = if @one_in(12) { @rng.below(37) } else { 2 + @rng.below(11) }
      notes.push(ModelNote { string, fret, lead: if @one_in(200) { "~" } else { "" } })
    }
  }

  for edit note in notes {
    is_bent = @ornament_in(if note.fret == 0 { 6 } else { 3 })
    note.bent_to = if is_bent { note.fret + 1 + @rng.below(6) } else { none }
    note.has_vibrato = @ornament_in(6)
  }

  notes
}

fn Composer.mute_some(edit self, notes: [ModelNote]) -> List<Int> {
  var muted = List<Int>()
  for string in 1..=6 {
    if not notes.any(note => note.string == string) and @ornament_in(10) { muted.push(string) }
  }

  muted
}

fn Composer.bar(edit self, time: ModelTime) -> ModelBar {
  @bar_count += 1
  lengths = @rhythm(time)
  var beats = List<ModelBeat>()
  var notes: List<ModelNote> = [ModelNote { string: @drone_string, fret: drone_fret }]
  for at, length in lengths {
    has_drone = at == lengths.size - 1 and not @one_in(6)

    // Inside a riff, a tie over the bar line is likely to hold, however the riff is shifted.
    is_inside_riff = at == 0 and not @prefix.is_empty() and @bar_count > 1
    notes = @notes(notes, if is_inside_riff { 2 } else { 8 }, has_drone)
    beats.push(ModelBeat { notes, muted_strings: @mute_some(notes), length })
  }

  ModelBar { name: "{@prefix}{@bar_count}", time, beats }
}

fn Composer.any_time(edit self) -> ModelTime {
  ModelTime { count: 1 + @rng.below(7), unit: [1, 2, 4, 4, 8, 8, 16, 32, 64][@rng.below(9)] }
}

fn Composer.change_time(edit self) -> Line {
  @time = @any_time()
  :time(@time)
}

fn Composer.retune(edit self) -> Line {
  var tuning = model.standard_tuning
  for edit pitch in tuning {
    if @one_in(3) { pitch = ["E", "Fb", "F#", "Gb", "D"][@rng.below(5)] }
  }

  :tune(tuning)
}

fn Composer.music(edit self) -> Line {
  if @riffs.is_empty() or not @one_in(3) { return :bar(@bar(@time)) }

  var play = ModelPlay {
    riff: @rng.below(@riffs.size),
    shift: [-2, 0, 0, 2, 2, 12][@rng.below(6)],
    last: none,
  }

  if @one_in(2) {
    (replaced, _) = model.bars_of(@riffs, :play(play)).last() else panic("a riff has bars")
    play.gives_time = @one_in(3)
    time = if play.gives_time { @any_time() } else { replaced.time }
    play.last = @bar(time)
  }

  :play(play)
}

fn Composer.jump(edit self, targets: [Int], no_repeats_odds: Int = 3) -> ModelJump {
  after = if @one_in(3) { @rng.choice(targets) } else { none }
  if @one_in(8) {
    return ModelJump { target: none, is_once: false, after, has_no_repeats: false }
  }

  target = @rng.below(mark_count)
  ModelJump { target, is_once: not @one_in(3), after, has_no_repeats: @one_in(no_repeats_odds) }
}

fn Composer.lines(edit self) -> List<Line> {
  var lines = List<Line>(), depth = 0
  for _ in 0..@rng.below(24) {
    match @rng.below(13) {
      0 | 1 if depth < 3 => {
        lines.push(:repeat(1 + @rng.below(3)))
        depth += 1
      }
      2 | 3 if depth > 0 => {
        lines.push(:ending([1 + @rng.below(3), 1 + @rng.below(3)]))
        depth += 1
      }
      4 | 5 | 6 if depth > 0 => {
        lines.push(:close)
        depth -= 1
      }
      7 if @one_in(2) => lines.push(:tempo(tempos[@rng.below(tempos.size)]))
      7 => lines.push(@retune())
      8 => lines.push(@change_time())
      else => lines.push(@music())
    }
  }

  lines.grow_by(depth, :close)
  for mark in 0..mark_count { lines.insert(@rng.below(lines.size + 1), :mark(mark)) }

  var targets = List<Int>()
  for _ in 0..@rng.below(6) {
    jump = @jump(targets)
    if jump.target is some(mark) { targets.push(mark) }
    lines.insert(@rng.below(lines.size + 1), :jump(jump))
  }

  if @style is :with_capo { @add_capos(edit lines) }
  lines
}

// Most moves are small, so that a link over one may still hold.
fn Composer.add_capos(edit self, edit lines: List<Line>) {
  for _ in 0..=@rng.below(4) {
    capo = @rng.below(if @one_in(3) { 13 } else { 4 })
    lines.insert(@rng.below(lines.size + 1), :capo(capo))
  }

  // It's also put near the drone's fret, just before a bar that opens with a link. A tie there is
  // written as from the new capo, so that it's likely to hold.
  at = lines.find_where(opens_with_link) else return
  capo = drone_fret - 2 + @rng.below(4)
  if edit lines[at] is :bar(bar) {
    for edit note in bar.beats[0].notes {
      if note.lead != "~" or note.fret < capo { continue }
      note.fret -= capo
      note.bent_to = note.bent_to.map(fret => fret - capo)
    }
  }

  lines.insert(at, :capo(capo))
}

fn opens_with_link(line: Line) -> Bool {
  line is :bar(bar) and bar.beats[0].notes.any(note => note.lead != "")
}

// A riff begins in the song's time, and any time that it sets ends with it.
fn Composer.add_riff(edit self) {
  outside = @time
  @prefix = "riff{@riffs.size}."
  var parts = List<Line>()
  for _ in 0..=@rng.below(3) {
    if @one_in(4) { parts.push(@change_time()) }
    parts.push(@music())
  }

  @time = outside
  @riffs.push(parts)
  @prefix = ""
  @bar_count = 0
}

pub fn compose(seed: Int, style: Style) -> ModelSong {
  var rng = random.new(seed)
  drone_string = 1 + rng.below(6)
  var composer = Composer { rng, style, drone_string }
  if composer.one_in(2) { _ = composer.change_time() }
  time = composer.time
  for _ in 0..composer.rng.below(4) { composer.add_riff() }

  lines = composer.lines()
  ModelSong { time, riffs: composer.riffs, lines }
}

// A maze has only rests for music, so that nothing but its many repeats and jumps decides its fate.
pub fn maze(seed: Int) -> ModelSong {
  var composer = Composer { rng: random.new(seed), style: :plain, drone_string: 1 }
  var lines = List<Line>()
  for _ in 0..=composer.rng.below(3) { lines += composer.maze_repeat(depth: 1) }
  for mark in 0..mark_count {
    lines.insert(composer.rng.below(lines.size + 1), :mark(mark))
  }

  var targets = List<Int>()
  for _ in 0..2 + composer.rng.below(6) {
    jump = composer.jump(targets, no_repeats_odds: 2)
    if jump.target is some(mark) { targets.push(mark) }
    lines.insert(composer.rng.below(lines.size + 1), :jump(jump))
  }

  ModelSong { time: composer.time, riffs: [], lines }
}

fn Composer.maze_repeat(edit self, depth: Int) -> List<Line> {
  var lines: List<Line> = [:repeat(2), @rest()]
  for _ in 0..@rng.below(3) {
    if depth < 3 and @one_in(2) {
      lines += @maze_repeat(depth + 1)
    } else {
      pass = 1 + @rng.below(2)
      lines += [:ending([pass, pass]), @rest(), :close]
    }
  }

  lines + [:close]
}

fn Composer.rest(edit self) -> Line {
  @bar_count += 1
  beat = ModelBeat { notes: [], muted_strings: [], length: "1" }
  :bar(ModelBar { name: "{@bar_count}", time: @time, beats: [beat] })
}

fn write_note(note: ModelNote) -> Text {
  bend = if note.bent_to is some(fret) { "b{fret}" } else { "" }
  "{note.lead}{note.string}:{note.fret}{bend}{if note.has_vibrato { "v" } else { "" }}"
}

fn write_notes(beat: ModelBeat) -> Text {
  notes = beat.notes.map(write_note) + beat.muted_strings.map(string => "{string}:x")
  text = notes.join(" ")
  if notes.is_empty() { "r" } else if notes.size == 1 { text } else { "({text})" }
}

// A bar's line ends with its name in a comment, so that a test can find the line by it.
fn write_bar(bar: ModelBar) -> Text {
  var text = "|"
  for at, beat in bar.beats {
    text += " {write_notes(beat)}"
    if at == 0 or beat.length != bar.beats[at - 1].length { text += "/{beat.length}" }
  }

  "{text} | # {bar.name}"
}

fn write_time(time: ModelTime) -> Text { "time {time.count}/{time.unit}" }

fn write_line(line: Line) -> Text {
  match line {
    :bar(bar) => write_bar(bar)
    :play(play) => {
      var last = ""
      if play.last is some(bar) {
        last = " last {if play.gives_time { write_time(bar.time) } else { "" }} {write_bar(bar)}"
      }

      "play riff{play.riff} {if play.shift < 0 { "" } else { "+" }}{play.shift}{last}"
    }
    :tempo(tempo) => "tempo {tempo}"
    :tune(tuning) => "tuning {tuning.reversed().join(" ")}"
    :capo(capo) => "capo {capo}"
    :time(time) => write_time(time)
    :repeat(times) => "repeat {times} \{"
    :ending(passes) if passes[0] + 1 == passes[1] => "ending {passes[0]}-{passes[1]} \{"
    :ending(passes) => "ending {passes.map(pass => "{pass}").join(", ")} \{"
    :close => "}"
    :mark(mark) => "mark m{mark}"
    :jump(jump) => {
      var text = if jump.target is some(mark) { "jump m{mark}" } else { "stop" }
      if jump.is_once { text += " once" }
      if jump.after is some(mark) { text += " after m{mark}" }
      if jump.has_no_repeats { text += " no-repeats" }
      text
    }
  }
}

pub fn write(song: ModelSong) -> Text {
  var text = if song.time == ModelTime { count: 4, unit: 4 } {
    ""
  } else {
    "{write_time(song.time)}\n"
  }

  for i, riff in song.riffs {
    text += "riff riff{i} \{\n{riff.map(line => write_line(line)).join("\n")}\n}\n"
  }

  text + song.lines.map(line => write_line(line)).join("\n")
}
