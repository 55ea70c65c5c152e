// Makes up songs for the model, and writes them out. Few marks and frets are used, so that jumps
// and ties often meet.
import random
import ./model { Line, ModelBar, ModelJump, ModelPlay, ModelSong }

const mark_count = 3

type Composer { rng: random.Rng, riff_count: Int = 0, prefix: Text = "", bar_count: Int = 0 }

fn Composer.one_in(edit self, n: Int) -> Bool { @rng.below(n) == 0 }

fn Composer.bar(edit self) -> ModelBar {
  @bar_count += 1
  fret = if @one_in(4) { 1 } else { 3 }
  ModelBar { name: "{@prefix}{@bar_count}", fret, is_tied: @one_in(12) }
}

fn Composer.music(edit self) -> Line {
  if @riff_count == 0 or not @one_in(3) { return :bar(@bar()) }

  last = if @one_in(2) { some(@bar()) } else { none }
  :play(ModelPlay {
    riff: @rng.below(@riff_count),
    shift: [-2, 0, 0, 2, 2, 12][@rng.below(6)],
    last,
  })
}

fn Composer.jump(edit self, targets: [Int]) -> ModelJump {
  after = if @one_in(3) { @rng.choice(targets) } else { none }
  if @one_in(8) {
    return ModelJump { target: none, is_once: false, after, skips_repeats: false }
  }

  target = @rng.below(mark_count)
  ModelJump { target, is_once: not @one_in(3), after, skips_repeats: @one_in(3) }
}

fn Composer.lines(edit self) -> List<Line> {
  var lines = List<Line>(), depth = 0
  for _ in 0..@rng.below(24) {
    match @rng.below(12) {
      0 | 1 if depth < 3 => {
        lines.push(:repeat(1 + @rng.below(3)))
        depth += 1
      }
      2 | 3 if depth > 0 => {
        lines.push(:ending([1 + @rng.below(3), 1 + @rng.below(3)]))
        depth += 1
      }
      4 | 5 | 6 if depth > 0 => {
        lines.push(:close)
        depth -= 1
      }
      7 if @one_in(2) => lines.push(:tempo([60, 96, 200][@rng.below(3)]))
      7 => lines.push(:tune(["E", "D", "F#"][@rng.below(3)]))
      else => lines.push(@music())
    }
  }

  lines.grow_by(depth, :close)
  for mark in 0..mark_count { lines.insert(@rng.below(lines.size + 1), :mark(mark)) }

  var targets = List<Int>()
  for _ in 0..@rng.below(6) {
    jump = @jump(targets)
    if jump.target is some(mark) { targets.push(mark) }
    lines.insert(@rng.below(lines.size + 1), :jump(jump))
  }

  lines
}

pub fn compose(seed: Int) -> ModelSong {
  var composer = Composer { rng: random.new(seed) }, riffs = List<List<Line>>()
  for riff in 0..composer.rng.below(4) {
    composer.prefix = "riff{riff}."
    var parts = List<Line>()
    for _ in 0..=composer.rng.below(3) { parts.push(composer.music()) }
    riffs.push(parts)
    composer.riff_count += 1
    composer.bar_count = 0
  }

  composer.prefix = ""
  ModelSong { riffs, lines: composer.lines() }
}

// A bar's line ends with its name in a comment, so that a test can find the line by it.
fn write_bar(bar: ModelBar) -> Text {
  "| {if bar.is_tied { "~" } else { "" }}1:{bar.fret}/1 | # {bar.name}"
}

fn write_line(line: Line) -> Text {
  match line {
    :bar(bar) => write_bar(bar)
    :play(play) => {
      last = if play.last is some(bar) { " last {write_bar(bar)}" } else { "" }
      "play riff{play.riff} {if play.shift < 0 { "" } else { "+" }}{play.shift}{last}"
    }
    :tempo(tempo) => "tempo {tempo}"
    :tune(pitch) => "tuning E A D G B {pitch}"
    :repeat(times) => "repeat {times} \{"
    :ending(passes) => "ending {passes.map(pass => "{pass}").join(", ")} \{"
    :close => "}"
    :mark(mark) => "mark m{mark}"
    :jump(jump) => {
      var text = if jump.target is some(mark) { "jump m{mark}" } else { "stop" }
      if jump.is_once { text += " once" }
      if jump.after is some(mark) { text += " after m{mark}" }
      if jump.skips_repeats { text += " no-repeats" }
      text
    }
  }
}

pub fn write(song: ModelSong) -> Text {
  var text = ""
  for i, riff in song.riffs {
    text += "riff riff{i} \{\n{riff.map(line => write_line(line)).join("\n")}\n}\n"
  }

  text + song.lines.map(line => write_line(line)).join("\n")
}
