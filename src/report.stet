// Turns a song's text into the whole output.
import scan
import ./player { Player }
import ./reader
import ./song { BarId, Song }
import ./staff { Staff }

pub fn unroll<E>(text: Str, print: fn([u8]) fails E) {
  song = reader.read_song(text)

  // A silent rehearsal finds any mistake before something is printed. Playing twice, and keeping
  // nothing, lets a long song take no more memory than a short one.
  rehearsed = player.perform(song, _ => {})

  var staff = Staff.new()
  _ = player.perform(song, played => print(staff.add(played)))
  print(staff.flush())
  print(duration(rehearsed))
  print(never_reached(text, song, rehearsed))
}

fn duration(finished: Player) -> Text {
  "Duration: {finished.stopwatch.text()} ({finished.bars_played.with_noun("bar", "bars")})\n"
}

fn never_reached(text: Str, song: Song, finished: Player) -> Text {
  lines = scan.LineIndex.new(text)
  var missed = ""
  for id: BarId, bar in song.bars {
    if not finished.reached.has(id) {
      missed += "  bar {bar.name} (line {lines.line_at(bar.offset)})\n"
    }
  }

  if missed.is_empty() { "Never reached: none\n" } else { "Never reached:\n{missed}" }
}
