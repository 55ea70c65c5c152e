// Turns a song's text into the whole output.
import ./player { Player }
import ./reader
import ./staff { Staff }

pub fn unroll<E>(text: Str, print: fn([u8]) fails E) {
  song = reader.read_song(text)

  // A silent rehearsal finds any mistake before something is printed. Playing twice, and keeping
  // nothing, lets a long song take no more memory than a short one.
  rehearsed = player.perform(song, _ => {})

  var staff = Staff.new()
  _ = player.perform(song, played => print(staff.add(played)))
  print(staff.flush())
  print(summary(rehearsed))
}

fn summary(finished: Player) -> Text {
  "Duration: {finished.stopwatch.text()} ({finished.bars_played.with_noun("bar", "bars")})\n"
}
