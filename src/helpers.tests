import ./player
import ./reader

// Returns the names of the bars in the order that they're played, or why the song is refused.
pub fn played(text: Str) -> Text {
  var names = List<Text>()
  _ = player.perform(reader.read_song(text), bar => names.push(bar.name)) catch problem {
    return problem.message
  }

  names.join(" ")
}
