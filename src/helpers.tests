import ./budget { TooLong }
import ./player
import ./problem { Problem }
import ./reader

// Returns the names of the bars in the order that they're played, or why the song is refused.
pub fn played(text: Str) -> Text {
  var names = List<Text>()
  _ = player.perform(reader.read_song(text), bar => names.push(bar.name.text())) catch e {
    return match e {
      Problem(problem) => problem.message
      TooLong(too_long) => too_long.problem().message
    }
  }

  names.join(" ")
}
