// Ways to run a song that several test files share.
import ./budget { TooLong }
import ./player
import ./problem { Problem }
import ./reader
import ./report

// Returns the names of the bars in the order that they're played, or why the song is refused.
pub fn played(text: Str) -> Text {
  var names = List<Text>()
  _ = player.perform(reader.read_song(text), bar => names.push(bar.name.text())) catch e {
    return match e {
      Problem(problem) => problem.message
      TooLong(too_long) => too_long.problem().message
    }
  }

  names.join(" ")
}

// Returns all that a song prints. One that's too long fails with a Problem, like any other.
pub fn output(text: Str, limit: Size = budget.most_steps) -> Text {
  var printed = List<u8>()
  report.unroll(text, bytes => printed.extend(bytes), limit) catch TooLong(too_long) {
    fail too_long.problem()
  }

  printed.utf8_lossy()
}
