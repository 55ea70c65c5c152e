// Ways to run a song that several test files share.
import ./budget { TooLong }
import ./player { PlayedBar }
import ./problem { Problem }
import ./reader
import ./report
import ./source { Source }

// Returns the offset and the message of the first mistake in a song's text, or "accepted".
pub fn refusal(text: Str) -> Text {
  _ = reader.read_song(Source(text)) catch problem { return "{problem.offset}: {problem.message}" }
  "accepted"
}

pub fn played_bars(text: Str, limit: Size = budget.most_steps) -> List<PlayedBar> {
  var bars = List<PlayedBar>()
  _ = player.perform(reader.read_song(Source(text)), bar => bars.push(bar), limit)
  bars
}

// Returns the names of the bars in the order that they're played, or why the song is refused.
pub fn played(text: Str) -> Text {
  bars = played_bars(text) catch e {
    return match e {
      Problem(problem) => problem.message
      TooLong(too_long) => too_long.problem().message
    }
  }

  bars.map(bar => bar.name.text()).join(" ")
}

// Returns all that a song prints. One that's too long fails with a Problem, like any other.
pub fn output(text: Str, limit: Size = budget.most_steps) -> Text {
  var printed = List<u8>()
  report.unroll(Source(text), bytes => printed.extend(bytes), limit) catch TooLong(too_long) {
    fail too_long.problem()
  }

  printed.utf8_lossy()
}
