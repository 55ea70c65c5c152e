// playtab [FILE]
//
// Only this module reads or writes anything.
import cli
import io
import scan
import system
import ./player
import ./problem { Problem }
import ./reader

const mistake_in_song: u8 = 1
const unreadable_input: u8 = 2

// Plays a tablature song straight through.
data Options {
  file: cli.FileOrDash?,  // the song, or standard input if it's left out
}

Options is cli.Cli { file as "FILE" }

fn main() -> u8 {
  options = cli.read<Options>("playtab") catch e { return cli.report(e) }
  name = options.file?.text() else "-"
  bytes = io.reader_or_stdin(options.file?.path()).read_all() catch e {
    return io.report(unreadable_input, "playtab: {e}")
  }

  contents = bytes.utf8() else return io.report(unreadable_input, "playtab: {name} isn't UTF-8")
  text = contents.trim_prefix("\u{feff}")
  finished = player.perform(reader.read_song(text)) catch problem {
    return report_problem(name, text, problem)
  }

  Console.print(
    "Duration: {finished.stopwatch.text()} ({finished.bars_played.with_noun("bar", "bars")})"
  )
  0
}

fn report_problem(name: Str, text: Str, problem: Problem) -> u8 {
  place = scan.position(text, problem.offset)
  line = "{name}:{place.line}:{place.column}: {problem.message}"
  io.report(mistake_in_song, system.unquoted_line(line))
}
