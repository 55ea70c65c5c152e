// playtab [FILE]
//
// Only this module reads or writes anything.
import cli
import io
import scan
import system
import ./budget { TooLong }
import ./player
import ./problem { Problem }
import ./report
import ./source { Source }

const mistake_in_song: u8 = 1
const unreadable_input: u8 = 2
const lost_output: u8 = 3

// Plays a tablature song straight through.
data Options {
  file: cli.FileOrDash?,  // the song, or standard input if it's left out
}

Options is cli.Cli { file as "FILE" }

// Only tests play a song with another limit.
claim before player.perform(limit: limit) { limit == 2_000_000 }

fn main() -> u8 {
  options = cli.read<Options>("playtab") catch e { return cli.report(e) }
  name = options.file?.text() else "-"
  bytes = io.reader_or_stdin(options.file?.path()).read_all() catch e {
    return io.report(unreadable_input, "playtab: {e}")
  }

  contents = bytes.utf8() else return io.report(unreadable_input, "playtab: {name} isn't UTF-8")
  source = Source(contents)
  io.with_stdout(print => report.unroll(source, print)) catch e {
    return match e {
      Problem(problem) => report_problem(name, source, problem)
      TooLong(too_long) => report_problem(name, source, too_long.problem())
      io.Error(reason) => io.report(lost_output, "playtab: the output is incomplete: {reason}")
    }
  }

  0
}

fn report_problem(name: Str, source: Source, problem: Problem) -> u8 {
  place = scan.position(source.text, problem.offset)
  line = "{name}:{place.line}:{place.column}: {problem.message}"
  io.report(mistake_in_song, system.unquoted_line(line))
}
