// playtab [FILE]
//
// Only this module reads or writes anything.
import cli
import io
import scan
import system
import ./budget { TooLong }
import ./player
import ./problem { Problem }
import ./report

const mistake_in_song: u8 = 1
const unreadable_input: u8 = 2
const lost_output: u8 = 3

// Plays a tablature song straight through.
data Options {
  file: cli.FileOrDash?,  // the song, or standard input if it's left out
}

Options is cli.Cli { file as "FILE" }

// Only tests play a song with another limit.
claim before player.perform(limit: limit) { limit == 2_000_000 }

fn main() -> u8 {
  options = cli.read<Options>("playtab") catch e { return cli.report(e) }
  name = options.file?.text() else "-"
  bytes = io.reader_or_stdin(options.file?.path()).read_all() catch e {
    return io.report(unreadable_input, "playtab: {e}")
  }

  contents = bytes.utf8() else return io.report(unreadable_input, "playtab: {name} isn't UTF-8")
  text = with_plain_white_space(contents.trim_prefix("\u{feff}"))
  io.with_stdout(print => report.unroll(text, print)) catch e {
    return match e {
      Problem(problem) => report_problem(name, text, problem)
      TooLong(too_long) => report_problem(name, text, too_long.problem())
      io.Error(reason) => io.report(lost_output, "playtab: the output is incomplete: {reason}")
    }
  }

  0
}

// Only LF ends a comment, or counts as a line in a message, so every other line break becomes one.
// The rest of Unicode's white space becomes plain spaces, which keeps the columns.
fn with_plain_white_space(contents: Str) -> Text {
  var text = contents.replace("\r\n", "\n")
  for line_break in ["\r", "\u{b}", "\u{c}"] { text = text.replace(line_break, "\n") }
  if text.bytes.is_ascii() { return text }

  var plain = ""
  for c in text.chars {
    plain.push_char(match c {
      '\n' | '\u{85}' | '\u{2028}' | '\u{2029}' => '\n'
      else => if c.is_space() { ' ' } else { c }
    })
  }

  plain
}

fn report_problem(name: Str, text: Str, problem: Problem) -> u8 {
  place = scan.position(text, problem.offset)
  line = "{name}:{place.line}:{place.column}: {problem.message}"
  io.report(mistake_in_song, system.unquoted_line(line))
}
