// These tests run the real main on a simulated machine.
import server/scenarios { CommandResult, run_command, write_file }
import ./random_songs { Style }

fn with_tool(scene: fn()) { scenarios.run(main, autostart: false, scene) }

test "a song comes from a file or from standard input" with scenarios {
  with_tool(() => {
    song = "\u{feff}| 1:0/1 |\r\ntempo 60 time 6/8\r\n| r/2. |\r\n"
    write_file("song.tab", song)
    result = run_command("song.tab")
    expect result == CommandResult { stdout: result.stdout }
    expect result.stdout.starts_with("[tuning E A D G B E, tempo 120, time 4/4]\n")
    expect result.stdout.contains("    r2.\n\nDuration: 0:05.000 (2 bars)\n")
    expect run_command(each("", "-"), input: song) == result
  })
}

test "a song with a byte-order mark and three kinds of line break prints its whole page"
    with scenarios {
  song = "\u{feff}# Slow air, in open D\r\ntuning D A D F# A D\r"
    + "tempo 70\u{2028}time 1/4 | 2:0/8t 2:2 2:4 |\r\n"
    + "time 3/4 mark top\r\n| (6:0 1:0)/4.. 1:2/16 1:5/4 |\r\njump coda after top\r\n"
    + "capo 2 | s1:4/2 r/4 |\r\njump top\r\n| 6:0/2. |\r\nmark coda capo 0 | s1:5/2. |\r\n"
  page = """
    [tuning D A D F# A D, tempo 70, time 1/4]
        1
    D |----------|
    A |-0--2--4--|
    F#|----------|
    D |----------|
    A |----------|
    D |----------|
        8t 8t 8t

    [time 3/4]
        2
    D |-0----2--5---|
    A |-------------|
    F#|-------------|
    D |-------------|
    A |-------------|
    D |-0-----------|
        4..  16 4

    [capo 2]
        3           2
    D |/4---------|-0----2--5---|
    A |-----------|-------------|
    F#|-----------|-------------|
    D |-----------|-------------|
    A |-----------|-------------|
    D |-----------|-0-----------|
        2     r4    4..  16 4

    [capo 0]
        5
    D |\\5-------|
    A |---------|
    F#|---------|
    D |---------|
    A |---------|
    D |---------|
        2.

    Duration: 0:11.143 (5 bars)
    Never reached:
      bar 4 (line 10)

    """

  with_tool(() => {
    write_file("air.tab", song)
    expect run_command("air.tab") == CommandResult { stdout: page }
  })
}

test "a comment ends with its line, even if that's a lone CR" with scenarios {
  with_tool(() => {
    result = run_command("", input: "# Title\r| 1:0/1 |\r| 1:2/1 |\r")
    expect result.stdout.ends_with("Duration: 0:04.000 (2 bars)\nNever reached: none\n")
  })
}

test "a form feed or a vertical tab ends a comment, and counts as a line" with scenarios {
  line_break = each("\u{c}", "\u{b}")
  with_tool(() => {
    result = run_command("", input: "# intro{line_break}| 1:0/1 | stop{line_break}| 1:2/1 |")
    expect result.stdout.ends_with("Duration: 0:02.000 (1 bar)\nNever reached:\n  bar 2 (line 3)\n")
  })
}

test "a song that's pasted from a web page is played" with scenarios {
  song = "tempo\u{a0}96\u{a0}# intro\u{c}|\u{202f}1:0/1\u{a0}| # verse\u{b}| 1:2/1\u{3000}|\n"
    + "stop | 1:3/1 |\n"
  with_tool(() => {
    result = run_command("", input: song)
    expect result == run_command("", input: "tempo 96\n| 1:0/1 |\n| 1:2/1 |\nstop | 1:3/1 |\n")
    expect result.stdout.ends_with("(2 bars)\nNever reached:\n  bar 3 (line 4)\n")
  })
}

test "a word that looks right is quoted with the code of its first odd character" with scenarios {
  with_tool(() => {
    expect run_command("", input: "tempo\u{a0}9\u{200b}6é") == CommandResult {
      exit_code: 1,
      stderr: "-:1:7: expected a tempo from 1 to 999, but found `9\u{200b}6é`, which contains U+200B\n",
    }
  })
}

table LineBreak       | text: Str {
  lf                  | "\n"
  cr_lf               | "\r\n"
  cr                  | "\r"
  vertical_tab        | "\u{b}"
  form_feed           | "\u{c}"
  next_line           | "\u{85}"
  line_separator      | "\u{2028}"
  paragraph_separator | "\u{2029}"
}

// Every bar of a random song has a comment. Its mistakes and unreached bars have line numbers.
test "how lines end changes nothing" (seed: Int, style: Style, breaks: [LineBreak; 3])
    with scenarios {
  song = random_songs.write(random_songs.compose(seed, style))
  var mixed = ""
  for at, line in song.lines() { mixed += line + breaks[at % breaks.size].text }

  with_tool(() => {
    expect run_command("", input: mixed) == run_command("", input: song)
  })
}

// Unicode has no white space above U+FFFF.
fn characters() -> List<Char> {
  List.filled_by(0x10000, i => Char.of(u32(i))).filter_map(c => c)
}

// These are the spaces in README.md. All other white space breaks a line.
fn is_within_line(c: Char) -> Bool {
  Int(c) is 0x9 | 0x20 | 0xa0 | 0x1680 | 0x2000..=0x200a | 0x202f | 0x205f | 0x3000
}

test "a comment is ended by all white space that isn't a space, and by nothing else"
    with scenarios {
  var song = "stop\n", missed = "", line = 1, bar = 0
  for c in characters() {
    song += "# {c}| r/1 |\n"
    line += 1
    if c.is_space() and not is_within_line(c) {
      line += 1
      bar += 1
      missed += "  bar {bar} (line {line})\n"
    }
  }

  with_tool(() => {
    expect run_command("", input: song)
      == CommandResult { stdout: "Duration: 0:00.000 (0 bars)\nNever reached:\n{missed}" }
  })
}

// A random song has every instruction, and its mistakes have columns.
test "which spaces are used changes nothing" (seed: Int, style: Style) with scenarios {
  song = random_songs.write(random_songs.compose(seed, style))
  spaces = characters().filter(is_within_line)
  var mixed = ""
  for at, word in song.split(' ').list() { mixed += "{word}{spaces[at % spaces.size]}" }

  with_tool(() => {
    expect run_command("", input: mixed) == run_command("", input: song)
  })
}

test "a mistake is reported with its line and column" with scenarios {
  with_tool(() => {
    write_file("song.tab", "| r/1 |\n| r/1 | r/2 |\n")
    expect run_command("song.tab") == CommandResult {
      exit_code: 1,
      stderr: "song.tab:2:9: this bar is 1/2 of a whole note too short for 4/4 time\n",
    }
  })
}

test "a note that can't be played is reported at its beat, and a bad bend at its note"
    with scenarios {
  (song, message) = each(
    (
      "| 3:5/1 |\nrepeat 2 \{\n  | h3:7/2 3:9 |\n}\n",
      "3:5: can't play the hammer-on to 3:7: string 3 is at fret 9 and not a lower one"
        + " when bar 2 follows bar 2",
    ),
    (
      "riff cry \{ | 3:2b4/1 | }\nplay cry\nplay cry -2\n",
      "1:14: can't play the bend on 3:0: string 3 is open when bar cry.1-2 follows bar cry.1",
    ),
    (
      "| 6:5/2 6:x | p6:3/1 |\n",
      "1:15: can't play the pull-off to 6:3: string 6 is muted when bar 2 follows bar 1",
    ),
    (
      "| 3:5/2 (1:0 s3:5) |\n",
      "1:9: can't play the slide to 3:5: string 3 is at fret 5 already in bar 1",
    ),
    (
      "| 3:1/1 | capo 2 | h3:0/1 |\n",
      "1:20: can't play the hammer-on to 3:0: string 3 is at neck fret 1 and not above the capo at"
        + " fret 2 when bar 2 follows bar 1",
    ),
    (
      "| 3:1/1 | capo 2 | h3:0b2/1 |\n",
      "1:20: can't play the bend on 3:0: string 3 is open when bar 2 follows bar 1",
    ),
    ("| 3:7/1 |\nstop\n| 3:7b14/1 |\n", "3:3: a bend goes up by 1 to 6 frets, not from 7 to 14"),
  )

  with_tool(() => {
    expect run_command("", input: song) == CommandResult { exit_code: 1, stderr: "-:{message}\n" }
  })
}

test "a jump that can't be followed is reported at the word" with scenarios {
  (song, message) = each(
    (
      "mark top\nrepeat 2 \{ | 1:0/1 | }\njump top no-repeats\n",
      "3:1: the song never ends: this jump is taken again and again",
    ),
    (
      "repeat 2 \{ | 1:0/1 | ending 2 \{ mark sign | 1:2/1 | } }\njump sign once\n",
      "2:1: mark sign is in an ending that isn't played on pass 1",
    ),
  )

  with_tool(() => {
    expect run_command("", input: song) == CommandResult { exit_code: 1, stderr: "-:{message}\n" }
  })
}

test "a bad capo is reported at its number, and one in a riff at the word" with scenarios {
  (song, message) = each(
    (
      "| 1:0/1 |\nstop\ncapo 13\n",
      "3:6: expected a fret for the capo from 0 to 12, but found `13`",
    ),
    (
      "riff intro \{\n  capo 2\n  | 1:0/1 |\n}\nplay intro\n",
      "2:3: expected `|`, `play`, `time` or `}` in a riff, but found `capo`",
    ),
  )

  with_tool(() => {
    expect run_command("", input: song) == CommandResult { exit_code: 1, stderr: "-:{message}\n" }
  })
}

test "input that can't be read exits with 2" with scenarios {
  with_tool(() => {
    expect run_command("x")
      == CommandResult { exit_code: 2, stderr: "playtab: \"x\": no such file or folder\n" }
    expect run_command("", input: [0xff])
      == CommandResult { exit_code: 2, stderr: "playtab: - isn't UTF-8\n" }
  })
}

const porch: [u8] = embed "../examples/porch.tab"
const porch_unrolled: [u8] = embed "../examples/porch.out"

test "the example in the README" with scenarios {
  with_tool(() => {
    expect run_command("", input: porch) == CommandResult { stdout: porch_unrolled.utf8_lossy() }
  })
}
