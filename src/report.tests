import ./model { Heard, Outcome, Performance }
import ./random_songs

fn output(text: Str) -> Text {
  var printed = List<u8>()
  unroll(text, bytes => printed.extend(bytes))
  printed.utf8_lossy()
}

test "bars that are never reached are listed with their lines" {
  song = "repeat 2 \{ | r/1 |\n ending 3 \{ | r/1 |\n r/1 | } }"
  expect output(song)
    .ends_with("Duration: 0:04.000 (2 bars)\nNever reached:\n  bar 2 (line 2)\n  bar 3 (line 3)\n")
  expect output("| r/1 |").ends_with("Duration: 0:02.000 (1 bar)\nNever reached: none\n")
}

test "an empty song takes no time" {
  expect output("# to do") == "Duration: 0:00.000 (0 bars)\nNever reached: none\n"
}

test "nothing is printed if a mistake comes late in the song" {
  var pieces = 0
  expect unroll(`repeat 99 { | r/1 | } | ~1:0/1 |`, _ => pieces += 1) fails _
  expect pieces == 0
}

test "a riff's bar is never reached if the riff isn't played, or it's always replaced" {
  song = "riff a \{ | r/1 | r/1 | }\nriff b \{ | r/1 | }\nplay a last | r/1 |"
  expect output(song).ends_with("Never reached:\n  bar a.2 (line 1)\n  bar b.1 (line 2)\n")
}

// Reads the bars back from the printed tablature.
fn read_back(page: Str) -> List<Heard> {
  var heard = List<Heard>(), tempo = 0
  lines = page.lines()
  for at, line in lines {
    if line.starts_with("[") and line.cut_text("tempo ").1 is some(rest) {
      tempo = rest.trim_suffix("]").cut(',').0.to_int() else panic("a tempo is a number")
    }

    is_first_string = line.contains("|") and not lines[at - 1].contains("|")
    if not is_first_string { continue }

    cells = line.split('|').list()
    for i, label in lines[at - 1].words().list() {
      heard.push(Heard { label, note: cells[i + 1].trim_chars("-"), pitch: cells[0].trim(), tempo })
    }
  }

  heard
}

fn expected_summary(text: Str, performance: Performance) -> Text {
  ms = performance.heard.sum(bar => 240_000 / bar.tempo)
  seconds = "{ms % 60_000 / 1000}".pad_start(2, '0') + "." + "{ms % 1000}".pad_start(3, '0')
  count = performance.heard.size
  var missed = ""
  for at, line in text.lines() {
    if line.cut_text("| # ").1 is some(name) and not performance.reached.has(name) {
      missed += "\n  bar {name} (line {at + 1})"
    }
  }

  "Duration: {ms / 60_000}:{seconds} ({count} {if count == 1 { "bar" } else { "bars" }})\n"
    + "Never reached:{if missed.is_empty() { " none" } else { missed }}\n"
}

table message_part(outcome: Outcome) -> Str {
  :finished   => "a song that finishes has no message"
  :endless    => "never ends"
  :wrong_pass => "isn't played on pass"
  :off_neck   => "would need fret"
  :broken_tie => "nothing to tie"
}

fn compare_with_model(seed: Int) -> Outcome {
  composed = random_songs.compose(seed)
  text = random_songs.write(composed)
  expected = model.play(composed)
  page = output(text) catch problem {
    // An endless song may have a second mistake, and then either may be found first.
    if problem.message.contains("never ends") {
      expect model.visit(composed.lines).1 == :endless
    } else {
      expect problem.message.contains(message_part(expected.outcome))
    }

    return expected.outcome
  }

  expect expected.outcome == :finished
  expect read_back(page) == expected.heard
  expect page.ends_with(expected_summary(text, expected))
  :finished
}

test "a random song is played as the model plays it" (seed: Int) { _ = compare_with_model(seed) }

test "thousands of songs agree with the model, and end in every way" {
  set_time_limit(120s)
  var counts = Map<Outcome, Int>()
  for seed in 0..5000 { counts.increment(compare_with_model(seed)) }
  expect Outcome.all.all(outcome => (counts.get(outcome) else 0) >= 100)
}

test "a damaged song is played or refused, and never crashes" (seed: Int, at: u16, piece: Piece) {
  text = random_songs.write(random_songs.compose(seed))
  cut = Int(at) % text.size
  damaged = text[..cut] + piece.text + if piece is :truncation { "" } else { text[cut + 1..] }
  _ = output(damaged) catch problem {
    expect problem.offset <= damaged.size
    return
  }
}

table Piece  | text: Str {
  truncation | ""
  nothing    | ""
  space      | " "
  bar_line   | "|"
  open       | "\{"
  close      | "}"
  chord      | "("
  slash      | "/"
  tie        | "~"
  minus      | "-"
  zero       | "0"
  accent     | "é"
}
