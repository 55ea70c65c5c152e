import ./budget
import ./helpers { output }
import ./model { Heard, HeardBeat, ModelTime, Outcome, Performance }
import ./random_songs { Style }

test "bars that are never reached are listed with their lines" {
  song = "repeat 2 \{ | r/1 |\n ending 3 \{ | r/1 |\n r/1 | } }"
  expect output(song)
    .ends_with("Duration: 0:04.000 (2 bars)\nNever reached:\n  bar 2 (line 2)\n  bar 3 (line 3)\n")
  expect output("| r/1 |").ends_with("Duration: 0:02.000 (1 bar)\nNever reached: none\n")
}

test "a riff's bar is never reached if the riff isn't played, or it's always replaced" {
  song = "riff a \{ | r/1 | r/1 | }\nriff b \{ | r/1 | }\nplay a last | r/1 |"
  expect output(song).ends_with("Never reached:\n  bar a.2 (line 1)\n  bar b.1 (line 2)\n")
}

test "an empty song takes no time" {
  expect output("# to do") == "Duration: 0:00.000 (0 bars)\nNever reached: none\n"
}

test "nothing is printed if a mistake comes late in the song" {
  var pieces = 0
  expect unroll(`repeat 99 { | r/1 | } | ~1:0/1 |`, _ => pieces += 1) fails _
  expect pieces == 0
}

// Returns what's written after a word in a heading, such as `[tempo 96, time 3/4]`.
fn setting(heading: Str, word: Str) -> Str? {
  rest = try heading.cut_text("{word} ").1
  rest.trim_suffix("]").cut(',').0
}

fn number(text: Str?) -> Int { text?.to_int() else panic("a heading's values are numbers") }

// Reads one bar's beats from the six strings and the row of lengths, between two columns. A note
// has to be drawn exactly above its length, and any sign in the column before.
fn read_beats(rows: [Str], from: Int, to: Int) -> List<HeardBeat> {
  lengths = rows[6].pad_end(to)
  var beats = List<HeardBeat>(), start = from
  for end in from + 1..=to {
    if end < to and (lengths[end] == ' ' or lengths[end - 1] != ' ') { continue }

    // A bar's last column has no note after it, so it has to be a dash.
    expect end < to or rows[..6].all(row => row[end - 1] == '-')
    strings =
      rows[..6].map(row => Text(row[start - 1..end - 1].trim_prefix("-").trim_end_chars("-")))
    beats.push(HeardBeat { strings, length: lengths[start..end].trim_end() })
    start = end
  }

  beats
}

// Reads the bars back from the printed tablature.
fn read_back(page: Str) -> List<Heard> {
  var heard = List<Heard>(), tempo = 0, time = ModelTime { count: 0, unit: 0 }, named = ""
  var capo = 0
  lines = page.lines()
  for at, line in lines {
    if setting(line, "tempo") is some(value) { tempo = number(value) }
    if setting(line, "tuning") is some(value) { named = value }
    if setting(line, "capo") is some(value) {
      expect number(value) != capo
      capo = number(value)
    }

    if setting(line, "time") is some(value) {
      (count, unit) = value.cut('/')
      time = ModelTime { count: number(count), unit: number(unit) }
    }

    is_first_string = line.contains("|") and not lines[at - 1].contains("|")
    if not is_first_string { continue }

    rows = lines[at..at + 7]
    tuning = rows[..6].map(row => Text(row[..2].trim()))
    expect tuning.reversed().join(" ") == named
    var from = 4
    for label in lines[at - 1].words() {
      to = from + line[from..].find_or_end('|')
      heard.push(Heard { label, beats: read_beats(rows, from, to), tuning, capo, tempo, time })
      from = to + 2
    }
  }

  heard
}

// Counts in parts of a millisecond so small that every bar lasts a whole number of them.
fn expected_milliseconds(heard: [Heard]) -> Int {
  var parts_per_ms = 64 * 120
  for tempo in random_songs.tempos { parts_per_ms *= tempo / tempo.gcd(parts_per_ms / 64) }
  parts = heard.sum(bar => 240_000 * bar.time.count * (parts_per_ms / bar.time.unit / bar.tempo))
  (2 * parts + parts_per_ms) / (2 * parts_per_ms)
}

fn expected_summary(text: Str, performance: Performance) -> Text {
  ms = expected_milliseconds(performance.heard)
  seconds = "{ms % 60_000 / 1000}".pad_start(2, '0') + "." + "{ms % 1000}".pad_start(3, '0')
  count = performance.heard.size
  var missed = ""
  for at, line in text.lines() {
    if line.cut_text("| # ").1 is some(name) and not performance.reached.has(name) {
      missed += "\n  bar {name} (line {at + 1})"
    }
  }

  "Duration: {ms / 60_000}:{seconds} ({count} {if count == 1 { "bar" } else { "bars" }})\n"
    + "Never reached:{if missed.is_empty() { " none" } else { missed }}\n"
}

fn compare_with_model(seed: Int, style: Style, limit: Size = budget.most_steps) -> Outcome {
  composed = random_songs.compose(seed, style)
  text = random_songs.write(composed)
  expected = model.play(composed, limit)
  page = output(text, limit) catch problem {
    // An endless song may have a second mistake, and then either may be found first.
    if problem.message.contains("never ends") {
      expect model.visit(composed.lines).1 == :endless
    } else {
      expect problem.message.contains(expected.complaint)
      if expected.last_line is some(at) {
        expect text[problem.offset..].count("\n") == composed.lines.size - 1 - at
      }
    }

    return expected.outcome
  }

  expect expected.outcome == :finished
  expect read_back(page) == expected.heard
  expect page.ends_with(expected_summary(text, expected))
  :finished
}

test "a random song is played as the model plays it" (seed: Int, style: Style) {
  _ = compare_with_model(seed, style)
}

const song_count = 5000

fn can_end_in(style: Style, outcome: Outcome) -> Bool {
  match outcome {
    :broken_move | :open_bend => style is not :plain
    :caught_by_capo => style is :with_capo
    else => true
  }
}

test "thousands of songs agree with the model, and end in every way" {
  set_time_limit(120s)
  style = each(Style.all)
  var counts = Map<Outcome, Int>()
  for seed in 0..song_count { counts.increment(compare_with_model(seed, style)) }
  outcomes = Outcome.all.filter(outcome => can_end_in(style, outcome))
  expect outcomes.all(outcome => outcome is :too_long or (counts.get(outcome) else 0) >= 100)
}

test "a random song is played with just the steps that the model counts, and not one fewer" {
  set_time_limit(120s)
  style = each(Style.all)
  for seed in 0..song_count / 2 {
    Performance { outcome: :finished, steps, .. } =
      model.play(random_songs.compose(seed, style)) else continue
    expect compare_with_model(seed, style, steps) == :finished
    expect steps == 0 or compare_with_model(seed, style, steps - 1) == :too_long
  }
}

test "under a low limit, a random song is refused for whatever the model meets first" {
  set_time_limit(120s)
  style = each(Style.all)
  var counts = Map<Outcome, Int>()
  for seed in 0..song_count { counts.increment(compare_with_model(seed, style, seed % 60)) }
  outcomes = Outcome.all.filter(outcome => can_end_in(style, outcome))
  expect outcomes.all(outcome => (counts.get(outcome) else 0) >= 50)
}

test "the random songs carry ties on every string into shifted bars that are played again" {
  set_time_limit(120s)
  var strings = Set<Int>()
  for seed in 0..song_count {
    performance = model.play(random_songs.compose(seed, :plain))
    if performance.outcome != :finished { continue }

    var labels = Set<Text>()
    for bar in performance.heard {
      is_replayed = labels.has(bar.label)
      labels.add(bar.label)
      if not is_replayed or not bar.label.contains("+") or bar.time.count == 4 { continue }

      for string, note in bar.beats[0].strings {
        if note.starts_with("(") { strings.add(string) }
      }
    }
  }

  expect strings.size == 6
}

test "the random songs have every sign over a bar line, and some that differ when played again" {
  set_time_limit(120s)
  var signs = Set<Text>(), changes = Set<Text>()
  for seed in 0..song_count {
    performance = model.play(random_songs.compose(seed, :ornate))
    if performance.outcome != :finished { continue }

    var first_heard = Map<Text, HeardBeat>()
    for bar in performance.heard {
      first = first_heard.get_or_insert(bar.label, bar.beats[0])
      for string, note in bar.beats[0].strings {
        signs.add(note.first_bytes(1))
        changes.add(first.strings[string].first_bytes(1) + note.first_bytes(1))
      }
    }
  }

  expect ["h", "p", "/", "\\", "r"].all(sign => signs.has(sign))
  expect ["/\\", "\\/", "r(", "(r"].all(change => changes.has(change))
}

test "the random songs have every link over a move of the capo, and bars under two capos" {
  set_time_limit(120s)
  var signs = Set<Text>(), replays = 0
  for seed in 0..song_count {
    performance = model.play(random_songs.compose(seed, :with_capo))
    if performance.outcome != :finished { continue }

    var first_capos = Map<Text, Int>()
    for at, bar in performance.heard {
      if first_capos.get_or_insert(bar.label, bar.capo) != bar.capo { replays += 1 }
      if at == 0 or performance.heard[at - 1].capo == bar.capo { continue }

      for note in bar.beats[0].strings { signs.add(note.first_bytes(1)) }
    }
  }

  expect ["(", "h", "p", "/", "\\", "r"].all(sign => signs.has(sign))
  expect replays >= 100
}

test "a damaged song is played or refused, and never crashes" (seed: Int, at: u16, piece: Piece) {
  text = random_songs.write(random_songs.compose(seed, each(Style.all)))
  cut = Int(at) % text.size
  damaged = text[..cut] + piece.text + if piece is :truncation { "" } else { text[cut + 1..] }
  _ = output(damaged) catch problem {
    expect problem.offset <= damaged.size
    return
  }
}

test "any message that has a character outside ASCII gives its code" (seed: Int) {
  (odd, code) = each(("\u{80}", "U+0080"), ("\u{200b}", "U+200B"), ("\u{1f3b8}", "U+1F3B8"))
  text = random_songs.write(random_songs.compose(seed, :with_capo))
  for cut in 0..=text.size by 1 + text.size / 40 {
    _ = output("{text[..cut]}{odd}é{text[cut..]}") catch problem {
      expect problem.message.contains("U+") == not problem.message.bytes.is_ascii()
      expect problem.message.bytes.is_ascii() or problem.message.ends_with(code)
      continue
    }
  }
}

table Piece  | text: Str {
  truncation | ""
  nothing    | ""
  space      | " "
  bar_line   | "|"
  open       | "\{"
  close      | "}"
  chord      | "("
  slash      | "/"
  tie        | "~"
  slide      | "s"
  bend       | "b"
  vibrato    | "v"
  mute       | "x"
  minus      | "-"
  zero       | "0"
  accent     | "é"
}
