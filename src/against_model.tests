// Compares all that a random song prints with what the model plays.
import ./budget
import ./helpers { output }
import ./model { Heard, HeardBeat, Outcome, Performance }
import ./page_reader { read_back }
import ./random_songs { Style }

const song_count = 5000

// Counts in parts of a millisecond so small that every bar lasts a whole number of them.
fn expected_milliseconds(heard: [Heard]) -> Int {
  var parts_per_ms = 64 * 120
  for tempo in random_songs.tempos { parts_per_ms *= tempo / tempo.gcd(parts_per_ms / 64) }
  parts = heard.sum(bar => 240_000 * bar.time.count * (parts_per_ms / bar.time.unit / bar.tempo))
  (2 * parts + parts_per_ms) / (2 * parts_per_ms)
}

fn expected_summary(text: Str, performance: Performance) -> Text {
  ms = expected_milliseconds(performance.heard)
  seconds = "{ms % 60_000 / 1000}".pad_start(2, '0') + "." + "{ms % 1000}".pad_start(3, '0')
  count = performance.heard.size
  var missed = ""
  for at, line in text.lines() {
    if line.cut_text("| # ").1 is some(name) and not performance.reached.has(name) {
      missed += "\n  bar {name} (line {at + 1})"
    }
  }

  "Duration: {ms / 60_000}:{seconds} ({count} {if count == 1 { "bar" } else { "bars" }})\n"
    + "Never reached:{if missed.is_empty() { " none" } else { missed }}\n"
}

fn compare_with_model(seed: Int, style: Style, limit: Size = budget.most_steps) -> Outcome {
  composed = random_songs.compose(seed, style)
  text = random_songs.write(composed)
  expected = model.play(composed, limit)
  page = output(text, limit) catch problem {
    // An endless song may have a second mistake, and then either may be found first.
    if problem.message.contains("never ends") {
      expect model.visit(composed.lines).1 == :endless
    } else {
      expect problem.message.contains(expected.complaint)
      if expected.last_line is some(at) {
        expect text[problem.offset..].count("\n") == composed.lines.size - 1 - at
      }
    }

    return expected.outcome
  }

  expect expected.outcome == :finished
  expect read_back(page) == expected.heard
  expect page.ends_with(expected_summary(text, expected))
  :finished
}

fn can_end_in(style: Style, outcome: Outcome) -> Bool {
  match outcome {
    :broken_move | :open_bend => style is not :plain
    :caught_by_capo => style is :with_capo
    else => true
  }
}

test "a random song is played as the model plays it" (seed: Int, style: Style) {
  _ = compare_with_model(seed, style)
}

test "thousands of songs agree with the model, and end in every way" {
  set_time_limit(120s)
  style = each(Style.all)
  var counts = Map<Outcome, Int>()
  for seed in 0..song_count { counts.increment(compare_with_model(seed, style)) }
  outcomes = Outcome.all.filter(outcome => can_end_in(style, outcome))
  expect outcomes.all(outcome => outcome is :too_long or (counts.get(outcome) else 0) >= 100)
}

test "a random song is played with just the steps that the model counts, and not one fewer" {
  set_time_limit(120s)
  style = each(Style.all)
  for seed in 0..song_count / 2 {
    Performance { outcome: :finished, steps, .. } =
      model.play(random_songs.compose(seed, style)) else continue
    expect compare_with_model(seed, style, steps) == :finished
    expect steps == 0 or compare_with_model(seed, style, steps - 1) == :too_long
  }
}

test "under a low limit, a random song is refused for whatever the model meets first" {
  set_time_limit(120s)
  style = each(Style.all)
  var counts = Map<Outcome, Int>()
  for seed in 0..song_count { counts.increment(compare_with_model(seed, style, seed % 60)) }
  outcomes = Outcome.all.filter(outcome => can_end_in(style, outcome))
  expect outcomes.all(outcome => (counts.get(outcome) else 0) >= 50)
}

// Agreeing means little unless the songs have the hard cases, so these tests check that they do.

test "the random songs carry ties on every string into shifted bars that are played again" {
  set_time_limit(120s)
  var strings = Set<Int>()
  for seed in 0..song_count {
    performance = model.play(random_songs.compose(seed, :plain))
    if performance.outcome != :finished { continue }

    var labels = Set<Text>()
    for bar in performance.heard {
      is_replayed = labels.has(bar.label)
      labels.add(bar.label)
      if not is_replayed or not bar.label.contains("+") or bar.time.count == 4 { continue }

      for string, note in bar.beats[0].strings {
        if note.starts_with("(") { strings.add(string) }
      }
    }
  }

  expect strings.size == 6
}

test "the random songs have every sign over a bar line, and some that differ when played again" {
  set_time_limit(120s)
  var signs = Set<Text>(), changes = Set<Text>()
  for seed in 0..song_count {
    performance = model.play(random_songs.compose(seed, :ornate))
    if performance.outcome != :finished { continue }

    var first_heard = Map<Text, HeardBeat>()
    for bar in performance.heard {
      first = first_heard.get_or_insert(bar.label, bar.beats[0])
      for string, note in bar.beats[0].strings {
        signs.add(note.first_bytes(1))
        changes.add(first.strings[string].first_bytes(1) + note.first_bytes(1))
      }
    }
  }

  expect ["h", "p", "/", "\\", "r"].all(sign => signs.has(sign))
  expect ["/\\", "\\/", "r(", "(r"].all(change => changes.has(change))
}

test "the random songs have every link over a move of the capo, and bars under two capos" {
  set_time_limit(120s)
  var signs = Set<Text>(), replays = 0
  for seed in 0..song_count {
    performance = model.play(random_songs.compose(seed, :with_capo))
    if performance.outcome != :finished { continue }

    var first_capos = Map<Text, Int>()
    for at, bar in performance.heard {
      if first_capos.get_or_insert(bar.label, bar.capo) != bar.capo { replays += 1 }
      if at == 0 or performance.heard[at - 1].capo == bar.capo { continue }

      for note in bar.beats[0].strings { signs.add(note.first_bytes(1)) }
    }
  }

  expect ["(", "h", "p", "/", "\\", "r"].all(sign => signs.has(sign))
  expect replays >= 100
}
