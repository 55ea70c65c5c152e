// Reads printed tablature back into bars, so that a page can be compared with the model.
import ./model { Heard, HeardBeat, ModelTime }

// Returns what's written after a word in a heading, such as `[tempo 96, time 3/4]`.
fn setting(heading: Str, word: Str) -> Str? {
  rest = try heading.cut_text("{word} ").1
  rest.trim_suffix("]").cut(',').0
}

fn number(text: Str?) -> Int { text?.to_int() else panic("a heading's values are numbers") }

// Reads one bar's beats from the six strings and the row of lengths, between two columns. A note
// has to be drawn exactly above its length, and any sign in the column before.
fn read_beats(rows: [Str], from: Int, to: Int) -> List<HeardBeat> {
  lengths = rows[6].pad_end(to)
  var beats = List<HeardBeat>(), start = from
  for end in from + 1..=to {
    if end < to and (lengths[end] == ' ' or lengths[end - 1] != ' ') { continue }

    // A bar's last column has no note after it, so it has to be a dash.
    expect end < to or rows[..6].all(row => row[end - 1] == '-')
    strings =
      rows[..6].map(row => Text(row[start - 1..end - 1].trim_prefix("-").trim_end_chars("-")))
    beats.push(HeardBeat { strings, length: lengths[start..end].trim_end() })
    start = end
  }

  beats
}

// Reads the bars back from the printed tablature.
pub fn read_back(page: Str) -> List<Heard> {
  var heard = List<Heard>(), tempo = 0, time = ModelTime { count: 0, unit: 0 }, named = ""
  var capo = 0
  lines = page.lines()
  for at, line in lines {
    if setting(line, "tempo") is some(value) { tempo = number(value) }
    if setting(line, "tuning") is some(value) { named = value }
    if setting(line, "capo") is some(value) {
      expect number(value) != capo
      capo = number(value)
    }

    if setting(line, "time") is some(value) {
      (count, unit) = value.cut('/')
      time = ModelTime { count: number(count), unit: number(unit) }
    }

    is_first_string = line.contains("|") and not lines[at - 1].contains("|")
    if not is_first_string { continue }

    rows = lines[at..at + 7]
    tuning = rows[..6].map(row => Text(row[..2].trim()))
    expect tuning.reversed().join(" ") == named
    var from = 4
    for label in lines[at - 1].words() {
      to = from + line[from..].find_or_end('|')
      heard.push(Heard { label, beats: read_beats(rows, from, to), tuning, capo, tempo, time })
      from = to + 2
    }
  }

  heard
}
