// Memory keeps in proportion to the text, whatever the song.
import tasks
import ./budget { TooLong }
import ./helpers { output }
import ./problem { Problem }
import ./report
import ./source { Source }

// Returns how many bytes are printed, and fails if that takes too much memory for the text's size.
// A jump at every depth takes more steps than a song may, so the limit is raised by default.
fn unroll_in_proportion(text: Str, limit: Size = 10 * budget.most_steps) -> Int {
  tasks.isolated(limits: tasks.Limits { memory: 100 * text.size }, () => {
    var size = 0
    report.unroll(Source(text), bytes => size += bytes.size, limit)
    size
  })
}

// Each `N` becomes a number, which makes its names unique.
table Passage | text: Str {
  bar         | "| 1:0/1 |"
  settings    | "tempo 90 time 2/4 tuning D A D G B E | r/2 |"
  riff        | `riff rN { | 1:0/1 | } play rN +2 last | r/1 |`
  unreached   | "jump aN | r/1 | mark aN"
  once_back   | "mark aN | r/1 | jump aN once"
  always_back | "jump bN mark aN | r/1 | jump cN mark bN jump aN mark cN"
}

test "memory keeps in proportion to the text, however deep any passage is nested" {
  set_time_limit(120s)
  depth = 2000
  passage = each(Passage.all)
  opening = each(`repeat 1 {`, `ending 1-2 {`)
  var text = `repeat 2 {`
  for i in 0..depth { text += " {opening} {passage.text.replace("N", "{i}")}" }
  expect unroll_in_proportion(text + "}".repeat(depth + 1)) > depth
}

test "marks in deeply nested repeats take little memory" {
  var text = ""
  for i in 0..3000 { text += "repeat 1 \{ mark m{i} " }
  expect unroll_in_proportion(text + "| r/1 |" + "}".repeat(3000)) == output("| r/1 |").size
}

test "many jumps back, each taken under many a no-repeats, take little memory" {
  set_time_limit(120s)
  var chain = "mark m0 jump on"
  for i in 1..=600 { chain += " mark m{i} jump m{i - 1}" }
  turns = `repeat 2 { ending 1 { jump m600 no-repeats } }`.repeat(400)
  text = "repeat 2 \{ jump on {chain} mark on {turns} } | r/1 |"
  expect unroll_in_proportion(text) == output("| r/1 |").size
}

// Each `N` becomes the riff's name.
table Use  | text: Str {
  unplayed | ""
  played   | "play N"
  replaced | "play N +2 last | r/1 |"
  marked   | "jump N play N mark N"
}

test "a riff is refused, or takes memory and output in proportion, however long its name is" {
  set_time_limit(120s)
  name = "a".repeat(each(1, 40, 41, 1000, 100_000))
  bars = 25_000
  text = "riff {name} \{ |{"r/1|".repeat(bars)} } {each(Use.all).text.replace("N", name)}"
  if name.size <= 40 {
    expect bars < unroll_in_proportion(text) < 400 * bars
  } else {
    expect unroll_in_proportion(text) fails Problem { offset: 5, .. }
  }
}

test "a song that's too long takes little memory to refuse" {
  name = "a".repeat(40)
  text = "riff {name} \{ {"| r/1 |".repeat(2000)} } repeat 2000000 \{ play {name} }"
  expect unroll_in_proportion(text, limit: 100) fails TooLong { .. }
}
