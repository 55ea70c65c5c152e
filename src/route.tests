import ./helpers { played }
import ./model
import ./player
import ./random_songs
import ./reader
import ./source { Source }

test "a jump marked once is taken once, and then passed" {
  expect played("| r/1 | mark segno | r/1 | jump segno once | r/1 |") == "1 2 2 3"
  expect played("mark top | r/1 | jump top once | r/1 | jump top once") == "1 1 2 1 2"
}

test "once means once in the song, and not once on each pass" {
  expect played(`repeat 3 { jump on once | r/1 | mark on | r/1 | }`) == "2 1 2 1 2"
}

test "after remembers a jump from an earlier pass too" {
  song = `repeat 2 { mark s | r/1 | jump c after s | r/1 | jump s mark c | r/1 | }`
  expect played(song) == "1 2 1 3 1 3"
}

test "any other jump is taken every time" {
  expect played(`repeat 2 { | r/1 | jump on | r/1 | mark on } | r/1 |`) == "1 1 3"
}

test "a jump within a repeat stays on its pass" {
  expect played(`repeat 2 { mark a | r/1 | ending 2 { | r/1 | jump a once } }`) == "1 1 2 1 2"
}

test "a repeat that was left starts again at pass 1, even in its middle" {
  expect played(`mark a repeat 2 { | r/1 | ending 2 { jump a once } }`) == "1 1 1 1"
  expect played(`repeat 2 { | r/1 | mark a | r/1 | } jump a once`) == "1 2 1 2 2 1 2"
  expect played(`repeat 2 { ending 2 { jump a } } repeat 2 { | r/1 | mark a | r/1 | }`) == "2 1 2"
}

test "a jump can't enter an ending on another pass" {
  expect played(`jump a repeat 2 { | r/1 | ending 1 { mark a | r/1 | } }`) == "2 1"
  expect played(`jump a repeat 2 { | r/1 | ending 2 { mark a | r/1 | } }`)
    == "mark a is in an ending that isn't played on pass 1"
  expect played(`repeat 2 { ending 1 { mark a | r/1 | } ending 2 { jump a once } }`)
    == "mark a is in an ending that isn't played on pass 2"
}

test "a held note crosses a jump" {
  expect played("| 2:1/1 | jump coda | 2:3/1 | mark coda | ~2:1/1 |") == "1 3"
  expect played("| 2:1/1 | mark segno | ~2:1/1 | 2:3/1 | jump segno once")
    == "nothing to tie 2:1 to: string 2 is at fret 3 when bar 2 follows bar 3"
}

test "da capo al fine" {
  expect played("mark top | r/1 | stop after top | r/1 | jump top") == "1 2 1"
}

test "dal segno al coda" {
  song = "| r/1 | mark segno | r/1 | jump coda after segno | r/1 | jump segno mark coda | r/1 |"
  expect played(song) == "1 2 3 2 4"
}

test "a jump may wait for another and then happen once" {
  expect played("mark a | r/1 | jump a once after b jump b once mark b | r/1 | jump a once")
    == "1 2 1 1 2"
}

test "walking past a mark isn't a jump to it" {
  expect played("mark a stop after a | r/1 | jump a") == "1"
}

test "a stop ends the song from inside any repeat" {
  expect played(`repeat 9 { repeat 9 { | r/1 | ending 2 { stop } } } | r/1 |`) == "1 1"
}

const endless = "the song never ends: this jump is taken again and again"

// Returns how many bars are played before a song is refused, which it has to be.
fn bars_before_refusal(text: Str) -> Int {
  song = reader.read_song(Source(text))
  var bars = 0
  expect player.perform(song, _ => bars += 1) fails Problem { .. }
  bars
}

test "a song that goes round forever is refused" {
  expect played("mark top | r/1 | jump top") == endless
  expect played("mark a jump a") == endless
  expect played("mark a jump b once | r/1 | mark b jump c mark c jump a") == endless
  expect played(`mark a repeat 3 { | r/1 | ending 3 { jump a } }`) == endless
}

test "a jump out of a repeat and back forgets its pass" {
  expect played(`repeat 2 { | r/1 | jump x mark back } stop mark x jump back`) == endless
}

test "an endless song is refused within a few laps, however many jumps came first" {
  var text = ""
  for i in 0..300 { text += "mark m{i} | r/1 | jump m{i} once " }
  expect bars_before_refusal(text + "jump m0") <= 600 + 3 * 300
}

test "an endless song is refused within two laps, however many passes came first" {
  lead_in = `ending 1-299 { jump c }`
  lap = `ending 300 { repeat 100 { | r/1 | } }`
  text = "repeat 300 \{ jump b mark a {lead_in} {lap} mark b jump a mark c }"
  expect bars_before_refusal(text) <= 2 * 100
}

test "any endless song is refused within two laps" {
  set_time_limit(120s)
  is_maze = each(false, true)
  var endless_songs = 0
  for seed in 0..5000 {
    composed = if is_maze { random_songs.maze(seed) } else { random_songs.compose(seed, :plain) }
    (visited, :endless) = model.visit(composed.lines, laps: 2) else continue
    endless_songs += 1

    expect bars_before_refusal(random_songs.write(composed))
      <= visited.sum(visit => model.bars_of(composed.riffs, composed.lines[visit.at]).size)
  }

  expect endless_songs >= 500
}

// The jumps to `out` are forgotten with their block, so only `jump top` can show the loop.
test "an endless song is refused though its jump back is under another no-repeats each time" {
  count = each(1..=9)
  turns = `repeat 2 { ending 1 { jump out no-repeats } }`.repeat(count)
  text = "mark top | r/1 | jump a repeat 1 \{ mark out jump top mark a {turns} jump a }"
  expect played(text) == endless

  // The first lap is a lead-in, since its jumps are new.
  expect bars_before_refusal(text) <= 3 * count
}

test "a jump that's taken many times needn't be endless" {
  expect played(`repeat 4 { jump b mark a | r/1 | jump c mark b jump a mark c }`) == "1 1 1 1"

  exits = "jump x once jump x once jump x once jump x once stop"
  expect played("mark a | r/1 | {exits} mark x jump a") == "1 1 1 1 1"
}

const verse = `repeat 2 { | r/1 | ending 1 { | r/1 | } ending 2 { | r/1 | } }`

test "no-repeats goes straight to the last ending" {
  expect played("mark top {verse} jump top once") == "1 2 1 3 1 2 1 3"
  expect played("mark top {verse} jump top once no-repeats") == "1 2 1 3 1 3"
  expect played(`repeat 2 { | r/1 | ending 2 { mark a | r/1 | } } jump a once no-repeats`)
    == "1 1 2 2"
}

test "repeats count again once the player is back at the jump" {
  expect played(`repeat 2 { mark a repeat 2 { | r/1 | } jump a once no-repeats | r/1 | }`)
    == "1 1 1 2 1 1 2"
}

test "no-repeats leaves alone the repeats that are written after the jump" {
  expect played(`mark a repeat 2 { | r/1 | ending 1 { jump a no-repeats } } repeat 2 { | r/1 | }`)
    == "1 1 2 2"
}

test "no-repeats lasts through another jump" {
  song = """
    mark top | 1:1/1 | jump verse after top | 1:2/1 |
    mark verse repeat 2 \{ | 1:3/1 | } jump top once no-repeats
    """

  expect played(song) == "1 2 3 3 1 3"
}

test "another jump's own no-repeats doesn't shorten it" {
  song = """
    mark top | 1:1/1 |
    mark sign repeat 2 \{ | 1:2/1 | }
    jump sign once after top no-repeats
    repeat 2 \{ | 1:3/1 | }
    jump top once no-repeats
    """

  expect played(song) == "1 2 2 3 3 1 2 2 3"
}

test "no-repeats ends in a coda, and a jump back doesn't revive it" {
  song = """
    mark top
    mark sign repeat 2 \{ | 1:1/1 | }
    stop after sign
    jump coda after top
    | 1:2/1 |
    jump top no-repeats
    mark coda repeat 2 \{ | 1:3/1 | }
    jump sign
    """

  expect played(song) == "1 1 2 1 3 3 1 1"
}

test "no-repeats ends when the player skips the ending that its jump is in" {
  inner = `repeat 2 { | r/1 | ending 1 { jump a once no-repeats } }`
  expect played("repeat 2 \{ mark a repeat 2 \{ | r/1 | } {inner} }") == "1 1 2 1 2 1 1 2 2"
}

test "no-repeats does nothing on a forward jump" {
  expect played(`repeat 2 { repeat 2 { | r/1 | } jump a no-repeats mark a }`) == "1 1 1 1"
}

test "a jump that lands past the no-repeats jump starts a repeat around both on pass 1" {
  song = `mark a jump b after a repeat 2 { | r/1 | jump a once no-repeats mark b | r/1 | }`
  expect played(song) == "1 2 1 2"
}

test "under no-repeats, any jump into a repeat lands on its last pass" {
  song =
    `mark a jump b after a repeat 2 { | r/1 | ending N { mark b | r/1 | } } jump a once no-repeats`
  expect played(song.replace("N", "2")) == "1 1 2 2"
  expect played(song.replace("N", "1")) == "mark b is in an ending that isn't played on pass 2"
}

test "a jump back that's taken again under no-repeats needn't be endless" {
  song = """
    jump start
    mark verse repeat 2 \{ | 1:1/1 | ending 1 \{ jump again } ending 2 \{ | 1:2/1 | stop } }
    mark start jump verse
    mark again jump start no-repeats
    """

  expect played(song) == "1 1 2"
}

test "thousands of mazes of repeats and jumps are played as the model plays them" {
  set_time_limit(120s)
  var finished = 0
  for seed in 0..5000 {
    maze = random_songs.maze(seed)
    expected = model.play(maze)
    answer = played(random_songs.write(maze))
    if expected.outcome is :finished {
      expect answer == expected.heard.map(bar => bar.label).join(" ")
      finished += 1
    } else {
      expect answer.contains(expected.complaint)
    }
  }

  expect finished >= 2000
}
