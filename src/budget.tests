import ./helpers { played_bars }
import ./source { Source }
import ./tokens { Tokens }

// Returns the word that a refusal as too long points at, or any other refusal's message.
fn stopped_by(text: Str, limit: Size) -> Text? {
  _ = played_bars(text, limit) catch e {
    return match e {
      Problem(problem) => problem.message
      TooLong(too_long) => Tokens.new(Source(text[too_long.offset..])).peek().text
    }
  }

  none
}

// Tries every limit from 0 up, and so lists what takes each step, and then any mistake.
fn counted(text: Str) -> Text {
  var words = List<Text>()
  while stopped_by(text, words.size) is some(word) {
    words.push(word)
    if word.contains(" ") { break }
  }

  words.join(" ")
}

test "each note, chord and rest takes a step, and so does each tempo and tuning" {
  expect counted("| 1:0/4 ~1:0 (2:1 3:2) r | tempo 120 tuning E A D G B E")
    == "1:0 ~1:0 ( r tempo tuning"
}

test "a capo takes a step each time, even if it changes nothing" {
  expect counted(`capo 0 repeat 2 { capo 2 } stop capo 3`) == "capo repeat capo repeat capo stop"
}

test "marks, times and what's never reached take no steps" {
  expect counted(`mark a time 2/4 riff b { | r/2 | } stop | r/2 | tempo 60`) == "stop"
}

test "each pass takes a step, and so does each ending, played or not" {
  expect counted(`repeat 2 { ending 2 { | r/1 | } }`) == "repeat ending repeat ending r"
  expect counted(`mark a repeat 2 { } jump a once no-repeats`) == "repeat repeat jump repeat jump"
}

test "a jump that's taken takes one more step for each block around its mark" {
  expect counted(`jump a repeat 2 { ending 1 { mark a } }`) == "jump jump jump repeat ending"
  expect counted(`repeat 1 { mark a jump a once }`) == "repeat jump jump jump"
  expect counted(`repeat 1 { stop after a jump a } mark a`) == "repeat stop jump"
}

const lick = `riff lick { | 1:3/2 1:5 | 1:7/1 | }`

test "a step inside a riff is put down to the song's play" {
  expect counted("{lick} play lick") == "play play play play"
  expect counted("{lick} riff two \{ play lick last | r/1 | } play two")
    == "play play play play play"
}

test "a bar that's replaced takes no steps, but a play that leads to it does" {
  expect counted("{lick} play lick last | 2:0/2 2:1 |") == "play play play 2:0 2:1"
  expect counted(`riff a { | 1:0/1 | } riff b { play a } play b last | r/1 |`) == "play play r"
}

test "a mistake in a bar is reported only if its beat is within the limit" {
  expect counted("| r/4 1:0 ~1:1 r |")
    == "r 1:0 ~1:1 nothing to tie 1:1 to: string 1 is at fret 0 in bar 1"
  expect counted(`riff a { | r/2 1:0/4 r | } play a -1`)
    == "play play play bar a.1-1 would need fret -1 on string 1"
  expect counted("| 1:x/4 1:5v p1:0b2 r |")
    == "1:x 1:5v p1:0b2 can't play the bend on 1:0: string 1 is open in bar 1"

  both = `riff a { | ~1:5/2 1:0 | } play a -1`
  expect stopped_by(both, 2)
    == "nothing to tie 1:4 to: string 1 isn't sounding when bar a.1-1 opens the song"
  expect stopped_by(both, 3) == "bar a.1-1 would need fret -1 on string 1"
}

test "a jump is refused for where it leads only if all its steps are within the limit" {
  expect counted("mark a jump a")
    == "jump jump the song never ends: this jump is taken again and again"
  expect counted(`jump a repeat 2 { ending 2 { mark a } }`)
    == "jump jump jump mark a is in an ending that isn't played on pass 1"
}
