import ./helpers { played }

const lick = `riff lick { | 1:3/1 | 1:5/1 | }`

test "a riff is played only where it's asked for, and its bars are numbered apart" {
  expect played("| r/1 | {lick} | r/1 | play lick play lick") == "1 2 lick.1 lick.2 lick.1 lick.2"
}

test "a riff may play earlier riffs, and their shifts add up" {
  expect played("{lick} riff solo \{ play lick -5 | 1:0/1 | play lick +2 } play solo +5")
    == "lick.1 lick.2 solo.1+5 lick.1+7 lick.2+7"
}

test "a shift has to keep every note on the neck" {
  expect played("{lick} play lick -3 play lick +31") == "lick.1-3 lick.2-3 lick.1+31 lick.2+31"
  expect played("{lick} play lick -4") == "bar lick.1-4 would need fret -1 on string 1"
  expect played("{lick} play lick +32") == "bar lick.2+32 would need fret 37 on string 1"
}

test "ties into and out of a riff go by the shifted frets" {
  held = `riff held { | ~1:3/2 1:5 | }`
  expect played("{held} | 1:5/1 | play held +2 | ~1:7/1 |") == "1 held.1+2 2"
  expect played("{held} | 1:3/1 | play held +2")
    == "nothing to tie 1:5 to: string 1 is at fret 3 when bar held.1+2 follows bar 1"
}

test "a different last bar replaces the riff's own, and isn't shifted with it" {
  expect played("{lick} play lick +2 last | 1:0/1 | | r/1 | play lick")
    == "lick.1+2 1 2 lick.1 lick.2"
  expect played(`riff one { | r/1 | } play one last | r/1 |`) == "1"
}

test "the last bar of a riff may be that of a riff inside it" {
  expect played("{lick} riff two \{ play lick play lick } play two last | r/1 |")
    == "lick.1 lick.2 lick.1 1"

  turn = "{lick} riff turn \{ play lick last | 1:0/1 | }"
  expect played("{turn} play turn +1") == "lick.1+1 turn.1+1"
  expect played("{turn} play turn last | r/1 |") == "lick.1 1"
}

test "a bar that was replaced can't go off the neck, or be tied to" {
  expect played("{lick} play lick +33 last | r/1 |") == "lick.1+33 1"
  expect played("{lick} play lick last | ~1:5/1 |")
    == "nothing to tie 1:5 to: string 1 is at fret 3 when bar 1 follows bar lick.1"
}

const waltz = `riff waltz { time 3/4 | 1:0/2. | 1:2/2. | }`

test "a waltz's different last bar is in 3/4, though the song is in 4/4" {
  expect played("{waltz} play waltz last | 1:3/2. | | 1:5/1 |") == "waltz.1 1 2"
  expect played("{waltz} play waltz last | 1:3/1 |")
    == "this bar is 1/4 of a whole note too long for 3/4 time"
}

test "a last bar takes its time from an inner riff, and not from a `time` near it" {
  outer = "{waltz} riff outer \{ | r/1 | play waltz time 2/4 }"
  expect played("{outer} time 6/4 play outer last | r/2. |") == "outer.1 waltz.1 1"
}
