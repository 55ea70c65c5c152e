import ./helpers { played }

const lick = `riff lick { | 1:3/1 | 1:5/1 | }`

test "a riff is played only where it's asked for, and its bars are numbered apart" {
  expect played("| r/1 | {lick} | r/1 | play lick play lick") == "1 2 lick.1 lick.2 lick.1 lick.2"
}

test "a riff may play earlier riffs, and their shifts add up" {
  expect played("{lick} riff solo \{ play lick -5 | 1:0/1 | play lick +2 } play solo +5")
    == "lick.1 lick.2 solo.1+5 lick.1+7 lick.2+7"
}

test "a shift has to keep every note on the neck" {
  expect played("{lick} play lick -3 play lick +31") == "lick.1-3 lick.2-3 lick.1+31 lick.2+31"
  expect played("{lick} play lick -4") == "bar lick.1-4 would need fret -1 on string 1"
  expect played("{lick} play lick +32") == "bar lick.2+32 would need fret 37 on string 1"
}

test "ties into and out of a riff go by the shifted frets" {
  held = `riff held { | ~1:3/2 1:5 | }`
  expect played("{held} | 1:5/1 | play held +2 | ~1:7/1 |") == "1 held.1+2 2"
  expect played("{held} | 1:3/1 | play held +2")
    == "nothing to tie 1:5 to: string 1 is at fret 3 when bar held.1+2 follows bar 1"
}
