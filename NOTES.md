# Notes

## Rules that must always hold
1. An alternate ending plays only on its numbered passes.
2. A jump marked `once` is taken once.
3. Under `no-repeats`, each repeat written before that jump starts on its last pass, whatever other
   jumps are taken. When a jump lands past that jump, its `no-repeats` is over first, so a repeat
   around both starts on pass 1.
4. The note lengths in a bar fill its time exactly, `last` bars too.
5. Every tie, hammer-on, pull-off, slide and release comes from the note really played before it on
   its string, across bar lines, repeats, jumps, shifts and moves of the capo. A tie stays at the same
   fret of the neck, and the others go the way that they're drawn. None is carried over a move of the
   capo from at or behind either capo.
6. No open string is ever bent, even one that's open at the capo.
7. Every bar is played and shown with the tuning, tempo and capo that the player last came to,
   whatever repeats and jumps came between. The duration is that of what was played.
8. Every written bar is either played or listed as never reached, and never both.
9. Every song is played whole or refused. It's never cut short, and never followed past the limit of
   2,000,000 steps. It's refused if it breaks these rules, would go on forever or is over the limit,
   and not otherwise. A song that ends is never called endless, nor one within the limit too long.
10. Memory keeps in proportion to the text, with no exception.

## Other rules that a user would notice

### Writing a song
- The text has to be UTF-8, and may have a byte-order mark.
- A name begins with an ASCII letter, and goes on with letters, digits, `-` and `_`. Riffs and marks
  have separate names, and each is known outside the block that it's written in.
- A note's letters are lower case. Anything after its `/` is read as the length, so `3:7/4v` is
  reported there.
- A slide may start or end on an open string, a pull-off may end on one, and one may have vibrato.
- A tuning has no octaves, and D# is the same pitch as Eb. A string that's retuned and then put back,
  with no bar between, keeps its note for a tie, a hammer-on, a pull-off or a slide. A capo doesn't
  make up for a retuning, even if the pitch comes out the same.
- A shift is at most 36 frets either way.
- `after` has to name a mark that some jump goes to. A jump that's never taken isn't a mistake, even
  `jump a after a` with no other jump to `a`.
- An ending for a pass that never comes isn't a mistake. Its bars are listed as never reached.
- A bar that's never reached still has to be full and well written, but its shift isn't checked.
- A song with no bars is played, and takes no time.

### Which mistake is reported, and where
- Only the first mistake is reported. Mistakes in the text come before those in the playing.
- Of the mistakes in one bar's playing, a shift off the neck comes first, then the earliest beat, then
  its thinnest string. A note's tie, hammer-on, pull-off or slide comes before its bend, but coming
  from at or behind a capo that has moved is its last fault.
- A note that can't be played is reported where it's written, even inside a riff, and with its fret as
  shifted. On a bar's first beat the message names the bar before too, even for a bend. If a fret
  is wrong and the capo has just moved, it also says where both notes are on the neck.
- A shift that takes a note off the neck is reported at the song's `play`.
- A riff's name that's too long is reported even if the riff is never played. In a `play` it's just a
  riff that hasn't been defined.
- An endless song is reported at one of the jumps back in its loop. A mistake that only shows on a
  later lap may be reported in its place.

### Counting steps
- A bar that `last` replaces takes no steps, but a `play` still takes one, even if its only bar is
  replaced.
- A repeat's one pass under `no-repeats` takes a step. A pass that a jump lands in takes none of its
  own, even if the mark is just after the `{`. The blocks around a mark all count, also those that
  the player was already in.
- A pass that's the step too many is reported at the word `repeat`, and a jump's extra steps at the
  jump. The `last` bar of the song's own `play` isn't inside a riff, so it's reported at its beat.
- Steps are counted before what takes them is done. So a beat or a jump that goes past the limit
  makes the song too long, even if it has another mistake or shows the song to be endless. A mistake
  in an earlier beat of that bar comes first.

### What's printed
- Lines of tablature wrap between bars at 80 columns, and a wider bar gets a line of its own. A change
  of tuning, tempo or time starts a new line, as one of the capo does.
- A bar after `last` is numbered with the song or the riff that it's written in.
- Only a tied note is drawn as a release. Any other note after a bend has just its own sign, if any.
- The duration is in minutes and seconds, however long it is.
- A riff's bar is never reached if the riff is never played, or if `last` always replaces that bar.
