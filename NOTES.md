# Notes

## Open questions about the spec
- Which pass does a jump land on, if its mark is past a `no-repeats` jump but in a repeat that begins
  before it? In `mark a jump b after a repeat 2 { … jump a once no-repeats mark b … }`, the player
  only enters the repeat at `b`, where `no-repeats` is over, so it starts on pass 1. The other choice
  is its last pass, by rule 15.

## Rules that must always hold
1. An alternate ending plays only on its numbered passes.
2. A jump marked `once` is taken once.
3. The note lengths in a bar fill its time exactly, `last` bars too.
4. A tied note continues the same string and fret of the neck, in the order actually played.
5. Tuning and tempo carry across every jump, and the duration is that of what was played.
6. Every written bar is either played or listed as never reached, and never both.
7. A song that would go on forever is refused, and a song that ends is never taken for one.
8. Every song is played whole or refused. It's never cut short, and never followed past the limit of
   2,000,000 steps.
9. A song within the limit is never called too long.
10. Every hammer-on, pull-off, slide and release comes from the note really played before it on its
    string, and goes the way that it's drawn, across bar lines, repeats, jumps, shifts and moves of
    the capo.
11. No open string is ever bent, even one that's open at the capo.
12. No song that can be played by these rules is refused.
13. Every bar is shown under the capo that the player last came to, whatever repeats and jumps came
    between.
14. The rules for the capo change nothing in a song that has no `capo`.
15. Under `no-repeats`, each repeat written before that jump starts on its last pass, whatever other
    jumps are taken.
16. No note is carried over a move of the capo from at or behind either capo.
17. Memory keeps in proportion to the text, with no exception.

## Other rules that a user would notice
- Only the first mistake is reported. Mistakes in the text come before those in the playing.
- An endless song is reported at one of the jumps back in its loop. A mistake that only shows on a
  later lap may be reported in its place.
- A tied note is a beat, and takes a step. A bar that `last` replaces takes none, but a `play` still
  does, even if its only bar is replaced.
- A repeat's one pass under `no-repeats` takes a step. A pass that a jump lands in takes none of its
  own, even if the mark is just after the `{`. The blocks around a mark all count, also those that
  the player was already in.
- A pass that's the step too many is reported at the word `repeat`, and a jump's extra steps at the
  jump. The `last` bar of the song's own `play` isn't inside a riff, so it's reported at its beat.
- Steps are counted before what takes them is done. So a beat or a jump that goes past the limit
  makes the song too long, even if it has another mistake or shows the song to be endless. A mistake
  in an earlier beat of that bar comes first.
- A bar that's never reached still has to be full and well written. But its ties, hammer-ons,
  pull-offs, slides and shifts aren't checked, and nor is a bend of an open string, even outside a riff.
- A note that can't be played is reported at its beat, even inside a riff, and with its fret as
  shifted. On a bar's first beat the message names the bar before too, even for a bend. If a fret
  is wrong and the capo has just moved, it also says where both notes are on the neck.
- Of the mistakes in one bar's playing, a shift off the neck comes first, then the earliest beat, then
  its thinnest string. A note's tie, hammer-on, pull-off or slide comes before its bend, but coming
  from at or behind a capo that has moved is its last fault.
- A slide may start or end on an open string, a pull-off may end on one, and one may have vibrato.
- Only a tied note is drawn as a release. Any other note after a bend has just its own sign, if any.
- A note's letters are lower case. Anything after its `/` is read as the length, so `3:7/4v` is
  reported there.
- A riff's bar is never reached if the riff is never played, or if `last` always replaces that bar.
- An ending for a pass that never comes isn't a mistake. Its bars are listed as never reached.
- `after` has to name a mark that some jump goes to.
- A jump that's never taken isn't a mistake, even `jump a after a` with no other jump to `a`.
- A name begins with an ASCII letter, and goes on with letters, digits, `-` and `_`. Riffs and marks
  have separate names, and each is known outside the block that it's written in.
- A riff's name that's too long is reported even if the riff is never played. In a `play` it's just a
  riff that hasn't been defined.
- A bar after `last` is numbered with the song or the riff that it's written in.
- A shift is at most 36 frets either way. One that takes a note off the neck is reported at the
  song's `play`. A shifted fret goes from 0 to 36 above the capo, so it can't go behind the capo.
- A tuning has no octaves, and D# is the same pitch as Eb. A string that's retuned and then put back,
  with no bar between, keeps its note for a tie, a hammer-on, a pull-off or a slide. A capo doesn't
  make up for a retuning, even if the pitch comes out the same.
- The duration is added up exactly, and rounded once to the millisecond. It's in minutes and seconds.
- Lines of tablature wrap between bars at 80 columns, and a wider bar gets a line of its own. A change
  of tuning, capo, tempo or time starts a new line.
- A song with no bars is played, and takes no time.
- The text has to be UTF-8, and may have a byte-order mark.
