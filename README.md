# playtab

playtab is a command for people who write guitar tablature. Riffs, repeats, alternate endings and jumps
make a song shorter to write, but they're easy to get wrong. playtab follows the song as a player
would, and prints its bars in playing order, its duration and any bars that are never reached. If the
song can't be played, it says where and why.

## Running it
Build it with the Stet toolchain, and give it a song:

    stet build -o tmp/playtab
    tmp/playtab examples/porch.tab

With no file, or with `-`, it reads standard input. For a mistake in the song it prints only
`FILE:LINE:COLUMN: what's wrong`, on standard error.

| Exit code | Meaning |
|-|-|
| 0 | The song was played, even if some bars are never reached. |
| 1 | The song has a mistake. |
| 2 | An option is wrong, or the input can't be read. |
| 3 | Some of the output was lost. |
| 141 | The output's pipe was closed, as after `\| head`. No message is printed. |

## An example
This is examples/porch.tab:

    tempo 96

    riff boogie {
      | (6:0 5:2)/4 (6:0 5:4) (6:0 5:2) (6:0 5:4) |
      | 6:0/4 6:3/8 6:4 5:2/2 |
    }

    mark segno
    repeat 2 {
      ending 1 { play boogie }
      ending 2 { play boogie +5 last | 4:2/4 3:1 (2:0 1:0)/2 | }
    }
    jump coda after segno

    tempo 120
    | (~2:0 ~1:0)/2. r/4 |
    jump segno once no-repeats
    | 6:0/1 |  # The coda is taken before the player gets here.

    mark coda
    | (~2:0 ~1:0)/2 (6:0 5:2 4:2 3:1) |

It prints this:

    [tuning E A D G B E, tempo 96, time 4/4]
        boogie.1          boogie.2          boogie.1+5        1
    E |-----------------|-----------------|-----------------|---------0-----|
    B |-----------------|-----------------|-----------------|---------0-----|
    G |-----------------|-----------------|-----------------|-----1---------|
    D |-----------------|-----------------|-----------------|-2-------------|
    A |-2---4---2---4---|-----------2-----|-7---9---7---9---|---------------|
    E |-0---0---0---0---|-0---3--4--------|-5---5---5---5---|---------------|
        4   4   4   4     4   8  8  2       4   4   4   4     4   4   2

    [tempo 120]
        2             boogie.1+5        1               4
    E |-(0)---------|-----------------|---------0-----|-(0)---------|
    B |-(0)---------|-----------------|---------0-----|-(0)---------|
    G |-------------|-----------------|-----1---------|-------1-----|
    D |-------------|-----------------|-2-------------|-------2-----|
    A |-------------|-7---9---7---9---|---------------|-------2-----|
    E |-------------|-5---5---5---5---|---------------|-------0-----|
        2.      r4    4   4   4   4     4   4   2       2     2

    Duration: 0:18.000 (8 bars)
    Never reached:
      bar 3 (line 18)

Above each bar is its name. The song's bars are numbered as they're written, and `boogie.1+5` is the
first bar written in the riff boogie, five frets up. Below are the lengths. Tied notes are in
parentheses.

## The language
Line breaks count as spaces, and a word that begins with `#` starts a comment. A line ends with LF,
CR LF, a lone CR, a form feed, a vertical tab, or Unicode's next-line, line or paragraph separator.
Each of those ends a comment, and counts in line numbers.

A tab is a space, and so are the no-break and other spaces of a web page: U+00A0, U+1680, U+2000 to
U+200A, U+202F, U+205F and U+3000. When a message quotes a word with any other character outside ASCII,
such as a zero-width space, it also gives the first one's code, as in `U+200B`.

### Bars
A bar is a row of beats between two `|`, whose lengths have to fill it exactly.

| Write | For |
|-|-|
| `3:5` | String 3, fret 5. String 1 is the thinnest, and frets go from 0 to 36. |
| `(6:0 5:2)` | A chord |
| `r` | A rest |
| `~3:5` | A tied note. The beat played just before it must have that string and fret of the neck. |
| `h3:7` | A hammer-on to fret 7 from a lower one, drawn as `h7` |
| `p3:5` | A pull-off to fret 5 from a higher one, drawn as `p5` |
| `s3:9` | A slide to fret 9 from any other, drawn as `/9` going up and `\9` going down |
| `3:7b9` | Fret 7, bent up by 1 to 6 frets to sound as fret 9, and drawn as `7b9`. It may sound above fret 36. |
| `3:7v` | Vibrato, drawn as `7~` |
| `6:x` | A muted note, drawn as `x`. It has no fret, so a shift leaves it alone. It isn't a rest. |
| `3:5/8` | A length: 1, 2, 4, 8, 16, 32 or 64. `/4.` and `/4..` are dotted, and `/8t` is a triplet. |

The first beat of a bar needs a length. A later beat without one is as long as the beat before it.

A note may have one of `~`, `h`, `p` and `s` in front, then a bend, then `v`, with no spaces, as in
`s3:7b9v/4`. A muted note takes none of these. Each note of a chord has its own.

A hammer-on, pull-off or slide comes from its string's note in the beat played just before, as a tie
does, so it's judged and drawn afresh each time round. Frets are compared after shifts and with any
capo added, bends are ignored, and an open string is fret 0. None of the four can open the song, come
from a muted note or cross its string's retuning.

A shift moves both numbers of a bend, and a string that's open after the shift can't be bent. A tied
note has only the bend and vibrato that are written on it. So `3:7 ~3:7b9` bends a held note,
`3:7b9 ~3:7b9` holds a bend, and `3:7b9 ~3:7` releases it, which is drawn as `r(7)`.

The signs `h`, `p`, `/`, `\` and `r` take the place of the dash before their note. So this song:

    | 3:5/8 h3:7 p3:5 s3:9 s3:7 (4:x 3:x) 3:7b9v/4 | ~3:7b9/2 ~3:7 |

is drawn like this:

        1                        2
    E |------------------------|-------------|
    B |------------------------|-------------|
    G |-5-h7-p5-/9-\7--x--7b9~-|-(7b9)r(7)---|
    D |----------------x-------|-------------|
    A |------------------------|-------------|
    E |------------------------|-------------|
        8  8  8  8  8  8  4      2     2

A note that can't be played is refused at its beat, and only if it's reached.

### Settings
These go between bars.

| Write | For | At first |
|-|-|-|
| `tempo 96` | Quarter notes to the minute, from 1 to 999 | 120 |
| `tuning D A D F# A D` | The open strings, from the thickest. A tie can't cross its string's retuning. | E A D G B E |
| `capo 2` | The capo's fret, from 0 to 12 | 0, which is no capo |
| `time 6/8` | The time of the bars that are written after it, with up to 99 beats | 4/4 |

Tempo, tuning and capo change when the player comes to them, and carry across jumps. So to get the
first tempo back after a jump, write it after the mark. A bar keeps its written time across jumps. A
pickup bar needs its own time, such as `time 1/4`.

Frets count from the capo, and are written and drawn as they would be without it. With `capo 2`, `3:5`
is played at the neck's seventh fret, and `3:0` is an open string. The capo shows in the heading, as in
`[tuning E A D G B E, capo 2, tempo 96, time 4/4]`, unless the song opens without one. A bar with
another capo than the bar before it starts a new line, under a heading such as `[capo 0]`.

When the capo moves, a tie, hammer-on, pull-off or slide goes by the frets of the neck. So after
`| 3:5/1 | capo 2`, the same note is `~3:3`, `~3:5` is refused, and `s3:4` is drawn as `/4`, going up.
But if a bar's capo differs from that of the bar played before it, the note that one of those comes
from has to lie above both the old capo and the new one, and not at or behind either. So
`| 3:1/1 | capo 2 | h3:0/1 |` is refused, and an open string is never carried over a move.

### Riffs
| Write | To |
|-|-|
| `riff NAME { … }` | Define a riff, before it's used. It holds bars, `play` of earlier riffs, and `time`, which lasts to its end. |
| `play NAME` | Play it |
| `play NAME +5` | Play it five frets up, open strings too, or down with `-5`. Shifts of riffs in riffs add up. |
| `play NAME +5 last \| 1:0/1 \|` | Play this bar in place of its last one. The `+5` doesn't shift this bar. |
| `play NAME last time 2/4 \| 1:0/2 \|` | The same, in another time. The bars written after it keep the time that they had. |

A shifted fret has to stay within 0 to 36, counted from the capo.

A riff's name may have at most 40 characters. A longer one is a mistake, reported at the name where
it's defined. A mark's name has no limit.

Without its own `time`, a `last` bar takes that of the bar that it replaces, even if that comes from
an inner riff or from another `last`.

### Repeats and jumps
| Write | To |
|-|-|
| `repeat 3 { … }` | Play something three times in all. Repeats may nest. |
| `ending 1, 3-4 { … }` | Play something only on those passes of the nearest repeat around it |
| `mark NAME` | Name a place |
| `jump NAME` | Go there, every time |
| `jump NAME once` | Go there only once in the whole song |
| `jump NAME after OTHER` | Go there only when a jump to OTHER has been taken earlier |
| `jump NAME no-repeats` | Go there, and play only the last pass of each repeat that's written before this jump, until the player is back at it or past it |
| `stop`, `stop after OTHER` | End the song |

A jump may have `once`, `after` and `no-repeats` together, in that order. D.C. al Fine is
`mark top … stop after top … jump top`, and the example shows D.S. al Coda.

Repeats are played again after a jump, unless it says `no-repeats`. A jump within a repeat stays on
its pass, and a jump into one from outside starts at pass 1. A jump into an ending on another pass is
refused, and so is a song that would never end.

`no-repeats` lasts until the player is back at its jump, or anywhere past it in the text, as in a coda.
Other jumps on the way don't end or shorten it, even those with their own `no-repeats`. Once it has
ended, jumping back doesn't revive it. So on a forward jump it does nothing. When a jump lands past a
`no-repeats` jump, that `no-repeats` is over first, so a repeat around both starts on pass 1.

Some things that a writer might not expect:
- A jump from outside a repeat can't land in a later ending. Write that ending after the repeat
  instead. (Under `no-repeats` the repeat starts on its last pass, so a jump can land in the last
  ending, and not in an earlier one.)
- A jump out of a repeat forgets its pass.
- `once` and `after` remember the whole song, and don't start afresh on each pass.
- A missing mark is reported only once the rest of the text reads well.

### How long a song may be
A song may take at most 2,000,000 steps, counted in playing order:
- one for each beat played, whether a note, a chord or a rest;
- one for each pass of a repeat that starts at its `{`;
- one for each `play` (inside riffs too), `ending`, `jump`, `stop`, `tempo`, `tuning` and `capo`,
  each time the player comes to it, whether or not it does anything;
- for a jump that's taken, one more for each repeat and ending around its mark.

A longer song is refused as too long, at what took the step too many, or at the song's `play` if
that's inside a riff. A mistake or an endless loop that's met sooner is reported instead.

The limit is on steps and not on the size of the output, so a short song can still print about a
gigabyte.

## What's proved, and what's tested
playtab reads a song, plays it, and puts the bars that were played on the page. The proofs cover the
playing, for every song. Reading the text and writing the page are only tested.

### Proved
**The order of the bars**
- The bars that are played are the whole song, in order, by the rules above. None is left out or added.
- A player who comes to an ending enters it on its numbered passes, and is never inside it on any
  other, even after a jump.
- A repeat's passes go in order up to its count, unless a jump leaves it. It starts on its last pass
  while a `no-repeats` covers it, and otherwise on pass 1. A jump within it stays on its pass.
- A jump marked `once` is never taken twice, and `after` waits just until a jump to its mark is taken.
- Every written bar is either played or counted as never reached, and never both.

**The notes**
- The lengths in a bar fill its time exactly, with no rounding of dots or triplets.
- A tie, hammer-on, pull-off or slide comes from the note played just before it on its string, at a
  fret of the neck that suits it. It never crosses a retuning of that string, or a move of the capo
  from at or behind either capo.
- The sign that's chosen for a note is true, such as a slide's direction or the `r` of a release.
- No open string is bent, even after a shift or at the capo.
- A shift moves each fret by that much, and changes nothing else in the notes.

**Settings and time**
- Each bar has the tempo, tuning and capo that the player last came to.
- The duration is the exact sum of the bars that are played, each at its own tempo, rounded once to
  the nearest millisecond. The count of bars is theirs too.

**Refusals**
- A song that was read is refused only if it can't be played by these rules, or is too long.
- An endless song is never accepted, and a song that ends is never taken for an endless one.
- Steps are counted just as above. No song is played past the limit, and none within it is called too
  long.
- Playing ends. A song is played twice by the same code, first to find mistakes and then to draw it,
  and this is proved for the first time.

### Only tested
- The text is read correctly. That covers its white space, notes, names and settings, which time each
  bar is in, how blocks nest, and where in the text each block, mark and jump is.
- The page shows what was played: the bars with their names and signs, the headings, the duration and
  the list of bars never reached.
- A refusal names the right mistake at the right place, nothing else is printed, and the exit code is
  right.
- An endless song is noticed within two laps of its loop, unless the limit comes first. A song that's
  too long is soon refused, however long its lists, names and riffs are.
- playtab doesn't crash, and its memory keeps in proportion to the text.

### Running the checks
    stet prove --thorough
    stet test --thorough --scripts

The proofs compare the code with a separate statement of what a song means, which is in
src/directions.stet, src/no_repeats_rule.stet, src/score.stet and src/steps.stet.

A module's tests are beside it, and these check the program as a whole:

| Where | What it checks |
|-|-|
| src/pages.tests | Short songs print just the right page. |
| src/against_model.tests | Thousands of random songs come out as they do from the slow, plain player in src/model.tests, also under low limits. |
| src/damaged_songs.tests | A damaged song is played or refused, and never crashes. |
| src/memory.tests | Memory keeps in proportion to the text. |
| src/main.tests | The command reads any kind of white space, and gives the right messages. |
| test/ | The built program has the right exit codes, and copes with very long, very deep and endless songs. |
