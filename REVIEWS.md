# Reviews

## 2027-01-07, at 2808292
One bug, which takes a song written to do harm. No wrong answer or crash was found.

### Bug: the list of bars never reached takes memory out of all proportion to the text
- **Input:** a 200 KB song with one riff, which has a long name and is never played.

      python3 -c "print('riff ' + 'a' * 100000 + ' { |' + 'r/1|' * 25000 + ' }')" > song.tab
      tmp/main song.tab > /dev/null

- **Right answer:** the list is printed in a few MB. README.md said that memory keeps in proportion to
  the text, and its tests allow 100 times the text's size. With a `play` of that riff added, the song
  prints every one of those names in 14 MB.
- **What it did:** it printed the list and exited with 0, but took 4,776 MB. Halving both numbers gives
  1,197 MB, so at that rate a song of 500 KB would take 30 GB. It takes no steps, so the limit doesn't
  stop it. No musician would write this, but any contributor to a site could send it.
- README.md now names this exception, in its last sentence. Take that out when it's fixed.

### For the owner to decide
Each of these follows README.md or NOTES.md, and could still hurt someone.
1. **Should the output have a limit?** A 20 KB song, `riff NAME { | r/1 | } repeat 600000 { play NAME }`
   with a name of 10,000 letters, is within the steps and prints 42 GB in 35 s. A limit on a name's
   length would deal with both this and the bug.
2. **Should a note carry over a move of the capo?** This is the open question in NOTES.md.
   `| 3:5/1 | capo 2 | ~3:5/1 |` is refused, and `~3:3` is drawn as `5` tied to `(3)`. Some that are
   accepted can't be played by hand: `| 3:1/1 | capo 2 | h3:0/1 |` hammers on to an open string,
   `| 3:0/1 | capo 5 | s3:0/1 |` slides from one to another, and `| 3:2b4/1 | capo 2 | ~3:0/1 |`
   releases a bend on one.
3. **Should a jump from outside be able to land in a later ending?** A segno in a second ending, as in
   `repeat 2 { … ending 2 { mark s … } } … jump s once`, is refused, though a player would know where
   to go. Adding `no-repeats` gets there, but skips the other repeats too.
4. **Should a jump out of a repeat and back keep its pass?**
   `repeat 2 { … jump x mark back … } stop mark x … jump back` starts pass 1 again each time, so it's
   refused as endless.

### What was tried
- 60,000 random songs against a new player written for this review, comparing the whole output or the
  kind of refusal. They mixed every kind of note, setting, riff, repeat and jump, with names such as
  `capo` and `once`, comments and three kinds of line break. 36,820 played, and none differed.
- 20,000 damaged songs: cut short, doubled, or with text put in or taken out. Each was played, or refused
  with one line.
- The 24 given cases, and about 90 by hand: the edges of numbers, lengths, shifts and the capo, nested
  `last` bars, `no-repeats`, odd spaces and control characters.
- A link, a folder, odd file names, a full disk, closed input and output, and playtab's own output.
- Songs of up to 50 MB, 2,000,000 bars, 500,000 riffs, 200,000 nested repeats and 9,504 beats in a
  bar. Apart from those with long names above, each took under 5 s and 500 MB.

## 2027-01-07, at d447c29
No new bug was found. The code hasn't changed since the review above, so its bug and its four questions
are still open.

### For the owner to decide
Each of these can be read out of README.md or NOTES.md, and could still hurt someone. The first three
exit with 0 and give no warning, not even a bar never reached.
1. **Should `no-repeats` last through another jump?** This D.C. leaves out bar 2 the second time:

       mark top | 1:1/1 | jump verse after top | 1:2/1 |
       mark verse repeat 2 { | 1:3/1 | } jump top once no-repeats

   A player would play bars 1 2 3 3 1 3. It prints 1 2 3 3 1 3 3, because `jump verse` turns the
   repeats back on. Giving it `no-repeats` too doesn't help, since the repeat is written after it.
2. **Should a D.S. al Coda inside a repeat start afresh on each pass?**

       repeat 2 { mark s | 1:1/1 | jump c after s | 1:2/1 | jump s mark c | 1:3/1 | }

   Without the repeat it plays bars 1 2 1 3. With it, it plays 1 2 1 3 1 3, and not that twice, because
   `after` remembers the first pass's jump. The passage has to be written out again, with new marks.
3. **Should a form feed or a vertical tab end a comment?** Unicode counts both as line breaks, and a
   word processor may write them, but NOTES.md lists neither.
   `printf '# intro\f| 1:0/1 |\n| 1:2/1 |' | tmp/main` loses the first bar, and so does `\v`.
4. **Does "the first mistake" mean the first in the text?** With `jump nowhere` on line 1 and a short
   bar on line 3, line 3 is reported. A missing mark is only reported once all the text reads well.

### What was tried
- The exact line, column and words of refusals, which the review above compared only by kind. 40,000
  random songs went against a new player: 18,805 were refused and 21,195 played, and none differed. For
  those that played, it compared the bars' names and the list of those never reached, with their lines.
- The limit at any point of a song. About half of those songs began with enough empty passes to leave
  only a few steps, so that it fell on beats, riffs, `last` bars, passes and jumps, and met other mistakes.
- The capo ticket's rule that old songs print just the same. The 20,000 songs with no capo also went
  through a build of 5d0d54a, with the same output, messages and exit codes.
- Input and output that stall for two minutes, a named pipe written late, non-blocking pipes, a
  terminal, a connection that's reset, a limit on file size, and seven signals while reading and while
  printing. No song was cut short with exit code 0.
- About 30 large songs aimed at the reader and the tables: 200,000 `last` bars for a bar of 9,504 beats,
  2,000,000 passes out of order, names made to collide, long chains of jumps back, every tempo, and
  300 MB of comments. Each took under 2 s, and at most about 55 times its size beyond the first 8 MB.
- About 50 songs and command lines by hand: Fine and codas in repeats, `time` in endings and riffs,
  other tabs' notation, and a song's output added to its own file.
