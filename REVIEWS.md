# Reviews

## 2027-01-07, at 2808292
One bug, which takes a song written to do harm. No wrong answer or crash was found.

### Bug: the list of bars never reached takes memory out of all proportion to the text
- **Input:** a 200 KB song with one riff, which has a long name and is never played.

      python3 -c "print('riff ' + 'a' * 100000 + ' { |' + 'r/1|' * 25000 + ' }')" > song.tab
      tmp/main song.tab > /dev/null

- **Right answer:** the list is printed in a few MB. README.md said that memory keeps in proportion to
  the text, and its tests allow 100 times the text's size. With a `play` of that riff added, the song
  prints every one of those names in 14 MB.
- **What it did:** it printed the list and exited with 0, but took 4,776 MB. Halving both numbers gives
  1,197 MB, so at that rate a song of 500 KB would take 30 GB. It takes no steps, so the limit doesn't
  stop it. No musician would write this, but any contributor to a site could send it.
- README.md now names this exception, in its last sentence. Take that out when it's fixed.

### For the owner to decide
Each of these follows README.md or NOTES.md, and could still hurt someone.
1. **Should the output have a limit?** A 20 KB song, `riff NAME { | r/1 | } repeat 600000 { play NAME }`
   with a name of 10,000 letters, is within the steps and prints 42 GB in 35 s. A limit on a name's
   length would deal with both this and the bug.
2. **Should a note carry over a move of the capo?** This is the open question in NOTES.md.
   `| 3:5/1 | capo 2 | ~3:5/1 |` is refused, and `~3:3` is drawn as `5` tied to `(3)`. Some that are
   accepted can't be played by hand: `| 3:1/1 | capo 2 | h3:0/1 |` hammers on to an open string,
   `| 3:0/1 | capo 5 | s3:0/1 |` slides from one to another, and `| 3:2b4/1 | capo 2 | ~3:0/1 |`
   releases a bend on one.
3. **Should a jump from outside be able to land in a later ending?** A segno in a second ending, as in
   `repeat 2 { … ending 2 { mark s … } } … jump s once`, is refused, though a player would know where
   to go. Adding `no-repeats` gets there, but skips the other repeats too.
4. **Should a jump out of a repeat and back keep its pass?**
   `repeat 2 { … jump x mark back … } stop mark x … jump back` starts pass 1 again each time, so it's
   refused as endless.

### What was tried
- 60,000 random songs against a new player written for this review, comparing the whole output or the
  kind of refusal. They mixed every kind of note, setting, riff, repeat and jump, with names such as
  `capo` and `once`, comments and three kinds of line break. 36,820 played, and none differed.
- 20,000 damaged songs: cut short, doubled, or with text put in or taken out. Each was played, or refused
  with one line.
- The 24 given cases, and about 90 by hand: the edges of numbers, lengths, shifts and the capo, nested
  `last` bars, `no-repeats`, odd spaces and control characters.
- A link, a folder, odd file names, a full disk, closed input and output, and playtab's own output.
- Songs of up to 50 MB, 2,000,000 bars, 500,000 riffs, 200,000 nested repeats and 9,504 beats in a
  bar. Apart from those with long names above, each took under 5 s and 500 MB.
