# Notes

## Open questions about the spec
SPEC.md is a brief, so these were decided here, and the owner may want them otherwise.

- **Are repeats played again after a jump back?** Players differ. Here they are, unless the jump
  says `no-repeats`.
- **Does the time signature cross a jump?** The spec carries tuning, tempo and held notes, and
  doesn't name it. Here a bar keeps the time that it was written in, as on paper.
- **Is a riff's different last bar shifted with the riff?** Here it's played as written.
- **How long may a song be?** The spec sets no limit, so there's none. A site that runs strangers'
  songs should set a time limit, since a few lines can ask for billions of bars.

## Rules that must always hold
1. An alternate ending plays only on its numbered passes.
2. A jump marked `once` is taken once.
3. The note lengths in a bar fill it exactly.
4. A tied note continues the same string and fret, in the order actually played.
5. Tuning and tempo carry across every jump, and the duration is that of what was played.
6. Every written bar is either played or listed as never reached, and never both.
7. A song that would go on forever is refused, and a song that ends is never taken for one.
