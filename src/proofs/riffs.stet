// Lemmas about a riff's bars.
part of riffs

proof fn has_bars(song: Song, part: Part, shift: Int) {
  require are_sound(song.riffs), part.rank() <= song.riffs.size
  decreases part.rank()
  claim not bars_of(song, part, shift).is_empty()

  if part is :riff(call) {
    has_bars(song, song.riffs[call.riff].parts[0], shift + call.shift)
  }
}
