// Lemmas about the route.
part of route

// Two visits with the same landing are to the same place, so the song goes round forever.
proof fn lands_again(song: Song, landing: Landing, steps: Int) {
  require landing.was_within(song, steps - 1), landing.is_at(song, place_after(song, steps))
  claim not directions.ends(song)

  prove every earlier: Steps {
    if 0 <= earlier.count < steps and landing.is_at(song, place_after(song, earlier.count)) {
      not directions.ends(song)
    }
  } by {
    directions.taken_only_grows(song, earlier.count, steps)
    directions.circling_song_never_ends(song, earlier.count, steps)
  }
}
