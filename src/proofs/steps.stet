// Lemmas about a song's steps.
part of steps

proof fn only_grow(song: Song, moves: Int, later: Int) {
  require moves <= later
  decreases later - moves
  claim taken_by(song, moves) <= taken_by(song, later)
  claim if moves >= 0 and directions.is_over_after(song, moves) {
    taken_by(song, later) == taken_by(song, moves) and directions.is_over_after(song, later)
  }

  if moves < later { only_grow(song, moves, later - 1) }
}

pub proof fn ends_within(song: Song, all: Int, limit: Int) {
  require all >= 0, directions.is_over_after(song, all), taken_by(song, all) <= limit
  claim not is_too_long(song, limit)

  prove every moves: Moves { taken_by(song, moves.count) <= limit } by {
    only_grow(song, min(moves.count, all), max(moves.count, all))
  }
}
