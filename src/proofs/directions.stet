// Lemmas about the way through a song.
part of directions

pub proof fn stays_lost(
  song: Song,
  frames: [Frame],
  path: [Size],
  depth: Int,
  deeper: Int,
  no_repeats_until: Int,
) {
  require 0 <= depth <= deeper, land(song, frames, path, depth, no_repeats_until) is none
  claim land(song, frames, path, deeper, no_repeats_until) is none

  if depth < deeper {
    stays_lost(song, frames, path, depth, deeper - 1, no_repeats_until)
  }
}

// Nothing changes once the song is over, or refused.
proof fn stays_stopped(song: Song, moves: Int, later: Int) {
  require 0 <= moves <= later, is_over_after(song, moves) or place_after(song, moves) is none
  claim place_after(song, later) == place_after(song, moves)

  if moves < later { stays_stopped(song, moves, later - 1) }
}

pub proof fn refused_song_never_ends(song: Song, moves: Int) {
  require moves >= 0, place_after(song, moves) is none
  claim not ends(song)

  prove every other: Moves { not is_over_after(song, other.count) } by {
    if other.count >= moves {
      stays_stopped(song, moves, other.count)
    } else if other.count >= 0 {
      // Had it ended earlier, it would have stayed over.
      stays_stopped(song, other.count, moves)
    }
  }
}

proof fn same_future(song: Song, first: Int, second: Int, more: Int) {
  require first >= 0, second >= 0, more >= 0, place_after(song, first) == place_after(song, second)
  claim place_after(song, first + more) == place_after(song, second + more)

  if more > 0 { same_future(song, first, second, more - 1) }
}

// Any time after the second visit to a place is like a time one lap earlier.
proof fn is_never_over(song: Song, first: Int, second: Int, moves: Int) {
  require 0 <= first < second, place_after(song, first) == place_after(song, second)
  require not is_over_after(song, second)
  decreases max(moves, 0)
  claim not is_over_after(song, moves)

  if moves > second {
    same_future(song, first, second, moves - second)
    is_never_over(song, first, second, first + moves - second)
  } else if moves >= 0 and is_over_after(song, moves) {
    stays_stopped(song, moves, second)
  }
}

pub proof fn circling_song_never_ends(song: Song, first: Int, second: Int) {
  require 0 <= first < second, place_after(song, first) == place_after(song, second)
  require not is_over_after(song, second)
  claim not ends(song)

  prove every moves: Moves { not is_over_after(song, moves.count) } by {
    is_never_over(song, first, second, moves.count)
  }
}

proof fn actions_only_grow(song: Song, moves: Int, later: Int) {
  require 0 <= moves <= later
  claim actions_in(song, moves).is_prefix_of(actions_in(song, later))
  claim if is_over_after(song, moves) { actions_in(song, later) == actions_in(song, moves) }

  if moves < later {
    actions_only_grow(song, moves, later - 1)
    if is_over_after(song, moves) { stays_stopped(song, moves, later - 1) }
  }
}

pub proof fn end_has_every_action(song: Song, moves: Int, all: Int) {
  require moves >= 0, is_over_after(song, all)
  claim actions_in(song, moves).is_prefix_of(actions_in(song, all))

  if moves <= all {
    actions_only_grow(song, moves, all)
  } else {
    // Moves past the end add nothing.
    actions_only_grow(song, all, moves)
  }
}
