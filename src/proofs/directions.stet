// Lemmas about the way through a song.
part of directions

pub proof fn stays_lost(
  song: Song,
  frames: [Frame],
  path: [Size],
  depth: Int,
  deeper: Int,
  skip: Int,
) {
  require 0 <= depth <= deeper, land(song, frames, path, depth, skip) is none
  claim land(song, frames, path, deeper, skip) is none

  if depth < deeper { stays_lost(song, frames, path, depth, deeper - 1, skip) }
}

// Nothing changes once the song is over, or refused.
proof fn stays_stopped(song: Song, steps: Int, later: Int) {
  require 0 <= steps <= later, is_over_after(song, steps) or place_after(song, steps) is none
  claim place_after(song, later) == place_after(song, steps)

  if steps < later { stays_stopped(song, steps, later - 1) }
}

pub proof fn refused_song_never_ends(song: Song, steps: Int) {
  require steps >= 0, place_after(song, steps) is none
  claim not ends(song)

  prove every other: Steps { not is_over_after(song, other.count) } by {
    if other.count >= steps {
      stays_stopped(song, steps, other.count)
    } else if other.count >= 0 {
      // Had it ended earlier, it would have stayed over.
      stays_stopped(song, other.count, steps)
    }
  }
}

proof fn same_future(song: Song, first: Int, second: Int, more: Int) {
  require first >= 0, second >= 0, more >= 0, place_after(song, first) == place_after(song, second)
  claim place_after(song, first + more) == place_after(song, second + more)

  if more > 0 { same_future(song, first, second, more - 1) }
}

// Any time after the second visit to a place is like a time one lap earlier.
proof fn is_never_over(song: Song, first: Int, second: Int, steps: Int) {
  require 0 <= first < second, place_after(song, first) == place_after(song, second)
  require not is_over_after(song, second)
  decreases max(steps, 0)
  claim not is_over_after(song, steps)

  if steps > second {
    same_future(song, first, second, steps - second)
    is_never_over(song, first, second, first + steps - second)
  } else if steps >= 0 and is_over_after(song, steps) {
    stays_stopped(song, steps, second)
  }
}

pub proof fn circling_song_never_ends(song: Song, first: Int, second: Int) {
  require 0 <= first < second, place_after(song, first) == place_after(song, second)
  require not is_over_after(song, second)
  claim not ends(song)

  prove every steps: Steps { not is_over_after(song, steps.count) } by {
    is_never_over(song, first, second, steps.count)
  }
}

proof fn actions_only_grow(song: Song, steps: Int, later: Int) {
  require 0 <= steps <= later
  claim actions_in(song, steps).is_prefix_of(actions_in(song, later))
  claim if is_over_after(song, steps) { actions_in(song, later) == actions_in(song, steps) }

  if steps < later {
    actions_only_grow(song, steps, later - 1)
    if is_over_after(song, steps) { stays_stopped(song, steps, later - 1) }
  }
}

pub proof fn end_has_every_action(song: Song, steps: Int, all: Int) {
  require steps >= 0, is_over_after(song, all)
  claim actions_in(song, steps).is_prefix_of(actions_in(song, all))

  if steps <= all {
    actions_only_grow(song, steps, all)
  } else {
    // Steps past the end add nothing.
    actions_only_grow(song, all, steps)
  }
}
