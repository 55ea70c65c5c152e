// Lemmas which show that a mistake part of the way through rules out any performance.
part of score

proof fn entries_only_grow(song: Song, actions: [Action], more: [Action]) {
  require actions.is_prefix_of(more)
  claim entries(song, actions).is_prefix_of(entries(song, more))

  if actions.size < more.size { entries_only_grow(song, actions, more[..more.size - 1]) }
}

proof fn performance_starts_with(song: Song, moves: Int, bars: [PlayedBar]) {
  require moves >= 0, is_performance(song, bars)

  spec due = entries(song, actions_in(song, moves))
  claim due.size <= bars.size and are_played_as(song, due, bars[..due.size])

  prove every all: Moves {
    if is_over_after(song, all.count) {
      due.is_prefix_of(entries(song, actions_in(song, all.count)))
    }
  } by {
    directions.end_has_every_action(song, moves, all.count)
    entries_only_grow(song, actions_in(song, moves), actions_in(song, all.count))
  }
}

proof fn has_same_notes(song: Song, entry: Entry, one: PlayedBar, other: PlayedBar) {
  require is_played_as(song, entry, one), is_played_as(song, entry, other)
  claim one.setup == other.setup and one.bar.beats.size == other.bar.beats.size
  claim every at, beat in one.bar.beats { beat.strings == other.bar.beats[at].strings }
}

proof fn has_to_follow(song: Song, moves: Int, heard: [PlayedBar], next: PlayedBar) {
  spec due = entries(song, actions_in(song, moves))

  require moves >= 0, heard.size < due.size
  require are_played_as(song, due[..heard.size], heard), is_played_as(song, due[heard.size], next)

  claim if can_be_played(song) { player.may_follow(heard.last(), next) }

  prove every bars: List<PlayedBar> {
    if is_performance(song, bars) { player.may_follow(heard.last(), next) }
  } by {
    performance_starts_with(song, moves, bars)
    at = heard.size
    has_same_notes(song, due[at], bars[at], next)
    if at > 0 {
      has_same_notes(song, due[at - 1], bars[at - 1], heard[at - 1])
    }
  }
}

pub proof fn next_bar_can_follow(song: Song, moves: Int, heard: [PlayedBar]) {
  spec due = entries(song, actions_in(song, moves))

  require moves >= 0, heard.size < due.size, are_played_as(song, due[..heard.size], heard)

  spec can_follow = any next: PlayedBar {
    is_played_as(song, due[heard.size], next) and player.may_follow(heard.last(), next)
  }

  claim if can_be_played(song) { can_follow }

  prove every bars: List<PlayedBar> {
    if is_performance(song, bars) { can_follow }
  } by {
    performance_starts_with(song, moves, bars)
    has_to_follow(song, moves, heard, bars[heard.size])
  }
}
