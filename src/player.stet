// Plays a song bar by bar, and keeps all that carries over from one bar to the next.
import ./budget { Budget, TooLong }
import ./directions { actions_in }
import ./hand { Hand, can_play }
import ./music { Bar, Beat, Strings, Tempo }
import ./problem { Problem }
import ./riffs { ShiftedBar }
import ./route { Route }
import ./score { are_played_as, entries, entries_for }
import ./song { BarId, BarName, Part, Song, are_sound }
import ./steps
import ./stopwatch { Stopwatch }
import ./tuning { Setup }

pub data PlayedBar { id: BarId, name: BarName, bar: Bar, tempo: Tempo, setup: Setup }

pub type Player {
  pub readonly tempo: Tempo = 120,
  pub readonly setup: Setup = Setup {},
  pub readonly bars_played: Int = 0,
  pub readonly stopwatch: Stopwatch = Stopwatch.new(),
  reached: Set<BarId> = Set(),
  hand: Hand = Hand.new(),
  previous_name: BarName? = none,
  // Every bar that was played, in order.
  pub readonly heard: ProofOnly<List<PlayedBar>> = proof_only([]),
}
  // The duration is that of what was played, with each bar at its own tempo.
  claim @stopwatch.instants()
    == @heard.sum(played => stopwatch.instants_in(played.bar.meter.ticks(), played.tempo))
  claim @bars_played == @heard.size
  claim every id: BarId {
    @reached.has(id) == any played in @heard { played.id == id }
  }
  claim are_playable(@heard)
  // The hand holds the last notes that were heard, as the guitar was set up for them.
  claim match @heard.last() {
    some(played) => @hand.held == last_notes(played.bar) and @hand.setup == played.setup
    none => @hand.held == music.silence
  }

spec fn Player.beats_heard(self) -> Int { @heard.sum(played => played.bar.beats.size) }

pub spec fn last_notes(bar: Bar) -> Strings { bar.beats.last()?.strings else music.silence }

// Each beat can follow the one before it, which may be in the bar before. A song opens on silence.
pub spec fn may_follow(previous: PlayedBar?, played: PlayedBar) -> Bool {
  PlayedBar { bar, setup: now, .. } = played
  match previous {
    some(earlier) => can_play(last_notes(earlier.bar), earlier.setup, bar.beats, now)
    none => can_play(music.silence, now, bar.beats, now)
  }
}

pub spec fn are_playable(bars: [PlayedBar]) -> Bool {
  every at, played in bars { may_follow(bars.get(at - 1), played) }
}

// Plays the whole song, passing each bar to `listen`, and returns the player as it ends. It takes
// no more steps than `limit`.
pub fn perform<E>(
  song: Song,
  listen: fn(PlayedBar) fails E,
  limit: Size = budget.most_steps,
) -> Player {
  proved require are_sound(song.riffs)
  claim if succeeds { score.is_performance(song, result.heard) }

  // Unless it's too long, a song is refused only if there's no right way to play it.
  claim if fails Problem(_) { not score.can_be_played(song) }

  // No song that's over the limit gets through, and none that's within it is called too long.
  claim if succeeds { not steps.is_too_long(song, limit) }
  claim if fails TooLong(_) { steps.is_too_long(song, limit) }

  // Whatever else is counted, and however it ends, no more beats than that are ever played.
  claim before Player.play(earlier, _, _, bar) { earlier.beats_heard() + bar.beats.size <= limit }

  var player = Player {}, route = Route.new(song), budget = Budget.new(limit)
  while route.next(song, edit budget) is some(action) {
    spec done = actions_in(song, route.moves.count)

    invariant route.follows(song) and are_played_as(song, entries(song, done), player.heard)
    invariant player.tempo == score.tempo_after(done) and player.setup == score.setup_after(done)
    invariant budget.limit == limit and budget.spent == steps.taken_by(song, route.moves.count)
    invariant player.beats_heard() <= budget.spent
    decreases budget.left()

    match action {
      :tempo(tempo, _) => player.tempo = tempo
      :tuning(retuned, _) => player.setup.tuning = retuned
      :capo(capo, _) => player.setup.capo = capo
      :jump(_) => {}
      :play(part, offset) => {
        var unfolding = riffs.unfold(song, part)
        while unfolding.next(edit budget, offset) is some(next) {
          spec due = entries(song, actions_in(song, route.moves.count))

          invariant player.heard.size <= due.size
            and are_played_as(song, due[..player.heard.size], player.heard)
          invariant due[player.heard.size..]
            == entries_for(unfolding.to_come(), player.tempo, player.setup)
          invariant budget.limit == limit
            and budget.spent + unfolding.plays_to_come() + steps.beats_in(song, unfolding.to_come())
              == steps.taken_by(song, route.moves.count)
          invariant player.beats_heard() <= budget.spent
          decreases budget.left()

          proof score.next_bar_can_follow(song, route.moves.count, player.heard)
          listen(player.play_within_limit(song, next, part, offset, edit budget))
        }
      }
    }
  }

  proof steps.ends_within(song, route.moves.count, limit)
  player
}

pub fn Player.never_reached(self, song: Song) -> List<BarId> {
  // Every written bar is either played or listed, and never both.
  claim every id: BarId {
    result.has(id) == (0 <= Int(id) < song.bars.size and every played in @heard { played.id != id })
  }

  // They're listed once each, as they're written.
  claim every i in 1..result.size { Int(result[i - 1]) < Int(result[i]) }

  var missed = List<BarId>()
  for id: BarId, _ in song.bars {
    if not @reached.has(id) { missed.push(id) }
  }

  missed
}

// Whether there's any way to play this bar next.
spec fn Player.can_go_on_with(self, written: Bar, shift: Int) -> Bool {
  any played: PlayedBar {
    played.bar.is_shift_of(written, shift)
      and played.setup == @setup
      and may_follow(@heard.last(), played)
  }
}

// Takes a step for each beat of the next bar, and then shifts and plays it. The bar is one of a
// part's, which is written at `offset`. It's inline because a call for each bar is measurably
// slower.
inline fn Player.play_within_limit(
  edit self,
  song: Song,
  next: ShiftedBar,
  part: Part,
  offset: Size,
  edit budget: Budget,
) -> PlayedBar {
  claim if succeeds { @heard == old @heard + [result] }
  claim if fails Problem(_) {
    not (old self).can_go_on_with(song.bars[next.id].bar, next.shift)
  }

  ShiftedBar { id, shift } = next
  written = song.bars[id]
  name = BarName { ..written.name, shift }
  budget.spend(written.bar.beats.size, offset) catch too_long {
    // The limit falls inside this bar, so a mistake in the beats before it comes first.
    @check_opening(name, written.bar, budget.left(), shift, offset)
    if is_in_riff(part, id) { fail too_long }
    fail TooLong { ..too_long, offset: written.bar.beats[budget.left()].offset }
  }

  bar = written.bar.shifted(shift) catch off { fail off.problem(name.text(), offset) }
  @play(id, name, bar)
}

// Whether one of a part's bars is written inside a riff. The part's own `last` bar isn't.
fn is_in_riff(part: Part, id: BarId) -> Bool { part is :riff(call) and call.last != id }

fn Player.play(edit self, id: BarId, name: BarName, bar: Bar) -> PlayedBar {
  // A bar is refused just when one of its notes can't be played.
  claim succeeds == can_play(old @hand.held, old @hand.setup, bar.beats, old @setup)

  // Otherwise it's heard next, as it was given, with the tempo and setup that the player has.
  claim if succeeds {
    result.id == id
      and result.bar == bar
      and result.tempo == old @tempo
      and result.setup == old @setup
      and @heard == old @heard + [result]
  }

  @hand = @hand_after(name, bar.beats)
  @stopwatch.add(bar.meter.ticks(), @tempo)
  @bars_played += 1
  @reached.add(id)
  @previous_name = name
  played = PlayedBar { id, name, bar, tempo: @tempo, setup: @setup }
  @heard = proof_only(@heard + [played])
  played
}

fn Player.hand_after(self, name: BarName, beats: [Beat]) -> Hand {
  claim succeeds == can_play(@hand.held, @hand.setup, beats, @setup)
  claim if succeeds and beats.last() is some(last) {
    result.held == last.strings and result.setup == @setup
  }

  var hand = @hand
  hand.play(beats, @setup) catch broken { fail broken.problem(beats, name, @previous_name) }
  hand
}

// Looks for a mistake in a bar's first beats, when the limit falls before its end.
fn Player.check_opening(self, name: BarName, written: Bar, count: Size, shift: Int, offset: Size) {
  require count <= written.beats.size
  claim if fails { not @can_go_on_with(written, shift) }

  beats = music.shift_beats(written.beats[..count], shift) catch off {
    fail off.problem(name.text(), offset)
  }

  prove every played: PlayedBar {
    if played.bar.is_shift_of(written, shift) {
      every at, beat in beats { beat.strings == played.bar.beats[at].strings }
    }
  }

  _ = @hand_after(name, beats)
}
