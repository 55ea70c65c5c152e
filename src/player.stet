// Plays a song bar by bar, and keeps all that carries over from one bar to the next.
import ./directions { actions_in }
import ./music { Bar, Strings, Tempo }
import ./problem { Problem }
import ./riffs { ShiftedBar }
import ./route { Route }
import ./score { are_played_as, entries, entries_for }
import ./song { BarId, Song, are_sound }
import ./steps
import ./stopwatch { Stopwatch }
import ./ties { BrokenTie, Hand }
import ./tuning { Tuning }

pub data PlayedBar { id: BarId, name: Text, bar: Bar, tempo: Tempo, tuning: Tuning }

pub type Player {
  pub readonly tempo: Tempo = 120,
  pub readonly tuning: Tuning = tuning.standard,
  pub readonly bars_played: Int = 0,
  pub readonly stopwatch: Stopwatch = Stopwatch.new(),
  reached: Set<BarId> = Set(),
  hand: Hand = Hand.new(),
  previous_name: Text? = none,
  // Every bar that was played, in order.
  pub readonly heard: ProofOnly<List<PlayedBar>> = proof_only([]),
}
  // The duration is that of what was played, with each bar at its own tempo.
  claim @stopwatch.instants()
    == @heard.sum(played => stopwatch.instants_in(played.bar.meter.ticks(), played.tempo))
  claim @bars_played == @heard.size
  claim every id: BarId {
    @reached.has(id) == any played in @heard { played.id == id }
  }
  claim all_ties_hold(@heard)
  claim match @heard.last() {
    some(played) => @hand.held == last_notes(played.bar) and @hand.tuning == played.tuning
    none => @hand.held == music.silence
  }

spec fn last_notes(bar: Bar) -> Strings { bar.beats.last()?.strings else music.silence }

// Each tie continues the beat before it, which may be in the bar before. None opens the song.
pub spec fn may_follow(previous: PlayedBar?, played: PlayedBar) -> Bool {
  PlayedBar { bar, tuning: now, .. } = played
  match previous {
    some(earlier) => ties.ties_hold(last_notes(earlier.bar), earlier.tuning, bar.beats, now)
    none => ties.ties_hold(music.silence, now, bar.beats, now)
  }
}

pub spec fn all_ties_hold(bars: [PlayedBar]) -> Bool {
  every at, played in bars { may_follow(bars.get(at - 1), played) }
}

// Plays the whole song, passing each bar to `listen`, and returns the player as it ends.
pub fn perform<E>(song: Song, listen: fn(PlayedBar) fails E) -> Player {
  proved require are_sound(song.riffs)
  claim if succeeds { score.is_performance(song, result.heard) }

  // A song is refused only if there's no right way to play it.
  claim if fails Problem(_) { not score.can_be_played(song) }

  // No song that's over the limit gets through.
  claim if succeeds { not steps.is_too_long(song, 2_000_000) }

  var player = Player {}, route = Route.new(song)
  while route.next(song) is some(action) {
    spec done = actions_in(song, route.moves.count)

    invariant route.follows(song) and are_played_as(song, entries(song, done), player.heard)
    invariant player.tempo == score.tempo_after(done) and player.tuning == score.tuning_after(done)

    match action {
      :tempo(tempo) => player.tempo = tempo
      :tuning(retuned) => player.tuning = retuned
      :jump(_) => {}
      :play(part, offset) => for ShiftedBar { id, shift } in riffs.unfold(song, part) {
        spec due = entries(song, actions_in(song, route.moves.count))

        invariant player.heard.size <= due.size
          and are_played_as(song, due[..player.heard.size], player.heard)
        invariant due[player.heard.size..]
          == entries_for(_rest.to_come(), player.tempo, player.tuning)

        proof score.shift_has_to_fit(song, route.moves.count, player.heard.size)
        written = song.bars[id]
        name = shifted_name(written.name, shift)
        bar = written.bar.shifted(shift) catch off {
          message = "bar {name} would need fret {off.fret} on string {off.string + 1}"
          fail Problem { offset, message }
        }

        spec next = PlayedBar { id, name, bar, tempo: player.tempo, tuning: player.tuning }
        proof score.ties_have_to_hold(song, route.moves.count, player.heard, next)
        listen(player.play(id, name, bar))
      }
    }
  }

  player
}

pub fn Player.never_reached(self, song: Song) -> List<BarId> {
  // Every written bar is either played or listed, and never both.
  claim every id: BarId {
    result.has(id) == (0 <= Int(id) < song.bars.size and every played in @heard { played.id != id })
  }

  // They're listed once each, as they're written.
  claim every i in 1..result.size { Int(result[i - 1]) < Int(result[i]) }

  var missed = List<BarId>()
  for id: BarId, _ in song.bars {
    if not @reached.has(id) { missed.push(id) }
  }

  missed
}

fn shifted_name(name: Str, shift: Int) -> Text {
  if shift > 0 { "{name}+{shift}" } else if shift < 0 { "{name}{shift}" } else { name }
}

fn Player.play(edit self, id: BarId, name: Str, bar: Bar) -> PlayedBar {
  claim succeeds == ties.ties_hold(old @hand.held, old @hand.tuning, bar.beats, old @tuning)
  claim if succeeds {
    result.bar == bar and @hand.held == bar.beats[bar.beats.size - 1].strings
  }

  claim if succeeds {
    result.id == id
      and result.tempo == old @tempo
      and result.tuning == old @tuning
      and @hand.tuning == result.tuning
  }

  claim if succeeds { @heard == old @heard + [result] }

  var hand = @hand  // A bar that's refused leaves the player as it was.
  hand.play(bar, @tuning) catch broken { fail @explain(broken, name, bar) }
  @hand = hand
  @stopwatch.add(bar.meter.ticks(), @tempo)
  @bars_played += 1
  @reached.add(id)
  @previous_name = name
  played = PlayedBar { id, name, bar, tempo: @tempo, tuning: @tuning }
  @heard = proof_only(@heard + [played])
  played
}

fn Player.explain(self, broken: BrokenTie, name: Str, bar: Bar) -> Problem {
  fault = match broken.cause {
    :silent => "isn't sounding"
    :other_fret(fret) => "is at fret {fret}"
    :retuned => "has been retuned"
  }

  moment = if broken.beat > 0 {
    "in bar {name}"
  } else if @previous_name is some(previous) {
    "when bar {name} follows bar {previous}"
  } else {
    "when bar {name} opens the song"
  }

  string = broken.string + 1
  Problem {
    offset: bar.beats[broken.beat].offset,
    message: "nothing to tie {string}:{broken.fret} to: string {string} {fault} {moment}",
  }
}
