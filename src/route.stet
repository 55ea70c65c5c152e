// Finds the way through a song: its repeats and endings by the cursor, and its jumps by the log.
part proofs/route

import ./budget { Budget, TooLong }
import ./cursor { Cursor, Frame }
import ./directions { Place, Moves, actions_in, path_to, place_after }
import ./jumps { JumpLog }
import ./landings { Landings }
import ./problem { Problem }
import ./song { Action, JumpId, Song }
import ./steps

pub type Route {
  cursor: Cursor,
  log: JumpLog,
  // For the block at each depth, the jumps back that were taken on its present pass, and since the
  // last jump that was new. Each is kept under the innermost block around both it and its mark.
  jumps_back: List<Map<JumpId, Landings>> = [],
  pub readonly moves: ProofOnly<Moves> = proof_only(Moves { count: 0 }),
}
  claim @log.jumps == @cursor.song.jumps

spec fn Route.place(self) -> Place {
  Place { frames: @cursor.frames, no_repeats_until: @cursor.no_repeats.until, taken: @log.taken }
}

spec fn Route.has_gone_back(self, depth: Int, id: JumpId, no_repeats_until: Size) -> Bool {
  @jumps_back.get(depth) is some(jumps)
    and jumps.get(id) is some(landings)
    and landings.kept.has(no_repeats_until)
}

// The route is where the directions lead in its number of moves, by way of each of its jumps back.
pub spec fn Route.follows(self, song: Song) -> Bool {
  @cursor.song == song
    and @moves.count >= 0
    and place_after(song, @moves.count) == @place()
    and were_taken(song, @jumps_back, @place(), @moves.count)
}

pub fn Route.new(song: Song) -> Route {
  claim result.follows(song) and result.moves.count == 0

  Route { cursor: Cursor.new(song), log: JumpLog.new(song.jumps) }
}

// Moves on to the next thing to do, or returns none at the end of the song. If that's a jump, it
// has been dealt with. It takes every step on the way, apart from those of a bar or a riff.
pub fn Route.next(edit self, song: Song, edit budget: Budget) -> Action? {
  proved require @follows(song) and budget.spent == steps.taken_by(song, @moves.count)
  spec done = actions_in(song, old @moves.count)

  // Nothing on the way is left out, added or out of order.
  claim if succeeds {
    @follows(song) and match result {
      some(action) => actions_in(song, @moves.count) == done + [action]
      none =>
        actions_in(song, @moves.count) == done and directions.is_over_after(song, @moves.count)
    }
  }

  claim if succeeds { result is some(:jump(_)) or identical(@log, old @log) }

  // A song that ends is never refused as endless, or for any of its jumps.
  claim if fails Problem(_) { not directions.ends(song) }

  claim budget.limit == old budget.limit
  claim if fails TooLong(_) { steps.is_too_long(song, budget.limit) }
  claim if succeeds {
    budget.spent + steps.to_play(song, result) == steps.taken_by(song, @moves.count)
      and budget.spent >= old budget.spent
      and (result is none or steps.taken_by(song, @moves.count) > old budget.spent)
  }

  while not @cursor.frames.is_empty() {
    // The only move that's free is out of a block.
    decreases (budget.left(), @cursor.frames.size)

    if @advance(song, edit budget) is some(action) { return action }
  }

  none
}

fn Route.advance(edit self, song: Song, edit budget: Budget) -> Action? {
  proved require @follows(song) and not @cursor.frames.is_empty()

  // No move is made once the song is past its limit, even in a song that's refused in the end.
  proved require budget.spent == steps.taken_by(song, @moves.count)

  claim if succeeds {
    @follows(song)
      and @moves.count == old @moves.count + 1
      and result == directions.action_ahead(song, old @cursor.frames)
      and (result is some(:jump(_)) or identical(@log, old @log))
  }

  claim if fails Problem(_) { not directions.ends(song) }

  claim budget.limit == old budget.limit
  claim if fails TooLong(_) { steps.taken_by(song, old @moves.count + 1) > budget.limit }
  claim if succeeds {
    budget.spent + steps.to_play(song, result) == steps.taken_by(song, @moves.count)
      and budget.spent >= old budget.spent
      and (steps.taken_by(song, @moves.count) > old budget.spent
        or (result is none and @cursor.frames.size < (old @cursor.frames).size))
  }

  // Between jumps, a jump back is forgotten only when its pass is over.
  claim if succeeds and result is not some(:jump(_)) {
    every depth in 0..(old @cursor.frames).size {
      @jumps_back.get(depth) == (old @jumps_back).get(depth)
        or (depth == (old @cursor.frames).size - 1 and (old @cursor).is_pass_over())
    }
  }

  if @cursor.step_ahead() is some(offset) { budget.spend(1, offset) }
  if @cursor.is_pass_over() { @jumps_back.truncate(@cursor.frames.size - 1) }

  @moves = proof_only(Moves { count: @moves.count + 1 })
  action = @cursor.advance()
  if action is some(:jump(id)) { @meet_jump(song, id, edit budget) }

  action
}

// Takes the jump that the player has come to, if it's due.
fn Route.meet_jump(edit self, song: Song, id: JumpId, edit budget: Budget) {
  proved require @cursor.song == song and @moves.count >= 1
  proved require place_after(song, @moves.count) == directions.after_jump(song, @place(), id)
  proved require were_taken(song, @jumps_back, @place(), @moves.count - 1)
  spec is_due = (old @log).is_due(id)
  spec is_new = is_due and not (old @log).taken.has(id)

  claim if is_due {
    @log.times_taken.has(id) and match song.jumps[id].target {
      some(mark) => fails or @cursor.is_at_path(path_to(song, song.marks[mark].spot))
      none => succeeds and @cursor.frames.is_empty()
    }
  } else {
    succeeds and @cursor.frames == old @cursor.frames and identical(@jumps_back, old @jumps_back)
  }

  // Within the limit, a jump is refused only if it leads into an ending for other passes, or round
  // and round.
  claim if succeeds { @follows(song) }
  claim if fails Problem(_) { not directions.ends(song) }

  spec total = old budget.spent + steps.to_land(song, old @log.taken, :jump(id))
  claim budget.limit == old budget.limit
  claim if total > budget.limit {
    fails TooLong(_)
  } else {
    budget.spent == total and not fails TooLong(_)
  }

  // A jump back isn't taken again on one pass under a `no-repeats`, or the lack of one, that it's
  // remembered under, unless a new jump came between.
  claim if succeeds
      and is_due
      and song.jumps[id].target is some(mark)
      and song.marks[mark].offset < song.jumps[id].offset {
    every depth in 0..(old @cursor.frames).size {
      if directions.parts_at(old @cursor.frames, path_to(song, song.marks[mark].spot), depth) {
        @has_gone_back(depth, id, @cursor.no_repeats.until)
          and (is_new or not (old self).has_gone_back(depth, id, @cursor.no_repeats.until))
      }
    }
  }

  // Only a new jump forgets the other jumps back of a block that it stays inside.
  claim if succeeds and is_due and not is_new and song.jumps[id].target is some(mark) {
    every depth, jumps in old @jumps_back {
      if directions.shares_block(old @cursor.frames, path_to(song, song.marks[mark].spot), depth) {
        every other, landings in jumps {
          @jumps_back.get(depth) is some(now)
            and now.has(other)
            and (other == id or now.get(other) == landings)
        }
      }
    }
  }

  jump = song.jumps[id]
  jumps_ever_taken = @log.times_taken.size
  if not @log.decide(id) { return @cursor.pass_over(jump) }

  // A new jump is spent, or ends another's wait, so the song may go another way from now on.
  if @log.times_taken.size > jumps_ever_taken { @jumps_back.clear() }

  target = jump.target else return @cursor.stop(jump)
  mark = song.marks[target]
  path = song.path_to(mark.spot)
  budget.spend(path.size - 1, jump.offset)
  spec from = @cursor.frames
  depth = @cursor.take_jump(jump, mark, path) catch wrong {
    proof directions.refused_song_never_ends(song, @moves.count)
    message = "mark {mark.name} is in an ending that isn't played on pass {wrong.pass}"
    fail Problem { offset: jump.offset, message }
  }

  prove every outer in 0..=depth {
    start_of_pass(@cursor.frames, outer) == start_of_pass(from, outer)
  }

  @jumps_back.truncate(depth + 1)  // The passes of the blocks that it left are over.
  if mark.offset > jump.offset { return }

  // An endless song has to keep jumping back, and the outermost of those jumps stays on one pass.
  // Under the same `no-repeats` it lands just as it did before, so it's noticed by the second lap.
  no_repeats_until = @cursor.no_repeats.until
  proof lands_alike(song, from, path, depth, path.size - 1, no_repeats_until)
  @jumps_back.grow_to(depth + 1, Map())
  edit landings = @jumps_back[depth].get_or_insert(id, Landings.new())
  if landings.kept.has(no_repeats_until) {
    proof comes_again(song, @moves.count)
    message = "the song never ends: this jump is taken again and again"
    fail Problem { offset: jump.offset, message }
  }

  landings.add(no_repeats_until)
  prove was_at(
    song,
    landing(song, id, start_of_pass(from, depth), no_repeats_until, @log.taken),
    @moves.count,
  )
}
