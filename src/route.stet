// Finds the way through a song: its repeats and endings by the cursor, and its jumps by the log.
part proofs/route

import ./budget { Budget, TooLong }
import ./cursor { Cursor, Frame }
import ./directions { Place, Moves, actions_in, path_to, place_after }
import ./jumps { JumpLog }
import ./jumps_back { History, JumpsBack, TakenJump }
import ./problem { Problem }
import ./song { Action, JumpId, MarkId, Song }
import ./steps

pub type Route {
  cursor: Cursor,
  log: JumpLog,
  jumps_back: JumpsBack = JumpsBack.new(),
  pub readonly moves: ProofOnly<Moves> = proof_only(Moves { count: 0 }),
}
  claim @log.jumps == @cursor.song.jumps

spec fn Route.place(self) -> Place {
  Place { frames: @cursor.frames, no_repeats_until: @cursor.no_repeats.until, taken: @log.taken }
}

// The route is where the directions lead in its number of moves, by way of each of its jumps back.
pub spec fn Route.follows(self, song: Song) -> Bool {
  @cursor.song == song
    and @moves.count >= 0
    and place_after(song, @moves.count) == @place()
    and were_taken(song, @jumps_back.by_depth, @place(), @moves.count)
}

pub fn Route.new(song: Song) -> Route {
  claim result.follows(song) and result.moves.count == 0

  Route { cursor: Cursor.new(song), log: JumpLog.new(song.jumps) }
}

// Moves on to the next thing to do, or returns none at the end of the song. If that's a jump, it
// has been dealt with. It takes every step on the way, apart from those of a bar or a riff.
pub fn Route.next(edit self, song: Song, edit budget: Budget) -> Action? {
  proved require @follows(song) and budget.spent == steps.taken_by(song, @moves.count)
  spec done = actions_in(song, old @moves.count)

  // Nothing on the way is left out, added or out of order.
  claim if succeeds {
    @follows(song) and match result {
      some(action) => actions_in(song, @moves.count) == done + [action]
      none =>
        actions_in(song, @moves.count) == done and directions.is_over_after(song, @moves.count)
    }
  }

  claim if succeeds { result is some(:jump(_)) or identical(@log, old @log) }

  // A song that ends is never refused as endless, or for any of its jumps.
  claim if fails Problem(_) { not directions.ends(song) }

  claim budget.limit == old budget.limit
  claim if fails TooLong(_) { steps.is_too_long(song, budget.limit) }
  claim if succeeds {
    budget.spent + steps.to_play(song, result) == steps.taken_by(song, @moves.count)
      and budget.spent >= old budget.spent
      and (result is none or steps.taken_by(song, @moves.count) > old budget.spent)
  }

  while not @cursor.frames.is_empty() {
    // The only move that's free is out of a block.
    decreases (budget.left(), @cursor.frames.size)

    if @advance(song, edit budget) is some(action) { return action }
  }

  none
}

fn Route.advance(edit self, song: Song, edit budget: Budget) -> Action? {
  proved require @follows(song) and not @cursor.frames.is_empty()

  // No move is made once the song is past its limit, even in a song that's refused in the end.
  proved require budget.spent == steps.taken_by(song, @moves.count)

  claim if succeeds {
    @follows(song)
      and @moves.count == old @moves.count + 1
      and result == directions.action_ahead(song, old @cursor.frames)
      and (result is some(:jump(_)) or identical(@log, old @log))
  }

  claim if fails Problem(_) { not directions.ends(song) }

  claim budget.limit == old budget.limit
  claim if fails TooLong(_) { steps.taken_by(song, old @moves.count + 1) > budget.limit }
  claim if succeeds {
    budget.spent + steps.to_play(song, result) == steps.taken_by(song, @moves.count)
      and budget.spent >= old budget.spent
      and (steps.taken_by(song, @moves.count) > old budget.spent
        or (result is none and @cursor.frames.size < (old @cursor.frames).size))
  }

  // Between jumps, a jump back is forgotten only when its pass is over.
  claim if succeeds and result is not some(:jump(_)) {
    every depth in 0..(old @cursor.frames).size {
      @jumps_back.by_depth.get(depth) == (old @jumps_back).by_depth.get(depth)
        or (depth == (old @cursor.frames).size - 1 and (old @cursor).is_pass_over())
    }
  }

  // The player never goes on from a jump to a mark unless it has passed the check for a loop.
  claim if succeeds {
    after Route.meet_jump returned some(taken) { Route.check_for_loop(_, _, taken) returned _ }
  }

  if @cursor.step_ahead() is some(offset) { budget.spend(1, offset) }
  if @cursor.is_pass_over() { @jumps_back.end_pass(@cursor.frames.size - 1) }

  @moves = proof_only(Moves { count: @moves.count + 1 })
  action = @cursor.advance()
  if action is some(:jump(id)) and @meet_jump(song, id, edit budget) is some(taken) {
    @check_for_loop(song, taken)
  }

  action
}

// Takes the jump that the player has come to, if it's due. It returns the jump if it led to a mark.
// This and `check_for_loop` are inline because calling them measurably slows a song of jumps.
inline fn Route.meet_jump(edit self, song: Song, id: JumpId, edit budget: Budget) -> TakenJump? {
  proved require @cursor.song == song and @moves.count >= 1
  proved require place_after(song, @moves.count) == directions.after_jump(song, @place(), id)
  proved require were_taken(song, @jumps_back.by_depth, @place(), @moves.count - 1)

  claim if (old @log).is_due(id) {
    @log.times_taken.has(id) and match song.jumps[id].target {
      some(mark) => fails or (result is some(taken) and @has_landed(old self, id, mark, taken))
      none => succeeds and result is none and @cursor.frames.is_empty()
    }
  } else {
    succeeds and result is none and @cursor.frames == old @cursor.frames
  }

  claim identical(@jumps_back, old @jumps_back)
  claim if succeeds {
    if result is some(taken) { @follows_but_for(song, taken) } else { @follows(song) }
  }

  // Within the limit, a jump is refused here only if it leads into an ending for other passes.
  claim if fails Problem(_) { not directions.ends(song) }

  spec total = old budget.spent + steps.to_land(song, old @log.taken, :jump(id))
  claim budget.limit == old budget.limit
  claim if total > budget.limit {
    fails TooLong(_)
  } else {
    budget.spent == total and not fails TooLong(_)
  }

  jump = song.jumps[id]
  jumps_ever_taken = @log.times_taken.size
  if not @log.decide(id) {
    @cursor.pass_over(jump)
    return none
  }

  target = jump.target else {
    @cursor.stop(jump)
    return none
  }

  mark = song.marks[target]
  path = song.path_to(mark.spot)
  budget.spend(path.size - 1, jump.offset)
  spec from = @cursor.frames
  depth = @cursor.take_jump(jump, mark, path) catch wrong {
    proof directions.refused_song_never_ends(song, @moves.count)
    fail wrong.problem(jump, mark)
  }

  prove every outer in 0..=depth {
    start_of_pass(@cursor.frames, outer) == start_of_pass(from, outer)
  }

  proof lands_alike(song, from, path, depth, path.size - 1, @cursor.no_repeats.until)
  is_new = @log.times_taken.size > jumps_ever_taken
  goes_back = mark.offset <= jump.offset
  TakenJump { id, is_new, goes_back, depth, no_repeats: @cursor.no_repeats }
}

// The player is at the mark, and `taken` is a true account of the jump that led there.
spec fn Route.has_landed(
  self,
  before: Route,
  id: JumpId,
  target: MarkId,
  taken: TakenJump,
) -> Bool {
  jump = @cursor.song.jumps.get(Int(id)) else return false
  mark = @cursor.song.marks.get(Int(target)) else return false
  path = path_to(@cursor.song, mark.spot)
  @cursor.is_at_path(path)
    and taken.id == id
    and taken.is_new == not before.log.taken.has(id)
    and taken.goes_back == (mark.offset <= jump.offset)
    and directions.parts_at(before.cursor.frames, path, taken.depth)
    and taken.no_repeats == @cursor.no_repeats
}

// Refuses the song if this jump shows that it goes round forever.
inline fn Route.check_for_loop(edit self, song: Song, taken: TakenJump) {
  proved require @follows_but_for(song, taken)
  claim if succeeds { @follows(song) } else { not directions.ends(song) }

  // It does nothing to the jumps back but add this one.
  claim fails == (old @jumps_back).is_repeated(taken)
  claim @jumps_back.has_added(old @jumps_back, taken)

  prove was_at(song, @place(), @moves.count)
  @jumps_back.add(taken) catch _ {
    proof comes_again(song, @moves.count)
    message = "the song never ends: this jump is taken again and again"
    fail Problem { offset: song.jumps[taken.id].offset, message }
  }
}
