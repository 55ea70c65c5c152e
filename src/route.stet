// Finds the way through a song: its repeats and endings by the cursor, and its jumps by the log.
part proofs/route

import ./cursor { Cursor, Frame }
import ./cycles { CycleFinder }
import ./directions { Place, Steps, actions_in, place_after }
import ./jumps { JumpLog }
import ./problem { Problem }
import ./song { Action, JumpId, Song }

// All that decides where a song goes from a jump that was just taken. What the log decides depends
// only on which jumps were ever taken, and since those only grow, their count stands for them.
data Landing { jump: JumpId, frames: List<Frame>, jumps_ever_taken: Int }

pub type Route {
  cursor: Cursor,
  log: JumpLog,
  landings: CycleFinder<Landing> = CycleFinder<Landing>.new(),
  pub readonly steps: ProofOnly<Steps> = proof_only(Steps { count: 0 }),
}
  claim @log.jumps == @cursor.song.jumps

spec fn Route.place(self) -> Place {
  Place {
    frames: @cursor.frames,
    skip_repeats_before: @cursor.skip_repeats_before,
    taken: @log.taken,
  }
}

spec fn Landing.is_at(self, song: Song, place: Place?) -> Bool {
  place is some(at)
    and at.frames == @frames
    and not @frames.is_empty()
    and at.taken.size == @jumps_ever_taken
    and song.jumps.get(Int(@jump)) is some(jump)
    and at.skip_repeats_before == directions.skip_after(jump)
}

spec fn Landing.was_within(self, song: Song, steps: Int) -> Bool {
  any earlier: Steps {
    0 <= earlier.count <= steps and @is_at(song, place_after(song, earlier.count))
  }
}

// The route is where the directions lead in its number of steps, by way of each of its landings.
pub spec fn Route.follows(self, song: Song) -> Bool {
  @cursor.song == song
    and @steps.count >= 0
    and place_after(song, @steps.count) == @place()
    and every landing in @landings.given { landing.was_within(song, @steps.count) }
}

pub fn Route.new(song: Song) -> Route {
  claim result.follows(song) and result.steps.count == 0

  Route { cursor: Cursor.new(song), log: JumpLog.new(song.jumps) }
}

// Moves on to the next thing to do, or returns none at the end of the song. If that's a jump, it
// has been dealt with.
pub fn Route.next(edit self, song: Song) -> Action? {
  proved require @follows(song)
  spec done = actions_in(song, old @steps.count)

  // Nothing on the way is left out, added or out of order.
  claim if succeeds {
    @follows(song) and match result {
      some(action) => actions_in(song, @steps.count) == done + [action]
      none =>
        actions_in(song, @steps.count) == done and directions.is_over_after(song, @steps.count)
    }
  }

  claim if succeeds { result is some(:jump(_)) or identical(@log, old @log) }

  // A song that ends is never refused as endless, or for any of its jumps.
  claim if fails { not directions.ends(song) }

  while not @cursor.frames.is_empty() {
    if @step(song) is some(action) { return action }
  }

  none
}

fn Route.step(edit self, song: Song) -> Action? {
  proved require @follows(song) and not @cursor.frames.is_empty()
  claim if succeeds {
    @follows(song)
      and @steps.count == old @steps.count + 1
      and result == directions.action_ahead(song, old @cursor.frames)
      and (result is some(:jump(_)) or identical(@log, old @log))
  }

  claim if fails { not directions.ends(song) }

  @steps = proof_only(Steps { count: @steps.count + 1 })
  action = @cursor.step()
  if action is some(:jump(id)) {
    @meet_jump(song, id) catch problem {
      proof if place_after(song, @steps.count) is none {
        directions.refused_song_never_ends(song, @steps.count)
      } else {
        lands_again(song, @landing(id), @steps.count)
      }

      fail problem
    }
  }

  action
}

// Takes the jump that the player has come to, if it's due.
fn Route.meet_jump(edit self, song: Song, id: JumpId) {
  proved require @cursor.song == song
  spec is_new = (old @log).is_due(id) and not (old @log).taken.has(id)
  spec watched = if not is_new { old @landings.given } else { [] }

  claim if (old @log).is_due(id) {
    @log.times_taken.has(id) and match song.jumps[id].target {
      some(mark) => fails or @cursor.is_at_path(song.marks[mark].path)
      none => succeeds and @cursor.frames.is_empty()
    }
  } else {
    succeeds and @cursor.frames == old @cursor.frames
  }

  // A jump is refused only if it leads into an ending for other passes, or back to where it has
  // led before.
  claim match directions.after_jump(song, (old self).place(), id) {
    some(place) => @place() == place
      and if fails {
        watched.has(@landing(id)) and @landing(id).is_at(song, place)
      } else {
        @landings.given == watched
          or (@landings.given == watched + [@landing(id)] and @landing(id).is_at(song, place))
      }
    none => fails
  }

  // Every jump back is watched for a cycle.
  claim if succeeds
      and (old @log).is_due(id)
      and song.jumps[id].target is some(mark)
      and song.marks[mark].offset < song.jumps[id].offset {
    @landings.given == watched + [@landing(id)]
  }

  jump = song.jumps[id]
  jumps_ever_taken = @log.times_taken.size
  if not @log.decide(id) {
    if @cursor.skip_repeats_before == jump.offset { @cursor.skip_repeats_before = 0 }
    return
  }

  // No earlier landing can come round again after a new jump. To go on counting them would only
  // make an endless song go round more often before it's noticed.
  if @log.times_taken.size > jumps_ever_taken { @landings = CycleFinder<Landing>.new() }

  @cursor.skip_repeats_before = if jump.skips_repeats { jump.offset } else { 0 }
  target = jump.target else return @cursor.move_to_end()
  mark = song.marks[target]
  @cursor.move_to(mark.path) catch wrong {
    message = "mark {mark.name} is in an ending that isn't played on pass {wrong.pass}"
    fail Problem { offset: jump.offset, message }
  }

  // An endless song has to keep jumping back, and that's the jump that its author should look at.
  if mark.offset < jump.offset {
    if @landings.has_come_round(@landing(id)) {
      message = "the song never ends: this jump is taken again and again"
      fail Problem { offset: jump.offset, message }
    }
  }
}

fn Route.landing(self, jump: JumpId) -> Landing {
  Landing { jump, frames: @cursor.frames, jumps_ever_taken: @log.times_taken.size }
}
