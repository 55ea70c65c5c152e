// Finds the way through a song: its repeats and endings by the cursor, and its jumps by the log.
import ./cursor { Cursor, Frame }
import ./cycles { CycleFinder }
import ./jumps { JumpLog }
import ./problem { Problem }
import ./song { Action, JumpId, Song }

// All that decides where a song goes from a jump that was just taken. What the log decides depends
// only on which jumps were ever taken, and since those only grow, their count stands for them.
data Landing { jump: JumpId, frames: List<Frame>, jumps_ever_taken: Int }

pub type Route {
  cursor: Cursor,
  log: JumpLog,
  landings: CycleFinder<Landing> = CycleFinder<Landing>.new(),
}

pub fn Route.new(song: Song) -> Route {
  Route { cursor: Cursor.new(song), log: JumpLog.new(song.jumps) }
}

// Moves on to the next thing to do, or returns none at the end of the song.
pub fn Route.next(edit self) -> Action? {
  claim identical(@log, old @log)

  while not @cursor.frames.is_empty() {
    if @cursor.step() is some(action) { return action }
  }

  none
}

// Takes the jump that the player has come to, if it's due.
pub fn Route.meet_jump(edit self, song: Song, id: JumpId) {
  claim if (old @log).is_due(id) {
    @log.times_taken.has(id) and match song.jumps[id].target {
      some(mark) => fails or @cursor.is_at_path(song.marks[mark].path)
      none => succeeds and @cursor.frames.is_empty()
    }
  } else {
    succeeds and @cursor.frames == old @cursor.frames
  }

  jump = song.jumps[id]
  if not @log.decide(id) {
    if @cursor.skip_repeats_before == jump.offset { @cursor.skip_repeats_before = 0 }
    return
  }

  @cursor.skip_repeats_before = if jump.skips_repeats { jump.offset } else { 0 }
  target = jump.target else return @cursor.move_to_end()
  mark = song.marks[target]
  @cursor.move_to(mark.path) catch wrong {
    message = "mark {mark.name} is in an ending that isn't played on pass {wrong.pass}"
    fail Problem { offset: jump.offset, message }
  }

  // An endless song has to keep jumping back, and that's the jump that its author should look at.
  if mark.offset < jump.offset {
    landing = Landing { jump: id, frames: @cursor.frames, jumps_ever_taken: @log.times_taken.size }
    if @landings.has_come_round(landing) {
      message = "the song never ends: this jump is taken again and again"
      fail Problem { offset: jump.offset, message }
    }
  }
}
