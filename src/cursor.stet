// Keeps the player's place in the song, and counts the passes of the repeats around it.
import ./directions { shares_block }
import ./no_repeats { NoRepeats }
import ./passes { lists }
import ./problem { Problem }
import ./song { Action, BlockId, Item, Jump, Mark, Pass, Song }
import ./steps

// A block that the player is inside. `done` counts the items that were begun on this pass.
pub data Frame { block: BlockId, done: Size, pass: Pass }

// The frames go from the whole song to the innermost block. There are none once it's over.
pub type Cursor {
  pub readonly song: read Song,
  pub readonly frames: List<Frame>,
  pub readonly no_repeats: NoRepeats = no_repeats.not_in_force,
}
  claim every frame in @frames { may_be_in(@song, frame) }
  claim every i in 1..@frames.size { is_nested(@song, @frames[i - 1], @frames[i]) }

// The player is only ever inside an ending on one of its numbered passes, and no repeat has more
// passes than it says.
spec fn may_be_in(song: Song, frame: Frame) -> Bool {
  0 <= Int(frame.block) < song.blocks.size and match song.blocks[frame.block].kind {
    :whole_song => true
    :repeat(times) => frame.pass <= times
    :ending(passes) => lists(passes.ranges, frame.pass)
  }
}

// No block is left out of the frames, and an ending's pass is that of the block around it.
spec fn is_nested(song: Song, outer: Frame, inner: Frame) -> Bool {
  is_at(song, outer, :block(inner.block))
    and 0 <= Int(inner.block) < song.blocks.size
    and (song.blocks[inner.block].kind is not :ending(_) or inner.pass == outer.pass)
}

spec fn is_at(song: Song, frame: Frame, item: Item) -> Bool {
  0 <= Int(frame.block) < song.blocks.size
    and 1 <= frame.done <= song.blocks[frame.block].items.size
    and song.blocks[frame.block].items[frame.done - 1] == item
}

pub fn Cursor.new(song: Song) -> Cursor {
  require song.blocks.size > 0 and song.blocks[song.root()].kind is :whole_song

  Cursor { song, frames: [Frame { block: song.root(), done: 0, pass: 1 }] }
}

// A repeat is entered on pass 1, or on its last if `no-repeats` covers it.
spec fn is_on_first_pass(song: Song, frame: Frame, no_repeats_until: Int) -> Bool {
  song.blocks.get(Int(frame.block)) is some(block)
    and if block.kind is :repeat(times) {
      frame.pass == if block.offset < no_repeats_until { times } else { 1 }
    }
}

spec fn is_at_end(song: Song, frame: Frame) -> Bool {
  song.blocks.get(Int(frame.block)) is some(block) and frame.done >= block.items.size
}

spec fn has_pass_left(song: Song, frame: Frame) -> Bool {
  song.blocks.get(Int(frame.block)) is some(block)
    and block.kind is :repeat(times)
    and frame.pass < times
}

// Whether the player has passed all the items of the innermost block.
pub fn Cursor.is_pass_over(self) -> Bool {
  frame = @frames[@frames.size - 1]
  frame.done >= @song.blocks[frame.block].items.size
}

// Where the next move is written, if it takes a step. Bars and riffs are counted as they're played.
pub fn Cursor.step_ahead(self) -> Size? {
  require not @frames.is_empty()
  claim steps.to_walk(@song, @frames) == if result is none { 0 } else { 1 }

  frame = @frames[@frames.size - 1]
  block = @song.blocks[frame.block]
  match block.items.get(frame.done) {
    some(:block(inner)) => @song.blocks[inner].offset
    some(:action(:tempo(_, offset) | :tuning(_, offset) | :capo(_, offset))) => offset
    some(:action(:jump(id))) => @song.jumps[id].offset
    some(:action(:play(_, _))) => none
    none => if block.kind is :repeat(times) and frame.pass < times { block.offset } else { none }
  }
}

// Passes one item, or the end of a block. It returns the item if that's something to do.
pub fn Cursor.advance(edit self) -> Action? {
  require not @frames.is_empty()
  spec depth = (old @frames).size - 1
  spec was = (old @frames)[depth]

  // It makes just the move that the directions give. The route's claims rest on this.
  claim @frames == directions.walk(@song, old @frames, old @no_repeats.until)
  claim @no_repeats.until
    == directions.no_repeats_after_walk(@song, old @frames, old @no_repeats.until)
  claim result == directions.action_ahead(@song, old @frames)

  // The rest are a second check on the directions themselves. They state README.md's rules without
  // calling them, so they catch a mistake that the directions and this code share.

  // All that's played comes from the block that the player is in, so an ending is played only on
  // its passes, by the claims on Cursor.
  claim if result is some(action) {
    @frames.last() is some(frame) and is_at(@song, frame, :action(action))
  }

  // A repeat's passes go 1, 2, … up to its count, and each goes through its items in order.
  claim depth <= @frames.size <= depth + 2 and @frames[..depth] == (old @frames)[..depth]
  claim if not is_at_end(@song, was) {
    @frames.get(depth) is some(now)
      and now.block == was.block
      and now.pass == was.pass
      and now.done == was.done + 1
  } else if has_pass_left(@song, was) {
    @frames.size == depth + 1 and @frames[depth] == Frame { ..was, done: 0, pass: was.pass + 1 }
  } else {
    @frames.size == depth
  }

  // A block is entered at its start, and a repeat on the right pass.
  claim if @frames.get(depth + 1) is some(entered) {
    entered.done == 0 and is_on_first_pass(@song, entered, @no_repeats.until)
  }

  if @is_pass_over() {
    @finish_pass()
    return none
  }

  frame = @frames[@frames.size - 1]
  @frames[@frames.size - 1].done += 1
  match @song.blocks[frame.block].items[frame.done] {
    :action(action) => return action
    :block(block) => if not @enter(block) {
      @no_repeats = @no_repeats.left_at(@song.blocks[block].end)
    }
  }

  none
}

// Goes on past a jump that isn't taken.
pub fn Cursor.pass_over(edit self, jump: Jump) { @no_repeats = @no_repeats.left_at(jump.offset) }

// Takes a `stop`, which is a jump to nowhere.
pub fn Cursor.stop(edit self, jump: Jump) {
  @no_repeats = @no_repeats.after_taking(jump)
  @frames.clear()
}

// Takes a jump to its mark, which the path leads to. It fails and returns as `move_to` does.
pub fn Cursor.take_jump(edit self, jump: Jump, mark: Mark, path: [Size]) -> Size {
  // This comes first, because it decides the pass of each repeat that the jump leads into.
  @no_repeats = @no_repeats.after_taking(jump).left_at(mark.offset)
  @move_to(path)
}

pub data WrongPass { pass: Pass }

pub fn WrongPass.problem(self, jump: Jump, mark: Mark) -> Problem {
  message = "mark {mark.name} is in an ending that isn't played on pass {@pass}"
  Problem { offset: jump.offset, message }
}

pub spec fn Cursor.is_at_path(self, path: [Size]) -> Bool {
  @frames.size == path.size and every depth in 0..path.size { @frames[depth].done == path[depth] }
}

// Moves to a mark. The blocks around both places stay on their passes, and the rest are entered
// afresh. It fails if one of those is an ending for other passes. It returns the depth of the
// innermost block that's around both.
fn Cursor.move_to(edit self, path: [Size]) -> Size {
  require not @frames.is_empty() and not path.is_empty()

  // It lands just where the directions say.
  claim match directions.land(@song, old @frames, path, path.size - 1, @no_repeats.until) {
    some(landed) => succeeds and @frames == landed
    none => fails
  }

  // The directions give no depth, so this is all that's known of the result.
  claim if succeeds { directions.parts_at(old @frames, path, result) }

  // As in `advance`, the rest are a second check, here on `directions.land`. A jump ends at its
  // mark.
  claim if succeeds { @is_at_path(path) }

  // A jump within a repeat stays on its pass, and a jump into one starts it afresh.
  claim if succeeds {
    every depth, frame in @frames {
      if shares_block(old @frames, path, depth) {
        frame.block == (old @frames)[depth].block and frame.pass == (old @frames)[depth].pass
      } else {
        is_on_first_pass(@song, frame, @no_repeats.until)
      }
    }
  }

  var depth = 0
  while depth + 1 < min(@frames.size, path.size) and @frames[depth].done == path[depth] {
    depth += 1
  }

  @frames.truncate(depth + 1)
  @frames[depth].done = path[depth]
  while @frames.size < path.size {
    invariant directions.land(@song, old @frames, path, @frames.size - 1, @no_repeats.until)
      == @frames

    frame = @frames[@frames.size - 1]
    :block(block) = @song.blocks[frame.block].items[frame.done - 1]
      else panic("a mark's path leads through blocks")
    if not @enter(block) {
      proof directions.stays_lost(
        @song,
        old @frames,
        path,
        @frames.size,
        path.size - 1,
        @no_repeats.until,
      )
      fail WrongPass { pass: frame.pass }
    }

    @frames[@frames.size - 1].done = path[@frames.size - 1]
  }

  depth
}

// Enters the block that the player has come to, unless it's an ending for other passes.
fn Cursor.enter(edit self, block: BlockId) -> Bool {
  proved require @frames.last() is some(frame) and is_at(@song, frame, :block(block))
  claim @frames.size == (old @frames).size + (if result { 1 } else { 0 })

  // An ending isn't skipped on a pass of its own, and nothing else is ever skipped.
  claim result == match @song.blocks[block].kind {
    :ending(passes) => lists(passes.ranges, (old @frames)[(old @frames).size - 1].pass)
    :whole_song | :repeat(_) => true
  }

  claim @frames[..(old @frames).size] == old @frames
  claim if result {
    @frames.last() is some(entered)
      and entered.done == 0
      and is_on_first_pass(@song, entered, @no_repeats.until)
  }

  around = @frames[@frames.size - 1].pass
  pass = match @song.blocks[block].kind {
    :repeat(times) if @no_repeats.covers(@song.blocks[block].offset) => times
    :whole_song | :repeat(_) => 1
    :ending(passes) if passes.has(around) => around
    :ending(_) => return false
  }

  @frames.push(Frame { block, done: 0, pass })
  true
}

// Goes back for another pass, if this is a repeat that has one left, or else leaves the block.
fn Cursor.finish_pass(edit self) {
  frame = @frames.pop() else panic("only a block that was entered can finish")
  if @song.blocks[frame.block].kind is :repeat(times) and frame.pass < times {
    @frames.push(Frame { block: frame.block, done: 0, pass: frame.pass + 1 })
  }
}
