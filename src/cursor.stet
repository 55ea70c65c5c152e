// Keeps the player's place in the song, and counts the passes of the repeats around it.
import ./song { Action, BlockId, Kind, Pass, Song }

// A block that the player is inside. `done` counts the items that were begun on this pass.
pub data Frame { block: BlockId, done: Size, pass: Pass }

// The frames go from the whole song to the innermost block. There are none once it's over.
pub type Cursor { pub readonly song: read Song, pub readonly frames: List<Frame> }

pub fn Cursor.new(song: Song) -> Cursor {
  Cursor { song, frames: [Frame { block: song.root(), done: 0, pass: 1 }] }
}

// Moves on to the next thing to do, or returns none at the end of the song.
pub fn Cursor.next(edit self) -> Action? {
  while not @frames.is_empty() {
    top = @frames.size - 1
    frame = @frames[top]
    items = @song.blocks[frame.block].items
    if frame.done >= items.size {
      @finish_pass()
      continue
    }

    @frames[top].done += 1
    match items[frame.done] {
      :action(action) => return action
      :block(block) => @enter(block)
    }
  }

  none
}

fn Cursor.enter(edit self, block: BlockId) { @frames.push(Frame { block, done: 0, pass: 1 }) }

// Goes back for another pass, if this is a repeat that has one left, or else leaves the block.
fn Cursor.finish_pass(edit self) {
  frame = @frames.pop() else panic("only a block that was entered can finish")
  if @song.blocks[frame.block].kind is :repeat(times) and frame.pass < times {
    @frames.push(Frame { block: frame.block, done: 0, pass: frame.pass + 1 })
  }
}
