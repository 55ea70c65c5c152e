// The way through a song, a step at a time, as README.md describes it. None of this is built into
// the program. It's what the claims on the route are about, so it calls none of the route's code.
import ./cursor { Frame }
import ./song { Action, BlockId, Item, JumpId, Pass, Song }

// The item that comes next in a block, or none at its end.
spec fn item_ahead(song: Song, frame: Frame) -> Item? {
  block = try song.blocks.get(Int(frame.block))
  block.items.get(frame.done)
}

pub spec fn action_ahead(song: Song, frames: [Frame]) -> Action? {
  if item_ahead(song, try frames.last()) is some(:action(action)) { action } else { none }
}

// The pass that a block is entered on, or none if it's an ending for other passes.
pub spec fn entry_pass(song: Song, id: BlockId, around: Pass, skip_repeats_before: Int) -> Pass? {
  block = try song.blocks.get(Int(id))
  match block.kind {
    :whole_song => 1
    :repeat(times) => if block.offset < skip_repeats_before { times } else { 1 }
    :ending(passes) => if any range in passes { range.first <= around <= range.last } {
      around
    } else {
      none
    }
  }
}

// Passes one item, entering it if it's a block. At a block's end, goes round again or leaves it.
pub spec fn walk(song: Song, frames: [Frame], skip_repeats_before: Int) -> [Frame] {
  frame = frames.last() else return []
  outer = frames[..frames.size - 1]
  item = item_ahead(song, frame) else {
    kind = song.blocks.get(Int(frame.block))?.kind
    if kind is some(:repeat(times)) and frame.pass < times {
      return outer + [Frame { ..frame, done: 0, pass: frame.pass + 1 }]
    }

    return outer
  }

  passed = outer + [Frame { ..frame, done: frame.done + 1 }]
  if item is :block(block)
      and entry_pass(song, block, frame.pass, skip_repeats_before) is some(pass) {
    passed + [Frame { block, done: 0, pass }]
  } else {
    passed
  }
}

// Whether the player and a mark are both inside the block at this depth.
pub spec fn shares_block(frames: [Frame], path: [Size], depth: Int) -> Bool {
  0 <= depth < min(frames.size, path.size) and every i in 0..depth { frames[i].done == path[i] }
}

// Follows a mark's path down to a depth. It's none if that leads into an ending for other passes.
pub spec fn land(
  song: Song,
  frames: [Frame],
  path: [Size],
  depth: Int,
  skip_repeats_before: Int,
) -> [Frame]? {
  decreases max(depth + 1, 0)

  done = try path.get(depth)
  if shares_block(frames, path, depth) {
    return frames[..depth] + [Frame { ..frames[depth], done }]
  }

  outer = try land(song, frames, path, depth - 1, skip_repeats_before)
  around = try outer.last()
  items = (try song.blocks.get(Int(around.block))).items
  some(:block(block)) = items.get(around.done - 1) else return none
  pass = try entry_pass(song, block, around.pass, skip_repeats_before)
  outer + [Frame { block, done, pass }]
}

pub proof fn stays_lost(
  song: Song,
  frames: [Frame],
  path: [Size],
  depth: Int,
  deeper: Int,
  skip: Int,
) {
  require 0 <= depth <= deeper, land(song, frames, path, depth, skip) is none
  claim land(song, frames, path, deeper, skip) is none

  if depth < deeper { stays_lost(song, frames, path, depth, deeper - 1, skip) }
}
