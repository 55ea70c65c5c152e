// The way through a song, a move at a time, as README.md describes it. None of this is built into
// the program. It's what the claims on the route are about, so it calls none of the route's code.
part proofs/directions

import ./cursor { Frame }
import ./song { Action, BlockId, Item, JumpId, Pass, Song, Spot }

// The item that comes next in a block, or none at its end.
pub spec fn item_ahead(song: Song, frame: Frame) -> Item? {
  block = try song.blocks.get(Int(frame.block))
  block.items.get(frame.done)
}

pub spec fn action_ahead(song: Song, frames: [Frame]) -> Action? {
  if item_ahead(song, try frames.last()) is some(:action(action)) { action } else { none }
}

// The pass that a block is entered on, or none if it's an ending for other passes.
pub spec fn entry_pass(song: Song, id: BlockId, around: Pass, no_repeats_until: Int) -> Pass? {
  block = try song.blocks.get(Int(id))
  match block.kind {
    :whole_song => 1
    :repeat(times) => if block.offset < no_repeats_until { times } else { 1 }
    :ending(passes) => if any range in passes.ranges { range.first <= around <= range.last } {
      around
    } else {
      none
    }
  }
}

// Passes one item, entering it if it's a block. At a block's end, goes round again or leaves it.
pub spec fn walk(song: Song, frames: [Frame], no_repeats_until: Int) -> [Frame] {
  frame = frames.last() else return []
  outer = frames[..frames.size - 1]
  item = item_ahead(song, frame) else {
    kind = song.blocks.get(Int(frame.block))?.kind
    if kind is some(:repeat(times)) and frame.pass < times {
      return outer + [Frame { ..frame, done: 0, pass: frame.pass + 1 }]
    }

    return outer
  }

  passed = outer + [Frame { ..frame, done: frame.done + 1 }]
  if item is :block(block) and entry_pass(song, block, frame.pass, no_repeats_until) is some(pass) {
    passed + [Frame { block, done: 0, pass }]
  } else {
    passed
  }
}

// `no-repeats` is over once the player is at its jump, or anywhere past it in the text. Then this
// is 0, which no repeat is written before.
spec fn no_repeats_at(offset: Int, no_repeats_until: Int) -> Int {
  if offset < no_repeats_until { no_repeats_until } else { 0 }
}

// The only way to walk past a jump without coming to it is to skip an ending that it's in.
pub spec fn no_repeats_after_walk(song: Song, frames: [Frame], no_repeats_until: Int) -> Int {
  if frames.last() is some(frame)
      and item_ahead(song, frame) is some(:block(id))
      and song.blocks.get(Int(id)) is some(block)
      and entry_pass(song, id, frame.pass, no_repeats_until) is none {
    no_repeats_at(block.end, no_repeats_until)
  } else {
    no_repeats_until
  }
}

// How many items have begun in each block around a spot, from the whole song inward.
pub spec fn path_to(song: Song, spot: Spot) -> [Size] {
  decreases max(Int(spot.block) + 1, 0)
  claim not result.is_empty()

  block = song.blocks.get(Int(spot.block)) else return [spot.done]
  if block.outside is some(outer) and Int(outer.block) < Int(spot.block) {
    path_to(song, outer) + [spot.done]
  } else {
    [spot.done]
  }
}

// Whether the player and a mark are both inside the block at this depth.
pub spec fn shares_block(frames: [Frame], path: [Size], depth: Int) -> Bool {
  0 <= depth < min(frames.size, path.size) and every i in 0..depth { frames[i].done == path[i] }
}

// Whether this is the depth of the innermost block that the player and a mark are both inside.
pub spec fn parts_at(frames: [Frame], path: [Size], depth: Int) -> Bool {
  shares_block(frames, path, depth) and not shares_block(frames, path, depth + 1)
}

// Follows a mark's path down to a depth. It's none if that leads into an ending for other passes.
pub spec fn land(
  song: Song,
  frames: [Frame],
  path: [Size],
  depth: Int,
  no_repeats_until: Int,
) -> [Frame]? {
  decreases max(depth + 1, 0)

  done = try path.get(depth)
  if shares_block(frames, path, depth) {
    return frames[..depth] + [Frame { ..frames[depth], done }]
  }

  outer = try land(song, frames, path, depth - 1, no_repeats_until)
  around = try outer.last()
  items = (try song.blocks.get(Int(around.block))).items
  some(:block(block)) = items.get(around.done - 1) else return none
  pass = try entry_pass(song, block, around.pass, no_repeats_until)
  outer + [Frame { block, done, pass }]
}

// All that decides where the player goes next. `no_repeats_until` is the offset of the furthest
// jump whose `no-repeats` lasts, or 0 if none does. `taken` has each jump that was ever taken,
// once.
pub spec data Place { frames: List<Frame>, no_repeats_until: Int, taken: List<JumpId> }

pub spec fn is_due(song: Song, taken: [JumpId], id: JumpId) -> Bool {
  jump = song.jumps.get(Int(id)) else return false
  not (jump.is_once and taken.has(id))
    and if jump.after is some(mark) {
      any earlier in taken {
        song.jumps.get(Int(earlier)) is some(other) and other.target == mark
      }
    }
}

// Where the player is after coming to a jump, or none if it leads into an ending for other passes.
pub spec fn after_jump(song: Song, place: Place, id: JumpId) -> Place? {
  jump = try song.jumps.get(Int(id))
  lasting = no_repeats_at(jump.offset, place.no_repeats_until)
  if not is_due(song, place.taken, id) { return Place { ..place, no_repeats_until: lasting } }

  taken = if place.taken.has(id) { place.taken } else { place.taken + [id] }
  furthest = if jump.has_no_repeats { max(lasting, jump.offset) } else { lasting }
  target = jump.target else return Place { frames: [], no_repeats_until: furthest, taken }
  mark = try song.marks.get(Int(target))
  no_repeats_until = no_repeats_at(mark.offset, furthest)
  path = path_to(song, mark.spot)
  frames = try land(song, place.frames, path, path.size - 1, no_repeats_until)
  Place { frames, no_repeats_until, taken }
}

// A song that's over stays as it is.
pub spec fn next_place(song: Song, place: Place) -> Place? {
  walked = Place {
    ..place,
    frames: walk(song, place.frames, place.no_repeats_until),
    no_repeats_until: no_repeats_after_walk(song, place.frames, place.no_repeats_until),
  }

  if action_ahead(song, place.frames) is some(:jump(id)) {
    after_jump(song, walked, id)
  } else {
    walked
  }
}

// It's none once a jump has led into an ending for other passes.
pub spec fn place_after(song: Song, moves: Int) -> Place? {
  if moves > 0 { return next_place(song, try place_after(song, moves - 1)) }

  Place { frames: [Frame { block: BlockId(0), done: 0, pass: 1 }], no_repeats_until: 0, taken: [] }
}

// All that the player comes to in these moves, in order.
pub spec fn actions_in(song: Song, moves: Int) -> [Action] {
  if moves <= 0 { return [] }

  earlier = actions_in(song, moves - 1)
  place = place_after(song, moves - 1) else return earlier
  if action_ahead(song, place.frames) is some(action) { earlier + [action] } else { earlier }
}

pub spec fn is_over_after(song: Song, moves: Int) -> Bool {
  place_after(song, moves) is some(place) and place.frames.is_empty()
}

// Unlike an Int, this has no limit.
pub spec data Moves { count: Int }

pub spec fn ends(song: Song) -> Bool {
  any moves: Moves { is_over_after(song, moves.count) }
}
