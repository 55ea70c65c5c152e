// How long each `no-repeats` lasts, as README.md says it, one jump at a time. None of this is built
// into the program. The directions keep just one offset for them all, and it's checked against
// this.
import ./directions { Place, entry_pass, is_due, item_ahead, place_after }
import ./song { BlockId, JumpId, Pass, Song }

// Whether the next move puts the player at a jump that's written at this offset, or past it. There
// are three ways: to come to a jump, to land at its mark, or to skip an ending.
spec fn gets_to(song: Song, place: Place, offset: Int) -> Bool {
  frame = place.frames.last() else return false
  match item_ahead(song, frame) {
    some(:action(:jump(id))) => {
      jump = song.jumps.get(Int(id)) else return false
      jump.offset >= offset or (is_due(song, place.taken, id) and lands_from(song, id, offset))
    }
    some(:block(id)) => entry_pass(song, id, frame.pass, 0) is none
      and song.blocks.get(Int(id)) is some(ending)
      and ending.end >= offset
    else => false
  }
}

// Whether a jump's mark is at this offset, or past it.
spec fn lands_from(song: Song, id: JumpId, offset: Int) -> Bool {
  target = song.jumps.get(Int(id))?.target else return false
  song.marks.get(Int(target)) is some(mark) and mark.offset >= offset
}

// Whether this jump was taken with `no-repeats`, and the player has stayed before it ever since.
spec fn lasts(song: Song, id: JumpId, moves: Int) -> Bool {
  if moves <= 0 { return false }

  jump = song.jumps.get(Int(id)) else return false
  place = place_after(song, moves - 1) else return false
  if directions.action_ahead(song, place.frames) == :jump(id) and is_due(song, place.taken, id) {
    jump.has_no_repeats and not lands_from(song, id, jump.offset)
  } else {
    lasts(song, id, moves - 1) and not gets_to(song, place, jump.offset)
  }
}

// Whether a `no-repeats` that's written after this offset still lasts.
spec fn covers(song: Song, moves: Int, offset: Int) -> Bool {
  any id: JumpId {
    lasts(song, id, moves) and song.jumps.get(Int(id)) is some(jump) and offset < jump.offset
  }
}

// A repeat starts on its last pass if any `no-repeats` covers it, whatever other jumps were taken,
// and otherwise on pass 1.
pub proof fn decides_first_pass(song: Song, moves: Int, id: BlockId, around: Pass) {
  claim if place_after(song, moves) is some(place)
      and song.blocks.get(Int(id)) is some(block)
      and block.kind is :repeat(times) {
    entry_pass(song, id, around, place.no_repeats_until)
      == if covers(song, moves, block.offset) { times } else { 1 }
  }

  keeps_furthest(song, moves)
}

// The offset that the directions keep is that of the furthest jump whose `no-repeats` lasts.
proof fn keeps_furthest(song: Song, moves: Int) {
  decreases max(moves, 0)
  claim if place_after(song, moves) is some(place) {
    every id: JumpId {
      if lasts(song, id, moves) and song.jumps.get(Int(id)) is some(jump) {
        jump.offset <= place.no_repeats_until
      }
    }
  }

  claim if place_after(song, moves) is some(place) and place.no_repeats_until != 0 {
    any id: JumpId {
      lasts(song, id, moves)
        and song.jumps.get(Int(id)) is some(jump)
        and jump.offset == place.no_repeats_until
    }
  }

  if moves > 0 { keeps_furthest(song, moves - 1) }
}
