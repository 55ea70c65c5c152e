// How many steps a song takes, as README.md counts them. None of this is built into the program.
// It's what the claims on the limit are about, so it calls none of the code that counts.
part proofs/steps

import ./cursor { Frame }
import ./directions { Moves, Place, action_ahead, item_ahead, place_after }
import ./riffs { Cue }
import ./song { Action, JumpId, Song }

// One for each pass that starts at its `{`, and each ending, jump, stop, tempo, tuning or capo.
pub spec fn to_walk(song: Song, frames: [Frame]) -> Int {
  frame = frames.last() else return 0
  match item_ahead(song, frame) {
    some(:block(_)) => 1  // This is an ending, or a repeat's first pass.
    some(:action(:play(_, _))) => 0
    some(:action(_)) => 1
    none => {
      kind = song.blocks.get(Int(frame.block))?.kind
      if kind is some(:repeat(times)) and frame.pass < times { 1 } else { 0 }
    }
  }
}

// For a jump that's taken, one for each repeat and ending around its mark.
pub spec fn to_land(song: Song, taken: [JumpId], action: Action?) -> Int {
  some(:jump(id)) = action else return 0
  if not directions.is_due(song, taken, id) { return 0 }

  target = song.jumps.get(Int(id))?.target else return 0
  mark = song.marks.get(Int(target)) else return 0
  directions.path_to(song, mark.spot).size - 1
}

// One for each `play`, inside riffs too, and one for each beat that's played.
pub spec fn to_play(song: Song, action: Action?) -> Int {
  claim result >= if action is some(:play(_, _)) { 1 } else { 0 }

  some(:play(part, _)) = action else return 0
  riffs.plays_in(song, part) + beats_in(song, riffs.bars_of(song, part, 0))
}

pub spec fn beats_in(song: Song, cues: [Cue]) -> Int {
  claim result >= cues.size

  first = cues.first() else return 0
  (song.bars.get(Int(first.id))?.bar.beats.size else 1) + beats_in(song, cues[1..])
}

spec fn to_move_on(song: Song, place: Place) -> Int {
  claim result >= 0

  action = action_ahead(song, place.frames)
  to_walk(song, place.frames) + to_land(song, place.taken, action) + to_play(song, action)
}

// The steps that the song's first moves take in all.
pub spec fn taken_by(song: Song, moves: Int) -> Int {
  if moves <= 0 { return 0 }

  earlier = taken_by(song, moves - 1)
  place = place_after(song, moves - 1) else return earlier
  earlier + to_move_on(song, place)
}

pub spec fn is_too_long(song: Song, limit: Int) -> Bool {
  any moves: Moves { taken_by(song, moves.count) > limit }
}
