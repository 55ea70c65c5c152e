// Lemmas about the route.
part of route

// The frames as they were when the block at this depth began its present pass.
spec fn start_of_pass(frames: [Frame], depth: Int) -> [Frame] {
  frame = frames.get(depth) else return []
  frames[..depth] + [Frame { ..frame, done: 0 }]
}

// Where a jump leads from these frames, if it has been taken before.
spec fn landing(
  song: Song,
  id: JumpId,
  frames: [Frame],
  no_repeats_until: Int,
  taken: [JumpId],
) -> Place? {
  jump = try song.jumps.get(Int(id))
  path = path_to(song, (try song.marks.get(Int(try jump.target))).spot)
  landed = try directions.land(song, frames, path, path.size - 1, no_repeats_until)
  Place { frames: landed, no_repeats_until, taken }
}

spec fn was_at(song: Song, place: Place?, moves: Int) -> Bool {
  any earlier: Moves {
    0 <= earlier.count <= moves and place_after(song, earlier.count) == place
  }
}

// The player has been where each of these jumps leads from the present pass of its block.
spec fn were_taken(
  song: Song,
  jumps_back: [Map<JumpId, History>],
  place: Place,
  moves: Int,
) -> Bool {
  place.frames.is_empty()
    or (jumps_back.size <= place.frames.size and every depth, jumps in jumps_back {
      every id, history in jumps {
        every no_repeats in history.kept {
          was_at(
            song,
            landing(song, id, start_of_pass(place.frames, depth), no_repeats.until, place.taken),
            moves,
          )
        }
      }
    })
}

// The route follows the song, except that its jumps back don't yet take account of this jump.
spec fn Route.follows_but_for(self, song: Song, taken: TakenJump) -> Bool {
  pass = start_of_pass(@cursor.frames, taken.depth)
  around = @jumps_back.by_depth[..min(taken.depth + 1, @jumps_back.by_depth.size)]
  @cursor.song == song
    and @moves.count >= 1
    and place_after(song, @moves.count) == @place()
    and taken.depth < @cursor.frames.size
    and landing(song, taken.id, pass, taken.no_repeats.until, @log.taken) == @place()
    and (taken.is_new or were_taken(song, around, @place(), @moves.count - 1))
}

// Where a jump lands doesn't depend on how far through the pass it's taken.
proof fn lands_alike(
  song: Song,
  frames: [Frame],
  path: [Size],
  depth: Int,
  deeper: Int,
  no_repeats_until: Int,
) {
  require directions.parts_at(frames, path, depth), depth <= deeper
  claim directions.land(song, frames, path, deeper, no_repeats_until)
    == directions.land(song, start_of_pass(frames, depth), path, deeper, no_repeats_until)

  if depth < deeper {
    lands_alike(song, frames, path, depth, deeper - 1, no_repeats_until)
  }
}

// A song that comes to the same place twice goes round forever.
proof fn comes_again(song: Song, moves: Int) {
  require was_at(song, place_after(song, moves), moves - 1),
    not directions.is_over_after(song, moves)
  claim not directions.ends(song)

  prove every earlier: Moves {
    if 0 <= earlier.count < moves and place_after(song, earlier.count) == place_after(song, moves) {
      not directions.ends(song)
    }
  } by {
    directions.circling_song_never_ends(song, earlier.count, moves)
  }
}
