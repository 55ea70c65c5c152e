// Notices a song that never ends. It has to keep jumping back, and the outermost of those jumps
// stays on one pass. Under the same `no-repeats` that jump lands just as it did before.
import ./no_repeats { NoRepeats }
import ./song { JumpId }

// A jump that has just led to its mark.
pub data TakenJump {
  id: JumpId,
  is_new: Bool,  // It had never been taken before.
  goes_back: Bool,
  depth: Size,            // That of the innermost block around both the jump and its mark.
  no_repeats: NoRepeats,  // What was left of it on landing.
}

pub data Endless {}

// For the block at each depth, the jumps back that were taken on its present pass, and since the
// last jump that was new.
pub type JumpsBack { pub readonly by_depth: List<Map<JumpId, History>> = [] }

pub fn JumpsBack.new() -> JumpsBack { JumpsBack {} }

spec fn JumpsBack.remembers(self, taken: TakenJump) -> Bool {
  @by_depth.get(taken.depth) is some(jumps)
    and jumps.get(taken.id) is some(history)
    and history.kept.has(taken.no_repeats)
}

// A jump back that's remembered is being taken again, and no new jump came between.
pub spec fn JumpsBack.is_repeated(self, taken: TakenJump) -> Bool {
  taken.goes_back and not taken.is_new and @remembers(taken)
}

// A jump back is remembered, and only a new jump forgets the others of a block that it stays
// inside.
pub spec fn JumpsBack.has_added(self, before: JumpsBack, taken: TakenJump) -> Bool {
  keeps_others = every depth, jumps in before.by_depth {
    depth > taken.depth or every other, history in jumps {
      @by_depth.get(depth) is some(now)
        and now.has(other)
        and (other == taken.id or now.get(other) == history)
    }
  }

  (not taken.goes_back or @remembers(taken)) and (taken.is_new or keeps_others)
}

// Forgets the jumps back of the block at this depth, and of those inside it.
pub fn JumpsBack.end_pass(edit self, depth: Size) { @by_depth.truncate(depth) }

// Takes note of a jump, and fails if it shows that the song goes round forever.
pub fn JumpsBack.add(edit self, taken: TakenJump) {
  claim fails == (old self).is_repeated(taken)
  claim @has_added(old self, taken)

  // A new jump is spent, or ends another's wait, so the song may go another way from now on, and
  // all is forgotten. Any other jump only ends the passes of the blocks that it has left.
  @by_depth.truncate(if taken.is_new { 0 } else { taken.depth + 1 })
  if not taken.goes_back { return }

  // `grow_to` would make and drop a Map for every jump, which is slower.
  while @by_depth.size <= taken.depth { @by_depth.push(Map()) }
  edit history = @by_depth[taken.depth].get_or_insert(taken.id, History {})
  if history.kept.has(taken.no_repeats) { fail Endless {} }
  history.add(taken.no_repeats)
}

// Which `no-repeats` one jump was taken under. Every jump may be taken under every one, so to keep
// them all would take memory out of proportion to the text. This keeps a few, by Gosper's method,
// and still notices a loop within its second lap.
pub type History { count: Int = 0, pub readonly kept: List<NoRepeats> = [] }
  claim @kept.size <= 65

fn History.add(edit self, latest: NoRepeats) {
  claim @kept.has(latest)
  claim every other in @kept { other == latest or (old @kept).has(other) }

  // The nth goes in the slot for the power of two in n, so slot k changes every 2^(k + 1).
  @count += 1
  slot = @count.trailing_zeros()
  if slot < @kept.size { @kept[slot] = latest } else { @kept.push(latest) }
}

test "a loop of any length is noticed within its second lap, whatever came before it" {
  for lead_in in 0..70 {
    for lap in 1..70 {
      var history = History {}, at = 0, count = 0
      while not history.kept.has(NoRepeats { until: at }) {
        history.add(NoRepeats { until: at })
        at = if at + 1 == lead_in + lap { lead_in } else { at + 1 }
        count += 1
        expect count < lead_in + 2 * lap
      }
    }
  }
}
