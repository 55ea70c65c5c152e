// Decides whether a jump is taken, from the jumps that were taken before.
import ./song { Jump, JumpId, MarkId }

pub type JumpLog {
  pub readonly jumps: [Jump],
  pub readonly times_taken: Map<JumpId, Int> = Map(),
  pub readonly jumped_to: Set<MarkId> = Set(),
  // The keys of `times_taken`, in the order that they were first taken.
  pub readonly taken: ProofOnly<List<JumpId>> = proof_only([]),
}
  claim @taken.size == @times_taken.size
    and every id: JumpId { @taken.has(id) == @times_taken.has(id) }
  // However the song goes, a jump marked `once` is never taken twice.
  claim every id, times in @times_taken {
    0 <= Int(id) < @jumps.size and times >= 1 and (times == 1 or not @jumps[Int(id)].is_once)
  }
  // `after` has seen the marks that a jump was taken to, and no others.
  claim every mark: MarkId {
    @jumped_to.has(mark)
      == any id, _ in @times_taken { @jumps.get(Int(id)) is some(jump) and jump.target == mark }
  }
  // No jump that was taken is forgotten.
  claim every method {
    every id, _ in old @times_taken { @times_taken.has(id) }
  }

pub fn JumpLog.new(jumps: [Jump]) -> JumpLog {
  claim result.jumps == jumps and result.times_taken.is_empty() and result.taken.is_empty()

  JumpLog { jumps }
}

pub spec fn JumpLog.is_due(self, id: JumpId) -> Bool {
  jump = @jumps.get(Int(id)) else return false
  is_spent = jump.is_once and @times_taken.has(id)
  is_waiting = jump.after is some(mark) and not @jumped_to.has(mark)
  not is_spent and not is_waiting
}

// Returns whether the player, who has come to this jump, takes it.
pub fn JumpLog.decide(edit self, id: JumpId) -> Bool {
  claim result == (old self).is_due(id)
  claim (@times_taken.get(id) else 0)
    == ((old @times_taken).get(id) else 0) + (if result { 1 } else { 0 })
  claim every other: JumpId {
    other == id or @times_taken.get(other) == (old @times_taken).get(other)
  }

  claim @taken == if result and not (old @taken).has(id) { old @taken + [id] } else { old @taken }

  jump = @jumps[Int(id)]
  if jump.is_once and @times_taken.has(id) { return false }
  if jump.after is some(mark) and not @jumped_to.has(mark) { return false }

  if jump.target is some(mark) { @jumped_to.add(mark) }
  @taken = proof_only(if @taken.has(id) { @taken } else { @taken + [id] })
  @times_taken.get_or_insert(id, 0) += 1
  true
}
