// Notices when a sequence of states comes round again, by Brent's method. It keeps one earlier
// state, which it replaces after twice as long each time, so any cycle meets it in the end.

pub type CycleFinder<T: Equal> {
  kept: T? = none,
  since_kept: Int = 0,
  patience: Int = 1,
  // The states so far, but for any that it said had come round.
  pub readonly given: ProofOnly<List<T>> = proof_only([]),
}
  claim 0 <= @since_kept < @patience and @given.size == @patience - 1 + @since_kept
  claim if @patience == 1 {
    @kept is none
  } else {
    @kept is some(kept) and identical(kept, @given[@patience - 2])
  }
  // No state matched the one that was kept at the time, in this round or the one before.
  claim if @patience > 1 { is_unmatched(@given, @patience - 2, @given.size) }
  claim @patience == 1
    or @patience == 2
    or (@patience % 2 == 0 and is_unmatched(@given, @patience / 2 - 2, @patience - 1))

spec fn is_unmatched<T: Exact + Equal>(states: [T], kept: Int, end: Int) -> Bool {
  0 <= kept < end <= states.size and every i in kept + 1..end { not (states[kept] == states[i]) }
}

// After the lead-in, each state is the same as the one a period later.
spec fn goes_round<T: Exact + Equal>(states: [T], lead_in: Int, period: Int) -> Bool {
  lead_in >= 0
    and period >= 1
    and every i in lead_in..states.size - period { states[i] == states[i + period] }
}

pub fn CycleFinder.new<T: Equal>() -> CycleFinder<T> {
  claim result.given.is_empty()

  CycleFinder<T> {}
}

// Takes the next state.
pub fn CycleFinder.has_come_round<T: Equal>(edit self, take state: T) -> Bool {
  // It returns true only for one that it was given before.
  claim if result {
    any earlier in old @given { earlier == state }
  }

  claim identical(@given, if result { old @given } else { old @given + [state] })

  // A cycle can't go on unnoticed.
  claim every lead_in: Int {
    every period: Int {
      if goes_round(@given, lead_in, period) { @given.size < 4 * (lead_in + period + 1) }
    }
  }

  if @kept is some(kept) and kept == state { return true }

  @given = proof_only(@given + [state])
  @since_kept += 1
  if @since_kept == @patience {
    @kept = state
    @since_kept = 0
    @patience *= 2
  }

  false
}

test "a cycle is found soon after it closes, and never before" {
  lead_in = each(0..20)
  period = each(1..20)
  var finder = CycleFinder<Int>.new(), count = 0
  loop {
    state = if count < lead_in { count } else { lead_in + (count - lead_in) % period }
    if finder.has_come_round(state) { break }
    count += 1
    expect count <= 3 * (lead_in + period)
  }

  expect count >= lead_in + period
}
