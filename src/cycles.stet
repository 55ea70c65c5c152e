// Notices when a sequence of states comes round again, by Brent's method. It keeps one earlier
// state, which it replaces after twice as long each time, so any cycle meets it in the end.

pub type CycleFinder<T> { kept: T? = none, since_kept: Int = 0, patience: Int = 1 }

pub fn CycleFinder.new<T>() -> CycleFinder<T> { CycleFinder<T> {} }

// Takes the next state. It returns true only for one that it was given before.
pub fn CycleFinder.has_come_round<T: Equal>(edit self, take state: T) -> Bool {
  if @kept is some(kept) and kept == state { return true }

  @since_kept += 1
  if @since_kept == @patience {
    @kept = state
    @since_kept = 0
    @patience *= 2
  }

  false
}

test "a cycle is found soon after it closes, and never before" {
  lead_in = each(0..20)
  period = each(1..20)
  var finder = CycleFinder<Int>.new(), count = 0
  loop {
    state = if count < lead_in { count } else { lead_in + (count - lead_in) % period }
    if finder.has_come_round(state) { break }
    count += 1
    expect count <= 3 * (lead_in + period)
  }

  expect count >= lead_in + period
}
