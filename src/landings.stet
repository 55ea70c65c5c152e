// Remembers which `no-repeats` a jump back was taken under, each as a cursor's offset for it. Every
// jump may be taken under every one, so to keep them all would take memory out of proportion to the
// text. This keeps a few, by Gosper's method, and still notices a loop within its second lap.

// Landing number n goes in the slot for the power of two in n, so slot k changes every 2^(k + 1).
pub type Landings { count: Int = 0, pub readonly kept: List<Size> = [] }
  claim @kept.size <= 65

pub fn Landings.new() -> Landings { Landings {} }

pub fn Landings.add(edit self, no_repeats_until: Size) {
  claim @kept.has(no_repeats_until)
  claim every other in @kept { other == no_repeats_until or (old @kept).has(other) }

  @count += 1
  slot = @count.trailing_zeros()
  if slot < @kept.size { @kept[slot] = no_repeats_until } else { @kept.push(no_repeats_until) }
}

test "a loop of any length is noticed within its second lap, whatever came before it" {
  for lead_in in 0..70 {
    for lap in 1..70 {
      var landings = Landings.new(), at = 0, count = 0
      while not landings.kept.has(at) {
        landings.add(at)
        at = if at + 1 == lead_in + lap { lead_in } else { at + 1 }
        count += 1
        expect count < lead_in + 2 * lap
      }
    }
  }
}
