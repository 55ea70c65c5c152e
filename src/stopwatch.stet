// Adds up playing time exactly, and rounds it only when it's read.
part proofs/stopwatch

import big { Integer }
import ./music { Tempo }

const ms_per_minute = 60_000
const ticks_per_quarter = music.ticks_per_whole / 4

// Claims count time in instants, which are so short that a tick is a whole number of them at every
// tempo. A minute at tempo 1 is one quarter note.
spec fn instants_per_minute() -> Int { music.ticks_per_whole / 4 * factorial(music.fastest_tempo) }

pub spec fn instants_in(ticks: Int, tempo: Tempo) -> Int {
  opaque

  claim result * tempo == ticks * factorial(music.fastest_tempo)

  proof divides_factorial(tempo, music.fastest_tempo)

  ticks * (factorial(music.fastest_tempo) / tempo)
}

spec fn factorial(n: Int) -> Int {
  opaque

  claim result > 0

  if n <= 1 { 1 } else { n * factorial(n - 1) }
}

pub type Stopwatch { pub readonly ticks_at: Map<Tempo, Int> = Map() }
  claim every _, ticks in @ticks_at { ticks >= 0 }

pub spec fn Stopwatch.instants(self) -> Int {
  @ticks_at.entry_list().sum(entry => instants_in(entry.value, entry.key))
}

pub fn Stopwatch.new() -> Stopwatch {
  claim result.instants() == 0

  Stopwatch {}
}

pub fn Stopwatch.add(edit self, ticks: Size, tempo: Tempo) {
  claim @instants() == (old self).instants() + instants_in(ticks, tempo)

  proof instants_add_up(@ticks_at.get(tempo) else 0, ticks, tempo)
  @ticks_at.get_or_insert(tempo, 0) += ticks
}

pub fn Stopwatch.milliseconds(self) -> Int {
  // It's the nearest millisecond, and a half is rounded up.
  spec error = result * instants_per_minute() - @instants() * 60_000
  claim -instants_per_minute() < 2 * error <= instants_per_minute()

  // This fraction is the sum of ticks / tempo. A few tempos would overflow an Int's denominator.
  var above = Integer.from_int(0), below = Integer.from_int(1)
  totals = @ticks_at.entry_list()
  for at, MapEntry { key: tempo, value: ticks } in totals {
    spec so_far = totals[..at].sum(entry => instants_in(entry.value, entry.key))

    invariant below.value() > 0 and above.value() >= 0
    invariant above.value() * factorial(music.fastest_tempo) == below.value() * so_far

    above = above.mul_int(tempo).add(below.mul_int(ticks))
    below = below.mul_int(tempo)
  }

  rounded = above.mul_int(ms_per_minute).div_rounded(below.mul_int(ticks_per_quarter), :half_up)
  proof if rounded is some(ms) {
    rounds_alike(
      ms.value(),
      above.value(),
      below.value(),
      @instants(),
      factorial(music.fastest_tempo),
    )
  }

  rounded?.to_int() else panic("nobody waits for 290 million years of music to be unrolled")
}

// Writes minutes and seconds, as in 3:07.500.
pub fn Stopwatch.text(self) -> Text {
  ms = @milliseconds()
  "{ms / ms_per_minute}:{(ms / 1000 % 60).zero_pad(2)}.{(ms % 1000).zero_pad(3)}"
}

test "rounding errors don't add up" {
  var stopwatch = Stopwatch.new()
  expect stopwatch.text() == "0:00.000"
  stopwatch.add(192, 90)
  expect stopwatch.text() == "0:00.667"
  for _ in 1..9000 { stopwatch.add(192, 90) }
  expect stopwatch.text() == "100:00.000"
}

test "a song may use every tempo" {
  var stopwatch = Stopwatch.new()
  for tempo in 1..=999 { stopwatch.add(192, tempo) }
  expect stopwatch.text() == "7:29.068"  // The 999th harmonic number is 7.484471.
}
