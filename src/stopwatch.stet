// Adds up playing time exactly, and rounds it only when it's read.
import big { Integer }
import ./music { Tempo }

const ms_per_minute = 60_000
const ticks_per_quarter = music.ticks_per_whole / 4

pub type Stopwatch { pub readonly ticks_at: Map<Tempo, Int> = Map() }

pub fn Stopwatch.new() -> Stopwatch { Stopwatch {} }

pub fn Stopwatch.add(edit self, ticks: Int, tempo: Tempo) {
  @ticks_at.get_or_insert(tempo, 0) += ticks
}

// Returns the time to the nearest millisecond.
pub fn Stopwatch.milliseconds(self) -> Int {
  // This fraction is the sum of ticks / tempo. A few tempos would overflow an Int's denominator.
  var above = Integer.from_int(0), below = Integer.from_int(1)
  for tempo, ticks in @ticks_at {
    above = above.mul_int(tempo).add(below.mul_int(ticks))
    below = below.mul_int(tempo)
  }

  rounded = above.mul_int(ms_per_minute).div_rounded(below.mul_int(ticks_per_quarter), :half_up)
  rounded?.to_int() else panic("nobody waits for 290 million years of music to be unrolled")
}

// Writes minutes and seconds, as in 3:07.500.
pub fn Stopwatch.text(self) -> Text {
  ms = @milliseconds()
  "{ms / ms_per_minute}:{(ms / 1000 % 60).zero_pad(2)}.{(ms % 1000).zero_pad(3)}"
}

test "rounding errors don't add up" {
  var stopwatch = Stopwatch.new()
  expect stopwatch.text() == "0:00.000"
  stopwatch.add(192, 90)
  expect stopwatch.text() == "0:00.667"
  for _ in 1..9000 { stopwatch.add(192, 90) }
  expect stopwatch.text() == "100:00.000"
}

test "a song may use every tempo" {
  var stopwatch = Stopwatch.new()
  for tempo in 1..=999 { stopwatch.add(192, tempo) }
  expect stopwatch.text() == "7:29.068"  // The 999th harmonic number is 7.484471.
}
