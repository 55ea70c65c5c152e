// Lemmas about the arithmetic of durations.
part of stopwatch

proof fn divides_factorial(divisor: Int, n: Int) {
  require 1 <= divisor <= n
  claim factorial(n) / divisor * divisor == factorial(n)

  if divisor < n { divides_factorial(divisor, n - 1) }
}

proof fn instants_add_up(some_ticks: Int, more: Int, tempo: Tempo) {
  claim instants_in(some_ticks + more, tempo)
    == instants_in(some_ticks, tempo) + instants_in(more, tempo)
  claim instants_in(0, tempo) == 0
}

// Two equal fractions, above / below and instants / scale, round to the same number.
proof fn rounds_alike(ms: Int, above: Int, below: Int, instants: Int, scale: Int) {
  require below > 0, scale > 0, above * scale == below * instants

  spec error = ms * (below * 192) - above * 60_000
  spec scaled = ms * (192 * scale) - instants * 60_000

  require -192 * below < 2 * error <= 192 * below

  claim -192 * scale < 2 * scaled <= 192 * scale

  prove -192 * below * scale < 2 * error * scale <= 192 * below * scale
}
