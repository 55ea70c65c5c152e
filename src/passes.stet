// The passes that an ending is played on. They're kept in order, because looking one up is a single
// step however many are written.
import ./song { Pass, PassRange }

pub type Passes { pub readonly ranges: List<PassRange> }
  claim are_in_order(@ranges)

spec fn are_in_order(ranges: [PassRange]) -> Bool {
  every j in 0..ranges.size {
    every i in 0..j {
      ranges[i].first <= ranges[j].first and ranges[i].last <= ranges[j].last
    }
  }
}

pub spec fn lists(ranges: [PassRange], pass: Int) -> Bool {
  any range in ranges { range.first <= pass <= range.last }
}

pub fn Passes.new(written: [PassRange]) -> Passes {
  claim every pass: Pass { lists(result.ranges, pass) == lists(written, pass) }

  sorted = written.sorted_by(range => range.first)
  var ranges = List<PassRange>()
  for at, range in sorted {
    invariant every kept in ranges {
      every later in sorted[at..] { kept.first <= later.first }
    }

    invariant every pass: Pass { lists(ranges, pass) == lists(sorted[..at], pass) }

    is_covered = ranges.last() is some(previous) and range.last <= previous.last
    if not is_covered { ranges.push(range) }
  }

  Passes { ranges }
}

pub fn Passes.has(self, pass: Pass) -> Bool {
  claim result == lists(@ranges, pass)

  begun = @ranges.partition_point(range => range.first <= pass)
  begun > 0 and pass <= @ranges[begun - 1].last
}

type Few = Int where 1 <= it <= 9

test "passes may be written in any order, and overlap" (ends: List<(Few, Few)>) {
  written = ends.map(((one, other)) => PassRange { first: min(one, other), last: max(one, other) })
  passes = Passes.new(written)
  for pass in 1..=10 {
    expect passes.has(pass) == written.any(range => range.first <= pass <= range.last)
  }
}
