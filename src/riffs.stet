// Unfolds a part into its bars, one at a time, since riffs of riffs can come to a great many.
part proofs/riffs

import ./budget { Budget }
import ./song { BarId, Call, Part, Song, are_sound }

pub data ShiftedBar { id: BarId, shift: Int }

// The same, for claims, whose shifts have no limit.
pub spec data Cue { id: BarId, shift: Int }

// A part's bars, as README.md describes them. Shifts add up, and a different last bar replaces the
// riff's own without being shifted with it.
pub spec fn bars_of(song: Song, part: Part, shift: Int) -> [Cue] {
  decreases (part.rank(), 1, 0)

  match part {
    :bar(id) => [Cue { id, shift }]
    :riff(call) => {
      riff = song.riffs.get(Int(call.riff)) else return []
      bars = bars_of_all(song, riff.parts, shift + call.shift, part.rank())
      if call.last is some(id) { without_last(bars) + [Cue { id, shift }] } else { bars }
    }
  }
}

// The rank is that of the riff which has these parts. It only shows that the recursion ends.
spec fn bars_of_all(song: Song, parts: [Part], shift: Int, rank: Int) -> [Cue] {
  decreases (max(rank, 0), 0, parts.size)

  first = parts.first() else return []
  if first.rank() >= rank { return [] }
  bars_of(song, first, shift) + bars_of_all(song, parts[1..], shift, rank)
}

spec fn without_last(bars: [Cue]) -> [Cue] { bars[..max(bars.size - 1, 0)] }

// How often the player comes to a `play` in a part. One counts even if its bars are all replaced.
pub spec fn plays_in(song: Song, part: Part) -> Int {
  decreases (part.rank(), 1, 0)
  claim result >= 0

  :riff(call) = part else return 0
  riff = song.riffs.get(Int(call.riff)) else return 1
  1 + plays_in_all(song, riff.parts, part.rank())
}

spec fn plays_in_all(song: Song, parts: [Part], rank: Int) -> Int {
  decreases (max(rank, 0), 0, parts.size)
  claim result >= 0

  first = parts.first() else return 0
  if first.rank() >= rank { return 0 }
  plays_in(song, first) + plays_in_all(song, parts[1..], rank)
}

// `is_cut_short` means that the part's last bar is left out, since another replaces it.
type Pending { part: Part, shift: Int, is_cut_short: Bool }

// The part that's to be played next is the last in the list.
pub type Unfolding { song: read Song, pending: List<Pending> }
  claim are_sound(@song.riffs)

spec fn Pending.bars(self, song: Song) -> [Cue] {
  bars = bars_of(song, @part, @shift)
  if @is_cut_short { without_last(bars) } else { bars }
}

spec fn bars_in(song: Song, pending: [Pending]) -> [Cue] {
  next = pending.last() else return []
  next.bars(song) + bars_in(song, pending[..pending.size - 1])
}

pub spec fn Unfolding.to_come(self) -> [Cue] { bars_in(@song, @pending) }

spec fn plays_pending(song: Song, pending: [Pending]) -> Int {
  claim result >= 0

  next = pending.last() else return 0
  plays_in(song, next.part) + plays_pending(song, pending[..pending.size - 1])
}

pub spec fn Unfolding.plays_to_come(self) -> Int { plays_pending(@song, @pending) }

pub fn unfold(song: Song, part: Part) -> Unfolding {
  proved require are_sound(song.riffs)
  claim result.to_come() == bars_of(song, part, 0)
  claim result.plays_to_come() == plays_in(song, part)

  Unfolding { song, pending: [Pending { part, shift: 0, is_cut_short: false }] }
}

// Returns the next bar. Each `play` on the way to it takes a step, for what's written at `offset`.
pub fn Unfolding.next(edit self, edit budget: Budget, offset: Size) -> ShiftedBar? {
  claim if succeeds {
    match result {
      some(bar) => (old self).to_come() == [Cue { id: bar.id, shift: bar.shift }] + @to_come()
      none => (old self).to_come().is_empty() and @plays_to_come() == 0
    }
  }

  spec total = old budget.spent + (old self).plays_to_come()
  claim budget.limit == old budget.limit and budget.spent >= old budget.spent
  claim if succeeds { budget.spent + @plays_to_come() == total } else { total > budget.limit }

  loop {
    invariant @to_come() == (old self).to_come()
    invariant budget.spent + @plays_to_come() == total
    decreases (budget.left(), @pending.size)

    Pending { part, shift, is_cut_short } = try @pending.pop()
    match part {
      :bar(id) => if not is_cut_short { return ShiftedBar { id, shift } }
      :riff(call) => {
        budget.spend(1, offset)
        @open(call, shift, is_cut_short)
      }
    }
  }
}

fn Unfolding.open(edit self, call: Call, outer_shift: Int, is_cut_short: Bool) {
  claim @to_come()
    == Pending { part: :riff(call), shift: outer_shift, is_cut_short }.bars(@song)
      + (old self).to_come()
  claim 1 + @plays_to_come() == plays_in(@song, :riff(call)) + (old self).plays_to_come()

  if call.last is some(id) {
    @pending.push(Pending { part: :bar(id), shift: outer_shift, is_cut_short })
  }

  parts = @song.riffs[call.riff].parts
  loses_last_bar = is_cut_short or call.last is not none
  spec shift = outer_shift + call.shift
  spec later = @to_come()
  for at, part in reverse parts {
    spec bars = bars_of_all(@song, parts[at..], shift, Int(call.riff) + 1)

    invariant @to_come() == (if loses_last_bar { without_last(bars) } else { bars }) + later
    invariant @plays_to_come()
      == plays_in_all(@song, parts[at..], Int(call.riff) + 1) + (old self).plays_to_come()
    invariant at == parts.size or not bars.is_empty()

    proof has_bars(@song, part, shift)
    @pending.push(Pending {
      part,
      shift: outer_shift + call.shift,
      is_cut_short: loses_last_bar and at == parts.size - 1,
    })
  }
}
