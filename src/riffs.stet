// Unfolds a part into its bars, one at a time, since riffs of riffs can come to a great many.
import ./song { BarId, Call, Part, Song }

pub data ShiftedBar { id: BarId, shift: Int }

// `is_cut_short` means that the part's last bar is left out, since another replaces it.
type Pending { part: Part, shift: Int, is_cut_short: Bool }

// The part that's to be played next is the last in the list.
pub type Unfolding { song: read Song, pending: List<Pending> }

pub fn unfold(song: Song, part: Part) -> Unfolding {
  Unfolding { song, pending: [Pending { part, shift: 0, is_cut_short: false }] }
}

pub Unfolding is Iterator {
  fn next(edit self) -> ShiftedBar? {
    loop {
      Pending { part, shift, is_cut_short } = try @pending.pop()
      match part {
        :bar(id) => if not is_cut_short { return ShiftedBar { id, shift } }
        :riff(call) => @open(call, shift, is_cut_short)
      }
    }
  }
}

fn Unfolding.open(edit self, call: Call, outer_shift: Int, is_cut_short: Bool) {
  if call.last is some(id) {
    @pending.push(Pending { part: :bar(id), shift: outer_shift, is_cut_short })
  }

  parts = @song.riffs[call.riff].parts
  loses_last_bar = is_cut_short or call.last is not none
  for at, part in reverse parts {
    @pending.push(Pending {
      part,
      shift: outer_shift + call.shift,
      is_cut_short: loses_last_bar and at == parts.size - 1,
    })
  }
}
