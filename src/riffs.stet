// Unfolds a part into its bars, one at a time, since riffs of riffs can come to a great many.
import ./song { BarId, Part, Song }

pub data ShiftedBar { id: BarId, shift: Int }

type Pending { part: Part, shift: Int }

// The part that's to be played next is the last in the list.
pub type Unfolding { song: read Song, pending: List<Pending> }

pub fn unfold(song: Song, part: Part) -> Unfolding {
  Unfolding { song, pending: [Pending { part, shift: 0 }] }
}

pub Unfolding is Iterator {
  fn next(edit self) -> ShiftedBar? {
    loop {
      Pending { part, shift } = try @pending.pop()
      match part {
        :bar(id) => return ShiftedBar { id, shift }
        :riff(call) => for _, inner in reverse @song.riffs[call.riff].parts {
          @pending.push(Pending { part: inner, shift: shift + call.shift })
        }
      }
    }
  }
}
