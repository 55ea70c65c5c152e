// A song as it's written.
import ./music { Bar, Tempo }
import ./tuning { Tuning }

pub type BarId = index of Song.bars
pub type BlockId = index of Song.blocks
pub type MarkId = index of Song.marks
pub type JumpId = index of Song.jumps
pub type RiffId = index of Song.riffs

// The name is what the output calls the bar: 3 for the song's third, or intro.3 for a riff's.
pub data WrittenBar { name: Text, bar: Bar, offset: Size }

pub data Riff { parts: List<Part> }
pub data Call { riff: RiffId, shift: Int, last: BarId? }
pub type Part = bar(BarId) | riff(Call)

pub type Action = play(Part, offset: Size) | tempo(Tempo) | tuning(Tuning) | jump(JumpId)
pub type Item = action(Action) | block(BlockId)

pub type Pass = Int where it >= 1
pub data PassRange { first: Pass, last: Pass }
pub type Kind = whole_song | repeat(times: Pass) | ending(passes: List<PassRange>)
pub data Block { kind: Kind, items: List<Item> = [], offset: Size }

// For each block around the mark, from the whole song inward, the path says how many of its items
// begin before the mark.
pub data Mark { name: Text, path: List<Size>, offset: Size }

pub data Jump {
  target: MarkId?,  // A `stop` is a jump with no target.
  is_once: Bool = false,
  after: MarkId? = none,  // The jump is passed over until one to this mark has been taken.
  skips_repeats: Bool = false,
  offset: Size,
}

// The first block is the whole song.
pub data Song {
  bars: List<WrittenBar> = [],
  riffs: List<Riff> = [],
  blocks: List<Block>,
  marks: List<Mark> = [],
  jumps: List<Jump> = [],
}

pub fn Song.new() -> Song { Song { blocks: [Block { kind: :whole_song, offset: 0 }] } }

pub fn Song.root(self) -> BlockId { BlockId.at(@blocks, 0) }

// A bar has rank 0, and each riff outranks those that were defined before it.
pub spec fn Part.rank(self) -> Int {
  claim result >= 0

  if self is :riff(call) { max(Int(call.riff), 0) + 1 } else { 0 }
}

// Each riff has at least one part, and its parts name only earlier riffs.
pub spec fn are_sound(riffs: [Riff]) -> Bool {
  every at, riff in riffs {
    not riff.parts.is_empty() and every part in riff.parts { part.rank() <= at }
  }
}
