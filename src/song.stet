// A song as it's written.
import ./directions
import ./music { Bar, Tempo }
import ./passes { Passes }
import ./tuning { Capo, Tuning }

pub type BarId = index of Song.bars
pub type BlockId = index of Song.blocks
pub type MarkId = index of Song.marks
pub type JumpId = index of Song.jumps
pub type RiffId = index of Song.riffs

// A riff's name is printed with each of its bars, so the limit keeps the output in bounds.
pub const longest_riff_name = 40

// A riff's name and a dot, or nothing for the song's own bars.
pub type Prefix = Text where it.size <= longest_riff_name + 1

// What the output calls a bar: 3 for the song's third, intro.3 for a riff's, or intro.3+5 if that's
// shifted. A riff's bars share its name, and it's only spelled out to print.
pub data BarName { prefix: Frozen<Prefix>, number: Int, shift: Int = 0 }

pub BarName is Shown {
  fn text(self) -> Text {
    shift = if @shift > 0 { "+{@shift}" } else if @shift < 0 { "{@shift}" } else { "" }
    "{@prefix}{@number}{shift}"
  }
}

pub data WrittenBar { name: BarName, bar: Bar, offset: Size }

// `last_bar` is the one that it ends on, however deep in other riffs that's written.
pub data Riff { parts: List<Part>, last_bar: BarId }

pub data Call { riff: RiffId, shift: Int, last: BarId? }
pub type Part = bar(BarId) | riff(Call)

pub type Action =
  | play(Part, offset: Size)
  | tempo(Tempo, offset: Size)
  | tuning(Tuning, offset: Size)
  | capo(Capo, offset: Size)
  | jump(JumpId)

pub type Item = action(Action) | block(BlockId)

pub type Pass = Int where it >= 1
pub data PassRange { first: Pass, last: Pass }
pub type Kind = whole_song | repeat(times: Pass) | ending(passes: Passes)

// A place in a block, where `done` of its items have begun.
pub data Spot { block: BlockId, done: Size }

// `outside` is its spot in the block around it, where it's the last item to have begun. `end` is
// the offset of its `}`, if it has one.
pub data Block {
  kind: Kind,
  items: List<Item> = [],
  outside: Spot? = none,
  offset: Size,
  end: Size = 0,
}

pub data Mark { name: Text, spot: Spot, offset: Size }

pub data Jump {
  target: MarkId?,  // A `stop` is a jump with no target.
  is_once: Bool = false,
  after: MarkId? = none,  // The jump is passed over until one to this mark has been taken.
  has_no_repeats: Bool = false,
  offset: Size,
}

// The first block is the whole song.
pub data Song {
  bars: List<WrittenBar> = [],
  riffs: List<Riff> = [],
  blocks: List<Block>,
  marks: List<Mark> = [],
  jumps: List<Jump> = [],
}

pub fn Song.new() -> Song { Song { blocks: [Block { kind: :whole_song, offset: 0 }] } }

pub fn Song.root(self) -> BlockId { BlockId.at(@blocks, 0) }

pub fn Song.last_bar_of(self, part: Part) -> BarId {
  match part {
    :bar(id) => id
    :riff(call) => call.last else @riffs[call.riff].last_bar
  }
}

// For each block around a spot, from the whole song inward, says how many of its items have begun.
// It's worked out when it's needed, since a path for every mark could take far more memory than the
// song does.
pub fn Song.path_to(self, spot: Spot) -> List<Size> {
  claim result == directions.path_to(self, spot)

  var inner = spot, path = List<Size>()
  while @blocks[inner.block].outside is some(outer) {
    invariant directions.path_to(self, inner) + path.reversed() == directions.path_to(self, spot)

    if Int(outer.block) >= Int(inner.block) { panic("a block is opened after the one around it") }
    path.push(inner.done)
    inner = outer
  }

  path.push(inner.done)
  path.reverse()
  path
}

// A bar has rank 0, and each riff outranks those that were defined before it.
pub spec fn Part.rank(self) -> Int {
  claim result >= 0

  if self is :riff(call) { max(Int(call.riff), 0) + 1 } else { 0 }
}

// Each riff has at least one part, and its parts name only earlier riffs.
pub spec fn are_sound(riffs: [Riff]) -> Bool {
  every at, riff in riffs {
    not riff.parts.is_empty() and every part in riff.parts { part.rank() <= at }
  }
}
