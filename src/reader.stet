// Reads a song's text, and checks all that doesn't depend on the order that it's played in.
import ./music { Meter }
import ./notation
import ./song { BarId, Item, Song, WrittenBar }
import ./tokens { Tokens }

type Reader {
  tokens: Tokens,
  song: Song = Song { bars: [], items: [] },
  meter: Meter = music.common_time,
}

pub fn read_song(text: Str) -> Song {
  var reader = Reader { tokens: Tokens.new(text) }
  while not reader.tokens.peek().text.is_empty() { reader.read_statement() }
  take reader.song
}

fn Reader.read_statement(edit self) {
  word = @tokens.next()
  match word.text {
    "|" => for id in @read_bars() { @add(:bar(id)) }
    "time" => @meter = notation.read_meter(edit @tokens)
    "tempo" => @add(:tempo(@tokens.number("a tempo", music.fastest_tempo)))
    "tuning" => @add(:tuning(notation.read_tuning(edit @tokens)))
    else => fail word.unexpected("`|` or an instruction")
  }
}

fn Reader.add(edit self, take item: Item) { @song.items.push(item) }

// Reads a run of bars, whose first `|` has been consumed.
fn Reader.read_bars(edit self) -> List<BarId> {
  var ids: List<BarId> = [@read_bar()]
  while notation.starts_beat(@tokens.peek()) { ids.push(@read_bar()) }
  ids
}

fn Reader.read_bar(edit self) -> BarId {
  offset = @tokens.peek().offset
  bar = notation.read_bar(edit @tokens, @meter)
  @song.bars.push(WrittenBar { name: "{@song.bars.size + 1}", bar, offset })
  BarId.at(@song.bars, @song.bars.size - 1)
}
