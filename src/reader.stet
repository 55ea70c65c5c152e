// Reads a song's text, and checks all that doesn't depend on the order that it's played in.
import ./marks { MarkTable }
import ./music { Meter }
import ./notation
import ./passes { Passes }
import ./problem { Problem }
import ./song {
  Action, BarId, BarName, Block, BlockId, Call, Jump, JumpId, Kind, MarkId, Part, Pass, PassRange,
  Prefix, Riff, RiffId, Song, Spot, WrittenBar,
}
import ./source { Source }
import ./tokens { Token, Tokens, whole_number }

type Reader {
  tokens: Tokens,
  song: Song = Song.new(),
  open_blocks: List<BlockId> = [],  // Those whose `}` is still to come, with the innermost last.
  marks: MarkTable = MarkTable.new(),
  riff_ids: Map<Text, RiffId> = Map(),
  scope: Scope = Scope { prefix: Frozen.of(""), meter: music.common_time },
}
  claim song.are_sound(@song.riffs)
  claim every _, id in @riff_ids { 0 <= Int(id) < @song.riffs.size }

// A riff has its own bar numbers and time signature, and the song's go on after it.
type Scope { prefix: Frozen<Prefix>, meter: Meter, bar_count: Int = 0 }

pub fn read_song(source: Source) -> Song {
  claim if succeeds { song.are_sound(result.riffs) }

  var reader = Reader { tokens: Tokens.new(source) }
  while not reader.tokens.peek().text.is_empty() { reader.read_statement() }
  if reader.open_blocks.last() is some(id) {
    fail Problem { offset: reader.song.blocks[id].offset, message: "this block has no closing `}`" }
  }

  reader.song.marks = reader.marks.finish()
  check_waiting_jumps(reader.song)
  take reader.song
}

fn Reader.read_statement(edit self) {
  word = @tokens.next()
  match word.text {
    "|" => for id in @read_bars() { @add(:play(:bar(id), @song.bars[id].offset)) }
    "play" => @add(:play(:riff(@read_call()), word.offset))
    "riff" => @read_riff()
    "time" => @scope.meter = notation.read_meter(edit @tokens)
    "tempo" => @add(:tempo(@tokens.number("a tempo", 1, music.fastest_tempo), word.offset))
    "tuning" => @add(:tuning(notation.read_tuning(edit @tokens), word.offset))
    "capo" => @add(:capo(notation.read_capo(edit @tokens), word.offset))
    "repeat" => @open_block(word, :repeat(read_times(edit @tokens)))
    "ending" => {
      if @open_blocks.is_empty() { fail word.problem("an ending has to be inside a repeat") }
      @open_block(word, :ending(read_passes(edit @tokens)))
    }
    "}" => @close_block(word)
    "mark" => @marks.place(@tokens.name(), @spot())
    "jump" => @read_jump(word)
    "stop" => @read_stop(word)
    "once" | "after" | "no-repeats" => {
      fail word.problem("a jump's words go in this order: jump MARK once after MARK no-repeats")
    }
    else => fail word.unexpected("`|` or an instruction")
  }
}

fn Reader.current_block(self) -> BlockId { @open_blocks.last() else @song.root() }

fn Reader.spot(self) -> Spot {
  block = @current_block()
  Spot { block, done: @song.blocks[block].items.size }
}

fn Reader.add(edit self, take action: Action) {
  @song.blocks[@current_block()].items.push(:action(action))
}

fn Reader.open_block(edit self, word: Token, take kind: Kind) {
  @tokens.demand("\{")
  @song.blocks.push(Block { kind, offset: word.offset })
  id = BlockId.at(@song.blocks, @song.blocks.size - 1)
  @song.blocks[@current_block()].items.push(:block(id))
  @song.blocks[id].outside = @spot()
  @open_blocks.push(id)
}

fn Reader.close_block(edit self, brace: Token) {
  id = @open_blocks.pop() else fail brace.problem("there's no block for this `}` to close")
  @song.blocks[id].end = brace.offset
}

fn Reader.read_jump(edit self, word: Token) {
  target = @marks.mention(@tokens.name())
  is_once = @tokens.eat("once")
  after = @read_after()
  has_no_repeats = @tokens.eat("no-repeats")
  @add_jump(Jump { target, is_once, after, has_no_repeats, offset: word.offset })
}

fn Reader.read_stop(edit self, word: Token) {
  after = @read_after()
  @add_jump(Jump { target: none, after, offset: word.offset })
}

fn Reader.read_after(edit self) -> MarkId? {
  if @tokens.eat("after") { @marks.mention(@tokens.name()) } else { none }
}

fn Reader.add_jump(edit self, jump: Jump) {
  @song.jumps.push(jump)
  @add(:jump(JumpId.at(@song.jumps, @song.jumps.size - 1)))
}

fn check_waiting_jumps(written: Song) {
  targets = Set.of(written.jumps.filter_map(jump => jump.target))
  for jump in written.jumps {
    if jump.after is some(mark) and not targets.has(mark) {
      message = "nothing jumps to {written.marks[mark].name}, so this would never happen"
      fail Problem { offset: jump.offset, message }
    }
  }
}

fn read_times(edit tokens: Tokens) -> Pass {
  token = tokens.next()
  parse_pass(token.text) else fail token.unexpected("how many times to play it, from 1 up")
}

// Reads a list such as `1, 3-5`.
fn read_passes(edit tokens: Tokens) -> Passes {
  var passes = List<PassRange>()
  loop {
    token = tokens.next()
    passes.push(parse_range(token.text) else fail token.unexpected("a pass such as 2 or 1-3"))
    if not tokens.eat(",") { return Passes.new(passes) }
  }
}

fn parse_range(text: Str) -> PassRange? {
  (low, high) = text.cut('-')
  range = PassRange { first: try parse_pass(low), last: try parse_pass(high else low) }
  if range.first <= range.last { range } else { none }
}

fn parse_pass(text: Str) -> Pass? { Pass.of(try whole_number(text)) }

fn Reader.read_riff(edit self) {
  name = @tokens.name()
  if name.text.size > song.longest_riff_name {
    limit = "a riff's name may have at most {song.longest_riff_name} characters"
    fail name.problem("{limit}, but this has {name.text.size}")
  }

  if @riff_ids.has(name.text) {
    fail name.problem("there's already a riff named {name.text}")
  }

  @tokens.demand("\{")
  prefix: Prefix = "{name.text}."
  outside = replace(edit @scope, Scope { prefix: Frozen.of(prefix), meter: @scope.meter })
  var parts = List<Part>()
  while not @tokens.eat("}") {
    word = @tokens.next()
    match word.text {
      "|" => for id in @read_bars() { parts.push(:bar(id)) }
      "play" => parts.push(:riff(@read_call()))
      "time" => @scope.meter = notation.read_meter(edit @tokens)
      else => fail word.unexpected("`|`, `play`, `time` or `}` in a riff")
    }
  }

  last_part = parts.last() else fail name.problem("riff {name.text} has no bars")
  last_bar = @song.last_bar_of(last_part)
  @scope = outside
  @song.riffs.push(Riff { parts, last_bar })

  // The name is known only from here on, so no riff can play itself.
  @riff_ids[name.text] = RiffId.at(@song.riffs, @song.riffs.size - 1)
}

fn Reader.read_call(edit self) -> Call {
  claim if succeeds { 0 <= Int(result.riff) < @song.riffs.size }

  name = @tokens.name()
  riff = @riff_ids.get(name.text)
    else fail name.problem("no riff named {name.text} has been defined yet")
  shift = notation.read_shift(edit @tokens)
  if not @tokens.eat("last") { return Call { riff, shift, last: none } }

  replaced = @song.bars[@song.riffs[riff].last_bar].bar
  meter = if @tokens.eat("time") { notation.read_meter(edit @tokens) } else { replaced.meter }
  @tokens.demand("|")
  last = @read_bar(meter)
  if notation.starts_beat(@tokens.peek()) {
    fail @tokens.peek().problem("`last` takes one bar, so begin the next with its own `|`")
  }

  Call { riff, shift, last }
}

// Reads a run of bars, whose first `|` has been consumed.
fn Reader.read_bars(edit self) -> List<BarId> {
  var ids: List<BarId> = [@read_bar(@scope.meter)]
  while notation.starts_beat(@tokens.peek()) { ids.push(@read_bar(@scope.meter)) }
  ids
}

fn Reader.read_bar(edit self, meter: Meter) -> BarId {
  offset = @tokens.peek().offset
  bar = notation.read_bar(edit @tokens, meter)
  @scope.bar_count += 1
  name = BarName { prefix: @scope.prefix, number: @scope.bar_count }
  @song.bars.push(WrittenBar { name, bar, offset })
  BarId.at(@song.bars, @song.bars.size - 1)
}
