// What a song sounds like when it's played straight through. None of this is built into the
// program. It's what the claims on the player are about.
part proofs/score

import ./directions { Moves, actions_in, is_over_after }
import ./music { Tempo }
import ./player { PlayedBar }
import ./riffs { Cue }
import ./song { Action, Song }
import ./tuning { Capo, Setup, Tuning }

// The tempo is the last one that the player came to, whatever jumps there have been since.
pub spec fn tempo_after(actions: [Action]) -> Tempo {
  last = actions.last() else return 120
  if last is :tempo(tempo, _) { tempo } else { tempo_after(actions[..actions.size - 1]) }
}

spec fn tuning_after(actions: [Action]) -> Tuning {
  last = actions.last() else return tuning.standard
  if last is :tuning(retuned, _) { retuned } else { tuning_after(actions[..actions.size - 1]) }
}

spec fn capo_after(actions: [Action]) -> Capo {
  last = actions.last() else return 0
  if last is :capo(capo, _) { capo } else { capo_after(actions[..actions.size - 1]) }
}

pub spec fn setup_after(actions: [Action]) -> Setup {
  Setup { tuning: tuning_after(actions), capo: capo_after(actions) }
}

// A bar that's to be played, and how.
pub spec data Entry { cue: Cue, tempo: Tempo, setup: Setup }

pub spec fn entries_for(cues: [Cue], tempo: Tempo, setup: Setup) -> [Entry] {
  cues.map(cue => Entry { cue, tempo, setup })
}

pub spec fn entries(song: Song, actions: [Action]) -> [Entry] {
  last = actions.last() else return []
  earlier = actions[..actions.size - 1]
  :play(part, _) = last else return entries(song, earlier)
  entries(song, earlier)
    + entries_for(riffs.bars_of(song, part, 0), tempo_after(earlier), setup_after(earlier))
}

pub spec fn is_played_as(song: Song, entry: Entry, played: PlayedBar) -> Bool {
  played.id == entry.cue.id
    and song.bars.get(Int(played.id)) is some(written)
    and played.bar.is_shift_of(written.bar, entry.cue.shift)
    and played.tempo == entry.tempo
    and played.setup == entry.setup
}

pub spec fn are_played_as(song: Song, due: [Entry], bars: [PlayedBar]) -> Bool {
  bars.size == due.size and every at in 0..bars.size { is_played_as(song, due[at], bars[at]) }
}

// These bars are the whole song, from its start to its end, and every note can be played.
pub spec fn is_performance(song: Song, bars: [PlayedBar]) -> Bool {
  player.are_playable(bars) and any moves: Moves {
    is_over_after(song, moves.count)
      and are_played_as(song, entries(song, actions_in(song, moves.count)), bars)
  }
}

pub spec fn can_be_played(song: Song) -> Bool {
  any bars: List<PlayedBar> { is_performance(song, bars) }
}
