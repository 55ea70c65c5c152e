// Holds notes from one beat to the next, and refuses a tie that has nothing to continue.
import ./music { Beat, Strings }
import ./tuning { Tuning }

// The last beat that was played, and how the guitar was tuned for it.
pub type Hand { pub readonly held: Strings, pub readonly tuning: Tuning }

pub fn Hand.new() -> Hand {
  claim every sound in result.held { sound is :silent }

  Hand { held: music.silence, tuning: tuning.standard }
}

pub type Cause = silent | muted | other_fret(Int) | retuned

// `beat` is a position in the bar, and `string` one in the beat.
pub data Unplayable { beat: Int, string: Int, fret: Int, cause: Cause }

// Each tied note continues a note at the same string and fret, and the string's pitch is the same.
pub spec fn can_follow(before: Strings, was: Tuning, strings: Strings, now: Tuning) -> Bool {
  every i in 0..music.string_count {
    if strings[i] is :note(note) and note.is_tied {
      before[i] is :note(held)
        and held.fret == note.fret
        and was.pitches[i].semitone() == now.pitches[i].semitone()
    }
  }
}

pub spec fn can_play(held: Strings, was: Tuning, beats: [Beat], now: Tuning) -> Bool {
  every at in 0..beats.size {
    if at == 0 {
      can_follow(held, was, beats[0].strings, now)
    } else {
      can_follow(beats[at - 1].strings, now, beats[at].strings, now)
    }
  }
}

pub fn Hand.play(edit self, beats: [Beat], now: Tuning) {
  claim succeeds == can_play(old @held, old @tuning, beats, now)
  claim if succeeds and beats.last() is some(last) { @held == last.strings and @tuning == now }

  for at, beat in beats {
    invariant if at == 0 {
      self == old self
    } else {
      @held == beats[at - 1].strings and @tuning == now
    }

    @check(at, beat.strings, now)
    @held = beat.strings
    @tuning = now
  }
}

fn Hand.check(self, beat: Int, strings: Strings, now: Tuning) {
  claim succeeds == can_follow(@held, @tuning, strings, now)

  for string in 0..music.string_count {
    :note(note) = strings[string] else continue
    if not note.is_tied { continue }

    fret = note.fret
    held = match @held[string] {
      :silent => fail Unplayable { beat, string, fret, cause: :silent }
      :muted => fail Unplayable { beat, string, fret, cause: :muted }
      :note(held) => held
    }

    if held.fret != fret {
      fail Unplayable { beat, string, fret, cause: :other_fret(held.fret) }
    }

    if @tuning.pitches[string].semitone() != now.pitches[string].semitone() {
      fail Unplayable { beat, string, fret, cause: :retuned }
    }
  }
}
