// Holds notes from one beat to the next, and refuses a note that can't be played from them.
import ./music { Beat, Fret, Link, Note, Strings }
import ./problem { Problem }
import ./song { BarName }
import ./tuning { Setup }

// The last beat that was played, and how the guitar was set up for it.
pub type Hand { pub readonly held: Strings, pub readonly setup: Setup }

pub fn Hand.new() -> Hand {
  claim every sound in result.held { sound is :silent }

  Hand { held: music.silence, setup: Setup {} }
}

// A wrong fret is told in frets of the neck if the capo has moved, since the written ones may look
// right.
pub type Cause =
  | silent
  | muted
  | wrong_fret(Int)
  | wrong_neck_fret(from: Int, to: Int)
  | retuned
  | not_above_capo(from: Int, capo: Int)

pub type Fault = broken(Link, Cause) | open_bend

// `beat` is a position in the bar, and `string` one in the beat.
pub data Unplayable { beat: Int, string: Int, fret: Int, fault: Fault }

// Words the refusal, given the bar's beats, its name, and that of the bar played before it.
pub fn Unplayable.problem(self, beats: [Beat], name: BarName, previous: BarName?) -> Problem {
  moment = if @beat > 0 {
    "in bar {name}"
  } else if previous is some(earlier) {
    "when bar {name} follows bar {earlier}"
  } else {
    "when bar {name} opens the song"
  }

  string = @string + 1
  fault = match @fault {
    :broken(link, cause) => explain_link(link, cause, string, @fret)
    :open_bend => "can't play the bend on {string}:{@fret}: string {string} is open"
  }

  Problem { offset: beats[@beat].offset, message: "{fault} {moment}" }
}

fn explain_link(link: Link, cause: Cause, string: Int, fret: Int) -> Text {
  (attempt, wanted) = match link {
    :tie => ("nothing to tie {string}:{fret} to", "")
    :hammer_on => ("can't play the hammer-on to {string}:{fret}", " and not a lower one")
    :pull_off => ("can't play the pull-off to {string}:{fret}", " and not a higher one")
    :slide => ("can't play the slide to {string}:{fret}", " already")
  }

  fault = match cause {
    :silent => "isn't sounding"
    :muted => "is muted"
    :wrong_fret(held) => "is at fret {held}{wanted}"
    :wrong_neck_fret(from, to) =>
      "is at neck fret {from}, and moving the capo puts this note at neck fret {to}"
    :retuned => "has been retuned"
    :not_above_capo(from, capo) => "is at neck fret {from} and not above the capo at fret {capo}"
  }

  "{attempt}: string {string} {fault}"
}

// Each linked note comes from a fret that suits it on the same string, which hasn't been retuned.
// The frets are those of the neck, wherever the capo is. If that has moved, the note that it comes
// from is above both its places.
pub spec fn can_follow(before: Strings, was: Setup, strings: Strings, now: Setup) -> Bool {
  every i in 0..music.string_count {
    if strings[i] is :note(note) and note.link is some(link) {
      before[i] is :note(held)
        and was.tuning.pitches[i].semitone() == now.tuning.pitches[i].semitone()
        and (was.capo == now.capo or was.capo + held.fret > max(was.capo, now.capo))
        and match link {
          :tie => was.capo + held.fret == now.capo + note.fret
          :hammer_on => was.capo + held.fret < now.capo + note.fret
          :pull_off => was.capo + held.fret > now.capo + note.fret
          :slide => was.capo + held.fret != now.capo + note.fret
        }
    }
  }
}

pub spec fn bends_no_open_string(strings: Strings) -> Bool {
  every i in 0..music.string_count {
    if strings[i] is :note(note) and note.fret == 0 { note.bend == 0 }
  }
}

pub spec fn can_play(held: Strings, was: Setup, beats: [Beat], now: Setup) -> Bool {
  every at in 0..beats.size {
    bends_no_open_string(beats[at].strings)
      and if at == 0 {
        can_follow(held, was, beats[0].strings, now)
      } else {
        can_follow(beats[at - 1].strings, now, beats[at].strings, now)
      }
  }
}

pub fn Hand.play(edit self, beats: [Beat], now: Setup) {
  claim succeeds == can_play(old @held, old @setup, beats, now)
  claim if succeeds and beats.last() is some(last) { @held == last.strings and @setup == now }

  for at, beat in beats {
    invariant if at == 0 {
      self == old self
    } else {
      @held == beats[at - 1].strings and @setup == now
    }

    @check(at, beat.strings, now)
    @held = beat.strings
    @setup = now
  }
}

fn Hand.check(self, beat: Int, strings: Strings, now: Setup) {
  claim succeeds == (can_follow(@held, @setup, strings, now) and bends_no_open_string(strings))

  for string in 0..music.string_count {
    :note(note) = strings[string] else continue
    if @fault(string, note, now) is some(fault) {
      fail Unplayable { beat, string, fret: note.fret, fault }
    }
  }
}

// Returns why a string can't play this note next, or none if it can. Only one fault is reported, so
// their order decides the message, and NOTES.md fixes it. The link comes before the bend, except
// that a capo in the way is blamed only for a note that has nothing else wrong with it.
fn Hand.fault(self, string: Int, note: Note, now: Setup) -> Fault? {
  bend_fault: Fault? = if note.bend > 0 and note.fret == 0 { :open_bend } else { none }
  link = note.link else return bend_fault
  cause = @obstacle(string, link, note.fret, now) else return bend_fault
  if cause is :not_above_capo(_, _) and bend_fault is not none { return bend_fault }
  :broken(link, cause)
}

// Returns why a link can't lead from what a string holds to this fret, or none if it can. The capo
// comes last here too.
fn Hand.obstacle(self, string: Int, link: Link, fret: Fret, now: Setup) -> Cause? {
  held = match @held[string] {
    :silent => return :silent
    :muted => return :muted
    :note(note) => note.fret
  }

  from = @setup.neck_fret(held)
  to = now.neck_fret(fret)
  has_capo_moved = @setup.capo != now.capo
  if not can_move(link, (to - from).sign()) {
    return if has_capo_moved { :wrong_neck_fret(from, to) } else { :wrong_fret(held) }
  }

  is_retuned = @setup.tuning.pitches[string].semitone() != now.tuning.pitches[string].semitone()
  if is_retuned { return :retuned }

  capo = max(@setup.capo, now.capo)
  if has_capo_moved and from <= capo { :not_above_capo(from, capo) } else { none }
}

// The direction is 1 for up the neck, -1 for down, and 0 for the same fret.
table can_move(link: Link, direction: Int) -> Bool {
  :tie                 | 0  => true
  :hammer_on or :slide | 1  => true
  :pull_off or :slide  | -1 => true
  _                    | _  => false
}
