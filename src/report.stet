// Turns a song's text into the whole output.
part proofs/report

import scan
import ./budget
import ./player { PlayedBar, Player }
import ./reader
import ./score
import ./song { Song, are_sound }
import ./source { Source }
import ./staff { Staff }

pub fn unroll<E>(source: Source, print: fn([u8]) fails E, limit: Size = budget.most_steps) {
  song = reader.read_song(source)
  rehearse(song, limit)

  var staff = Staff.new()
  finished = draw(song, limit, edit staff, print)
  print(staff.flush())
  print(duration(finished))
  print(never_reached(source, song, finished))
}

// A silent rehearsal finds any mistake before something is printed. Playing twice, and keeping
// nothing, lets a long song take no more memory than a short one.
fn rehearse(song: Song, limit: Size) {
  proved require are_sound(song.riffs)

  // Playing always ends. It's claimed here because the second time has to wait for its output.
  claim terminates

  _ = player.perform(song, _ => {}, limit)
}

fn draw<E>(song: Song, limit: Size, edit staff: Staff, print: fn([u8]) fails E) -> Player {
  proved require are_sound(song.riffs) and staff.drawn.is_empty()

  // The bars that are drawn are the very ones that were played, in the same order. So it's on those
  // that notes are judged, and those that the summary is about.
  claim if succeeds {
    staff.drawn == result.heard and player.are_playable(staff.drawn)
  }

  claim if succeeds { score.is_performance(song, staff.drawn) }

  // No bend is ever drawn on an open string.
  claim every played in staff.drawn {
    every beat in played.bar.beats {
      every sound in beat.strings {
        if sound is :note(note) and note.bend > 0 { note.fret > 0 }
      }
    }
  }

  // No note that's held over a bar line changes its pitch, whatever the tuning and the capo do.
  claim if succeeds {
    every at in 1..staff.drawn.size { keeps_tied_pitches(staff.drawn[at - 1], staff.drawn[at]) }
  }

  // No note is carried over a move of the capo from at or behind either capo.
  claim if succeeds {
    every at in 1..staff.drawn.size { clears_capos(staff.drawn[at - 1], staff.drawn[at]) }
  }

  finished = player.perform(song, played => print(staff.add(played)), limit)

  // Without this step, the last two claims are proved only by a long search, or not at all.
  proof carries_notes_safely(finished.heard)
  finished
}

spec fn keeps_tied_pitches(earlier: PlayedBar, played: PlayedBar) -> Bool {
  every string, sound in played.bar.beats[0].strings {
    if sound is :note(note) and note.link is some(:tie) {
      player.last_notes(earlier.bar)[string] is :note(held)
        and pitch_in(earlier, string, held.fret) == pitch_in(played, string, note.fret)
    }
  }
}

spec fn clears_capos(earlier: PlayedBar, played: PlayedBar) -> Bool {
  earlier.setup.capo == played.setup.capo or every string, sound in played.bar.beats[0].strings {
    if sound is :note(note) and note.link is not none {
      player.last_notes(earlier.bar)[string] is :note(held)
        and held.fret > 0
        and earlier.setup.capo + held.fret > played.setup.capo
    }
  }
}

// In semitones, and before any bend.
spec fn pitch_in(played: PlayedBar, string: Int, fret: Int) -> Int {
  played.setup.tuning.pitches[string].semitone() + played.setup.capo + fret
}

fn duration(finished: Player) -> Text {
  "Duration: {finished.stopwatch.text()} ({finished.bars_played.with_noun("bar", "bars")})\n"
}

fn never_reached(source: Source, song: Song, finished: Player) -> Text {
  lines = scan.LineIndex.new(source.text)
  var missed = ""
  for id in finished.never_reached(song) {
    bar = song.bars[id]
    missed += "  bar {bar.name} (line {lines.line_at(bar.offset)})\n"
  }

  if missed.is_empty() { "Never reached: none\n" } else { "Never reached:\n{missed}" }
}
