// Lemmas about the bars that are drawn.
part of report

proof fn carries_notes_safely(bars: [PlayedBar]) {
  require player.are_playable(bars)
  claim every at in 1..bars.size { keeps_tied_pitches(bars[at - 1], bars[at]) }
  claim every at in 1..bars.size { clears_capos(bars[at - 1], bars[at]) }
}
