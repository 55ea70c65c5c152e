// Plays a song bar by bar, and keeps all that carries over from one bar to the next.
import ./music { Bar, Tempo }
import ./song { Song }
import ./stopwatch { Stopwatch }

pub type Player {
  pub readonly tempo: Tempo = 120,
  pub readonly bars_played: Int = 0,
  pub readonly stopwatch: Stopwatch = Stopwatch.new(),
}

// Plays the whole song, and returns the player as it ends.
pub fn perform(song: Song) -> Player {
  var player = Player {}
  for item in song.items {
    match item {
      :tempo(tempo) => player.tempo = tempo
      :bar(id) => player.play(song.bars[id].bar)
    }
  }

  player
}

fn Player.play(edit self, bar: Bar) {
  @stopwatch.add(bar.meter.ticks(), @tempo)
  @bars_played += 1
}
