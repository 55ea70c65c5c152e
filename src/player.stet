// Plays a song bar by bar, and keeps all that carries over from one bar to the next.
import ./music { Bar, Tempo }
import ./song { Song, WrittenBar }
import ./stopwatch { Stopwatch }
import ./tuning { Tuning }

pub data PlayedBar { name: Text, bar: Bar, tempo: Tempo, tuning: Tuning }

pub type Player {
  pub readonly tempo: Tempo = 120,
  pub readonly tuning: Tuning = tuning.standard,
  pub readonly bars_played: Int = 0,
  pub readonly stopwatch: Stopwatch = Stopwatch.new(),
}

// Plays the whole song, passing each bar to `listen`, and returns the player as it ends.
pub fn perform<E>(song: Song, listen: fn(PlayedBar) fails E) -> Player {
  var player = Player {}
  for item in song.items {
    match item {
      :tempo(tempo) => player.tempo = tempo
      :tuning(retuned) => player.tuning = retuned
      :bar(id) => {
        WrittenBar { name, bar, .. } = song.bars[id]
        player.play(bar)
        listen(PlayedBar { name, bar, tempo: player.tempo, tuning: player.tuning })
      }
    }
  }

  player
}

fn Player.play(edit self, bar: Bar) {
  @stopwatch.add(bar.meter.ticks(), @tempo)
  @bars_played += 1
}
