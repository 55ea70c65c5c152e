// A song as it's written.
import ./music { Bar, Tempo }
import ./tuning { Tuning }

pub type BarId = index of Song.bars

// The name is what the output calls the bar, which for the song's own bars is their number.
pub data WrittenBar { name: Text, bar: Bar, offset: Size }

pub type Item = bar(BarId) | tempo(Tempo) | tuning(Tuning)

pub data Song { bars: List<WrittenBar>, items: List<Item> }
