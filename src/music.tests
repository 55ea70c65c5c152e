fn rests(lengths: [Length]) -> List<Beat> {
  lengths.map(length => Beat { strings: silence, length, offset: 0 })
}

const half = Length { value: 2 }
const quarter = Length { value: 4 }

test "dots lengthen a note, and a triplet shortens it" {
  expect quarter.ticks() == 192
  expect Length { value: 4, dots: 1 }.ticks() == 288
  expect Length { value: 4, dots: 2 }.ticks() == 336
  expect Length { value: 4, is_triplet: true }.ticks() == 128
  expect Length { value: 64, dots: 2, is_triplet: true }.ticks() == 14
}

test "a bar is made only if it's exactly full" {
  waltz = Meter { count: 3, unit: 4 }
  expect Bar.new(waltz, rests([half, quarter])).beats.size == 2
  expect Bar.new(waltz, rests([half])) fails Misfit { excess: -192 }
  expect Bar.new(waltz, rests([half, half])) fails Misfit { excess: 192 }
  expect Bar.new(waltz, []) fails Misfit { excess: -576 }
}

expect as_fraction(192) == "1/4" and as_fraction(288) == "3/8" and as_fraction(64) == "1/12"

test "a shift moves every note, even an open string's, and leaves the rest alone" {
  var beats = rests([half, half])
  beats[1].strings[0] = :note(Note { fret: 0 })
  beats[1].strings[2] = :muted
  beats[1].strings[5] = :note(Note { fret: 3, link: :tie })
  shifted = Bar.new(common_time, beats).shifted(2)
  beats[1].strings[0] = :note(Note { fret: 2 })
  beats[1].strings[5] = :note(Note { fret: 5, link: :tie })
  expect shifted.beats == beats
}
