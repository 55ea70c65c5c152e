// Short songs, each with the whole page that it prints.
import ./helpers { output }

// Notes

test "every kind of note is drawn, alone and in chords" {
  song = """
    tempo 80
    | 3:5/8 h3:7 p3:5 s3:9 s3:7 (4:x 3:x) 3:7b9v/4 |
    | (3:12 2:12)/16 (h3:14 ~2:12) (p3:12 1:12) 6:x (3:7 2:8)/4 (s3:9 s2:10v)/2 |
    """

  expect output(song) == """
    [tuning E A D G B E, tempo 80, time 4/4]
        1                        2
    E |------------------------|---------12--------------|
    B |------------------------|-12-(12)-------8--/10~---|
    G |-5-h7-p5-/9-\\7--x--7b9~-|-12h14--p12----7--/9-----|
    D |----------------x-------|-------------------------|
    A |------------------------|-------------------------|
    E |------------------------|------------x------------|
        8  8  8  8  8  8  4      16 16   16 16 4   2

    Duration: 0:06.000 (2 bars)
    Never reached: none

    """
}

test "a bend is made, held and released, and a repeat may release it only once" {
  song = """
    | 2:8b10/2 ~2:8b10/4 ~2:8b9/8 ~2:8 |
    | p2:5/4 ~2:5b7 h2:8 ~2:8b10 |
    repeat 2 \{ | ~2:8v/2 2:8 | }
    """

  expect output(song) == """
    [tuning E A D G B E, tempo 120, time 4/4]
        1                        2                      3             3
    E |------------------------|----------------------|-------------|-------------|
    B |-8b10--(8b10)r(8b9)r(8)-|p5---(5b7)h8---(8b10)-|r(8)~--8-----|-(8)~--8-----|
    G |------------------------|----------------------|-------------|-------------|
    D |------------------------|----------------------|-------------|-------------|
    A |------------------------|----------------------|-------------|-------------|
    E |------------------------|----------------------|-------------|-------------|
        2     4      8     8     4   4     4   4        2     2       2     2

    Duration: 0:08.000 (4 bars)
    Never reached: none

    """
}

test "one slide goes up, and after a jump goes down" {
  song = """
    | 4:5/1 |
    mark segno
    | s4:7/2 ~4:7v |
    jump coda after segno
    | h4:9/1 |
    jump segno
    | h1:0b2/1 |
    mark coda
    | p4:0/1 |
    """

  expect output(song) == """
    [tuning E A D G B E, tempo 120, time 4/4]
        1           2             3           2             5
    E |-----------|-------------|-----------|-------------|-----------|
    B |-----------|-------------|-----------|-------------|-----------|
    G |-----------|-------------|-----------|-------------|-----------|
    D |-5---------|/7-----(7)~--|h9---------|\\7-----(7)~--|p0---------|
    A |-----------|-------------|-----------|-------------|-----------|
    E |-----------|-------------|-----------|-------------|-----------|
        1           2     2       1           2     2       1

    Duration: 0:10.000 (5 bars)
    Never reached:
      bar 4 (line 7)

    """
}

// Riffs

test "links, bends and muted notes are played in shifted riffs and last bars" {
  song = """
    riff lick \{ | s3:2/4 6:x 3:0b2 ~3:0 | 3:4/1 | }
    | 3:0/1 |
    play lick +5
    play lick +1 last | h3:3/2 1:36b38 |
    riff chug \{ | 6:x/2 5:7b8 | }
    play chug -6
    """

  expect output(song) == """
    [tuning E A D G B E, tempo 120, time 4/4]
        1           lick.1+5          lick.2+5    lick.1+1          2
    E |-----------|-----------------|-----------|-----------------|-------36b38-|
    B |-----------|-----------------|-----------|-----------------|-------------|
    G |-0---------|/7-------5b7r(5)-|-9---------|\\3-------1b3r(1)-|h3-----------|
    D |-----------|-----------------|-----------|-----------------|-------------|
    A |-----------|-----------------|-----------|-----------------|-------------|
    E |-----------|-----x-----------|-----------|-----x-----------|-------------|
        1           4   4   4   4     1           4   4   4   4     2     2

        chug.1-6
    E |-------------|
    B |-------------|
    G |-------------|
    D |-------------|
    A |-------1b2---|
    E |-x-----------|
        2     2

    Duration: 0:12.000 (6 bars)
    Never reached: none

    """
}

test "a last bar is drawn and timed in the time of the bar that it replaces" {
  song = """
    riff waltz \{ time 3/4 | 1:0/2. | 1:2/2. | }
    play waltz last | 1:3/2. |
    | 1:5/1 |
    """

  expect output(song) == """
    [tuning E A D G B E, tempo 120, time 3/4]
        waltz.1   1
    E |-0-------|-3-------|
    B |---------|---------|
    G |---------|---------|
    D |---------|---------|
    A |---------|---------|
    E |---------|---------|
        2.        2.

    [time 4/4]
        2
    E |-5---------|
    B |-----------|
    G |-----------|
    D |-----------|
    A |-----------|
    E |-----------|
        1

    Duration: 0:05.000 (3 bars)
    Never reached:
      bar waltz.2 (line 1)

    """
}

test "`last time` is for that one bar, and for any that replaces it" {
  song = """
    riff lick \{ | 2:3/1 | 2:5/1 | }
    riff verse \{ play lick last time 2/4 | 2:7/2 | }
    play verse
    play verse +2 last | 2:8/4 2:10 |
    | 2:0/1 |
    """

  expect output(song) == """
    [tuning E A D G B E, tempo 120, time 4/4]
        lick.1
    E |-----------|
    B |-3---------|
    G |-----------|
    D |-----------|
    A |-----------|
    E |-----------|
        1

    [time 2/4]
        verse.1
    E |--------|
    B |-7------|
    G |--------|
    D |--------|
    A |--------|
    E |--------|
        2

    [time 4/4]
        lick.1+2
    E |-----------|
    B |-5---------|
    G |-----------|
    D |-----------|
    A |-----------|
    E |-----------|
        1

    [time 2/4]
        1
    E |---------|
    B |-8---10--|
    G |---------|
    D |---------|
    A |---------|
    E |---------|
        4   4

    [time 4/4]
        2
    E |-----------|
    B |-0---------|
    G |-----------|
    D |-----------|
    A |-----------|
    E |-----------|
        1

    Duration: 0:08.000 (5 bars)
    Never reached:
      bar lick.2 (line 1)

    """
}

test "the longest name that a riff may have is drawn whole" {
  song = """
    riff second-verse-rhythm-guitar-with-the-fill \{ | 3:3/1 | }
    play second-verse-rhythm-guitar-with-the-fill
    """

  expect output(song) == """
    [tuning E A D G B E, tempo 120, time 4/4]
        second-verse-rhythm-guitar-with-the-fill.1
    E |-------------------------------------------|
    B |-------------------------------------------|
    G |-3-----------------------------------------|
    D |-------------------------------------------|
    A |-------------------------------------------|
    E |-------------------------------------------|
        1

    Duration: 0:02.000 (1 bar)
    Never reached: none

    """
}

test "a riff and a mark may be named capo" {
  song = """
    riff capo \{ | 6:3/1 | }
    mark capo
    capo 1
    play capo capo 2
    jump capo once
    play capo +2
    """

  expect output(song) == """
    [tuning E A D G B E, capo 1, tempo 120, time 4/4]
        capo.1      capo.1
    E |-----------|-----------|
    B |-----------|-----------|
    G |-----------|-----------|
    D |-----------|-----------|
    A |-----------|-----------|
    E |-3---------|-3---------|
        1           1

    [capo 2]
        capo.1+2
    E |-----------|
    B |-----------|
    G |-----------|
    D |-----------|
    A |-----------|
    E |-5---------|
        1

    Duration: 0:06.000 (3 bars)
    Never reached: none

    """
}

// The capo

test "frets and names are drawn under a capo as they are without it" {
  song = """
    capo 2
    tempo 96
    riff pick \{ | 5:0/4 4:0 h4:2 3:2b4 | ~3:2/2 (2:1 1:0) | }
    play pick
    play pick +5
    """

  expect output(song) == """
    [tuning E A D G B E, capo 2, tempo 96, time 4/4]
        pick.1            pick.2        pick.1+5          pick.2+5
    E |-----------------|-------0-----|-----------------|-------5-----|
    B |-----------------|-------1-----|-----------------|-------6-----|
    G |-------------2b4-|r(2)---------|-------------7b9-|r(7)---------|
    D |-----0--h2-------|-------------|-----5--h7-------|-------------|
    A |-0---------------|-------------|-5---------------|-------------|
    E |-----------------|-------------|-----------------|-------------|
        4   4   4   4     2     2       4   4   4   4     2     2

    Duration: 0:10.000 (4 bars)
    Never reached: none

    """
}

test "a capo carries across a jump back" {
  song = """
    mark verse
    | 3:0/2 3:2 |
    stop after verse
    capo 4
    | 3:4/1 |
    jump verse
    """

  expect output(song) == """
    [tuning E A D G B E, tempo 120, time 4/4]
        1
    E |-------------|
    B |-------------|
    G |-0-----2-----|
    D |-------------|
    A |-------------|
    E |-------------|
        2     2

    [capo 4]
        2           1
    E |-----------|-------------|
    B |-----------|-------------|
    G |-4---------|-0-----2-----|
    D |-----------|-------------|
    A |-----------|-------------|
    E |-----------|-------------|
        1           2     2

    Duration: 0:06.000 (3 bars)
    Never reached: none

    """
}

test "an ending moves the capo only on its passes" {
  song = """
    repeat 3 \{
      | 2:1/1 |
      ending 1 \{ capo 12 }
      ending 2 \{ tempo 80 capo 0 tuning D A D G B E }
      ending 4 \{ capo 7 | 2:3/1 | }
    }
    """

  expect output(song) == """
    [tuning E A D G B E, tempo 120, time 4/4]
        1
    E |-----------|
    B |-1---------|
    G |-----------|
    D |-----------|
    A |-----------|
    E |-----------|
        1

    [capo 12]
        1
    E |-----------|
    B |-1---------|
    G |-----------|
    D |-----------|
    A |-----------|
    E |-----------|
        1

    [tuning D A D G B E, capo 0, tempo 80]
        1
    E |-----------|
    B |-1---------|
    G |-----------|
    D |-----------|
    A |-----------|
    D |-----------|
        1

    Duration: 0:07.000 (3 bars)
    Never reached:
      bar 2 (line 5)

    """
}

test "a capo that changes nothing, or that no bar is played under, isn't shown" {
  song = """
    capo 5 capo 0
    | 1:0/1 |
    capo 3
    | 1:36/1 |
    capo 3
    | 1:2/1 |
    capo 9 capo 3
    | 1:3/1 |
    capo 1
    """

  expect output(song) == """
    [tuning E A D G B E, tempo 120, time 4/4]
        1
    E |-0---------|
    B |-----------|
    G |-----------|
    D |-----------|
    A |-----------|
    E |-----------|
        1

    [capo 3]
        2           3           4
    E |-36--------|-2---------|-3---------|
    B |-----------|-----------|-----------|
    G |-----------|-----------|-----------|
    D |-----------|-----------|-----------|
    A |-----------|-----------|-----------|
    E |-----------|-----------|-----------|
        1           1           1

    Duration: 0:08.000 (4 bars)
    Never reached: none

    """
}

test "a note that's above both capos is carried over a move, and drawn from the new one" {
  expect output("| 3:3/1 | capo 2 | ~3:1/2 p3:0 |") == """
    [tuning E A D G B E, tempo 120, time 4/4]
        1
    E |-----------|
    B |-----------|
    G |-3---------|
    D |-----------|
    A |-----------|
    E |-----------|
        1

    [capo 2]
        2
    E |-------------|
    B |-------------|
    G |-(1)--p0-----|
    D |-------------|
    A |-------------|
    E |-------------|
        2     2

    Duration: 0:04.000 (2 bars)
    Never reached: none

    """
}
