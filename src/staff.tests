import ./helpers { played_bars }

fn drawn(text: Str) -> Text {
  var staff = Staff.new(), page = ""
  for played in played_bars(text) { page += staff.add(played) }
  page + staff.flush()
}

test "frets, ties and lengths line up" {
  expect drawn("| (6:0 1:12)/4. ~1:12/8 r/4 3:5/8t 3:7 2:10 | r/1 |") == """
    [tuning E A D G B E, tempo 120, time 4/4]
        1                        2
    E |-12---(12)--------------|-----------|
    B |---------------------10-|-----------|
    G |---------------5--7-----|-----------|
    D |------------------------|-----------|
    A |------------------------|-----------|
    E |-0----------------------|-----------|
        4.   8    r4  8t 8t 8t   r1


    """
}

test "a muted note isn't a rest, and a shift leaves it alone" {
  expect drawn(`riff chug { | 6:x/2 (6:x 5:7)/4 r | } play chug -6`) == """
    [tuning E A D G B E, tempo 120, time 4/4]
        chug.1-6
    E |---------------|
    B |---------------|
    G |---------------|
    D |---------------|
    A |-------1-------|
    E |-x-----x-------|
        2     4   r4


    """
}

test "a sign takes the place of a dash, and a slide is drawn as it goes each time" {
  expect drawn(`| (3:5 2:5)/1 | repeat 2 { | (s3:7 2:8)/2. (h3:12 ~2:8)/8 (p3:9 s2:10) | }`) == """
    [tuning E A D G B E, tempo 120, time 4/4]
        1           2                2
    E |-----------|----------------|----------------|
    B |-5---------|-8-------(8)/10-|-8-------(8)/10-|
    G |-5---------|/7------h12-p9--|\\7------h12-p9--|
    D |-----------|----------------|----------------|
    A |-----------|----------------|----------------|
    E |-----------|----------------|----------------|
        1           2.      8   8    2.      8   8


    """
}

test "a slide keeps its direction at the start of a line" {
  expect drawn("| 3:9/1 | tempo 60 | s3:7/1 |").contains("\nG |\\7---------|\n")
}

test "over a move of the capo, a sign says what happens on the neck" {
  expect drawn("| 3:5/1 | capo 4 | s3:3/2 s3:2 |").contains("\nG |/3----\\2-----|\n")
  expect drawn("capo 4 | 3:3/1 | capo 0 | s3:5/2 s3:6 |").contains("\nG |\\5----/6-----|\n")
  expect drawn("| 3:7b9/1 | capo 2 | ~3:5b7/1 |").contains("\nG |-(5b7)-----|\n")
  expect drawn("| 3:7b9/1 | capo 2 | ~3:5/1 |").contains("\nG |r(5)-------|\n")
}

test "only a tied note that's bent less is a release" {
  expect drawn("| 3:7b9/8 ~3:7b10v ~3:7b10 ~3:7b8v 3:7 ~3:7b9 h3:8b9 ~3:8 |")
    .contains("\nG |-7b9-(7b10)~-(7b10)r(7b8)~-7--(7b9)h8b9r(8)-|\n")
}

test "a change starts a new line, which says just what changed" {
  page = drawn("| r/1 | tempo 120 | r/1 | tuning D A D F# A D | r/1 | tempo 60 time 2/2 | r/1 |")
  expect page.lines().filter(line => line.starts_with("[")).join("")
    == "[tuning E A D G B E, tempo 120, time 4/4][tuning D A D F# A D][tempo 60, time 2/2]"
  expect page.contains("\nD |-----------|\nA |-----------|\nF#|-----------|\n")
}

test "a heading has the capo after the tuning, but not if the song opens without one" {
  page = drawn("capo 0 | r/1 | tempo 60 capo 2 tuning D A D G B E | r/1 | capo 0 | r/1 |")
  expect page.lines().filter(line => line.starts_with("[")).join("")
    == "[tuning E A D G B E, tempo 120, time 4/4][tuning D A D G B E, capo 2, tempo 60][capo 0]"
}

test "lines wrap between bars, and a bar wider than the page gets its own" {
  wide = "| 1:0/32 {"1:0 ".repeat(31)}|"
  page = drawn("| r/1 |".repeat(7) + wide + "| r/1 |")
  expect page.lines().filter(line => line.starts_with("G |")).map(line => line.size)
    == [75, 15, 101, 15]
}
