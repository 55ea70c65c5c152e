[tuning E A D G B E, tempo 96, time 4/4]
    boogie.1          boogie.2          boogie.1+5        1
E |-----------------|-----------------|-----------------|---------0-----|
B |-----------------|-----------------|-----------------|---------0-----|
G |-----------------|-----------------|-----------------|-----1---------|
D |-----------------|-----------------|-----------------|-2-------------|
A |-2---4---2---4---|-----------2-----|-7---9---7---9---|---------------|
E |-0---0---0---0---|-0---3--4--------|-5---5---5---5---|---------------|
    4   4   4   4     4   8  8  2       4   4   4   4     4   4   2

[tempo 120]
    2             boogie.1+5        1               4
E |-(0)---------|-----------------|---------0-----|-(0)---------|
B |-(0)---------|-----------------|---------0-----|-(0)---------|
G |-------------|-----------------|-----1---------|-------1-----|
D |-------------|-----------------|-2-------------|-------2-----|
A |-------------|-7---9---7---9---|---------------|-------2-----|
E |-------------|-5---5---5---5---|---------------|-------0-----|
    2.      r4    4   4   4   4     4   4   2       2     2

Duration: 0:18.000 (8 bars)
Never reached:
  bar 3 (line 18)
