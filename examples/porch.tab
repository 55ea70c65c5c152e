tempo 96

riff boogie {
  | (6:0 5:2)/4 (6:0 5:4) (6:0 5:2) (6:0 5:4) |
  | 6:0/4 6:3/8 6:4 5:2/2 |
}

mark segno
repeat 2 {
  ending 1 { play boogie }
  ending 2 { play boogie +5 last | 4:2/4 3:1 (2:0 1:0)/2 | }
}
jump coda after segno

tempo 120
| (~2:0 ~1:0)/2. r/4 |
jump segno once no-repeats
| 6:0/1 |  # The coda is taken before the player gets here.

mark coda
| (~2:0 ~1:0)/2 (6:0 5:2 4:2 3:1) |
