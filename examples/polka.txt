# The first part is the conductor's score.
part Score
  1-4 |: 5-11 [1 12a :| [2 12b
  Segno 13-20 To Coda 21-28 D.S. al Coda
  Coda 29-32

# This edition writes the repeat out.
part Oboe
  1-20 Segno rest 21-26 27-28 To Coda 29-36 D.S. al Coda
  Coda 37-40

# This one writes the D.S. out.
part Tuba
  1-4 |: rest 5-12 :| 13-20 rest 21-36 37-40

cut 12a through 11 pass 2
cut 15-18 pass 2
