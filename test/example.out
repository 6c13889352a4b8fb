WEEK 2
Handicap: 90% of 210. Absent (a): average less 10. Points: 2 a game, 1 a series.

STANDINGS
Place  Team         Won  Lost  Pins
1      Split Ends    10     4  2481
2      Alley Cats     8     6  2465
3      Pin Pals       6     8  2467
4      Spare Parts    4    10  2458

MATCH: Alley Cats 2, Split Ends 5
Alley Cats    Avg  Hcp  Game 1  Game 2  Game 3  Series
  Ann Lee     169   36     162     177     169     508
  Raj Patel   139   63    a129     155     147     431
  Handicap                  99      99      99     297
  Total                    390     431     415    1236
  Points                     0       0       2       0

Split Ends    Avg  Hcp  Game 1  Game 2  Game 3  Series
  Carla Diaz  219    0     205     217     190     612
  Tom Okafor  151   53     149     163     158     470
  Handicap                  53      53      53     159
  Total                    407     433     401    1241
  Points                     2       2       0       1

MATCH: Pin Pals 5, Spare Parts 2
Pin Pals          Avg  Hcp  Game 1  Game 2  Game 3  Series
  Bob Novak       189   18     180     204     186     570
  Zoë Marsh       118   82     127     115     133     375
  Handicap                     100     100     100     300
  Total                        407     419     419    1245
  Points                         0       2       2       1

Spare Parts       Avg  Hcp  Game 1  Game 2  Game 3  Series
  Dee Walsh       133   69     129     145     118     392
  Sam Reed (sub)  160   45     166     152     171     489
  Handicap                     114     114     114     342
  Total                        409     411     403    1223
  Points                         2       0       0       0

AVERAGES AND HANDICAPS FOR THE NEXT WEEK
Team         Bowler      Games  Pins  Avg  Hcp
Alley Cats   Ann Lee         6  1017  169   36
Alley Cats   Raj Patel       5   719  143   60
Pin Pals     Bob Novak       6  1138  189   18
Pin Pals     Zoë Marsh       6   729  121   80
Split Ends   Carla Diaz      6  1270  211    0
Split Ends   Tom Okafor      3   470  156   48
Spare Parts  Dee Walsh       6   791  131   71
Spare Parts  Ken Ito         3   539  179   27
(sub)        Sam Reed        3   489  163   42
