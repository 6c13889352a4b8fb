week,team,bowler,game 1,game 2,game 3
1,Alley Cats,Ann Lee,171,158,180
1,Alley Cats,Raj Patel,139,150,128
1,Pin Pals,Bob Novak,192,175,201
1,Pin Pals,Zoë Marsh,119,131,104
1,Split Ends,Carla Diaz,224,198,236
1,Split Ends,Tom Okafor,A,A,A
1,Spare Parts,Dee Walsh,140,122,137
1,Spare Parts,Ken Ito,168,190,181
2,Alley Cats,Ann Lee,162,177,169
2,Alley Cats,Raj Patel,A,155,147
2,Split Ends,Carla Diaz,205,217,190
2,Split Ends,Tom Okafor,149,163,158
2,Pin Pals,Bob Novak,180,204,186
2,Pin Pals,Zoë Marsh,127,115,133
2,Spare Parts,Dee Walsh,129,145,118
2,Spare Parts,Sam Reed,166,152,171
