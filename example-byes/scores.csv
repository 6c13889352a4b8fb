week,team,bowler,game 1,game 2,game 3
1,Foxes,Cal,190,170,180
1,Foxes,Dan,110,130,126
1,Hares,Eve,200,210,190
1,Hares,Fay,132,150,120
1,Owls,Ann,150,140,160
1,Owls,Bea,151,160,142
2,Hares,Eve,180,200,195
2,Hares,Fay,A,130,110
2,Owls,Ann,160,130,150
2,Owls,Bea,150,150,139
2,Foxes,Cal,A,A,A
2,Foxes,Dan,A,A,A
