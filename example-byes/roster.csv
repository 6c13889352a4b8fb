team,bowler,starting average
Owls,Ann,150
Owls,Bea,171
Foxes,Cal,180
Foxes,Dan,120
Hares,Eve,205
Hares,Fay,140
