rule,value
base,200
percentage,80
absent penalty,15
game points,2
series points,1
games per match,3
bowlers per team,2
legal lineup,1
target margin,10
