rule,value
base,210
percentage,90
absent penalty,10
game points,2
series points,1
games per match,3
bowlers per team,2
