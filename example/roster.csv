team,bowler,starting average
Alley Cats,Ann Lee,165
Alley Cats,Raj Patel,142
Pin Pals,Bob Novak,188
Pin Pals,Zoë Marsh,120
Split Ends,Carla Diaz,214
Split Ends,Tom Okafor,151
Spare Parts,Dee Walsh,133
Spare Parts,Ken Ito,176
,Sam Reed,160
