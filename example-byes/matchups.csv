week,team,opponent
1,Foxes,Hares
1,Owls,BYE
2,Bye,Hares
2,Owls,Foxes
3,Hares,Owls
3,Foxes,BYE
