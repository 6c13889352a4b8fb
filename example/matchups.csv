week,team,opponent
1,Alley Cats,Pin Pals
1,Split Ends,Spare Parts
2,Alley Cats,Split Ends
2,Pin Pals,Spare Parts
3,Alley Cats,Spare Parts
3,Pin Pals,Split Ends
