team,kind,games,doubt,seconds,for,against,plus_minus,player1,player2,player3,player4,player5
Owls,player,2,0,603.4,7,2,5,Evans,,,,
Owls,player,2,0,840,7,3,4,Baker,,,,
Owls,player,2,0,1200,7,5,2,Adams,,,,
Owls,player,2,0,1200,7,5,2,Chen,,,,
Owls,player,2,0,1200,7,5,2,Diaz,,,,
Owls,player,1,0,360,0,2,-2,Flynn,,,,
Owls,player,1,0,596.6,0,3,-3,"Lee, J.",,,,
Owls,lineup,2,0,243.4,7,0,7,Adams,Baker,Chen,Diaz,Evans
Owls,lineup,1,0,360,0,2,-2,Adams,Chen,Diaz,Evans,Flynn
Owls,lineup,1,0,596.6,0,3,-3,Adams,Baker,Chen,Diaz,"Lee, J."
Owls,total,2,0,1200,7,5,2,,,,,
Elks,player,1,0,600,2,5,-3,Moore,,,,
Elks,player,1,0,600,2,5,-3,Novak,,,,
Elks,player,1,0,600,2,5,-3,Okafor,,,,
Elks,player,1,0,600,2,5,-3,Park,,,,
Elks,player,1,0,600,2,5,-3,Reyes,,,,
Elks,lineup,1,0,600,2,5,-3,Moore,Novak,Okafor,Park,Reyes
Elks,total,1,0,600,2,5,-3,,,,,
Hawks,unestablished,1,0,600,3,2,1,,,,,
Hawks,total,1,0,600,3,2,1,,,,,
