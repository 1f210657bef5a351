team,kind,games,doubt,seconds,for,against,plus_minus,player1,player2,player3,player4,player5
Owls,player,2,0,1169.5,7,5,2,Evans,,,,
Owls,player,2,0,840,7,5,2,Baker,,,,
Owls,player,2,0,1200,7,7,0,Chen,,,,
Owls,player,2,0,1200,7,7,0,Diaz,,,,
Owls,player,2,0,1200,7,7,0,Jo Adams,,,,
Owls,player,1,0,360,0,2,-2,Flynn,,,,
Owls,player,1,0,30.5,0,2,-2,Gray,,,,
Owls,lineup,2,0,809.5,7,3,4,Baker,Chen,Diaz,Evans,Jo Adams
Owls,lineup,1,0,360,0,2,-2,Chen,Diaz,Evans,Flynn,Jo Adams
Owls,lineup,1,0,30.5,0,2,-2,Baker,Chen,Diaz,Gray,Jo Adams
Owls,total,2,0,1200,7,7,0,,,,,
Bees,player,1,0,600,5,2,3,Adams,,,,
Bees,player,1,0,600,5,2,3,Quinn,,,,
Bees,player,1,0,600,5,2,3,Ross,,,,
Bees,player,1,0,600,5,2,3,Shaw,,,,
Bees,player,1,0,600,5,2,3,Tate,,,,
Bees,lineup,1,0,600,5,2,3,Adams,Quinn,Ross,Shaw,Tate
Bees,total,1,0,600,5,2,3,,,,,
Elks,player,1,0,600,2,5,-3,Moore,,,,
Elks,player,1,0,600,2,5,-3,Novak,,,,
Elks,player,1,0,600,2,5,-3,Okafor,,,,
Elks,player,1,0,600,2,5,-3,Park,,,,
Elks,player,1,0,600,2,5,-3,Reyes,,,,
Elks,lineup,1,0,600,2,5,-3,Moore,Novak,Okafor,Park,Reyes
Elks,total,1,0,600,2,5,-3,,,,,
