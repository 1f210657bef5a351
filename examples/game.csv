period,clock,team,event,player,detail
1,10:00,,start,,
1,10:00,Owls,jump,Evans,
1,10:00,Elks,jump,Reyes,
1,9:41,Owls,made,Adams,3
1,9:41,Owls,assist,Chen,
1,9:15,Elks,missed,Moore,
1,9:13,Elks,rebound,Park,
1,9:10,Elks,made,Park,2
1,6:05,Elks,foul,Novak,2
1,6:05,Owls,free_throw,Diaz,made
1,6:05,Owls,sub,Baker,Flynn
1,6:05,Elks,sub,Novak,Silva
1,6:05,Owls,free_throw,Diaz,made
1,4:30,Elks,made,Silva,3
1,2:12,Owls,turnover,Flynn,
1,2:12,Elks,steal,Okafor,
1,0:02.5,Elks,made,Okafor,2
2,10:00,,start,,
2,9:30,Owls,made,Gray,2
2,9:30,Owls,assist,Baker,
2,8:48,Elks,missed,Novak,
2,8:48,Owls,block,Evans,
2,8:45,Owls,rebound,,
2,7:20,Owls,made,Chen,3
2,5:00,Owls,foul,Adams,2
2,5:00,Owls,sub,Gray,Diaz
2,5:00,Owls,technical,Coach Hill,1
2,5:00,Elks,technical_free_throw,Moore,made
2,5:00,Elks,free_throw,Reyes,missed
2,5:00,Elks,free_throw,Reyes,made
2,3:10,Elks,made,Okafor,2
2,3:10,Elks,assist,Park,
2,0:08,Owls,made,Diaz,3
2,0:00,Owls,final,,13
2,0:00,Elks,final,,11
