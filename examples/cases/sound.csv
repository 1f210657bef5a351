period,clock,team,event,player,detail
1,10:00,,start,,
1,10:00,Owls,jump,Evans,
1,9:30,Owls,made,Adams,3
1,9:30,Owls,assist,Chen,
1,8:00,Elks,missed,Moore,
1,8:00,Owls,block,Diaz,
1,7:58,Elks,rebound,Okafor,
1,7:50,Elks,made,Reyes,2
1,6:00,Elks,foul,Novak,2
1,6:00,Owls,technical,Hill,1
1,6:00,Owls,sub,Baker,Flynn
1,6:00,Elks,technical_free_throw,Park,made
1,6:00,Owls,free_throw,Diaz,missed
1,6:00,Elks,sub,Novak,Silva
1,6:00,Owls,free_throw,Diaz,made
1,3:00,,timeout,,
1,0:03.4,Owls,foul,Flynn,1
1,0:03.4,Elks,free_throw,Silva,made
2,5:00,,start,,
2,4:40,Elks,turnover,Novak,
2,4:40,Owls,steal,Baker,
2,4:30,Owls,made,Gray,2
2,4:30,Owls,assist,Adams,
2,4:00,Elks,violation,Moore,
2,3:00,Owls,missed,Chen,
2,3:00,Elks,rebound,Okafor,
2,2:00,Elks,foul,Park,
2,0:45.5,Owls,sub,Evans,Diaz
2,0:10,Elks,made,Silva,3
2,0:00,Owls,final,,6
2,0:00,Elks,final,,7
