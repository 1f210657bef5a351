period,clock,team,event,player,detail
1,10:00,,start,,
1,9:41,Owls,made,Adams,3
1,9:41,Owls,assist,Chen,
1,9:15,Elks,missed,Moore,
1,9:13,Elks,rebound,Park,
1,9:10,Elks,made,Novak,2
1,9:10,Elks,assist,Okafor,
1,8:30,Owls,violation,Diaz,
1,8:02,Elks,turnover,Reyes,
1,8:02,Owls,steal,Evans,
1,6:00,Owls,sub,Baker,Flynn
1,4:30,Owls,made,Flynn,2
2,10:00,,start,,
2,9:30,Owls,made,Adams,2
2,9:30,Owls,assist,Baker,
2,8:00,Elks,sub,Moore,Silva
2,7:20,Elks,made,Moore,3
2,6:45,Owls,rebound,Chen,
2,5:00,Elks,sub,Park,Silva
3,5:00,,start,,
3,2:10,Owls,made,Adams,2
3,2:10,Owls,assist,Baker,
3,1:00,Owls,sub,Chen,Flynn
3,0:30,Owls,missed,Diaz,
3,0:28.5,Owls,rebound,Evans,
3,0:00,Owls,final,,9
3,0:00,Elks,final,,5
