period,clock,team,event,player,detail
1,10:00,,start,,
1,10:00,Owls,on,Adams,
1,10:00,Owls,on,Baker,
1,10:00,Owls,on,Chen,
1,10:00,Owls,on,Diaz,
1,10:00,Elks,on,Moore,
1,10:00,Elks,on,Novak,
1,10:00,Elks,on,Okafor,
1,10:00,Elks,on,Park,
1,10:00,Elks,on,Reyes,
1,6:00,Owls,sub,Baker,Flynn
1,6:00,Elks,sub,Novak,Silva
1,6:00,Elks,made,Novak,2
2,10:00,,start,,
2,10:00,Owls,on,Adams,
2,10:00,Owls,on,Baker,
2,10:00,Owls,on,Chen,
2,10:00,Owls,on,Diaz,
2,10:00,Owls,on,Evans,
2,10:00,Elks,on,Moore,
2,10:00,Elks,on,Novak,
2,10:00,Elks,on,Okafor,
2,10:00,Elks,on,Park,
2,10:00,Elks,on,Reyes,
2,8:00,Owls,technical,Hill,
2,5:00,Elks,sub,Hill,Silva
2,0:00,Owls,final,,0
2,0:00,Elks,final,,2
