period,clock,team,event,player,detail
1,10:00,,start,,
1,10:00,Owls,on,Adams,
1,10:00,Owls,on,Baker,
1,10:00,Owls,on,Chen,
1,10:00,Owls,on,Diaz,
1,10:00,Owls,on,Evans,
1,10:00,Elks,on,Moore,
1,10:00,Elks,on,Novak,
1,10:00,Elks,on,Okafor,
1,10:00,Elks,on,Park,
1,10:00,Elks,on,Reyes,
1,9:00,Owls,made,Adams,3
1,5:00,Owls,sub,Baker,Flynn
2,10:00,,start,,
2,10:00,Owls,on,Adams,
2,10:00,Owls,on,Chen,
2,10:00,Owls,on,Diaz,
2,10:00,Owls,on,Evans,
2,10:00,Elks,on,Moore,
2,10:00,Elks,on,Novak,
2,10:00,Elks,on,Okafor,
2,10:00,Elks,on,Park,
2,10:00,Elks,on,Reyes,
2,8:00,Elks,made,Park,2
2,4:00,Owls,sub,Evans,Baker
2,0:00,Owls,final,,3
2,0:00,Elks,final,,2
