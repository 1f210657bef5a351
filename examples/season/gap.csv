period,clock,team,event,player,detail
1,10:00,,start,,
1,10:00,Owls,on,Adams,
1,10:00,Owls,on,Chen,
1,10:00,Owls,on,Diaz,
1,10:00,Owls,on,Evans,
1,10:00,Elks,on,Moore,
1,10:00,Elks,on,Novak,
1,10:00,Elks,on,Okafor,
1,10:00,Elks,on,Park,
1,10:00,Elks,on,Reyes,
1,7:00,Owls,made,Chen,2
1,3:00,Owls,sub,Evans,Gray
1,1:00,Elks,made,Moore,3
1,0:00,Owls,final,,2
1,0:00,Elks,final,,3
