period,clock,team,event,player,detail
1,10:00,,start,,
1,10:00,Owls,on,Adams,
1,10:00,Owls,on,Baker,
1,10:00,Owls,on,Chen,
1,10:00,Owls,on,Diaz,
1,10:00,Owls,on,Evans,
1,10:00,Elks,on,Moore,
1,10:00,Elks,on,Novak,
1,10:00,Elks,on,Okafor,
1,10:00,Elks,on,Park,
1,10:00,Elks,on,Reyes,
1,6:00,Elks,foul,Novak,2
1,6:00,Owls,free_throw,Diaz,made
1,3:00,Elks,technical_free_throw,Park,missed
1,0:00,Owls,final,,1
1,0:00,Elks,final,,2
