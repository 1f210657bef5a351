period,clock,team,event,player,detail
1,10:00,,start,,
1,10:00,Owls,on,Adams,
1,10:00,Owls,on,Baker,
1,10:00,Owls,on,Chen,
1,10:00,Owls,on,Diaz,
1,10:00,Owls,on,Evans,
1,10:00,Elks,on,Moore,
1,10:00,Elks,on,Novak,
1,10:00,Elks,on,Okafor,
1,10:00,Elks,on,Park,
1,10:00,Elks,on,Reyes,
1,9:00,Owls,made,Adams,3
1,6:00,Elks,foul,Novak,2
1,6:00,Owls,sub,Baker,Flynn
1,6:00,Owls,free_throw,Diaz,made
1,6:00,Owls,free_throw,Diaz,made
1,2:00,Elks,made,Park,2
1,0:00,Owls,final,,5
1,0:00,Elks,final,,2
