period,clock,team,event,player,detail
1,10:00,,start,,
1,10:00,Bees,on,J. Adams,
1,10:00,Bees,on,Quinn,
1,10:00,Bees,on,Ross,
1,10:00,Bees,on,Shaw,
1,10:00,Bees,on,Tate,
1,10:00,OWLS,on,evans,
1,10:00,OWLS,on,DIAZ,
1,10:00,OWLS,on,Chen,
1,10:00,OWLS,on,Baker,
1,10:00,OWLS,on,J. ADAMS,
1,8:00,Bees,made,J. Adams,3
1,7:00,OWLS,made,Chen,2
1,0:30.5,OWLS,sub,evans,Gray
1,0:04,Bees,made,Ross,2
1,0:00,Bees,final,,5
1,0:00,OWLS,final,,2
