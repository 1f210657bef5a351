period,clock,team,event,player,detail
1,10:00,,start,,
1,10:00,Owls,on,"Lee, J.",
1,10:00,Owls,on,Adams,
1,10:00,Owls,on,Baker,
1,10:00,Owls,on,Chen,
1,10:00,Owls,on,Diaz,
1,5:00,Hawks,made,,3
1,0:03.4,Owls,sub,"Lee, J.",Evans
1,0:01,Owls,made,Evans,2
1,0:00,Owls,final,,2
1,0:00,Hawks,final,,3
