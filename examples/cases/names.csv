period,clock,team,event,player,detail
1,10:00,,start,,
1,10:00,Owls,on,Adams,
1,10:00,Owls,on,Baker,
1,10:00,Owls,on,Chen,
1,10:00,Owls,on,Diaz,
1,10:00,Owls,on,Evans,
1,10:00,Elks,on,Moore,
1,10:00,Elks,on,Novak,
1,10:00,Elks,on,Okafor,
1,10:00,Elks,on,Park,
1,10:00,Elks,on,Reyes,
1,9:00,Owls,made,Adams,3
1,6:00,Owls,sub,Baker,J. Adams
1,5:00,Elks,made,Park,2
1,4:00,Owls,sub,J. Adams,Baker
1,2:00,Owls,sub,Adams,J. Adams
2,10:00,,start,,
2,10:00,Owls,on,Adams,
2,10:00,Owls,on,J. Adams,
2,10:00,Owls,on,Chen,
2,10:00,Owls,on,Diaz,
2,10:00,Owls,on,Evans,
2,10:00,Elks,on,Moore,
2,10:00,Elks,on,Novak,
2,10:00,Elks,on,Okafor,
2,10:00,Elks,on,Park,
2,10:00,Elks,on,Reyes,
2,10:00,Owls,sub,J. Adams,Baker
2,7:00,Owls,made,Chen,2
3,10:00,,start,,
3,10:00,Owls,on,Adams,
3,10:00,Owls,on,Baker,
3,10:00,Owls,on,Chen,
3,10:00,Owls,on,Diaz,
3,10:00,Owls,on,Evans,
3,10:00,Elks,on,Moore,
3,10:00,Elks,on,Novak,
3,10:00,Elks,on,Okafor,
3,10:00,Elks,on,Park,
3,10:00,Elks,on,Reyes,
3,8:00,Owls,ejection,Adams,
3,8:00,Owls,sub,Adams,Flynn
3,3:00,Owls,sub,Flynn,J. Adams
3,1:00,Owls,made,Diaz,2
3,0:00,Owls,final,,7
3,0:00,Elks,final,,2
