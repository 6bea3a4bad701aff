edit,action,line,street,town,low,high,side,center,accept
1,remove,2,MILL RD,,101,399,odd,North,yes
1,add,,MILL RD,,101,299,odd,North,
1,add,,MILL RD,,301,399,odd,Harbor,
2,remove,3,MILL RD,,100,398,even,North,no
2,add,,MILL RD,,100,410,even,North,
3,remove,4,N MAIN ST,,1,120,both,North,y
3,keep,5,N MAIN ST,,100,299,both,Harbor,
3,add,,N MAIN ST,,1,99,both,North,
