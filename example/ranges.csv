street,low,high,side,center
MILL RD,101,399,odd,North
MILL RD,100,398,even,North
N MAIN ST,1,120,both,North
N MAIN ST,100,299,both,Harbor
COUNTY FARM RD,1,99,both,Harbor
