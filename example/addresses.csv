number,street,center
101,Mill Road,North
301,Mill Road,Harbor
399,Mill Road,Harbor
410,Mill Road,North
110,North Main Street,Harbor
110,South Main Street,Harbor
12A,Orchard Lane,Harbor
