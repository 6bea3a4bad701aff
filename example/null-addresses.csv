number,street,center
101,Mill Road,North
301,Mill Road,NULL
399,Mill Road,NULL
