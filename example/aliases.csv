former,current
County Farm Road,Orchard Lane
