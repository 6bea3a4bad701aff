number,street,center
105,Mill Road,Harbor
391,Mill Road,Harbor
