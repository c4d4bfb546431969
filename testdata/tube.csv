name,dx,dy,dz,standoff,opening
outside,0,0,-1,40,70
narrow,0,0,-1,40,10
