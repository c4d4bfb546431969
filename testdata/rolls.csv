name,dx,dy,dz,standoff,opening,x,y,z,roll
left-0,0,0,-1,20,30,-24,0,0,0
left-90,0,0,-1,20,30,-24,0,0,90
left-180,0,0,-1,20,30,-24,0,0,180
left-270,0,0,-1,20,30,-24,0,0,270
