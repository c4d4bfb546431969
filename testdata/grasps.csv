name,dx,dy,dz,standoff,opening
top,0,0,-1,40,32
top-narrow,0,0,-1,40,20
top-wide,0,0,-1,40,42
top-widest,0,0,-1,40,58
front,0,1,0,40,32
tilted,0,1,-1,40,36
left,1,0,0,30,40
top-far,0,0,-1,90,32
