name,dx,dy,dz,standoff,opening,x,y,z,jx,jy,jz,roll
lengthwise,0,0,-1,20,30,,,,,,,
middle,0,0,-1,20,30,,,,0,1,0,
beside-clamp,0,0,-1,20,30,16,0,0,0,1,0,
left,0,0,-1,20,30,-24,0,0,,,,90
