# A 24 x 16 x 20 mm block on a pedestal, with a clamp on one side and a post on another.
voxel 2
grid 81 81 60
target 40 40 20

part    34 36 15   45 43 24

fixture  0  0  0   80 80  1   # table
fixture 35 37  2   44 42 14   # pedestal
fixture 38 44  2   42 46 19   # clamp
fixture 56 38  2   59 42 26   # post

# Each finger is 4 mm thick, 10 mm wide and 30 mm long.
finger 0 -2 -1   1 2 13
