# A bar, 82 x 14 x 16 mm, lying along x on a table, with a clamp beside its middle.
voxel 2
grid 61 61 40
target 30 30 7
part 10 27 2  50 33 9
fixture 0 0 0  60 60 1
fixture 27 37 2  33 40 12
finger 0 -2 -1  1 2 13
