# A square tube, 62 mm across with a 46 mm bore, standing on a table beside a post.
voxel 2
grid 61 61 50
target 30 30 10
part 15 15 2  18 45 13
part 42 15 2  45 45 13
part 15 15 2  45 18 13
part 15 42 2  45 45 13
fixture 0 0 0  60 60 1
fixture 52 28 2  55 32 20
finger 0 -2 -1  1 2 13
