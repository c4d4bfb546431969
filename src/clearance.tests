import ./samples { at, cell_of, sweep_of }

fn squared_gap_of(part: [Voxel], fixture: [Voxel], take steps: List<List<Voxel>>) -> Int? {
  narrowest_gap(cell_of(part, fixture), sweep_of(steps))?.squared
}

test "a gap is measured between surfaces" {
  expect squared_gap_of([at(1, 1, 1)], [], [[at(0)], []]) == 0
  expect squared_gap_of([at(4)], [], [[at(0)], []]) == 9
  expect squared_gap_of([at(2, 3, 4)], [], [[at(0)], []]) == 1 + 4 + 9
}

test "as the jaws close, the fixture counts and the part doesn't" {
  expect squared_gap_of([at(4)], [], [[at(0)], [at(4)]]) == 9
  expect squared_gap_of([at(4)], [at(7)], [[at(0)], [at(4)]]) == 4
}

type Coordinate = Int where 0 <= it < 8
data Spot { x: Coordinate, y: Coordinate, z: Coordinate }

fn voxels_at(spots: [Spot]) -> List<Voxel> { spots.map(spot => at(spot.x, spot.y, spot.z)) }

// Tries every pair of corners, since two voxels are nearest at a corner of each.
fn gaps_between_corners(swept: [Spot], occupied: [Spot]) -> List<Int> {
  var gaps = List<Int>()
  for a in swept {
    for b in occupied {
      along = [a.x - b.x, a.y - b.y, a.z - b.z]
      gaps.push(along.sum(d => min((d - 1) * (d - 1), min(d * d, (d + 1) * (d + 1)))))
    }
  }

  gaps
}

test "the narrowest gap agrees with trying every pair of voxels" (
  part: List<Spot>,
  fixture: List<Spot>,
  start: List<Spot>,
  approach: List<Spot>,
  closing: List<Spot>,
) {
  gaps =
    gaps_between_corners(start + approach, part + fixture) + gaps_between_corners(closing, fixture)
  steps: List<List<Voxel>> = [voxels_at(start), voxels_at(approach), voxels_at(closing)]
  expect squared_gap_of(voxels_at(part), voxels_at(fixture), steps) == gaps.min()
}
