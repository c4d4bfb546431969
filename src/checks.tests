import ./model { Bounds }
import ./pose { Pose }
import ./samples { at, cell_of, from_above, layout_of }

type Degrees = Int where 0 <= it < 360

// Returns the point on a sphere of this radius, at these angles from its pole and around it.
fn toward(from_pole: F64, around: Degrees, radius: F64) -> Vector {
  tilt = from_pole.to_radians()
  turn = F64(around).to_radians()
  level = tilt.sin() * radius
  Vector { x: level * turn.cos(), y: level * turn.sin(), z: tilt.cos() * radius }
}

test "a jaw direction has to be 1 degree from the line of any approach, whatever their lengths" (
  tilt: Degrees,
  around: Degrees,
) {
  approach = toward(F64(tilt), around, each(1e-300, 1.0, 1.7e308))
  for length in [1e-300, 1.0, 1.7e308] {
    for angle in [1.0, -1.0, 90.0, 179.0, 181.0] {
      expect is_across(toward(F64(tilt) + angle, around, length), approach)
    }

    for angle in [0.0, 0.999999999, -0.999999999, 179.000000001, 180.0] {
      expect not is_across(toward(F64(tilt) + angle, around, length), approach)
    }
  }
}

type Hundredths = Int where 1 <= it <= 1000

// The lengths are whole thousandths of a millimeter, so each is the float that a file would give.
test "a grip point on any face of the grid is inside, and one just past it isn't" (
  voxel: Hundredths,
) {
  cell = cell_of([at(0)], [])
  grid = Bounds { x: 81, y: 70, z: 60 }
  layout = layout_of(cell, grid, target: at(30, 3, 59), voxel_mm: F64(voxel) / 100.0)
  for (axis, half_voxels) in [(0, -61), (0, 101), (1, -7), (1, 133), (2, -119), (2, 1)] {
    for past in [0, 1] {
      var mm = [0.0, 0.0, 0.0]
      mm[axis] = F64(half_voxels * voxel * 5 + past * half_voxels.sign()) / 1000.0
      pose = Pose { grip_point: Vector { x: mm[0], y: mm[1], z: mm[2] } }
      expect has_grip_point_inside(Grasp { ..from_above(), pose }, layout) == (past == 0)
    }
  }
}
