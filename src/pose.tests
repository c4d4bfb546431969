type Degrees = Int where 0 <= it < 360

// Returns the point on a sphere of this radius, at these angles from its pole and around it.
fn toward(from_pole: F64, around: Degrees, radius: F64) -> Vector {
  tilt = from_pole.to_radians()
  turn = F64(around).to_radians()
  level = tilt.sin() * radius
  Vector { x: level * turn.cos(), y: level * turn.sin(), z: tilt.cos() * radius }
}

test "a jaw direction has to be 1 degree from the line of any approach, whatever their lengths" (
  tilt: Degrees,
  around: Degrees,
) {
  approach = toward(F64(tilt), around, each(1e-300, 1.0, 1.7e308))
  for length in [1e-300, 1.0, 1.7e308] {
    for angle in [1.0, -1.0, 90.0, 179.0, 181.0] {
      expect is_across(toward(F64(tilt) + angle, around, length), approach)
    }

    for angle in [0.0, 0.999999999, -0.999999999, 179.000000001, 180.0] {
      expect not is_across(toward(F64(tilt) + angle, around, length), approach)
    }
  }
}
