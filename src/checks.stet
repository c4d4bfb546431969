// The checks that each of the user's grasps has to pass before any is judged. The first three are
// made as its row is read, and the rest once the cell has been loaded.
import ./grasps { Grasp }
import ./model { Layout, VoxelLength, step_rounding }
import ./pose { Vector }

pub type Mistake =
  | no_direction(line: Size)
  | no_jaw_direction(line: Size)
  | repeated_name(line: Size)
  | long_standoff(name: Text)
  | grip_point_outside(name: Text)

pub Mistake is Shown {
  fn text(self) -> Text {
    match self {
      :no_direction(line) => "dx, dy and dz can't all be 0, on line {line}"
      :no_jaw_direction(line) => "jx, jy and jz can't all be 0, or be less than 1 degree from the line of the approach, on line {line}"
      :repeated_name(line) => "name: an earlier grasp has it too, on line {line}"
      :long_standoff(name) => "{name}: the standoff is over a million voxels"
      :grip_point_outside(name) => "{name}: the grip point is outside the grid"
    }
  }
}

pub fn check_approach(approach: Vector, line: Size) {
  if approach.x == 0.0 and approach.y == 0.0 and approach.z == 0.0 {
    fail Mistake.no_direction(line)
  }
}

pub fn check_jaw(jaw: Vector?, approach: Vector, line: Size) {
  if jaw is some(given) and not is_across(given, approach) { fail Mistake.no_jaw_direction(line) }
}

pub fn check_name(name: Str, earlier_names: Set<Text>, line: Size) {
  if earlier_names.has(name) { fail Mistake.repeated_name(line) }
}

pub fn check_against_layout(grasps: [Grasp], layout: Layout) {
  claim succeeds == every grasp in grasps {
    has_countable_steps(grasp, layout.voxel_mm) and has_grip_point_inside(grasp, layout)
  }

  for grasp in grasps {
    if not has_countable_steps(grasp, layout.voxel_mm) { fail Mistake.long_standoff(grasp.name) }
    if not has_grip_point_inside(grasp, layout) { fail Mistake.grip_point_outside(grasp.name) }
  }
}

const min_jaw_degrees = 1.0

// A jaw direction that's worked out to be at just that angle mustn't be refused for its rounding.
const jaw_rounding_degrees = 1e-12

// Says whether the jaw direction has enough that's square to the approach to give it a way to
// close.
fn is_across(jaw: Vector, approach: Vector) -> Bool {
  a = scaled_to_one(jaw) else return false
  b = scaled_to_one(approach) else return false
  across = (a.y * b.z - a.z * b.y).hypot(a.z * b.x - a.x * b.z).hypot(a.x * b.y - a.y * b.x)
  along = (a.x * b.x + a.y * b.y + a.z * b.z).abs()
  across.atan2(along).to_degrees() >= min_jaw_degrees - jaw_rounding_degrees
}

// Makes the largest part 1 or -1, so that a huge or tiny vector can be multiplied. Returns none if
// it's all 0.
fn scaled_to_one(vector: Vector) -> Vector? {
  largest = max(vector.x.abs(), max(vector.y.abs(), vector.z.abs()))
  if largest == 0.0 { return none }
  Vector { x: vector.x / largest, y: vector.y / largest, z: vector.z / largest }
}

// Much past a million voxels, a float's own error is more than `step_rounding`, and steps can't be
// counted.
fn has_countable_steps(grasp: Grasp, voxel_mm: VoxelLength) -> Bool {
  grasp.standoff / voxel_mm <= 1e6 + step_rounding
}

// A point on the grid's outer face is inside, even if dividing by the voxel's length rounds it out
// by this much of a voxel.
const face_rounding = 1e-9

pub fn has_grip_point_inside(grasp: Grasp, layout: Layout) -> Bool {
  point = grasp.pose.grip_point
  is_within(point.x / layout.voxel_mm, layout.target.x, layout.bounds.x)
    and is_within(point.y / layout.voxel_mm, layout.target.y, layout.bounds.y)
    and is_within(point.z / layout.voxel_mm, layout.target.z, layout.bounds.z)
}

// `offset` is in voxels from the center of `target`, in a line of `size` voxels.
fn is_within(offset: F64, target: Int, size: Size) -> Bool {
  -face_rounding <= F64(target) + 0.5 + offset <= F64(size) + face_rounding
}
