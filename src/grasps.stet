// A candidate grasp. grasp_file.stet reads them, and checks.stet says which can be judged.
import ./pose { Pose, Vector }

pub type Name = Text where is_printable(it), "can't be blank or have control characters"
pub type Millimeters = F64 where it.is_finite() and it >= 0.0, "must be a length of 0 or more"

// A line break in a name could pass for another line of the report.
fn is_printable(name: Str) -> Bool {
  not name.is_blank() and not name.char_list().any(c => c.is_unsafe_to_print())
}

pub data Grasp {
  name: Name,
  // The direction that the gripper travels in, which may have any length.
  approach: Vector,
  standoff: Millimeters,
  opening: Millimeters,
  pose: Pose = Pose {},
}
