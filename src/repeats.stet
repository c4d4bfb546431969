// Finds the grasps that repeat an earlier one.
import arrays
import ./grasps { Grasp }
import ./pose { Vector }
import ./verdicts { Verdict, is_same }

// This is a trillionth of a degree, and the most that reading two rolls as floats can add to it.
const rounding_degrees = 1e-12 + 6e-14

fn half_turns(grasp: Grasp) -> F64 { (grasp.pose.roll / 180.0).round_half_ceiling() }

// Returns the roll less its half turns, from -90 up to 90. That takes no rounding.
fn rest_of_roll(grasp: Grasp) -> F64 { grasp.pose.roll - 180.0 * half_turns(grasp) }

fn are_opposite(a: Vector?, b: Vector?) -> Bool {
  a is some(u) and b is some(v) and u.x == -v.x and u.y == -v.y and u.z == -v.z
}

fn are_alike_but_for_roll(a: Grasp, b: Grasp) -> Bool {
  a.dx == b.dx
    and a.dy == b.dy
    and a.dz == b.dz
    and a.standoff == b.standoff
    and a.opening == b.opening
    and a.pose.grip_point == b.pose.grip_point
    and (a.pose.jaw == b.pose.jaw or are_opposite(a.pose.jaw, b.pose.jaw))
}

// Grasps that are alike but for their rolls are in one group, so a search needn't look in others.
pub type Group = [u64; 11]

pub fn group_of(grasp: Grasp) -> Group {
  point = grasp.pose.grip_point
  jaw = grasp.pose.jaw else Vector { x: 0.0, y: 0.0, z: 0.0 }
  numbers = [
    grasp.dx,
    grasp.dy,
    grasp.dz,
    grasp.standoff,
    grasp.opening,
    point.x,
    point.y,
    point.z,
    jaw.x,
    jaw.y,
    jaw.z,
  ]
  arrays.map(numbers, number => number.abs().bits())
}

fn is_repeat(grasp: Grasp, earlier: Grasp) -> Bool {
  if not are_alike_but_for_roll(grasp, earlier) { return false }
  apart = (rest_of_roll(grasp) - rest_of_roll(earlier)).abs()
  apart <= rounding_degrees or 180.0 - apart <= rounding_degrees
}

// Says whether two grasps put the fingers in exactly the same places, so one sweep does for both.
// This allows nothing for rounding, since the slightest turn can bring a finger into contact.
pub fn are_twins(a: Grasp, b: Grasp, has_symmetric_finger: Bool) -> Bool {
  if not are_alike_but_for_roll(a, b) or rest_of_roll(a) != rest_of_roll(b) { return false }

  // Negating the jaw direction is a half turn too, so it undoes one.
  is_rolled_over = (half_turns(a) - half_turns(b)).floor_mod(2.0) == 1.0
  has_symmetric_finger or is_rolled_over == (a.pose.jaw != b.pose.jaw)
}

// Returns each grasp's original, which is the first earlier grasp that it repeats and that has the
// same verdict. A repeat's verdict can differ, as when a half turn swings a finger's lug around.
pub fn find_originals(grasps: [Grasp], verdicts: [Verdict]) -> List<Size?> {
  require grasps.size == verdicts.size

  var originals = List<Size?>(), groups = Map<Group, List<Size>>()
  for position, grasp in grasps {
    edit distinct = groups.get_or_insert(group_of(grasp), [])
    original: Size? = distinct.first_where(earlier => {
      is_repeat(grasp, grasps[earlier]) and is_same(verdicts[position], verdicts[earlier])
    })

    // Whatever repeats an exact repeat also repeats its original, so the search can leave it out.
    is_exact = original is some(earlier) and rest_of_roll(grasp) == rest_of_roll(grasps[earlier])
    if not is_exact { distinct.push(position) }
    originals.push(original)
  }

  originals
}
