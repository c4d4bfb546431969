// Finds whether the fingers meet the part as the jaws close.
import ./grid { Cell, Fingers, Sweep, is_in }

// How many of the fingers miss the part.
pub type Miss = one_finger | both_fingers

spec fn meets_part(cell: Cell, sweep: Sweep, finger: Fingers) -> Bool {
  any at, voxel in sweep.steps[sweep.steps.size - 1] {
    is_in(cell.part, voxel)
      and (sweep.closing_fingers[at] == finger or sweep.closing_fingers[at] == :both)
  }
}

pub spec fn has_grip(cell: Cell, sweep: Sweep) -> Bool {
  meets_part(cell, sweep, :first) and meets_part(cell, sweep, :second)
}

pub spec fn is_real_miss(cell: Cell, sweep: Sweep, miss: Miss) -> Bool {
  match miss {
    :one_finger => meets_part(cell, sweep, :first) != meets_part(cell, sweep, :second)
    :both_fingers => not meets_part(cell, sweep, :first) and not meets_part(cell, sweep, :second)
  }
}

pub fn find_miss(cell: Cell, sweep: Sweep) -> Miss? {
  claim (result is none) == has_grip(cell, sweep)
  claim if result is some(miss) { is_real_miss(cell, sweep, miss) }

  var first_meets = false, second_meets = false
  for at, voxel in sweep.steps[sweep.closing_step()] {
    if not cell.part.has(voxel) { continue }
    if sweep.closing_fingers[at] is :first | :both { first_meets = true }
    if sweep.closing_fingers[at] is :second | :both { second_meets = true }
  }

  if first_meets and second_meets { return none }
  if first_meets or second_meets { :one_finger } else { :both_fingers }
}
