// Finds whether the fingers meet the part as the jaws close.
import ./grid { Cell, Fingers, Sweep, is_in }

spec fn meets_part(cell: Cell, sweep: Sweep, finger: Fingers) -> Bool {
  any at, voxel in sweep.steps[sweep.steps.size - 1] {
    is_in(cell.part, voxel)
      and (sweep.closing_fingers[at] == finger or sweep.closing_fingers[at] == :both)
  }
}

pub spec fn has_grip(cell: Cell, sweep: Sweep) -> Bool {
  meets_part(cell, sweep, :first) and meets_part(cell, sweep, :second)
}
