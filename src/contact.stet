// Finds where the fingers first meet something that they mustn't.
import ./grid { Cell, Sweep, Voxel, is_in }

pub type Obstacle = part | fixture

pub data Contact { step: Size, is_closing: Bool, voxel: Voxel, obstacle: Obstacle }

// The fingers may never meet the fixture, and may meet the part only at the last step.
pub spec fn is_forbidden(cell: Cell, sweep: Sweep, step: Int, voxel: Voxel) -> Bool {
  is_in(cell.fixture, voxel) or (is_in(cell.part, voxel) and step < sweep.steps.size - 1)
}

pub spec fn is_clear_before(cell: Cell, sweep: Sweep, end: Int) -> Bool {
  every step, voxels in sweep.steps {
    every voxel in voxels { step >= end or not is_forbidden(cell, sweep, step, voxel) }
  }
}

pub spec fn is_clear(cell: Cell, sweep: Sweep) -> Bool {
  is_clear_before(cell, sweep, sweep.steps.size)
}

pub spec fn is_first_contact(cell: Cell, sweep: Sweep, contact: Contact) -> Bool {
  step = contact.step
  voxels = sweep.steps.get(step) else return false

  is_forbidden(cell, sweep, step, contact.voxel)
    and contact.is_closing == (step == sweep.steps.size - 1)
    and (contact.obstacle == :fixture) == is_in(cell.fixture, contact.voxel)
    and is_clear_before(cell, sweep, step)
    and any at, voxel in voxels {
      voxel == contact.voxel
        and every earlier in 0..at { not is_forbidden(cell, sweep, step, voxels[earlier]) }
    }
}

fn obstacle_at(cell: Cell, voxel: Voxel, is_closing: Bool) -> Obstacle? {
  if cell.fixture.has(voxel) { return :fixture }
  if cell.part.has(voxel) and not is_closing { return :part }
  none
}

pub fn first_contact(cell: Cell, sweep: Sweep) -> Contact? {
  claim (result is none) == is_clear(cell, sweep)
  claim if result is some(contact) { is_first_contact(cell, sweep, contact) }

  for step, voxels in sweep.steps {
    is_closing = step == sweep.closing_step()
    for voxel in voxels {
      if obstacle_at(cell, voxel, is_closing) is some(obstacle) {
        return Contact { step, is_closing, voxel, obstacle }
      }
    }
  }

  none
}
