// Builds small cells and sweeps for the other tests.
import ./grid { Cell, Fingers, Run, Solid, Sweep, Voxel }

const side = 8

pub fn at(x: Int, y: Int = 0, z: Int = 0) -> Voxel { Voxel { x, y, z } }

pub fn solid_of(voxels: [Voxel]) -> Solid {
  var layers = List.filled(side, List.filled(side, List<Run>()))
  for voxel in voxels {
    edit row = layers[voxel.z][voxel.y]
    if row.last() is some(run) and run.last + 1 == voxel.x {
      row[row.size - 1] = Run { first: run.first, last: voxel.x }
    } else {
      row.push(Run { first: voxel.x, last: voxel.x })
    }
  }

  Solid { layers }
}

pub fn cell_of(part: [Voxel], fixture: [Voxel]) -> Cell {
  Cell { part: solid_of(part), fixture: solid_of(fixture) }
}

// Both fingers sweep every voxel of the last step.
pub fn sweep_of(take steps: List<List<Voxel>>, leaves_grid: Bool = false) -> Sweep {
  closing_fingers = steps[steps.size - 1].map(_ => Fingers.both)
  Sweep { steps, closing_fingers, leaves_grid }
}
