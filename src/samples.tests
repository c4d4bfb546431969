// The cells, grasps, sweeps and verdicts that the other tests share.
import codec
import grants
import sha256
import ./blocks { SquaredGap }
import ./clearance { Gap }
import ./grasps { Grasp }
import ./grid { Cell, Fingers, Run, Solid, Sweep, Voxel }
import ./model { Bounds, Layout, Scene, VoxelLength }
import ./pose { Vector }
import ./verdicts { Verdict }

pub const cell_file: [u8] = embed "../testdata/cell.txt"

// The columns that every grasps file has.
pub const header = "name,dx,dy,dz,standoff,opening\n"

const side = 8

pub fn at(x: Int, y: Int = 0, z: Int = 0) -> Voxel { Voxel { x, y, z } }

pub fn solid_of(voxels: [Voxel]) -> Solid {
  var layers = List.filled(side, List.filled(side, List<Run>()))
  for voxel in voxels {
    edit row = layers[voxel.z][voxel.y]
    if row.last() is some(run) and run.last + 1 == voxel.x {
      row[row.size - 1] = Run { first: run.first, last: voxel.x }
    } else {
      row.push(Run { first: voxel.x, last: voxel.x })
    }
  }

  Solid { layers }
}

pub fn cell_of(part: [Voxel], fixture: [Voxel]) -> Cell {
  Cell { part: solid_of(part), fixture: solid_of(fixture) }
}

pub fn layout_of(
  take cell: Cell,
  bounds: Bounds,
  target: Voxel,
  voxel_mm: VoxelLength = 1.0,
) -> Layout {
  Layout { voxel_mm, bounds, target, cell, has_symmetric_finger: false }
}

// Both fingers sweep every voxel of the last step.
pub fn sweep_of(take steps: List<List<Voxel>>, leaves_grid: Bool = false) -> Sweep {
  closing_fingers = steps[steps.size - 1].map(_ => Fingers.both)
  Sweep { steps, closing_fingers, leaves_grid }
}

pub fn from_above(standoff: F64 = 6.0) -> Grasp {
  Grasp { name: "top", approach: Vector { x: 0.0, y: 0.0, z: -1.0 }, standoff, opening: 30.0 }
}

// `x` is where the gap is.
pub fn usable(squared: SquaredGap, x: Int = 0) -> Verdict {
  :usable(Gap { step: 0, swept: at(x), occupied: at(x), squared })
}

// Opens testdata/cell.txt in the real model, which is told to expect these contents.
pub fn open_scene(contents: [u8] = cell_file) -> Scene {
  Scene.open(grants.readable("testdata/cell.txt"), codec.hex(sha256.sha256(contents)))
}
