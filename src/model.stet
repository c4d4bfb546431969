// The Python voxel model, which model.py connects to this port. Nothing is proved about it, so each
// answer is checked as it arrives.
import glue
import grants
import ./grasps { Grasp }
import ./grid { Cell, Solid, Sweep, Voxel, is_in }

// The number of voxels along each axis.
pub data Bounds { x: Size, y: Size, z: Size }

pub type VoxelLength = F64 where it.is_finite() and it > 0.0

pub data Layout {
  voxel_mm: VoxelLength,
  bounds: Bounds,
  target: Voxel,
  cell: Cell,
  // If so, a half turn about the approach only swaps the two fingers.
  has_symmetric_finger: Bool,
}

pub type Loaded = valid(Layout) | invalid(Text)

// The cell and the gripper, as the model holds them.
pub foreign type Scene

pub port Model {
  // The file is read when the scene is first used, and has to have this SHA-256 digest, in hex.
  Scene.open(file: grants.Readable, digest: Str) -> Scene

  Scene.layout(self) readonly within forever -> ok(Loaded) | failed(glue.LibraryError)
    guarded claim if result is :ok(:valid(layout)) {
      layout.bounds.has_solid(layout.cell.part) and layout.bounds.has_solid(layout.cell.fixture)
    }
    guarded claim if result is :ok(:valid(layout)) { layout.bounds.has(layout.target) }
    guarded claim if result is :ok(:valid(layout)) { first_voxel(layout.cell.part) is not none }

  // `bounds` and `voxel_mm` are the layout's, and are only passed for the claims.
  Scene.sweep(self, grasp: Grasp, bounds: Bounds, voxel_mm: VoxelLength) readonly within forever
    -> ok(Sweep) | failed(glue.LibraryError)
    guarded claim if result is :ok(sweep) {
      sweep.steps.all(step => step.all(voxel => bounds.has(voxel)))
    }
    // The last step may meet the part, so it has to be the closing, and no step may be missing.
    guarded claim if result is :ok(sweep) { has_every_step(sweep, grasp.standoff / voxel_mm) }
    // Otherwise, a model that lost a step's voxels would make its grasp look clear.
    guarded claim if result is :ok(sweep) {
      sweep.leaves_grid or sweep.steps.all(step => not step.is_empty())
    }
    // And one that lost a finger's closing would make that finger seem to miss the part.
    guarded claim if result is :ok(sweep) { sweep.leaves_grid or closes_both_fingers(sweep) }
}

pub spec fn is_inside(voxel: Voxel, bounds: Bounds) -> Bool {
  0 <= voxel.x < bounds.x and 0 <= voxel.y < bounds.y and 0 <= voxel.z < bounds.z
}

// Says that the sweep is in this layout's grid, and has all the steps that the grasp takes there.
pub spec fn fits(sweep: Sweep, grasp: Grasp, layout: Layout) -> Bool {
  has_every_step(sweep, grasp.standoff / layout.voxel_mm)
    and (sweep.leaves_grid or closes_both_fingers(sweep))
    and every step in sweep.steps {
      (sweep.leaves_grid or step.size > 0)
        and every voxel in step { is_inside(voxel, layout.bounds) }
    }
}

fn closes_both_fingers(sweep: Sweep) -> Bool {
  sweep.closing_fingers.any(fingers => fingers is :first | :both)
    and sweep.closing_fingers.any(fingers => fingers is :second | :both)
}

// In floating point, 2.1 / 0.7 is just over 3, and that isn't a fourth move. This has to equal
// STEP_ROUNDING in model/swept_volume.py, or the model's count of some sweeps' steps would be
// refused. Each side has its own, so that one checks the other.
pub const step_rounding = 1e-9

// Says that the sweep has its start, a move for each voxel's length of the standoff, and the
// closing. `standoff` is in voxels.
pub fn has_every_step(sweep: Sweep, standoff: F64) -> Bool {
  moves = (standoff - step_rounding).ceil()
  F64(sweep.steps.size) == moves + 2.0
}

fn Bounds.has(self, voxel: Voxel) -> Bool {
  0 <= voxel.x < @x and 0 <= voxel.y < @y and 0 <= voxel.z < @z
}

fn Bounds.has_solid(self, solid: Solid) -> Bool {
  solid.layers.size <= @z and solid.layers.all(layer => {
    layer.size <= @y and layer.all(row => row.all(run => 0 <= run.first and run.last < @x))
  })
}

fn first_voxel(solid: Solid) -> Voxel? {
  claim if result is some(voxel) { is_in(solid, voxel) }

  for z, layer in solid.layers {
    for y, row in layer {
      if row.first() is some(run) { return Voxel { x: run.first, y, z } }
    }
  }

  none
}
