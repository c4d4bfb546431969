// The Python voxel model, which model.py connects to this port. Nothing is proved about it, so each
// answer is checked as it arrives.
import glue
import grants
import ./grasps { Grasp }
import ./grid { Cell, Solid, Sweep, Voxel }

// The number of voxels along each axis.
pub data Bounds { x: Size, y: Size, z: Size }

pub data Layout { voxel_mm: F64, bounds: Bounds, cell: Cell }
pub type Loaded = valid(Layout) | invalid(Text)

// The cell and the gripper, as the model holds them.
pub foreign type Scene

pub port Model {
  // The file is read when the scene is first used, and has to have this SHA-256 digest, in hex.
  Scene.open(file: grants.Readable, digest: Str) -> Scene

  Scene.layout(self) readonly within forever -> ok(Loaded) | failed(glue.LibraryError)
    guarded claim if result is :ok(:valid(layout)) {
      layout.bounds.has_solid(layout.cell.part) and layout.bounds.has_solid(layout.cell.fixture)
    }
    guarded claim if result is :ok(:valid(layout)) { not is_empty(layout.cell.part) }

  // `bounds` are the layout's, and are only passed for the first claim.
  Scene.sweep(self, grasp: Grasp, bounds: Bounds) readonly within forever
    -> ok(Sweep) | failed(glue.LibraryError)
    guarded claim if result is :ok(sweep) {
      sweep.steps.all(step => step.all(voxel => bounds.has(voxel)))
    }
    // Otherwise, a model that lost a step would make its grasp look clear.
    guarded claim if result is :ok(sweep) {
      sweep.leaves_grid or sweep.steps.all(step => not step.is_empty())
    }
}

fn Bounds.has(self, voxel: Voxel) -> Bool {
  0 <= voxel.x < @x and 0 <= voxel.y < @y and 0 <= voxel.z < @z
}

fn Bounds.has_solid(self, solid: Solid) -> Bool {
  solid.layers.size <= @z and solid.layers.all(layer => {
    layer.size <= @y and layer.all(row => row.all(run => 0 <= run.first and run.last < @x))
  })
}

fn is_empty(solid: Solid) -> Bool { solid.layers.all(layer => layer.all(row => row.is_empty())) }
