// The robot cell as a grid of voxels, and the voxels that the fingers sweep through it.

pub data Voxel { x: Int, y: Int, z: Int }

// The voxels of one row whose x is from `first` to `last`, inclusive.
pub data Run { first: Int, last: Int } where first <= last

// A set of voxels. `layers[z][y]` has the runs of one row, and a row that's missing is empty.
pub data Solid { layers: List<List<List<Run>>> }

pub spec fn is_in(solid: Solid, voxel: Voxel) -> Bool {
  0 <= voxel.z < solid.layers.size
    and 0 <= voxel.y < solid.layers[voxel.z].size
    and any run in solid.layers[voxel.z][voxel.y] { run.first <= voxel.x <= run.last }
}

pub fn Solid.has(self, voxel: Voxel) -> Bool {
  claim result == is_in(self, voxel)

  layer = @layers.get(voxel.z) else return false
  row = layer.get(voxel.y) else return false
  row.any(run => run.first <= voxel.x <= run.last)
}

pub spec fn has_voxels(solid: Solid) -> Bool {
  any voxel: Voxel { is_in(solid, voxel) }
}

// The fixture is every occupied voxel that isn't the target part's.
pub data Cell { part: Solid, fixture: Solid }

// Which fingers sweep a voxel. Near the middle, both can.
pub type Fingers = first | second | both

// The first step is the fingers at the standoff, and the last is the closing of the jaws. Each has
// its voxels in the order that the fingers reach them, and `closing_fingers` has an item for each
// voxel of the last. `leaves_grid` says that the fingers also swept space outside the grid, which
// has no voxels.
pub data Sweep { steps: List<List<Voxel>>, closing_fingers: List<Fingers>, leaves_grid: Bool }
  where steps.size >= 2 and closing_fingers.size == steps[steps.size - 1].size

pub fn Sweep.closing_step(self) -> Size { @steps.size - 1 }
