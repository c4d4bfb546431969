import codec
import sha256
import sim
import tasks
import ./samples { at, cell_of, sweep_of }

const cell_file: [u8] = embed "../testdata/cell.txt"
const bounds = Bounds { x: 81, y: 81, z: 60 }

fn open_scene(contents: [u8] = cell_file) -> Scene {
  Scene.open(grants.readable("testdata/cell.txt"), codec.hex(sha256.sha256(contents)))
}

fn from_above() -> Grasp {
  Grasp { name: "top", dx: 0.0, dy: 0.0, dz: -1.0, standoff: 6.0, opening: 30.0 }
}

test "the model loads the cell from its file" {
  :ok(:valid(layout)) = open_scene().layout() else panic("the sample is valid")
  expect layout.voxel_mm == 2.0 and layout.bounds == bounds
  expect layout.cell.part.has(at(45, 43, 24)) and not layout.cell.part.has(at(46, 43, 24))
  expect layout.cell.fixture.has(at(56, 38, 26)) and not layout.cell.fixture.has(at(38, 56, 26))
}

test "the model sweeps the standoff, each voxel of the approach, and the closing" {
  :ok(sweep) = open_scene().sweep(from_above(), bounds) else panic("the model works")

  // A pad is 5 by 15. The closing covers x from 31 to 34, and from 45 to 49.
  expect sweep.steps.map(step => step.size) == [300, 320, 320, 320, 9 * 75]
  expect sweep.steps[0][0] == at(31, 38, 22) and not sweep.leaves_grid
}

test "the model won't load a file that has changed" {
  expect open_scene("older").sweep(from_above(), bounds)
    == :failed(glue.LibraryError { message: "RuntimeError: the cell file changed during the run" })
}

test "a sweep with a voxel outside the grid, or with a lost step, is stopped" {
  sim.allow_panics(1)
  scene = open_scene()
  outside = [at(-1), at(81), at(0, -1), at(0, 81), at(0, 0, -1), at(0, 0, 60)]
  closing: List<Voxel> = if outside.get(each(0..=6)) is some(voxel) { [at(0), voxel] } else { [] }
  Model.sweep.answer_next(:ok(sweep_of([[at(80, 80, 59)], closing])))
  expect tasks.isolated(() => scene.sweep(from_above(), bounds)) fails tasks.StopReport { .. }
}

test "a cell with a voxel outside the grid, or with no part, is stopped" {
  sim.allow_panics(1)
  scene = open_scene()
  cell = each(cell_of([at(81)], []), cell_of([at(0)], [at(-1)]), cell_of([], [at(0)]))
  Model.layout.answer_next(:ok(:valid(Layout { voxel_mm: 1.0, bounds, cell })))
  expect tasks.isolated(() => scene.layout()) fails tasks.StopReport { .. }
}
