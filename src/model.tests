import sim
import tasks
import ./grid { Fingers }
import ./samples { at, cell_of, from_above, layout_of, open_scene, sweep_of }

const bounds = Bounds { x: 81, y: 81, z: 60 }

test "the model loads the cell from its file" {
  :ok(:valid(layout)) = open_scene().layout() else panic("the sample is valid")
  expect layout.voxel_mm == 2.0 and layout.bounds == bounds and layout.target == at(40, 40, 20)
  expect layout.cell.part.has(at(45, 43, 24)) and not layout.cell.part.has(at(46, 43, 24))
  expect layout.cell.fixture.has(at(56, 38, 26)) and not layout.cell.fixture.has(at(38, 56, 26))
}

test "the model sweeps the standoff, each voxel of the approach, and the closing" {
  :ok(sweep) = open_scene().sweep(from_above(), bounds, 2.0) else panic("the model works")

  // A pad is 5 by 15. The closing covers x from 31 to 34, and from 45 to 49.
  expect sweep.steps.map(step => step.size) == [300, 320, 320, 320, 9 * 75]
  expect sweep.steps[0][0] == at(31, 38, 22) and not sweep.leaves_grid
}

test "the model says which finger sweeps each voxel of the closing" {
  :ok(sweep) = open_scene().sweep(from_above(), bounds, 2.0) else panic("the model works")
  expect sweep.closing_fingers
    == sweep.steps[4].map(voxel => if voxel.x > 40 { Fingers.first } else { Fingers.second })
}

test "the model won't load a file that has changed" {
  expect open_scene("older").sweep(from_above(), bounds, 2.0)
    == :failed(glue.LibraryError { message: "RuntimeError: the cell file changed during the run" })
}

// Says whether the port lets this answer through.
fn is_accepted(take sweep: Sweep, standoff: F64, voxel_mm: VoxelLength = 2.0) -> Bool {
  sim.allow_panics(1)
  scene = open_scene()
  Model.sweep.answer_next(:ok(sweep))
  answer = tasks.isolated(() => scene.sweep(from_above(standoff), bounds, voxel_mm)) catch _ {
    return false
  }

  answer is :ok(_)
}

test "a sweep with a voxel outside the grid, or with an empty step, is stopped" {
  corners: List<Voxel> = [at(0), at(80, 80, 59)]
  var steps = List.filled(3, corners)
  expect is_accepted(sweep_of(steps), 2.0)

  edit step = steps[each(0..3)]
  outside = [at(-1), at(81), at(0, -1), at(0, 81), at(0, 0, -1), at(0, 0, 60)]
  if outside.get(each(0..=6)) is some(voxel) { step.push(voxel) } else { step.clear() }
  expect not is_accepted(sweep_of(steps), 2.0)
}

test "a sweep that leaves the grid still can't have a voxel outside it" {
  expect is_accepted(sweep_of([[], [at(80)]], leaves_grid: true), 0.0)
  expect not is_accepted(sweep_of([[], [at(81)]], leaves_grid: true), 0.0)
}

test "a sweep that stays in the grid is stopped if only one finger closes" {
  first = each(Fingers.all)
  second = each(Fingers.all)
  leaves_grid = each(false, true)
  sweep = Sweep { steps: [[at(0)], [at(0), at(1)]], closing_fingers: [first, second], leaves_grid }
  expect is_accepted(sweep, 0.0) == (leaves_grid or first != second or first == :both)
}

fn sweep_with(steps: Size, leaves_grid: Bool) -> Sweep {
  sweep_of(List.filled(steps, [at(0)]), leaves_grid)
}

test "a sweep with a step too few or too many is stopped" {
  (standoff, voxel_mm, steps) =
    each((0.0, 2.0, 2), (1e-8, 2.0, 3), (6.0, 2.0, 5), (6.1, 2.0, 6), (6.0, 0.5, 14), (2.1, 0.7, 5))

  count = each(max(steps - 1, 2), steps, steps + 1)
  expect is_accepted(sweep_with(count, each(false, true)), standoff, voxel_mm) == (count == steps)
}

test "an approach can't be cut short, even where it's far outside the grid" {
  expect is_accepted(sweep_with(502, true), 1000.0)
  expect not is_accepted(sweep_with(each(261, 262, 501), each(false, true)), 1000.0)
}

type Tenths = Int where 0 <= it <= 6000

test "the real model's steps are accepted for any standoff" (tenths: Tenths) {
  expect open_scene().sweep(from_above(F64(tenths) / 10.0), bounds, 2.0) is :ok(_)
}

test "a sweep in voxels of another length than the layout's is stopped" {
  sim.allow_panics(1)
  scene = open_scene()
  voxel_mm = each(1.0, 4.0)
  expect tasks.isolated(() => scene.sweep(from_above(), bounds, voxel_mm)) fails tasks.StopReport {
    ..,
  }
}

test "a voxel's length has to be a finite number above 0" {
  expect VoxelLength.of(each(0.0, -2.0, F64.infinity(), F64.infinity() * 0.0)) is none
}

test "a cell with a voxel outside the grid, or with no part, is stopped" {
  sim.allow_panics(1)
  scene = open_scene()
  (cell, given_bounds) = each(
    (cell_of([at(81)], []), bounds),
    (cell_of([at(0)], [at(-1)]), bounds),
    (cell_of([at(0, 7, 0)], []), Bounds { ..bounds, y: 7 }),
    (cell_of([at(0, 0, 7)], []), Bounds { ..bounds, z: 7 }),
    (cell_of([], [at(0)]), bounds),
  )

  layout = layout_of(cell, given_bounds, target: at(0))
  Model.layout.answer_next(:ok(:valid(layout)))
  expect tasks.isolated(() => scene.layout()) fails tasks.StopReport { .. }
}

test "a target outside the grid is stopped" {
  sim.allow_panics(1)
  scene = open_scene()
  target = each(at(-1), at(81), at(0, 81), at(0, 0, 60))
  layout = layout_of(cell_of([at(0)], []), bounds, target)
  Model.layout.answer_next(:ok(:valid(layout)))
  expect tasks.isolated(() => scene.layout()) fails tasks.StopReport { .. }
}
