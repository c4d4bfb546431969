import glue
import sim
import ./grasp_file
import ./model { Bounds, VoxelLength }
import ./samples { at, header, open_scene, sweep_of }

fn three_grasps() -> List<Grasp> {
  grasp_file.parse(header + "a,0,0,-1,2,30\nb,0,0,-1,2,10\nc,0,0,-1,2,40")
}

type Fault = crashes | raises | garbles | strays | loses_closing | loses_finger

port Faults {
  next() -> Fault?
}

shared type Plan { faults: List<Fault?> }

Plan is Faults {
  fn next(edit self) -> Fault? {
    if @faults.is_empty() { none } else { @faults.remove(0) }
  }
}

// Has the planned fault at each sweep in turn, and otherwise asks the real model.
type Faulty {}

Faulty is Model {
  forward open, layout

  fn sweep(self, scene: Scene, grasp: Grasp, bounds: Bounds, voxel_mm: VoxelLength) -> Model.sweep {
    match Faults.next() else return scene.sweep(grasp, bounds, voxel_mm) {
      :crashes => panic("the model crashed")
      :raises => :failed(glue.LibraryError { message: "odd geometry" })
      :garbles => :malformed
      :strays => :ok(sweep_of([[at(0)], [at(0)], [at(-1)]]))
      :loses_closing => :ok(sweep_of([[at(0)], [at(0)]]))
      :loses_finger =>
        :ok(Sweep { ..sweep_of([[at(0)], [at(0)], [at(0)]]), closing_fingers: [:first] })
    }
  }
}

fn judge_despite(take faults: List<Fault?>) -> List<Verdict> {
  sim.allow_panics(faults.size)
  scene = open_scene()
  layout = load(scene)
  with Faults = Plan { faults } {
    with Model = Faulty {} { judge_all(scene, layout, three_grasps(), skips_twins: false) }
  }
}

test "faults that pass leave every verdict as it was" {
  expected = judge_despite([])
  expect expected is [:usable(_), :rejected(_), :usable(_)]

  fault = each(Fault.all)
  expect judge_despite([fault, none, fault, :crashes, none, :raises, fault]) == expected
}

test "if a grasp fails three times, there are no verdicts, and every such grasp is named" {
  faults: List<Fault?> = [:raises, :strays, :crashes, none, :crashes, :garbles, :raises]
  expect judge_despite(faults) fails Unswept {
    grasps: [("a", :stopped), ("c", :raised("odd geometry"))],
  }
}

test "loading is tried again too" {
  for _ in 0..2 { Model.layout.answer_next(:malformed) }
  expect load(open_scene()).voxel_mm == 2.0

  for _ in 0..3 { Model.layout.answer_next(:malformed) }
  expect load(open_scene()) fails Trouble.unreadable
}
