// Asks the model for the cell and for every grasp's sweep, and asks again when it crashes.
import tasks
import ./grasps { Grasp }
import ./grid { Sweep, Voxel, has_voxels, is_in }
import ./model { Layout, Model, Scene, fits, is_inside }
import ./repeats { SweptGrasps, are_twins }
import ./verdicts { Verdict, is_right, judge }

const max_attempts = 3

// Why the model gave no answer, the last time that it was asked.
pub type Trouble = stopped | raised(Text) | unreadable

pub Trouble is Shown {
  fn text(self) -> Text {
    match self {
      :stopped => "it crashed, or gave an impossible answer"
      :raised(message) => message
      :unreadable => "its answer couldn't be read"
    }
  }
}

// Each of the model's operations has its own type of reply, though they fail in the same ways.
type Reply = layout(Model.layout) | sweep(Model.sweep)

fn trouble_in(reply: Reply) -> Trouble {
  match reply {
    :layout(:failed(error)) | :sweep(:failed(error)) => :raised(error.message)
    :layout(:malformed) | :sweep(:malformed) => :unreadable
    else => panic("an answer is no trouble, and the call has no time limit and is never canceled")
  }
}

pub data InvalidCell { message: Text }

// The grasps that the model gave no sweep for, by name.
pub data Unswept { grasps: List<(Text, Trouble)> }

// A crash of the model's process is a panic in the call, so each attempt has a task of its own.
fn with_retries<T: Copy + Owned>(ask: concurrent fn() -> T fails Trouble) -> T {
  var attempts = 0
  loop {
    attempts += 1
    return tasks.isolated(() => ask()) catch e {
      if attempts < max_attempts { continue }
      fail match e {
        Trouble(trouble) => trouble
        tasks.StopReport(_) => Trouble.stopped
      }
    }
  }
}

pub fn load(scene: Scene) -> Layout {
  claim if succeeds {
    any Model.layout(_) returned answer {
      answer is :ok(:valid(layout)) and identical(layout, result)
    }
  }

  claim if succeeds {
    every voxel: Voxel {
      if is_in(result.cell.part, voxel) or is_in(result.cell.fixture, voxel) {
        is_inside(voxel, result.bounds)
      }
    }
  }

  claim if succeeds { has_voxels(result.cell.part) }

  loaded = with_retries(() => match scene.layout() {
    :ok(answer) => answer
    other => fail trouble_in(:layout(other))
  })

  match loaded {
    :valid(layout) => layout
    :invalid(message) => fail InvalidCell { message }
  }
}

fn ask_for_sweep(scene: Scene, grasp: Grasp, layout: Layout) -> Sweep {
  with_retries(() => match scene.sweep(grasp, layout.bounds, layout.voxel_mm) {
    :ok(sweep) => sweep
    other => fail trouble_in(:sweep(other))
  })
}

// Returns a verdict for every grasp, or none at all, since leaving one out could change the
// ranking. With `skips_twins`, a grasp takes the verdict of a twin that's been swept.
pub fn judge_all(
  scene: Scene,
  layout: Layout,
  grasps: [Grasp],
  skips_twins: Bool,
) -> List<Verdict> {
  proved require has_voxels(layout.cell.part)
  claim if succeeds { result.size == grasps.size }
  claim if succeeds {
    every position, verdict in result {
      any Model.sweep(_, grasp, _, _) returned answer {
        (identical(grasp, grasps[position])
            or (skips_twins and are_twins(grasps[position], grasp, layout.has_symmetric_finger)))
          and answer is :ok(sweep)
          and fits(sweep, grasp, layout)
          and is_right(verdict, layout.cell, sweep)
      }
    }
  }

  // Nobody is sent to look for a contact at a voxel that the grid doesn't have.
  claim if succeeds {
    every verdict in result {
      if verdict is :rejected(contact) { is_inside(contact.voxel, layout.bounds) }
    }
  }

  var verdicts = List<Verdict>(), unswept = List<(Text, Trouble)>()
  var swept = SweptGrasps.new()
  for grasp in grasps {
    invariant every _, entries in swept.by_key {
      every entry in entries {
        any Model.sweep(_, asked, _, _) returned answer {
          identical(asked, entry.grasp)
            and answer is :ok(sweep)
            and fits(sweep, asked, layout)
            and is_right(entry.verdict, layout.cell, sweep)
        }
      }
    }

    if skips_twins and swept.verdict_of_twin(grasp, layout.has_symmetric_finger) is some(verdict) {
      verdicts.push(verdict)
      continue
    }

    sweep = ask_for_sweep(scene, grasp, layout) catch trouble {
      unswept.push((grasp.name, trouble))
      continue
    }

    verdict = judge(layout.cell, sweep)
    verdicts.push(verdict)
    if skips_twins { swept.add(grasp, verdict) }
  }

  if not unswept.is_empty() { fail Unswept { grasps: unswept } }
  verdicts
}
