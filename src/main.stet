// sweepcheck [--repeats] CELL GRASPS
//
// Ranks the usable grasps by clearance, and says why each of the others isn't usable.
import cli
import codec
import grants
import io
import reopen
import sha256
import system
import tasks
import ./checks
import ./grasp_file
import ./grasps { Grasp }
import ./grid { has_voxels }
import ./model { Layout, Scene }
import ./repeats
import ./report
import ./survey
import ./verdicts { Verdict }

// Ranks parallel-jaw grasps by clearance, and rejects those that collide.
data Options {
  // the voxel grid of the cell and the gripper
  cell: cli.File,
  // a CSV file with the columns name, dx, dy, dz, standoff and opening, and optionally a grip point
  // (x, y, z), a jaw direction (jx, jy, jz) and a roll
  grasps: cli.File,
  // mark each grasp that repeats an earlier one with (same as NAME), and skip its sweep if it can't
  // differ
  repeats: Bool,
}

Options is cli.Cli { cell as "CELL", grasps as "GRASPS" }

// 2 is left to the runtime, which exits with it if the model's process dies before main begins.
table Problem | exit_code: u8 {
  lost_output | 1
  no_answer   | 3
  bad_input   | 4
}

data Failure { problem: Problem, messages: List<Text> }

fn bad_input(take message: Text) -> Failure { Failure { problem: :bad_input, messages: [message] } }

fn no_answer(take messages: List<Text>) -> Failure { Failure { problem: :no_answer, messages } }

fn say(message: Str) { Log.line("sweepcheck: {system.unquoted_line(message)}") }

fn read_grasps(file: cli.File) -> List<Grasp> {
  claim if succeeds {
    last io.read_text returned contents and any grasp_file.parse(text) returned parsed {
      text == contents and identical(parsed, result)
    }
  }

  text = io.read_text(file.path()) catch e { fail bad_input("{e.unquoted()}") }
  {
    // These come first, since a misspelled column may be the cause of a mistake.
    for column in grasp_file.ignored_columns(text) { say("{file}: ignoring the column {column}") }
    grasp_file.parse(text)
  } catch e {
    fail bad_input("{file}: {e}")
  }
}

fn digest_of(file: cli.File) -> Text {
  contents = {
    // The model reads the file for itself, perhaps more than once, so a pipe won't do.
    if io.stat(file.path()) is some(stat) and stat.kind is not :file | :folder {
      fail io.error(file.path(), :not_file)
    }

    io.read(file.path())
  } catch e {
    fail bad_input("{e.unquoted()}")
  }

  codec.hex(sha256.sha256(contents))
}

fn open_scene(file: cli.File) -> Scene {
  digest = digest_of(file)
  reopen.after_crash(() => Scene.open(grants.readable(file.path()), digest))
}

fn load_layout(scene: Scene, file: cli.File) -> Layout {
  survey.load(scene) catch e {
    fail match e {
      survey.InvalidCell(invalid) => bad_input("{file}: {invalid.message}")
      survey.Trouble(trouble) => no_answer(["the model couldn't load {file}: {trouble}"])
    }
  }
}

fn check_grasps(candidates: [Grasp], layout: Layout, file: cli.File) {
  checks.check_against_layout(candidates, layout) catch e { fail bad_input("{file}: {e}") }
}

fn judge_grasps(
  scene: Scene,
  layout: Layout,
  candidates: [Grasp],
  skips_twins: Bool,
) -> List<Verdict> {
  proved require has_voxels(layout.cell.part)

  survey.judge_all(scene, layout, candidates, skips_twins) catch unswept {
    lines = unswept.grasps.map(((name, trouble)) => "the model couldn't sweep {name}: {trouble}")
    fail no_answer(lines + ["no grasps were ranked"])
  }
}

fn originals_to_mark(options: Options, judged: [Grasp], verdicts: [Verdict]) -> List<Size?> {
  claim if options.repeats {
    result == repeats.find_originals(judged, verdicts)
  } else {
    every original in result { original is none }
  }

  if not options.repeats { return List.filled(judged.size, none) }
  repeats.find_originals(judged, verdicts)
}

fn print_report(text: Str) {
  io.write_stdout(text) catch e {
    fail Failure { problem: :lost_output, messages: ["the report is incomplete: {e}"] }
  }
}

// Each stage fails with a Failure that's already in the user's words. Their order decides which of
// several mistakes is named.
fn run(options: Options) {
  // All that's ever printed is the report on every grasp that was read, in the cell that was
  // loaded.
  claim before io.write_stdout(text) {
    any survey.judge_all(_, layout, judged, _) returned verdicts {
      last survey.load returned loaded
        and identical(loaded, layout)
        and last read_grasps returned candidates
        and identical(candidates[..], judged)
        and verdicts.size == judged.size
        and text
          == report.write(
            judged.map(grasp => grasp.name),
            verdicts,
            originals_to_mark(options, judged, verdicts),
            layout.voxel_mm,
          ).bytes
    }
  }

  // No grasp is judged at a point outside the grid.
  claim before survey.judge_all(_, layout, judged, _) {
    every grasp in judged { checks.has_grip_point_inside(grasp, layout) }
  }

  // Without the option, every grasp is swept.
  claim before survey.judge_all(_, _, _, skips_twins) { skips_twins == options.repeats }

  claim io.write_stdout.calls.size <= 1
  claim never uses Stdout except [io.write_stdout]
  claim if succeeds { io.write_stdout returned _ }

  candidates = read_grasps(options.grasps)
  scene = open_scene(options.cell)
  layout = load_layout(scene, options.cell)
  check_grasps(candidates, layout, options.grasps)
  verdicts = judge_grasps(scene, layout, candidates, options.repeats)

  names = candidates.map(grasp => grasp.name)
  originals = originals_to_mark(options, candidates, verdicts)
  print_report(report.write(names, verdicts, originals, layout.voxel_mm))
}

// Returns the exit code.
fn command() -> u8 {
  // A script can take an exit code of 0 to mean one whole report.
  claim run.calls.size <= 1
  claim (result == 0) == (run returned _)
  claim never uses Stdout except [run, cli.read, cli.report]

  // For --help, this prints the usage and ends the program.
  options = cli.read<Options>("sweepcheck") catch e {
    _ = cli.report(e)
    return Problem.bad_input.exit_code
  }

  run(options) catch failure {
    for message in failure.messages { say(message) }
    return failure.problem.exit_code
  }

  0
}

// Returning would wait for the model's process to end, and exit with 101 if it crashed meanwhile,
// even after a whole report. The model has nothing to save.
fn main() { tasks.quit(command()) }
