import system { FakeDisk, FakeEnv, FakeLog, FakeStdout }
import ./model { Model }
import ./samples { cell_file, header }

// The model reads the real testdata/cell.txt, and the command reads this copy of it.
fn files() -> FakeDisk {
  var disk = FakeDisk.new()
  disk.files["testdata/cell.txt"] = copy cell_file
  disk.files["grasps.csv"] = concat([header, "a,0,0,-1,2,30\nb,0,0,-1,2,10\nc,0,0,-1,2,40\n"])
  disk
}

fn arguments() -> FakeEnv {
  var env = FakeEnv.new()
  env.arguments = ["testdata/cell.txt", "grasps.csv"]
  env
}

with Env = arguments(),
  Fs, Disk, FileInfo = files(),
  Log = FakeLog.new(),
  Stdout, Console = FakeStdout.new()

test "the grasps are ranked, and each rejection has its reason" {
  expect command() == 0 and Log.lines.is_empty()

  // As c closes, (45, 42, 19) passes the corner of the clamp, at (42, 44, 19).
  expect Stdout.out == """
    Usable, by clearance:
      1. c: 4.47 mm
      2. a: 2.00 mm
    Rejected:
      b: meets the part at step 0, voxel (36, 38, 20)

    """
}

test "a grasp that the model can't sweep leaves no report" {
  for _ in 0..3 { Model.sweep.answer_next(:malformed) }
  expect command() == 3 and Stdout.out == ""
  expect Log.lines == [
    "sweepcheck: the model couldn't sweep a: its answer couldn't be read",
    "sweepcheck: no grasps were ranked",
  ]
}

test "a cell that the model can't load leaves no report" {
  Fs.files["testdata/cell.txt"] = []
  expect command() == 3 and Stdout.out == ""
  expect Log.lines == [
    "sweepcheck: the model couldn't load testdata/cell.txt: RuntimeError: the cell file changed during the run",
  ]
}

test "a mistake in the grasps is named" {
  Fs.files["grasps.csv"] = concat([header, "a,0,0,0,2,30\n"])
  expect command() == 4 and Stdout.out == ""
  expect Log.lines == ["sweepcheck: grasps.csv: dx, dy and dz can't all be 0, on line 2"]
}

test "each ignored column is named once, and changes nothing else" {
  expect command() == 0
  report = copy Stdout.out

  Fs.files["grasps.csv"] = concat([
    "rol,name,dx,dy,dz,standoff,opening,,\"two\nlines\"\n",
    "90,a,0,0,-1,2,30,,\n90,b,0,0,-1,2,10,,\n90,c,0,0,-1,2,40,,\n",
  ])

  expect command() == 0 and Stdout.out == report + report
  expect Log.lines == [
    "sweepcheck: grasps.csv: ignoring the column rol",
    `sweepcheck: grasps.csv: ignoring the column two\x0alines`,
  ]
}

test "a misspelled column is named beside the mistake that it causes" {
  Fs.files["grasps.csv"] = concat(["name,dx,dy,dz,standoff,openin\na,0,0,-1,2,30\n"])
  expect command() == 4 and Stdout.out == ""
  expect Log.lines == [
    "sweepcheck: grasps.csv: ignoring the column openin",
    "sweepcheck: grasps.csv: opening: there's no column with this name, on line 2",
  ]
}

test "a column in the wrong case is refused, and isn't called ignored" {
  (columns, cells, wrong, right) =
    each(("Roll", "90", "Roll", "roll"), ("X,Y,Z,roll", "-24,0,0,90", "X", "x"))

  Fs.files["grasps.csv"] = concat(["{columns},score,", header, "{cells},1,a,0,0,-1,2,30\n"])
  expect command() == 4 and Stdout.out == ""
  expect Log.lines == [
    "sweepcheck: grasps.csv: ignoring the column score",
    "sweepcheck: grasps.csv: {wrong}: this column has to be spelled {right}",
  ]
}

test "a standoff with too many steps to count is refused" {
  standoff = each("2000001", "1e308")
  Fs.files["grasps.csv"] = concat([header, "a,0,0,-1,2,30\nb,0,0,-1,{standoff},30\n"])
  expect command() == 4 and Stdout.out == ""
  expect Log.lines == ["sweepcheck: grasps.csv: b: the standoff is over a million voxels"]
}

test "a grip point outside the grid is refused before any grasp is swept" {
  point = each("81.1,0,0", "0,-81.1,0", "0,0,79.1", "0,0,-41.1", "-1.7e308,0,0")
  Fs.files["grasps.csv"] =
    concat(["x,y,z,", header, "81,-81,79,a,0,0,-1,2,30\n{point},b,0,0,-1,2,30\n"])

  expect command() == 4 and Stdout.out == ""
  expect Log.lines == ["sweepcheck: grasps.csv: b: the grip point is outside the grid"]
  expect Model.sweep never called
}

fn half_turns() -> List<u8> {
  concat(["roll,", header, "0,a,0,0,-1,2,30\n180,b,0,0,-1,2,30\n360,c,0,0,-1,2,30\n"])
}

test "a repeat isn't swept again, unless the option is left out" {
  Fs.files["grasps.csv"] = half_turns()
  expect command() == 0 and Model.sweep.calls.size == 3

  Env.arguments.push("--repeats")
  expect command() == 0 and Model.sweep.calls.size == 3 + 1
  expect Stdout.out == """
    Usable, by clearance:
      1. a: 2.00 mm
      2. b: 2.00 mm
      3. c: 2.00 mm
    Usable, by clearance:
      1. a: 2.00 mm
      2. b: 2.00 mm (same as a)
      3. c: 2.00 mm (same as a)

    """
}

test "a repeat of a grasp that the model can't sweep is tried itself" {
  Fs.files["grasps.csv"] = half_turns()
  Env.arguments.push("--repeats")
  for _ in 0..7 { Model.sweep.answer_next(:malformed) }
  expect command() == 3 and Stdout.out == ""
  expect Log.lines == [
    "sweepcheck: the model couldn't sweep a: its answer couldn't be read",
    "sweepcheck: the model couldn't sweep b: its answer couldn't be read",
    "sweepcheck: no grasps were ranked",
  ]
}

test "a missing file is named" {
  Env.arguments = each(["missing", "grasps.csv"], ["testdata/cell.txt", "missing"])
  expect command() == 4 and Log.lines == ["sweepcheck: missing: no such file or folder"]
}
