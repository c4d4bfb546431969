import ./samples { at, usable }

fn unmarked(count: Size) -> List<Size?> { List.filled(count, none) }

test millimeters {
  0, 2.0 => "0.00"
  9, 0.7 => "2.10"
  8, 1.0 => "2.82"
}

type Hundredths = Int where 1 <= it <= 1000
type Side = Int where 0 <= it <= 500
type Nudge = Int where -1 <= it <= 1

// Rounding could only go wrong at a whole number of voxels, or just beside one.
test "a clearance is rounded down as it would be in whole numbers" (
  voxel: Hundredths,
  side: Side,
  nudge: Nudge,
) {
  squared = (side * side + nudge).abs()
  exact = (squared * voxel * voxel).isqrt()
  expect millimeters(squared, F64(voxel) / 100.0) == "{exact / 100}.{(exact % 100).zero_pad(2)}"
}

test "each grasp is listed once, under its own name" {
  verdicts: List<Verdict> = [
    :leaves_grid,
    usable(1),
    :rejected(Contact { step: 7, is_closing: true, voxel: at(1, 2, 3), obstacle: :fixture }),
    usable(4),
    :rejected(Contact { step: 0, is_closing: false, voxel: at(4, 5, 6), obstacle: :part }),
    :no_grip(:one_finger),
    :no_grip(:both_fingers),
  ]

  expect write(["a", "b", "c", "d", "e", "f", "g"], verdicts, unmarked(7), 1.5) == """
    Usable, by clearance:
      1. d: 3.00 mm
      2. b: 1.50 mm
    Rejected:
      c: meets the fixture at step 7 (closing), voxel (1, 2, 3)
      e: meets the part at step 0, voxel (4, 5, 6)
    No grip:
      f: only one finger meets the part
      g: neither finger meets the part
    Not checked:
      a: the fingers leave the grid

    """
}

// Returns the heading above each line that has this name.
fn headings_of(name: Str, report: Str) -> List<Text> {
  var heading = "", headings = List<Text>()
  for line in report.lines() {
    if not line.starts_with(" ") { heading = line }
    if line.contains(" {name}: ") { headings.push(heading) }
  }

  headings
}

test "any verdicts put each grasp in exactly one list, which is its verdict's" (
  verdicts: List<Verdict>,
) {
  names = List.filled_by(verdicts.size, position => "g{position}")
  report = write(names, verdicts, unmarked(names.size), 1.0)
  for position, verdict in verdicts {
    heading = match verdict {
      :usable(_) => "Usable, by clearance:"
      :rejected(_) => "Rejected:"
      :no_grip(_) => "No grip:"
      :leaves_grid => "Not checked:"
    }

    expect headings_of(names[position], report) == [heading]
  }
}

test "an empty ranking is pointed out" {
  expect write(["a"], [:leaves_grid], unmarked(1), 1.0)
    == "No grasp is usable.\nNot checked:\n  a: the fingers leave the grid\n"
}
