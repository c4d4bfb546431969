import ./contact { Contact }
import ./grasp_file
import ./samples { at, usable }

// Each row has dx, dy, dz, standoff, opening, x, y, z, jx, jy, jz and roll.
fn grasps_in(rows: [Text]) -> List<Grasp> {
  var text = "name,dx,dy,dz,standoff,opening,x,y,z,jx,jy,jz,roll\n"
  for number, row in rows { text.add("g{number},{row}\n") }
  grasp_file.parse(text)
}

fn rows_repeat(a: Str, b: Str) -> Bool {
  pair = grasps_in([a, b])
  expect is_repeat(pair[0], pair[1]) == is_repeat(pair[1], pair[0])
  find_originals(pair, [:leaves_grid, :leaves_grid])[1] == 0
}

test rows_repeat {
  "0,0,-1,20,30,,,,,,,", "0.0,-0,-1.0,2e1,30.00,0,-0,0,,,,0" => true
  "0,0,-1,20,30,,,,,,,", "0,0,-2,20,30,,,,,,,"               => false
  "0,0,-1,20,30,,,,,,,", "0,0,1,20,30,,,,,,,"                => false
  "0,0,-1,20,30,,,,,,,", "0,0,-1,20,30,,,,1,0,0,"            => false
  "0,0,-1,20,30,,,,1,4,0,", "0,0,-1,20,30,,,,-1,-4,0,"       => true
  "0,0,-1,20,30,,,,1,4,0,", "0,0,-1,20,30,,,,-1,-4,0,180"    => true
  "0,0,-1,20,30,,,,1,4,0,", "0,0,-1,20,30,,,,-1,4,0,"        => false
  "0,0,-1,20,30,,,,1,4,0,", "0,0,-1,20,30,,,,2,8,0,"         => false
  "0,0,-1,20,30,,,,1,4,1,", "0,0,-1,20,30,,,,-1,-4,1,"       => false
  "0,0,-1,20,30,,,,1,0,0,90", "0,0,-1,20,30,,,,0,1,0,"       => false
}

test "a change to any one number makes another grasp" {
  var cells: List<Text> = ["1", "2", "-9", "20", "30", "3", "4", "5", "6", "7", "1", "45"]
  row = cells.join(",")
  cells[each(0..12)].add(".0000000001")
  expect rows_repeat(row, row) and not rows_repeat(row, cells.join(","))
}

fn rolled(roll: Str) -> Text { "0,0,-1,20,30,,,,,,,{roll}" }

fn rolls_repeat(a: Str, b: Str) -> Bool { rows_repeat(rolled(a), rolled(b)) }

test rolls_repeat {
  "", "-180"                      => true
  "0", "90"                       => false
  "30", "-30"                     => false
  "90", "-90"                     => true
  "90.1", "3690.1"                => true
  "90.1", "270.2"                 => false
  "0", "3.6e300"                  => true
  "0", "359.99999999999999999999" => true
  "0", "179.9999999999995"        => true
  "89.9999999999995", "270"       => true
  "0", "1.1e-12"                  => false
}

type Trillionths = Int where -360_000_000_000_000 <= it <= 360_000_000_000_000

test "rolls may be a trillionth of a degree from whole half turns apart, and no more" (
  drawn: Trillionths,
) {
  for roll in [drawn, drawn / 90_000_000_000_000 * 90_000_000_000_000] {
    for turns in -3..=3 {
      for nudge in -2..=2 {
        other = roll + turns * 180_000_000_000_000 + nudge
        expect rolls_repeat("{roll}e-12", "{other}e-12") == (nudge.abs() <= 1)
      }
    }
  }
}

// Says whether these are twins with a symmetric finger, and with a lopsided one.
fn twins_with(a: Str, b: Str) -> (Bool, Bool) {
  pair = grasps_in(["0,0,-1,20,30,,,,{a}", "0,0,-1,20,30,,,,{b}"])
  (are_twins(pair[0], pair[1], true), are_twins(pair[0], pair[1], false))
}

test twins_with {
  ",,,", ",,,-360"           => (true, true)
  ",,,-90", ",,,270"         => (true, true)
  ",,,180", ",,,-180"        => (true, true)
  ",,,90", ",,,-90"          => (true, false)
  ",,,-330", ",,,210"        => (true, false)
  "1,4,0,30", "-1,-4,0,30"   => (true, false)
  "1,4,0,30", "-1,-4,0,-150" => (true, true)
  "1,4,0,", "-1,4,0,"        => (false, false)
  "1,0,0,", ",,,"            => (false, false)
  ",,,", ",,,90"             => (false, false)
  ",,,180", ",,,1e-20"       => (false, false)
}

fn rejected(x: Int) -> Verdict {
  :rejected(Contact { step: 0, is_closing: false, voxel: at(x), obstacle: :part })
}

fn originals_of(rolls: [Str], verdicts: [Verdict]) -> List<Size?> {
  find_originals(grasps_in(rolls.map(roll => rolled(roll))), verdicts)
}

test "the original is the first that a grasp repeats, even if that's a repeat too" {
  verdicts = List.filled(5, usable(1))
  expect originals_of(["0", "90", "180", "270", "360"], verdicts) == [none, none, 0, 1, 0]
  expect originals_of(["0", "8e-13", "16e-13", "16e-13", "8e-13"], verdicts) == [none, 0, 1, 1, 0]
}

test "an original has the very same verdict" {
  (one, other) = each(
    (usable(1), usable(2)),
    (usable(1), rejected(0)),
    (rejected(0), rejected(1)),
    (Verdict.no_grip(:one_finger), Verdict.no_grip(:both_fingers)),
    (Verdict.leaves_grid, usable(0)),
  )

  expect originals_of(["0", "180", "-180", "360"], [one, other, other, one]) == [none, none, 1, 0]
}

test "a clearance is the same verdict wherever the gap is" {
  expect originals_of(["0", "180"], [usable(4, x: 0), usable(4, x: 5)]) == [none, 0]
}
