import ./pose { Pose }
import ./samples { header }

fn refusal(text: Str) -> Text {
  _ = parse(text) catch e { return "{e}" }
  "accepted"
}

test "grasps are read in order, with columns found by name" {
  text = "opening, standoff, dz, dy, dx, name, note\r\n40, 12.5, -1, 0, 0.5, top,\r\n\r\n0,0,0,2,0,side,new"
  expect parse(text) == [
    Grasp {
      name: "top",
      approach: Vector { x: 0.5, y: 0.0, z: -1.0 },
      standoff: 12.5,
      opening: 40.0,
    },
    Grasp {
      name: "side",
      approach: Vector { x: 0.0, y: 2.0, z: 0.0 },
      standoff: 0.0,
      opening: 0.0,
    },
  ]
}

test ignored_columns {
  ""     => []
  header => []
  " score ,name,,dx,dy,dz, ,Openings,standoff" => ["score", "Openings"]
}

test refusal {
  ""                                  => "there are no grasps"
  header                              => "there are no grasps"
  header + "a,0,-0,0,1,1"             => "dx, dy and dz can't all be 0, on line 2"
  header + "a,0,0,1,1,1\na,1,0,0,1,1" => "name: an earlier grasp has it too, on line 3"
  header + " ,0,0,1,1,1"              => "name: can't be blank or have control characters, on line 2"
  header + "\"a\nb\",0,0,1,1,1"       => "name: can't be blank or have control characters, on line 2"
  header + "a,0,0,1,-1,1"             => "standoff: must be a length of 0 or more, on line 2"
  header + "a,0,0,1,1,-1"             => "opening: must be a length of 0 or more, on line 2"
  header + "a,nan,0,1,1,1"            => "dx: must be a finite number, on line 2"
  header + "a,0,0,1,1e999,1"          => "standoff: must be a number, on line 2"
  header + "a,0,0,1,1"                => "a row has a different number of cells than the header, on line 2"
  "name,dx,dy,dz,standoff\na,0,0,1,1" => "opening: there's no column with this name, on line 2"
}

// Returns a file whose grasps differ only in these columns.
fn file_with(columns: Str, rows: [Str]) -> Text {
  var text = "{columns},{header}"
  for number, row in rows { text.add("{row},g{number},0,0,-1,1,1\n") }
  text
}

fn poses(columns: Str, rows: [Str]) -> List<Pose> {
  parse(file_with(columns, rows)).map(grasp => grasp.pose)
}

fn pose_refusal(columns: Str, rows: [Str]) -> Text { refusal(file_with(columns, rows)) }

test "each row has its own grip point, and a blank one is the target" {
  expect poses("z, x ,y", ["3, -1.5 ,2e1", " ,,\t", "0,0,0.25"]) == [
    Pose { grip_point: Vector { x: -1.5, y: 20.0, z: 3.0 } },
    Pose { grip_point: Vector { x: 0.0, y: 0.0, z: 0.0 } },
    Pose { grip_point: Vector { x: 0.0, y: 0.25, z: 0.0 } },
  ]
}

test "each row has its own jaw direction, with or without a grip point" {
  some_way = Vector { x: 1.0, y: -2.0, z: 0.5 }
  expect poses("jz,jy,jx", ["0.5,-2,1", ",,"]) == [Pose { jaw: some_way }, Pose { jaw: none }]
  expect poses("x,y,z,jx,jy,jz", ["1,-2,0.5,,,", ",,,1,-2,0.5"])
    == [Pose { grip_point: some_way }, Pose { jaw: some_way }]
}

test "a jaw direction is refused if it's all 0, or nearly along the approach" {
  expect pose_refusal("jx,jy,jz", ["0,0.018,1", "0,1,0", each("0,0.017,1", "0,0,-2", "0,-0,0")])
    == "jx, jy and jz can't all be 0, or be less than 1 degree from the line of the approach, on line 4"
}

fn roll_of(cell: Str) -> F64 { poses("roll", [cell])[0].roll }

test "a roll is read in any notation, and loses just its whole turns" {
  expect roll_of(" ") == 0.0
  expect roll_of("-45.5") == -45.5
  expect roll_of("1e-99999999999999999999") == 0.0
  expect roll_of("360") == 0.0
  expect roll_of("359.99999999999999999999") == 360.0
  expect roll_of("-675") == -315.0
  expect roll_of("+.45E+3") == 90.0
  expect roll_of("0045000.e-2") == 90.0
  expect roll_of("4.5e0000000000000000000002") == 90.0
  expect roll_of("36000000000.1") == 0.1
  expect roll_of("360000000000000000000090") == 90.0
  expect roll_of("3.6e300") == 0.0
  expect roll_of("1e308") == 280.0
}

type Thousandths = Int where 0 <= it < 360_000

test "whole turns change nothing in a roll" (turns: u32, rest: Thousandths) {
  written = Int(turns) * 360_000 + rest
  expect roll_of("{written}e-3") == F64(rest) / 1000.0
  expect roll_of("-{written / 1000}.{(written % 1000).zero_pad(3)}") == F64(-rest) / 1000.0
}

test "a pose's columns aren't ignored" {
  expect ignored_columns(file_with("x,y,z,jx,jy,jz,roll,rol", [])) == ["rol"]
}

test pose_refusal {
  "x,y", []                  => "z: there's no column with this name, and x, y and z go together"
  "z", [""]                  => "x: there's no column with this name, and x, y and z go together"
  "x,y,z", ["1,2,3", ",2,3"] => "x: can't be blank unless x, y and z all are, on line 3"
  "x,y,z", ["0, ,"]          => "y: can't be blank unless x, y and z all are, on line 2"
  "x,y,z", ["1,2,"]          => "z: can't be blank unless x, y and z all are, on line 2"
  "x,y,z", ["nan,2,3"]       => "x: must be a finite number, on line 2"
  "x,y,z", ["1,-inf,3"]      => "y: must be a finite number, on line 2"
  "x,y,z", ["1,2,1e999"]     => "z: must be a finite number, on line 2"
  "x,y,z", [",,3 mm"]        => "z: must be a finite number, on line 2"
  "x,y,z,jx,jz", []          => "jy: there's no column with this name, and jx, jy and jz go together"
  "jx,jy,jz", ["1,0,"]       => "jz: can't be blank unless jx, jy and jz all are, on line 2"
  "jx,jy,jz", ["inf,0,0"]    => "jx: must be a finite number, on line 2"
  "roll", ["90", "90°"]      => "roll: must be a finite number, on line 3"
  "roll", ["infinity"]       => "roll: must be a finite number, on line 2"
}

const every_column = "name,dx,dy,dz,standoff,opening,x,y,z,jx,jy,jz,roll"

type Position = Int where 0 <= it < 13

test "any column with any capitals is refused, in place of the right one or beside it" (
  position: Position,
  capitals: u8,
  is_beside: Bool,
) {
  var names: List<Text> = every_column.split(',').map(name => "{name}")
  var row = "a,0,0,-1,1,1,0,0,0,1,0,0,0"
  right = copy names[position]
  var wrong = ""
  for at in 0..right.size {
    letter = right[at..at + 1]
    wrong.add(if ((capitals >> at) & 1) == 1 { letter.upper_ascii() } else { letter })
  }

  if wrong == right { wrong = right.upper_ascii() }
  if is_beside {
    names.push(wrong)
    row.add(",0")
  } else {
    names[position] = wrong
  }

  text = "{names.join(" , ")}\n{row}"
  expect refusal(text) == "{wrong}: this column has to be spelled {right}"
  expect ignored_columns(text).is_empty()
}

test "the first column in the wrong case is named, and a longer name is only ignored" {
  expect pose_refusal("Rolls,ROLL,X", []) == "ROLL: this column has to be spelled roll"
  expect pose_refusal("Rolls,Score,score", ["1,2,3"]) == "accepted"
}
