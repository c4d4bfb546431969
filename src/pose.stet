// Reads the optional columns of the grasps file, which say where and how a grasp holds the part.
import csv

pub type Component = F64 where it.is_finite(), "must be a finite number"

// This is along the grid's axes.
pub data Vector { x: Component, y: Component, z: Component }

// The defaults are the pose of a row that gives none.
pub data Pose {
  // In mm from the center of the target voxel.
  grip_point: Vector = Vector { x: 0.0, y: 0.0, z: 0.0 },
  // Only its part that's square to the approach counts. If it's none, the approach decides.
  jaw: Vector? = none,
  // In degrees about the approach, clockwise as seen from the wrist.
  roll: Component = 0.0,
}

// The columns of a Vector, which are given together or not at all.
data VectorColumns { x: Text, y: Text, z: Text }

const grip_point_columns = VectorColumns { x: "x", y: "y", z: "z" }
const jaw_columns = VectorColumns { x: "jx", y: "jy", z: "jz" }
const roll_column = "roll"

fn VectorColumns.columns(self) -> List<Text> { [@x, @y, @z] }

pub fn columns() -> List<Text> {
  grip_point_columns.columns() + jaw_columns.columns() + [roll_column]
}

pub type Invalid =
  | missing_column(column: Text, group: Text)
  | blank_cell(column: Text, group: Text, line: Size)
  | not_a_number(column: Text, line: Size)

pub Invalid is Shown {
  fn text(self) -> Text {
    match self {
      :missing_column(column, group) =>
        "{column}: there's no column with this name, and {group} go together"
      :blank_cell(column, group, line) =>
        "{column}: can't be blank unless {group} all are, on line {line}"
      :not_a_number(column, line) => "{column}: must be a finite number, on line {line}"
    }
  }
}

fn VectorColumns.in_words(self) -> Text { "{@x}, {@y} and {@z}" }

pub fn check_header(names: [Text]) {
  claim succeeds
    == (names.has("x") == names.has("y")
      and names.has("y") == names.has("z")
      and names.has("jx") == names.has("jy")
      and names.has("jy") == names.has("jz"))

  for group in [grip_point_columns, jaw_columns] {
    wanted = group.columns()
    missing = wanted.first_where(column => not names.has(column)) else continue
    if wanted.any(column => names.has(column)) {
      fail Invalid.missing_column(missing, group.in_words())
    }
  }
}

spec fn is_blank(row: csv.Reader, column: Str) -> Bool {
  row.get(column) is not some(cell) or cell.trim() == ""
}

spec fn has_number(row: csv.Reader, column: Str, value: F64) -> Bool {
  row.get(column) is some(cell)
    and cell.trim().to_float() is some(number)
    and identical(number, value)
}

spec fn is_number(row: csv.Reader, column: Str) -> Bool {
  row.get(column) is some(cell) and cell.trim().to_float() is not none
}

spec fn are_blank(row: csv.Reader, x: Str, y: Str, z: Str) -> Bool {
  is_blank(row, x) and is_blank(row, y) and is_blank(row, z)
}

spec fn has_vector(row: csv.Reader, x: Str, y: Str, z: Str, vector: Vector) -> Bool {
  has_number(row, x, vector.x) and has_number(row, y, vector.y) and has_number(row, z, vector.z)
}

// Says that no group in the row is half given, and that each cell that's filled is a number.
spec fn is_well_formed(row: csv.Reader) -> Bool {
  (are_blank(row, "x", "y", "z")
      or (is_number(row, "x") and is_number(row, "y") and is_number(row, "z")))
    and (are_blank(row, "jx", "jy", "jz")
      or (is_number(row, "jx") and is_number(row, "jy") and is_number(row, "jz")))
    and (is_blank(row, "roll") or is_number(row, "roll"))
}

// This says nothing of a roll of a whole turn or more.
pub spec fn gives(row: csv.Reader, pose: Pose) -> Bool {
  point = pose.grip_point
  has_point = if are_blank(row, "x", "y", "z") {
    point.x == 0.0 and point.y == 0.0 and point.z == 0.0
  } else {
    has_vector(row, "x", "y", "z", point)
  }

  has_jaw = match pose.jaw {
    none => are_blank(row, "jx", "jy", "jz")
    some(jaw) => has_vector(row, "jx", "jy", "jz", jaw)
  }

  has_roll = if is_blank(row, "roll") {
    pose.roll == 0.0
  } else {
    row.get("roll") is some(cell)
      and cell.trim().to_float() is some(degrees)
      and (degrees.abs() >= 360.0 or identical(degrees, pose.roll))
  }

  has_point and has_jaw and has_roll
}

// A column that's missing is like a blank cell.
fn cell_in(row: csv.Reader, column: Str) -> Str { (row.get(column) else "").trim() }

fn read_number(row: csv.Reader, column: Str) -> Component? {
  cell = cell_in(row, column)
  if cell.is_empty() { return none }
  cell.to_float() else fail Invalid.not_a_number(column, row.line)
}

fn read_vector(row: csv.Reader, group: VectorColumns) -> Vector? {
  match (read_number(row, group.x), read_number(row, group.y), read_number(row, group.z)) {
    (none, none, none) => none
    (some(x), some(y), some(z)) => Vector { x, y, z }
    (none, _, _) => fail Invalid.blank_cell(group.x, group.in_words(), row.line)
    (_, none, _) => fail Invalid.blank_cell(group.y, group.in_words(), row.line)
    (_, _, none) => fail Invalid.blank_cell(group.z, group.in_words(), row.line)
  }
}

// Returns what's left of a number of degrees after its whole turns, without its sign. This works on
// the digits, since a float can't hold every whole turn of a large number, such as 3.6e300. The
// number has to be 360 or more in size, and to fit in a float.
fn without_whole_turns(number: Str) -> Component {
  lower = number.trim_chars(ascii_set("+-")).lower_ascii()
  (mantissa, exponent) = lower.cut('e')
  (whole, fraction) = mantissa.cut('.')
  point = whole.size + ((exponent else "0").to_int() else panic("the number fits in a float"))
  digits = (whole + (fraction else "")).pad_end(point, '0')

  var degrees = 0
  for digit in digits.bytes[..point] { degrees = (degrees * 10 + Int(digit - '0')) % 360 }
  "{degrees}.{digits[point..]}".to_float() else panic("those are digits")
}

fn read_roll(row: csv.Reader) -> Component? {
  degrees = try read_number(row, roll_column)
  if degrees.abs() < 360.0 { return degrees }
  without_whole_turns(cell_in(row, roll_column)).copysign(degrees)
}

// Returns the pose in the reader's current row.
pub fn read_pose(row: csv.Reader) -> Pose {
  claim succeeds == is_well_formed(row)
  claim if succeeds { gives(row, result) }

  var pose = Pose {}
  if read_vector(row, grip_point_columns) is some(point) { pose.grip_point = point }
  pose.jaw = read_vector(row, jaw_columns)
  if read_roll(row) is some(degrees) { pose.roll = degrees }
  pose
}
