// Reads the candidate grasps, which are the rows of a CSV file.
import csv
import ./checks
import ./grasps { Grasp, Millimeters, Name }
import ./pose { Component, Vector }

// The columns that every file has. pose.stet reads the others.
data RequiredCells {
  name: Name,
  dx: Component,
  dy: Component,
  dz: Component,
  standoff: Millimeters,
  opening: Millimeters,
}

RequiredCells is csv.Csv

pub type Invalid = wrong_case(column: Text, spelling: Text) | no_grasps

pub Invalid is Shown {
  fn text(self) -> Text {
    match self {
      :wrong_case(column, spelling) => "{column}: this column has to be spelled {spelling}"
      :no_grasps => "there are no grasps"
    }
  }
}

spec fn after_rows(text: Str, count: Int) -> List<u8> {
  csv.after_records(csv.without_bom(text, true), ',', false, count)
}

spec fn has_names_of(reader: csv.Reader, text: Str) -> Bool {
  csv.named_reader(text, ',') returns header
    and reader.names.size == header.names.size
    and every position, name in header.names { reader.names[position] == name.trim() }
}

// Says that the reader is at this row of the text, where the header is row 0.
spec fn is_row(row: csv.Reader, text: Str, number: Int) -> Bool {
  csv.is_next_row(row.row, after_rows(text, number), ',', false) and has_names_of(row, text)
}

spec fn is_column(name: Str) -> Bool {
  name is "name" | "dx" | "dy" | "dz" | "standoff" | "opening"
    or name is "x" | "y" | "z" | "jx" | "jy" | "jz" | "roll"
}

spec fn is_miscased(name: Str) -> Bool { is_column(name.lower_ascii()) and not is_column(name) }

fn reader_of(text: Str) -> csv.Reader {
  var reader = csv.named_reader(text, ',')
  reader.rename_columns(name => name.trim())
  reader
}

// These are all in lowercase.
const columns: List<Text> = csv.column_names<RequiredCells>() + pose.columns()

// Returns the names in the header that `parse` has no use for, and doesn't refuse.
pub fn ignored_columns(text: Str) -> List<Text> {
  reader_of(text).names.filter(name => not name.is_empty() and not columns.has(name.lower_ascii()))
}

// If a column such as Roll were ignored, every grasp would be judged at the wrong pose.
fn check_case(names: [Text]) {
  claim succeeds == every name in names { not is_miscased(name) }

  for name in names {
    spelling = name.lower_ascii()
    if columns.has(spelling) and not columns.has(name) { fail Invalid.wrong_case(name, spelling) }
  }
}

// Returns the grasp in the reader's current row.
fn read_grasp(row: csv.Reader) -> Grasp {
  cells = row.decode<RequiredCells>(csv.RecordOptions { trim_cells: true }) catch e {
    // The hint would name the ignored columns a second time.
    fail csv.RecordError { ..e, hint: "" }
  }

  approach = Vector { x: cells.dx, y: cells.dy, z: cells.dz }
  checks.check_approach(approach, row.line)
  given = pose.read_pose(row)
  checks.check_jaw(given.jaw, approach, row.line)
  Grasp {
    name: cells.name,
    approach,
    standoff: cells.standoff,
    opening: cells.opening,
    pose: given,
  }
}

pub fn parse(text: Str) -> List<Grasp> {
  // Each grasp has the pose in its own row, which is counted from the header.
  claim if succeeds {
    every position, grasp in result {
      any pose.read_pose(row) returned _ {
        is_row(row, text, position + 1) and pose.gives(row, grasp.pose)
      }
    }
  }

  // No column is passed over just for the case of its letters.
  claim if succeeds {
    csv.named_reader(text, ',') returns header
      and every name in header.names { not is_miscased(name.trim()) }
  }

  // No row is left out.
  claim if succeeds {
    csv.skip_to_record(after_rows(text, result.size + 1), false) == ""
  }

  var grasps = List<Grasp>(), names = Set<Text>()
  var reader = reader_of(text)
  check_case(reader.names)
  pose.check_header(reader.names)
  while reader.next() {
    invariant reader.separator_byte() == ','
      and not reader.is_exact()
      and has_names_of(reader, text)
    invariant reader.remaining() == after_rows(text, grasps.size + 1)

    grasp = read_grasp(reader)
    checks.check_name(grasp.name, names, reader.line)
    names.add(grasp.name)
    grasps.push(grasp)
  }

  if grasps.is_empty() { fail Invalid.no_grasps }
  grasps
}
