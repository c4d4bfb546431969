// Writes the ranking, and the reason for each grasp that isn't in it.
import ./clearance { SquaredGap }
import ./contact { Contact }
import ./grip { Miss }
import ./verdicts { Verdict, rank }

// Rounds down to a hundredth, so that no clearance is overstated.
fn millimeters(clearance: SquaredGap, voxel_mm: F64) -> Text {
  hundredths = F64(clearance).sqrt() * voxel_mm * 100.0

  // In floating point, 3 * 0.7 is just under 2.1, and shouldn't be shown as 2.09.
  ((hundredths + 1e-9).floor() / 100.0).to_fixed(2)
}

fn reason(contact: Contact) -> Text {
  step = if contact.is_closing { "{contact.step} (closing)" } else { "{contact.step}" }
  voxel = contact.voxel
  "meets the {contact.obstacle.name} at step {step}, voxel ({voxel.x}, {voxel.y}, {voxel.z})"
}

table miss_reason(miss: Miss) -> Str {
  :one_finger   => "only one finger meets the part"
  :both_fingers => "neither finger meets the part"
}

fn section(title: Str, lines: [Text]) -> Text {
  if lines.is_empty() { return "" }
  "{title}:\n" + lines.map(line => "  {line}\n").join("")
}

pub fn write(names: [Text], verdicts: [Verdict], voxel_mm: F64) -> Text {
  require names.size == verdicts.size

  var usable = List<Text>(), rejected = List<Text>()
  var no_grip = List<Text>(), unchecked = List<Text>()
  for place, ranked in rank(verdicts) {
    clearance = millimeters(ranked.clearance, voxel_mm)
    usable.push("{place + 1}. {names[ranked.position]}: {clearance} mm")
  }

  for position, verdict in verdicts {
    match verdict {
      :usable(_) => {}
      :rejected(contact) => rejected.push("{names[position]}: {reason(contact)}")
      :no_grip(miss) => no_grip.push("{names[position]}: {miss_reason(miss)}")
      :leaves_grid => unchecked.push("{names[position]}: the fingers leave the grid")
    }
  }

  ranking = if usable.is_empty() {
    "No grasp is usable.\n"
  } else {
    section("Usable, by clearance", usable)
  }

  ranking
    + section("Rejected", rejected)
    + section("No grip", no_grip)
    + section("Not checked", unchecked)
}
