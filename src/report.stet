// Writes the ranking, and the reason for each grasp that isn't in it.
import ./blocks { SquaredGap }
import ./contact { Contact }
import ./grip { Miss }
import ./verdicts { Verdict, rank }

// Rounds down to a hundredth, so that no clearance is overstated.
fn millimeters(clearance: SquaredGap, voxel_mm: F64) -> Text {
  hundredths = F64(clearance).sqrt() * voxel_mm * 100.0

  // In floating point, 3 * 0.7 is just under 2.1, and shouldn't be shown as 2.09.
  ((hundredths + 1e-9).floor() / 100.0).to_fixed(2)
}

fn reason(contact: Contact) -> Text {
  step = if contact.is_closing { "{contact.step} (closing)" } else { "{contact.step}" }
  voxel = contact.voxel
  "meets the {contact.obstacle.name} at step {step}, voxel ({voxel.x}, {voxel.y}, {voxel.z})"
}

table miss_reason(miss: Miss) -> Str {
  :one_finger   => "only one finger meets the part"
  :both_fingers => "neither finger meets the part"
}

fn section(title: Str, lines: [Text]) -> Text {
  if lines.is_empty() { return "" }
  "{title}:\n" + lines.map(line => "  {line}\n").join("")
}

fn entry(names: [Text], originals: [Size?], position: Size, finding: Str) -> Text {
  mark = if originals[position] is some(original) { " (same as {names[original]})" } else { "" }
  "{names[position]}: {finding}{mark}"
}

// `originals` has the position of the grasp that each one is marked as the same as, if any.
pub fn write(names: [Text], verdicts: [Verdict], originals: [Size?], voxel_mm: F64) -> Text {
  require names.size == verdicts.size, names.size == originals.size

  var usable = List<Text>(), rejected = List<Text>()
  var no_grip = List<Text>(), unchecked = List<Text>()
  for place, ranked in rank(verdicts) {
    clearance = millimeters(ranked.clearance, voxel_mm)
    usable.push("{place + 1}. " + entry(names, originals, ranked.position, "{clearance} mm"))
  }

  for position, verdict in verdicts {
    match verdict {
      :usable(_) => {}
      :rejected(contact) => rejected.push(entry(names, originals, position, reason(contact)))
      :no_grip(miss) => no_grip.push(entry(names, originals, position, miss_reason(miss)))
      :leaves_grid =>
        unchecked.push(entry(names, originals, position, "the fingers leave the grid"))
    }
  }

  ranking = if usable.is_empty() {
    "No grasp is usable.\n"
  } else {
    section("Usable, by clearance", usable)
  }

  ranking
    + section("Rejected", rejected)
    + section("No grip", no_grip)
    + section("Not checked", unchecked)
}
