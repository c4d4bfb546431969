import ./samples { at, cell_of }

// The closing sweeps an empty voxel, and then two of the part's.
fn miss_with(take closing_fingers: List<Fingers>) -> Miss? {
  sweep = Sweep { steps: [[at(0)], [at(1), at(3), at(4)]], closing_fingers, leaves_grid: false }
  find_miss(cell_of([at(3), at(4)], []), sweep)
}

test "each finger has to meet the part, at the same voxel or another" {
  expect miss_with([:first, :first, :second]) is none
  expect miss_with([:first, :both, :first]) is none
}

test "one finger isn't a grip, however much of the part it meets" {
  finger = each(Fingers.first, Fingers.second)
  expect miss_with([:both, finger, finger]) == :one_finger
}
