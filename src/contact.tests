import ./samples { at, cell_of, sweep_of }

fn contact_in(take steps: List<List<Voxel>>) -> Contact? {
  first_contact(cell_of([at(3), at(4), at(7)], [at(6), at(7)]), sweep_of(steps))
}

test "the part may be met as the jaws close" {
  expect contact_in([[at(0)], [at(1)], [at(2), at(3), at(4)]]) is none
}

test "the part may not be met at any earlier step" {
  expect contact_in([[at(3)], [at(1)], [at(2)]])
    == Contact { step: 0, is_closing: false, voxel: at(3), obstacle: :part }
  expect contact_in([[at(0)], [at(4)], [at(2)]])
    == Contact { step: 1, is_closing: false, voxel: at(4), obstacle: :part }
}

test "the fixture may not be met as the jaws close, even where it overlaps the part" {
  voxel = each(at(6), at(7))
  expect contact_in([[at(0)], [at(3), voxel]])
    == Contact { step: 1, is_closing: true, voxel, obstacle: :fixture }
}

test "the contact is the first voxel of the first step that has one" {
  expect contact_in([[at(0)], [at(5), at(6), at(3)], [at(4)], [at(7)]])
    == Contact { step: 1, is_closing: false, voxel: at(6), obstacle: :fixture }
}

test "rows and layers aren't mixed up" {
  cell = cell_of([at(1, 2, 3)], [])
  expect first_contact(cell, sweep_of([[at(1, 3, 2), at(2, 1, 3), at(1, 2, 3)], []]))?.voxel
    == at(1, 2, 3)
}
