import ./samples { at, cell_of, sweep_of, usable }

fn cell() -> Cell { cell_of([at(4)], [at(7)]) }

test "a clear sweep is usable, even with no room to spare" {
  expect judge(cell(), sweep_of([[at(3)], [at(4)]])) is :usable(Gap { squared: 0, .. })
}

test "a clear sweep that leaves the grid isn't usable" {
  expect judge(cell(), sweep_of([[], [at(4)]], leaves_grid: true)) == :leaves_grid
}

test "a contact rejects a sweep, whether or not it leaves the grid" {
  sweep = sweep_of([[at(0)], [at(4)], []], leaves_grid: each(false, true))
  expect judge(cell(), sweep) is :rejected(Contact { step: 1, .. })
}

test "a sweep that closes on nothing has no grip, unless it collides or leaves the grid" {
  expect judge(cell(), sweep_of([[at(0)], [at(1)]])) == :no_grip(:both_fingers)
  expect judge(cell(), sweep_of([[at(0)], [at(7)]])) is :rejected(_)
  expect judge(cell(), sweep_of([[at(0)], [at(1)]], leaves_grid: true)) == :leaves_grid
}

test "the widest clearance comes first, and ties keep their order" {
  rejected = judge(cell(), sweep_of([[at(7)], []]))
  verdicts = [usable(1), rejected, usable(9), usable(1), :leaves_grid, usable(0), usable(9)]
  expect rank(verdicts).map(ranked => ranked.position) == [2, 6, 0, 3, 5]
}

test "nothing is ranked if nothing is usable" {
  expect rank([]).is_empty() and rank([:leaves_grid]).is_empty()
}
