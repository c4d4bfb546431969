// Judges each grasp by its sweep, and ranks the usable ones.
import ./blocks { SquaredGap }
import ./clearance { Gap, is_narrowest, is_real_gap, narrowest_gap }
import ./contact { Contact, first_contact, is_clear, is_first_contact }
import ./grid { Cell, Sweep, has_voxels, is_in }
import ./grip { Miss, find_miss, has_grip, is_real_miss }

pub type Verdict = usable(Gap) | rejected(Contact) | no_grip(Miss) | leaves_grid

pub spec fn is_right(verdict: Verdict, cell: Cell, sweep: Sweep) -> Bool {
  match verdict {
    :usable(gap) => is_clear(cell, sweep)
      and not sweep.leaves_grid
      and has_grip(cell, sweep)
      and is_real_gap(cell, sweep, gap)
      and is_narrowest(cell, sweep, gap)
    :rejected(contact) => is_first_contact(cell, sweep, contact)
    :no_grip(miss) =>
      is_clear(cell, sweep) and not sweep.leaves_grid and is_real_miss(cell, sweep, miss)
    :leaves_grid => is_clear(cell, sweep) and sweep.leaves_grid
  }
}

pub fn judge(cell: Cell, sweep: Sweep) -> Verdict {
  proved require has_voxels(cell.part), sweep.leaves_grid or sweep.steps[0].size > 0
  claim is_right(result, cell, sweep)
  claim (result is :usable(_))
    == (is_clear(cell, sweep) and not sweep.leaves_grid and has_grip(cell, sweep))

  // The robot never comes up empty from a usable grasp, with jaws that closed on air.
  claim if result is :usable(_) {
    any voxel in sweep.steps[sweep.steps.size - 1] { is_in(cell.part, voxel) }
  }

  // A usable grasp never crashes into the fixture, or knocks the part on the way in.
  claim if result is :usable(_) {
    every step, voxels in sweep.steps {
      every voxel in voxels {
        not is_in(cell.fixture, voxel)
          and (step + 1 == sweep.steps.size or not is_in(cell.part, voxel))
      }
    }
  }

  if first_contact(cell, sweep) is some(contact) { return :rejected(contact) }
  if sweep.leaves_grid { return :leaves_grid }
  if find_miss(cell, sweep) is some(miss) { return :no_grip(miss) }

  gap = narrowest_gap(cell, sweep)

  // The claims say nothing of a call that panics, so this shows that there's always a gap.
  prove gap is not none
  :usable(gap else panic("the cell has a part, and fingers that stay in the grid sweep some voxel"))
}

pub spec fn says_the_same(a: Verdict, b: Verdict) -> Bool {
  match a {
    :usable(gap) => b is :usable(other) and gap.squared == other.squared
    :rejected(contact) => b is :rejected(other) and contact == other
    :no_grip(miss) => b is :no_grip(other) and miss == other
    :leaves_grid => b is :leaves_grid
  }
}

// Where a usable grasp's narrowest gap lies is no part of its verdict.
pub fn is_same(a: Verdict, b: Verdict) -> Bool {
  claim result == says_the_same(a, b)

  if a is :usable(one) and b is :usable(other) { one.squared == other.squared } else { a == b }
}

// A usable grasp, by its position in the input.
pub data Ranked { position: Size, clearance: SquaredGap }

spec fn comes_before(a: Ranked, b: Ranked) -> Bool {
  a.clearance > b.clearance or (a.clearance == b.clearance and a.position < b.position)
}

spec fn is_usable_in(verdicts: [Verdict], ranked: Ranked) -> Bool {
  verdicts.get(ranked.position) is some(:usable(gap)) and gap.squared == ranked.clearance
}

pub fn rank(verdicts: [Verdict]) -> List<Ranked> {
  claim every ranked in result { is_usable_in(verdicts, ranked) }
  claim every position, verdict in verdicts {
    if verdict is :usable(_) {
      any ranked in result { ranked.position == position }
    }
  }

  // The order is strict, so no grasp is listed twice.
  claim every later in 0..result.size {
    every earlier in 0..later { comes_before(result[earlier], result[later]) }
  }

  var usable = List<Ranked>()
  for position, verdict in verdicts {
    invariant every later in 0..usable.size {
      every earlier in 0..later { usable[earlier].position < usable[later].position }
    }

    if verdict is :usable(gap) { usable.push(Ranked { position, clearance: gap.squared }) }
  }

  usable.sorted_by(ranked => -ranked.clearance)
}
