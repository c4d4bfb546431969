// Measures how near the fingers come to what they mustn't meet.
//
// A gap is the distance between two voxels' nearest surfaces, so neighbors have a gap of 0. Gaps
// are kept squared and in voxels, which makes them whole numbers, and makes ties exact.
import ./contact { is_forbidden }
import ./grid { Cell, Run, Solid, Sweep, Voxel, is_in }

pub type SquaredGap = Int where it >= 0

spec fn square(n: Int) -> Int { n * n }

spec fn voxels_between(a: Int, b: Int) -> Int { max((a - b).abs() - 1, 0) }

pub spec fn gap_between(a: Voxel, b: Voxel) -> Int {
  square(voxels_between(a.x, b.x))
    + square(voxels_between(a.y, b.y))
    + square(voxels_between(a.z, b.z))
}

// A swept voxel, and a voxel that it mustn't meet at that step.
pub data Gap { step: Size, swept: Voxel, occupied: Voxel, squared: SquaredGap }

pub spec fn is_real_gap(cell: Cell, sweep: Sweep, gap: Gap) -> Bool {
  gap.step < sweep.steps.size
    and sweep.steps[gap.step].has(gap.swept)
    and is_forbidden(cell, sweep, gap.step, gap.occupied)
    and gap.squared == gap_between(gap.swept, gap.occupied)
}

pub spec fn is_narrowest(cell: Cell, sweep: Sweep, gap: Gap?) -> Bool {
  every step, voxels in sweep.steps {
    every swept in voxels {
      every occupied: Voxel {
        if is_forbidden(cell, sweep, step, occupied) { is_at_most(gap, swept, occupied) }
      }
    }
  }
}

spec fn is_at_most(gap: Gap?, swept: Voxel, occupied: Voxel) -> Bool {
  gap is some(found) and found.squared <= gap_between(swept, occupied)
}

fn squared_gap(a: Int, b: Int) -> SquaredGap {
  claim result == square(voxels_between(a, b))

  between = max((a - b).abs() - 1, 0)
  between * between
}

// Returns the indexes below `size` that are near enough to `center` to have a narrower gap.
fn window(center: Int, size: Size, narrowest: Gap?) -> (Int, Int) {
  claim 0 <= result.0 and result.1 <= size
  claim every index in 0..size {
    result.0 <= index < result.1
      or (narrowest is some(gap) and gap.squared <= square(voxels_between(center, index)))
  }

  gap = narrowest else return (0, size)
  reach = gap.squared.isqrt() + 1
  (max(center - reach, 0), min(center + reach + 1, size))
}

spec fn is_no_wider(gap: Gap?, other: Gap?) -> Bool {
  if other is some(wider) { gap is some(found) and found.squared <= wider.squared } else { true }
}

// Says that no voxel of the solid is nearer to `swept` than the gap.
spec fn is_bound(gap: Gap?, swept: Voxel, solid: Solid) -> Bool {
  every occupied: Voxel {
    if is_in(solid, occupied) { is_at_most(gap, swept, occupied) }
  }
}

// Returns the narrowest gap from `swept` to the solid, or `known` if none is narrower.
fn narrow(known: Gap?, step: Size, swept: Voxel, solid: Solid) -> Gap? {
  claim is_no_wider(result, known) and is_bound(result, swept, solid)
  claim result == known
    or (result is some(gap)
      and gap.step == step
      and gap.swept == swept
      and is_in(solid, gap.occupied)
      and gap.squared == gap_between(swept, gap.occupied))

  var narrowest = known
  (low_z, high_z) = window(swept.z, solid.layers.size, narrowest)
  for z in low_z..high_z {
    invariant every other: Voxel {
      if is_in(solid, other) and not (z <= other.z < high_z) { is_at_most(narrowest, swept, other) }
    }

    layer = solid.layers[z]
    (low_y, high_y) = window(swept.y, layer.size, narrowest)
    spec before_layer = narrowest
    for y in low_y..high_y {
      invariant is_no_wider(narrowest, before_layer)
      invariant every other: Voxel {
        if is_in(solid, other) and other.z == z and not (y <= other.y < high_y) {
          is_at_most(narrowest, swept, other)
        }
      }

      for at, run in layer[y] {
        invariant every done in layer[y][..at] {
          every x in done.first..=done.last { is_at_most(narrowest, swept, Voxel { x, y, z }) }
        }

        x = swept.x.clamp(run.first, run.last)
        squared = squared_gap(swept.x, x) + squared_gap(swept.y, y) + squared_gap(swept.z, z)
        if narrowest is some(gap) and gap.squared <= squared { continue }
        narrowest = Gap { step, swept, occupied: Voxel { x, y, z }, squared }
      }
    }
  }

  narrowest
}

spec fn is_bound_at(gap: Gap?, cell: Cell, sweep: Sweep, step: Int, swept: Voxel) -> Bool {
  every occupied: Voxel {
    if is_forbidden(cell, sweep, step, occupied) { is_at_most(gap, swept, occupied) }
  }
}

// Returns none if there's nothing that the fingers mustn't meet, or they sweep nothing.
pub fn narrowest_gap(cell: Cell, sweep: Sweep) -> Gap? {
  claim is_narrowest(cell, sweep, result)
  claim if result is some(gap) { is_real_gap(cell, sweep, gap) }

  var narrowest: Gap? = none

  // The last steps are usually the nearest, and a narrow gap makes each later search small.
  for step, voxels in reverse sweep.steps {
    spec before_step = narrowest
    for at, swept in voxels {
      invariant is_no_wider(narrowest, before_step)
      invariant every done in voxels[..at] { is_bound_at(narrowest, cell, sweep, step, done) }

      if step != sweep.closing_step() { narrowest = narrow(narrowest, step, swept, cell.part) }
      narrowest = narrow(narrowest, step, swept, cell.fixture)
    }
  }

  narrowest
}
