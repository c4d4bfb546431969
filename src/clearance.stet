// Measures how near the fingers come to what they mustn't meet.
//
// The search keeps the narrowest gap that it has found so far. That gap rules out any two voxels
// that are no nearer to each other, so the search can skip them. Until there's one, the gap is
// none, which rules out nothing.
import ./blocks {
  Block, SquaredGap, block_around, gap_between, holds, is_covered, square, squared_gap_between,
  voxels_between,
}
import ./contact { is_forbidden }
import ./grid { Cell, Solid, Sweep, Voxel, is_in }

// A swept voxel, and a voxel that it mustn't meet at that step.
pub data Gap { step: Size, swept: Voxel, occupied: Voxel, squared: SquaredGap }

pub spec fn is_real_gap(cell: Cell, sweep: Sweep, gap: Gap) -> Bool {
  gap.step < sweep.steps.size
    and sweep.steps[gap.step].has(gap.swept)
    and is_forbidden(cell, sweep, gap.step, gap.occupied)
    and gap.squared == gap_between(gap.swept, gap.occupied)
}

pub spec fn is_narrowest(cell: Cell, sweep: Sweep, gap: Gap?) -> Bool {
  every step, voxels in sweep.steps {
    every swept in voxels {
      every occupied: Voxel {
        if is_forbidden(cell, sweep, step, occupied) { rules_out_pair(gap, swept, occupied) }
      }
    }
  }
}

spec fn rules_out_pair(gap: Gap?, swept: Voxel, occupied: Voxel) -> Bool {
  gap is some(found) and found.squared <= gap_between(swept, occupied)
}

// Says that `occupied` is too far from every voxel that could be swept in the block.
spec fn rules_out_occupied(gap: Gap?, around: Block, occupied: Voxel) -> Bool {
  every swept: Voxel {
    if holds(around, swept) { rules_out_pair(gap, swept, occupied) }
  }
}

// Says that `swept` is too far from every occupied voxel.
spec fn rules_out_swept(gap: Gap?, swept: Voxel, is_occupied: fn(Voxel) -> Bool) -> Bool {
  every occupied: Voxel {
    if is_occupied(occupied) { rules_out_pair(gap, swept, occupied) }
  }
}

spec fn is_no_wider(gap: Gap?, other: Gap?) -> Bool {
  if other is some(wider) { gap is some(found) and found.squared <= wider.squared } else { true }
}

// Says that the gap is the true one from one of this step's voxels to an occupied one.
spec fn is_measured_in(
  gap: Gap?,
  step: Size,
  voxels: [Voxel],
  is_occupied: fn(Voxel) -> Bool,
) -> Bool {
  gap is some(found)
    and found.step == step
    and voxels.has(found.swept)
    and is_occupied(found.occupied)
    and found.squared == gap_between(found.swept, found.occupied)
}

fn is_narrower(squared: SquaredGap, other: Gap?) -> Bool {
  other is not some(gap) or squared < gap.squared
}

// Returns the indexes below `size` that are near enough to `low..=high` to have a narrower gap.
fn window(low: Int, high: Int, size: Size, narrowest: Gap?) -> (Int, Int) {
  claim 0 <= result.0 and result.1 <= size
  claim every index in 0..size {
    every center in low..=high {
      result.0 <= index < result.1
        or (narrowest is some(gap) and gap.squared <= square(voxels_between(center, index)))
    }
  }

  gap = narrowest else return (0, size)
  reach = gap.squared.isqrt() + 1
  (max(low - reach, 0), min(high + reach + 1, size))
}

// Returns the solid's runs that are nearer to `around` than the gap.
fn runs_near(solid: Solid, around: Block, known: Gap?) -> List<Block> {
  claim every voxel: Voxel {
    if is_covered(result, voxel) { is_in(solid, voxel) }
  }

  claim every voxel: Voxel {
    if is_in(solid, voxel) {
      is_covered(result, voxel) or rules_out_occupied(known, around, voxel)
    }
  }

  var runs = List<Block>()
  (low_z, high_z) = window(around.low.z, around.high.z, solid.layers.size, known)
  for z in low_z..high_z {
    invariant every other: Voxel {
      if is_in(solid, other) and low_z <= other.z < z {
        is_covered(runs, other) or rules_out_occupied(known, around, other)
      }
    }

    layer = solid.layers[z]
    (low_y, high_y) = window(around.low.y, around.high.y, layer.size, known)
    spec before_layer = runs
    for y in low_y..high_y {
      invariant every other: Voxel {
        if is_covered(before_layer, other)
            or (is_in(solid, other) and other.z == z and low_y <= other.y < y) {
          is_covered(runs, other) or rules_out_occupied(known, around, other)
        }
      }

      for at, run in layer[y] {
        invariant every done in layer[y][..at] {
          every x in done.first..=done.last {
            is_covered(runs, Voxel { x, y, z })
              or rules_out_occupied(known, around, Voxel { x, y, z })
          }
        }

        block = Block { low: Voxel { x: run.first, y, z }, high: Voxel { x: run.last, y, z } }
        if is_narrower(block.squared_gap_to(around), known) { runs.push(block) }
      }
    }
  }

  runs
}

// Returns the narrowest gap from the voxels to the blocks, or `known` if none is narrower.
//
// It measures from the middle voxel, drops the blocks that are too far from all of the voxels to do
// better, and searches each half. A step's voxels are in order, so a half is smaller in space too,
// and most halves have no blocks left.
fn narrowest_to_blocks(known: Gap?, step: Size, voxels: [Voxel], blocks: [Block]) -> Gap? {
  claim is_no_wider(result, known)
  claim every swept in voxels {
    rules_out_swept(result, swept, voxel => is_covered(blocks, voxel))
  }

  claim result == known or is_measured_in(result, step, voxels, voxel => is_covered(blocks, voxel))

  if voxels.is_empty() or blocks.is_empty() { return known }

  var narrowest = known
  middle = voxels.size / 2
  swept = voxels[middle]
  for at, block in blocks {
    invariant rules_out_swept(narrowest, swept, voxel => is_covered(blocks[..at], voxel))

    occupied = block.nearest_to(swept)
    squared = squared_gap_between(swept, occupied)
    if is_narrower(squared, narrowest) { narrowest = Gap { step, swept, occupied, squared } }
  }

  around = block_around(voxels)
  near = blocks.filter(block => is_narrower(block.squared_gap_to(around), narrowest))
  prove every occupied: Voxel {
    if is_covered(blocks, occupied) {
      is_covered(near, occupied) or rules_out_occupied(narrowest, around, occupied)
    }
  }

  narrowest = narrowest_to_blocks(narrowest, step, voxels[..middle], near)
  narrowest_to_blocks(narrowest, step, voxels[middle + 1..], near)
}

// Returns the narrowest gap from the voxels to the solid, or `known` if none is narrower.
fn narrowest_to_solid(known: Gap?, step: Size, voxels: [Voxel], solid: Solid) -> Gap? {
  claim is_no_wider(result, known)
  claim every swept in voxels { rules_out_swept(result, swept, voxel => is_in(solid, voxel)) }
  claim result == known or is_measured_in(result, step, voxels, voxel => is_in(solid, voxel))

  if voxels.is_empty() { return known }
  narrowest_to_blocks(known, step, voxels, runs_near(solid, block_around(voxels), known))
}

// Returns some gap from the open fingers to where they grip the part, which takes no search.
fn gap_to_grip(cell: Cell, sweep: Sweep) -> Gap? {
  claim if result is some(gap) { is_real_gap(cell, sweep, gap) }

  step = sweep.closing_step() - 1
  swept = try sweep.steps[step].first()
  occupied = try sweep.steps[step + 1].first_where(voxel => cell.part.has(voxel))
  Gap { step, swept, occupied, squared: squared_gap_between(swept, occupied) }
}

// Returns none if there's nothing that the fingers mustn't meet, or they sweep nothing.
pub fn narrowest_gap(cell: Cell, sweep: Sweep) -> Gap? {
  claim is_narrowest(cell, sweep, result)
  claim if result is some(gap) { is_real_gap(cell, sweep, gap) }

  // A narrow gap makes each later search small, and the last steps are usually the nearest.
  var narrowest = gap_to_grip(cell, sweep)
  for step, voxels in reverse sweep.steps {
    if step != sweep.closing_step() {
      narrowest = narrowest_to_solid(narrowest, step, voxels, cell.part)
    }

    narrowest = narrowest_to_solid(narrowest, step, voxels, cell.fixture)
  }

  narrowest
}
