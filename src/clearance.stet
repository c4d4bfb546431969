// Measures how near the fingers come to what they mustn't meet.
//
// A gap is the distance between two voxels' nearest surfaces, so neighbors have a gap of 0. Gaps
// are kept squared and in voxels, which makes them whole numbers, and makes ties exact.
import ./contact { is_forbidden }
import ./grid { Cell, Run, Solid, Sweep, Voxel, is_in }

pub type SquaredGap = Int where it >= 0

spec fn square(n: Int) -> Int { n * n }

spec fn voxels_between(a: Int, b: Int) -> Int { max((a - b).abs() - 1, 0) }

pub spec fn gap_between(a: Voxel, b: Voxel) -> Int {
  square(voxels_between(a.x, b.x))
    + square(voxels_between(a.y, b.y))
    + square(voxels_between(a.z, b.z))
}

// A swept voxel, and a voxel that it mustn't meet at that step.
pub data Gap { step: Size, swept: Voxel, occupied: Voxel, squared: SquaredGap }

pub spec fn is_real_gap(cell: Cell, sweep: Sweep, gap: Gap) -> Bool {
  gap.step < sweep.steps.size
    and sweep.steps[gap.step].has(gap.swept)
    and is_forbidden(cell, sweep, gap.step, gap.occupied)
    and gap.squared == gap_between(gap.swept, gap.occupied)
}

pub spec fn is_narrowest(cell: Cell, sweep: Sweep, gap: Gap?) -> Bool {
  every step, voxels in sweep.steps {
    every swept in voxels {
      every occupied: Voxel {
        if is_forbidden(cell, sweep, step, occupied) { is_at_most(gap, swept, occupied) }
      }
    }
  }
}

spec fn is_at_most(gap: Gap?, swept: Voxel, occupied: Voxel) -> Bool {
  gap is some(found) and found.squared <= gap_between(swept, occupied)
}

spec fn is_no_wider(gap: Gap?, other: Gap?) -> Bool {
  if other is some(wider) { gap is some(found) and found.squared <= wider.squared } else { true }
}

// The voxels from one corner to the other, inclusive.
data Block { low: Voxel, high: Voxel } where low.x <= high.x and low.y <= high.y and low.z <= high.z

spec fn holds(block: Block, voxel: Voxel) -> Bool {
  block.low.x <= voxel.x <= block.high.x
    and block.low.y <= voxel.y <= block.high.y
    and block.low.z <= voxel.z <= block.high.z
}

spec fn is_covered(blocks: [Block], voxel: Voxel) -> Bool {
  any block in blocks { holds(block, voxel) }
}

fn block_around(voxels: [Voxel]) -> Block {
  require not voxels.is_empty()
  claim every voxel in voxels { holds(result, voxel) }

  var low = voxels[0], high = voxels[0]
  for voxel in voxels {
    low = Voxel { x: min(low.x, voxel.x), y: min(low.y, voxel.y), z: min(low.z, voxel.z) }
    high = Voxel { x: max(high.x, voxel.x), y: max(high.y, voxel.y), z: max(high.z, voxel.z) }
  }

  Block { low, high }
}

fn Block.nearest_to(self, voxel: Voxel) -> Voxel {
  Voxel {
    x: voxel.x.clamp(@low.x, @high.x),
    y: voxel.y.clamp(@low.y, @high.y),
    z: voxel.z.clamp(@low.z, @high.z),
  }
}

fn squared_gap(a: Int, b: Int) -> SquaredGap {
  claim result == square(voxels_between(a, b))

  between = max((a - b).abs() - 1, 0)
  between * between
}

fn squared_gap_between(a: Voxel, b: Voxel) -> SquaredGap {
  squared_gap(a.x, b.x) + squared_gap(a.y, b.y) + squared_gap(a.z, b.z)
}

// Returns a voxel of `block` that's as near to `other` as any, and the gap between them.
fn nearest_in(block: Block, other: Block) -> (Voxel, SquaredGap) {
  claim holds(block, result.0)
  claim if other.low == other.high { result.1 == gap_between(other.low, result.0) }
  claim every a: Voxel {
    every b: Voxel {
      if holds(other, a) and holds(block, b) { result.1 <= gap_between(a, b) }
    }
  }

  to = block.nearest_to(other.low)
  from = other.nearest_to(to)
  (to, squared_gap_between(from, to))
}

// Returns the indexes below `size` that are near enough to `low..=high` to have a narrower gap.
fn window(low: Int, high: Int, size: Size, narrowest: Gap?) -> (Int, Int) {
  claim 0 <= result.0 and result.1 <= size
  claim every index in 0..size {
    every center in low..=high {
      result.0 <= index < result.1
        or (narrowest is some(gap) and gap.squared <= square(voxels_between(center, index)))
    }
  }

  gap = narrowest else return (0, size)
  reach = gap.squared.isqrt() + 1
  (max(low - reach, 0), min(high + reach + 1, size))
}

// Says that no voxel of the block is nearer to `occupied` than the gap.
spec fn is_out_of_reach(gap: Gap?, around: Block, occupied: Voxel) -> Bool {
  every swept: Voxel {
    if holds(around, swept) { is_at_most(gap, swept, occupied) }
  }
}

// Returns the solid's runs that are nearer to `around` than the gap.
fn runs_near(solid: Solid, around: Block, known: Gap?) -> List<Block> {
  claim every voxel: Voxel {
    if is_covered(result, voxel) { is_in(solid, voxel) }
  }

  claim every voxel: Voxel {
    if is_in(solid, voxel) {
      is_covered(result, voxel) or is_out_of_reach(known, around, voxel)
    }
  }

  var runs = List<Block>()
  (low_z, high_z) = window(around.low.z, around.high.z, solid.layers.size, known)
  for z in low_z..high_z {
    invariant every other: Voxel {
      if is_in(solid, other) and low_z <= other.z < z {
        is_covered(runs, other) or is_out_of_reach(known, around, other)
      }
    }

    layer = solid.layers[z]
    (low_y, high_y) = window(around.low.y, around.high.y, layer.size, known)
    spec before_layer = runs
    for y in low_y..high_y {
      invariant every other: Voxel {
        if is_covered(before_layer, other)
            or (is_in(solid, other) and other.z == z and low_y <= other.y < y) {
          is_covered(runs, other) or is_out_of_reach(known, around, other)
        }
      }

      for at, run in layer[y] {
        invariant every done in layer[y][..at] {
          every x in done.first..=done.last {
            is_covered(runs, Voxel { x, y, z }) or is_out_of_reach(known, around, Voxel { x, y, z })
          }
        }

        block = Block { low: Voxel { x: run.first, y, z }, high: Voxel { x: run.last, y, z } }
        if is_narrower(nearest_in(block, around).1, known) { runs.push(block) }
      }
    }
  }

  runs
}

// Says that no voxel of the blocks is nearer to `swept` than the gap.
spec fn is_bound(gap: Gap?, swept: Voxel, blocks: [Block]) -> Bool {
  every occupied: Voxel {
    if is_covered(blocks, occupied) { is_at_most(gap, swept, occupied) }
  }
}

spec fn is_between(gap: Gap?, step: Size, voxels: [Voxel], blocks: [Block]) -> Bool {
  gap is some(found)
    and found.step == step
    and voxels.has(found.swept)
    and is_covered(blocks, found.occupied)
    and found.squared == gap_between(found.swept, found.occupied)
}

// Returns the narrowest gap from the voxels to the blocks, or `known` if none is narrower.
//
// It measures from the middle voxel, drops the blocks that are too far from all of the voxels to do
// better, and searches each half. A step's voxels are in order, so a half is smaller in space too,
// and most halves have no blocks left.
fn search(known: Gap?, step: Size, voxels: [Voxel], blocks: [Block]) -> Gap? {
  claim is_no_wider(result, known)
  claim every swept in voxels { is_bound(result, swept, blocks) }
  claim result == known or is_between(result, step, voxels, blocks)

  if voxels.is_empty() or blocks.is_empty() { return known }

  var narrowest = known
  middle = voxels.size / 2
  swept = voxels[middle]
  for at, block in blocks {
    invariant is_bound(narrowest, swept, blocks[..at])

    (occupied, squared) = nearest_in(block, Block { low: swept, high: swept })
    if is_narrower(squared, narrowest) { narrowest = Gap { step, swept, occupied, squared } }
  }

  around = block_around(voxels)
  near = blocks.filter(block => is_narrower(nearest_in(block, around).1, narrowest))
  prove every occupied: Voxel {
    if is_covered(blocks, occupied) {
      is_covered(near, occupied) or is_out_of_reach(narrowest, around, occupied)
    }
  }

  narrowest = search(narrowest, step, voxels[..middle], near)
  search(narrowest, step, voxels[middle + 1..], near)
}

fn is_narrower(squared: SquaredGap, other: Gap?) -> Bool {
  other is not some(gap) or squared < gap.squared
}

// Returns the narrowest gap from the voxels to the solid, or `known` if none is narrower.
fn narrow(known: Gap?, step: Size, voxels: [Voxel], solid: Solid) -> Gap? {
  claim is_no_wider(result, known)
  claim every swept in voxels {
    every occupied: Voxel {
      if is_in(solid, occupied) { is_at_most(result, swept, occupied) }
    }
  }

  claim result == known
    or (result is some(gap)
      and gap.step == step
      and voxels.has(gap.swept)
      and is_in(solid, gap.occupied)
      and gap.squared == gap_between(gap.swept, gap.occupied))

  if voxels.is_empty() { return known }
  search(known, step, voxels, runs_near(solid, block_around(voxels), known))
}

// Returns some gap from the open fingers to where they grip the part, which takes no search.
fn gap_to_grip(cell: Cell, sweep: Sweep) -> Gap? {
  claim if result is some(gap) { is_real_gap(cell, sweep, gap) }

  step = sweep.closing_step() - 1
  swept = try sweep.steps[step].first()
  occupied = try sweep.steps[step + 1].first_where(voxel => cell.part.has(voxel))
  Gap { step, swept, occupied, squared: squared_gap_between(swept, occupied) }
}

// Returns none if there's nothing that the fingers mustn't meet, or they sweep nothing.
pub fn narrowest_gap(cell: Cell, sweep: Sweep) -> Gap? {
  claim is_narrowest(cell, sweep, result)
  claim if result is some(gap) { is_real_gap(cell, sweep, gap) }

  // A narrow gap makes each later search small, and the last steps are usually the nearest.
  var narrowest = gap_to_grip(cell, sweep)
  for step, voxels in reverse sweep.steps {
    if step != sweep.closing_step() { narrowest = narrow(narrowest, step, voxels, cell.part) }
    narrowest = narrow(narrowest, step, voxels, cell.fixture)
  }

  narrowest
}
