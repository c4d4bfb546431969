// The geometry of voxels and of blocks of them: what a block holds, and how far apart two are.
//
// A gap is the distance between two voxels' nearest surfaces, so neighbors have a gap of 0. Gaps
// are kept squared and in voxels, which makes them whole numbers, and makes ties exact.
import ./grid { Voxel }

pub type SquaredGap = Int where it >= 0

pub spec fn square(n: Int) -> Int { n * n }

pub spec fn voxels_between(a: Int, b: Int) -> Int { max((a - b).abs() - 1, 0) }

pub spec fn gap_between(a: Voxel, b: Voxel) -> Int {
  square(voxels_between(a.x, b.x))
    + square(voxels_between(a.y, b.y))
    + square(voxels_between(a.z, b.z))
}

fn squared_gap(a: Int, b: Int) -> SquaredGap {
  claim result == square(voxels_between(a, b))

  between = max((a - b).abs() - 1, 0)
  between * between
}

pub fn squared_gap_between(a: Voxel, b: Voxel) -> SquaredGap {
  claim result == gap_between(a, b)

  squared_gap(a.x, b.x) + squared_gap(a.y, b.y) + squared_gap(a.z, b.z)
}

// The voxels from one corner to the other, inclusive.
pub data Block { low: Voxel, high: Voxel }
  where low.x <= high.x and low.y <= high.y and low.z <= high.z

pub spec fn holds(block: Block, voxel: Voxel) -> Bool {
  block.low.x <= voxel.x <= block.high.x
    and block.low.y <= voxel.y <= block.high.y
    and block.low.z <= voxel.z <= block.high.z
}

pub spec fn is_covered(blocks: [Block], voxel: Voxel) -> Bool {
  any block in blocks { holds(block, voxel) }
}

pub fn block_around(voxels: [Voxel]) -> Block {
  require not voxels.is_empty()
  claim every voxel in voxels { holds(result, voxel) }

  var low = voxels[0], high = voxels[0]
  for voxel in voxels {
    low = Voxel { x: min(low.x, voxel.x), y: min(low.y, voxel.y), z: min(low.z, voxel.z) }
    high = Voxel { x: max(high.x, voxel.x), y: max(high.y, voxel.y), z: max(high.z, voxel.z) }
  }

  Block { low, high }
}

pub fn Block.nearest_to(self, voxel: Voxel) -> Voxel {
  claim holds(self, result)

  Voxel {
    x: voxel.x.clamp(@low.x, @high.x),
    y: voxel.y.clamp(@low.y, @high.y),
    z: voxel.z.clamp(@low.z, @high.z),
  }
}

// Returns the narrowest gap between a voxel of this block and one of the other.
pub fn Block.squared_gap_to(self, other: Block) -> SquaredGap {
  claim every a: Voxel {
    every b: Voxel {
      if holds(other, a) and holds(self, b) { result <= gap_between(a, b) }
    }
  }

  own = @nearest_to(other.low)
  squared_gap_between(other.nearest_to(own), own)
}
