#!/usr/bin/env python3
"""Tests that only a finger's shape matters, and not how its lines divide it into blocks."""

import random
import sys
import unittest

sys.dont_write_bytecode = True
import plain_model
from helpers import grid_of, report_of, start
from plain_model import voxels_of

FORK = [[(0, 1), (-3, -2), (-1, 7)], [(0, 1), (2, 3), (-1, 7)], [(0, 1), (-3, 3), (4, 7)]]


def divided(blocks, rng, chance):
    """Returns the same voxels in shuffled blocks, some overlapping. A chance of 1 cuts up all of them."""
    pieces, waiting = [], list(blocks)
    while waiting:
        block = waiting.pop()
        axes = [axis for axis, (low, high) in enumerate(block) if low < high]
        if not axes or rng.random() >= chance:
            pieces.append(block)
            continue
        axis = rng.choice(axes)
        low, high = block[axis]
        cut = rng.randrange(low, high)
        overlap = rng.randrange(2) if low < cut else 0
        waiting += [[*block[:axis], half, *block[axis + 1 :]] for half in [(low, cut), (cut + 1 - overlap, high)]]
    rng.shuffle(pieces)
    return pieces


def mirrored(blocks):
    return [[x, (-y[1], -y[0]), z] for x, y, z in blocks]


def grid_with(finger):
    return grid_of(plain_model.Cell(1, [99] * 3, [0] * 3, [[(0, 0)] * 3], [], finger))


def swept_blocks(finger):
    return [list(zip(*block)) for block in grid_with(finger).finger]


class AnyDivision(unittest.TestCase):
    def fingers(self, rng):
        for _ in range(200):
            blocks = [
                [tuple(sorted(rng.choices(span, k=2))) for span in (range(5), range(-4, 5), range(-2, 7))]
                for _ in range(rng.randint(1, 4))
            ]
            yield blocks + rng.choice([[], mirrored(blocks)])

    def test_the_model_sweeps_the_same_blocks_and_they_have_each_voxel_once(self):
        rng = random.Random(12)
        for finger in self.fingers(rng):
            blocks = swept_blocks(finger)
            self.assertEqual(voxels_of(blocks), voxels_of(finger), finger)
            self.assertEqual(sum(len(voxels_of([block])) for block in blocks), len(voxels_of(finger)), finger)
            for chance in (0.6, 1):
                self.assertEqual(swept_blocks(divided(finger, rng, chance)), blocks, finger)

    def test_a_simple_shape_is_swept_as_a_few_blocks(self):
        rng = random.Random(13)
        bar = [[(0, 3), (-5, 4), (-2, 27)]]
        stepped = [[(0, n), (-n, n), (5 * n, 27)] for n in range(4)]
        for shape, count in [(bar, 1), (FORK, 3), (stepped, 4)]:
            self.assertEqual(len(swept_blocks(divided(shape, rng, 1))), count)

    def test_a_finger_is_symmetric_exactly_if_its_voxels_are(self):
        rng = random.Random(14)
        for finger in self.fingers(rng):
            grid = grid_with(divided(finger, rng, 0.6))
            self.assertEqual(grid.has_symmetric_finger(), voxels_of(finger) == voxels_of(mirrored(finger)), finger)

    def test_a_fork_straddles_a_rib(self):
        part, table, rib = [(13, 17), (11, 19), (1, 7)], [(0, 30), (0, 30), (0, 0)], [(19, 26), (15, 15), (1, 7)]
        grasps = (
            "name,dx,dy,dz,standoff,opening,x,y,z\n"
            "straddles,0,0,-1,8,11,0,0,0\n"
            "aside,0,0,-1,8,11,0,1,0\n"
            "on-the-rib,0,0,-1,8,11,0,2,0\n"
            "too-deep,0,0,-1,8,11,0,0,-3\n"
        )
        rng = random.Random(15)
        listed = [[(index, index) for index in voxel] for voxel in sorted(voxels_of(FORK))]
        for finger in [FORK, listed, divided(FORK, rng, 0.8), divided(FORK, rng, 1)]:
            cell = plain_model.Cell(1, [31, 31, 30], [15, 15, 6], [part], [table, rib], finger)
            report = report_of(start(plain_model.cell_text(cell), grasps))
            self.assertEqual(report.splitlines(), [
                "Usable, by clearance:",
                "  1. straddles: 1.00 mm",
                "  2. aside: 0.00 mm",
                "Rejected:",
                "  on-the-rib: meets the fixture at step 6, voxel (21, 15, 7)",
                "  too-deep: meets the fixture at step 8, voxel (21, 15, 7)",
            ])


unittest.main()
