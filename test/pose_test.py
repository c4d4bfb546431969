#!/usr/bin/env python3
"""Tests random poses, in the Python model and in the built program, $PROGRAM."""

import math
import random
import sys
import unittest

sys.dont_write_bytecode = True
import plain_model
from helpers import COLUMNS, grid_of, real_sweep, rows_of, run, with_part_between_pads
from swept_volume import sweep


class AgainstPlainModel(unittest.TestCase):
    maxDiff = None

    def test_every_voxel_and_its_order_is_the_exact_models(self):
        rng = random.Random(3)
        for _ in range(40):
            cell, grasp = plain_model.random_cell(rng), plain_model.random_posed_grasp(rng)
            self.assertEqual(real_sweep(cell, grasp), plain_model.sweep(cell, grasp), (cell, grasp))

    def test_the_report_on_a_mix_of_poses_is_the_exact_models(self):
        rng = random.Random(3)
        reports = ""
        for _ in range(6):
            cell = with_part_between_pads(plain_model.random_cell(rng), rng)
            grasps = {f"g{n}": plain_model.random_posed_grasp(rng) for n in range(8)}
            expected = plain_model.report(cell, grasps)
            shuffled = rng.sample(COLUMNS, len(COLUMNS))
            self.assertEqual(run(cell, rows_of(cell, grasps), columns=shuffled), expected, (cell, grasps))
            reports += expected

        for words in ["2. g", "the part at", "the fixture", "No grip", "leave the grid"]:
            self.assertIn(words, reports)


class TheSamePose(unittest.TestCase):
    """These reach angles that the exact model can't, including the slightest tilts and turns."""

    def cases(self):
        rng = random.Random(4)
        for _ in range(300):
            cell = plain_model.random_cell(rng)
            direction = [rng.choice([0, 0, 1, -1, 1e-16, 1e-7, 1e-3, rng.uniform(-1, 1)]) for _ in range(3)]
            direction[rng.randrange(3)] = rng.choice([1, -1])
            lengths = plain_model.millimeters(cell, plain_model.random_grasp(rng))
            roll = 15 * rng.randint(-48, 48) + rng.choice([0, 0, 1e-6, -0.01, rng.uniform(0, 15)])
            yield rng, cell, (direction, *lengths), roll

    def test_a_grip_point_is_like_moving_the_target(self):
        for rng, cell, grasp, roll in self.cases():
            elsewhere = [rng.randrange(side) for side in cell.size]
            point = [float((a - b) * cell.voxel_mm) for a, b in zip(cell.target, elsewhere)]
            here, moved = grid_of(cell), grid_of(cell._replace(target=elsewhere))
            self.assertEqual(
                sweep(moved, *grasp, point, roll_degrees=roll),
                sweep(here, *grasp, roll_degrees=roll),
                (cell, grasp, roll, elsewhere),
            )

    def test_a_roll_is_like_turning_the_jaw_direction(self):
        for rng, cell, grasp, roll in self.cases():
            a = [part / math.hypot(*grasp[0]) for part in grasp[0]]
            least = min(range(3), key=lambda i: abs(a[i]))
            j = [int(i == least) for i in range(3)]

            # This is Rodrigues' formula, less its term along the approach, which doesn't count.
            cos, sin = math.cos(math.radians(roll)), math.sin(math.radians(roll))
            turned = [cos * j[i] + sin * (a[i - 2] * j[i - 1] - a[i - 1] * j[i - 2]) for i in range(3)]
            grid = grid_of(cell)
            self.assertEqual(
                sweep(grid, *grasp, jaw=j, roll_degrees=roll),
                sweep(grid, *grasp, jaw=turned),
                (cell, grasp, j, roll),
            )


unittest.main()
