#!/usr/bin/env python3
"""Tests random poses, in the Python model and in the built program, $PROGRAM."""

import math
import os
import random
import subprocess
import sys
import unittest
from pathlib import Path

sys.dont_write_bytecode = True
sys.path.insert(0, str(Path(__file__).resolve().parent.parent / "model"))
import plain_model
from swept_volume import sweep
from voxel_grid import Grid

COLUMNS = "name dx dy dz standoff opening x y z jx jy jz roll".split()


def run(cell, grasps, rng):
    """Runs the program on a dict of grasps by name, with the columns in a random order."""
    rows = [COLUMNS]
    for name, grasp in grasps.items():
        point, jaw, roll = plain_model.pose_numbers(cell, grasp)
        pose = [*(point or [""] * 3), *(jaw or [""] * 3), "" if roll is None else roll]
        rows.append([name, *grasp.direction, *plain_model.millimeters(cell, grasp), *pose])
    order = rng.sample(range(len(COLUMNS)), len(COLUMNS))
    Path("cell.txt").write_text(plain_model.cell_text(cell))
    Path("grasps.csv").write_text("\n".join(",".join(str(row[i]) for i in order) for row in rows))
    command = [os.environ["PROGRAM"], "cell.txt", "grasps.csv"]
    result = subprocess.run(command, capture_output=True, text=True)
    return result.returncode, result.stdout, result.stderr


class AgainstPlainModel(unittest.TestCase):
    maxDiff = None

    def test_every_voxel_and_its_order_is_the_exact_models(self):
        rng = random.Random(3)
        for _ in range(40):
            cell, grasp = plain_model.random_cell(rng), plain_model.random_posed_grasp(rng)
            point, jaw, roll = plain_model.pose_numbers(cell, grasp)
            grid = Grid(plain_model.cell_text(cell))
            lengths = plain_model.millimeters(cell, grasp)
            result = sweep(grid, grasp.direction, *lengths, point or (0, 0, 0), jaw, roll or 0)
            self.assertEqual(result, plain_model.sweep(cell, grasp), (cell, grasp))

    def test_the_report_on_a_mix_of_poses_is_the_exact_models(self):
        rng = random.Random(3)
        reports = ""
        for _ in range(6):
            cell = plain_model.random_cell(rng)
            cell = cell._replace(
                part=[[(middle, middle + rng.randint(0, 1)) for middle in cell.target]],
                finger=[[(0, 0)] * 3, *cell.finger[1:]],
            )
            grasps = {f"g{n}": plain_model.random_posed_grasp(rng) for n in range(8)}
            expected = plain_model.report(cell, grasps)
            self.assertEqual(run(cell, grasps, rng), (0, expected, ""), (cell, grasps))
            reports += expected

        for words in ["2. g", "the part at", "the fixture", "No grip", "leave the grid"]:
            self.assertIn(words, reports)


class TheSamePose(unittest.TestCase):
    """These reach angles that the exact model can't, including the slightest tilts and turns."""

    def cases(self):
        rng = random.Random(4)
        for _ in range(300):
            cell = plain_model.random_cell(rng)
            direction = [rng.choice([0, 0, 1, -1, 1e-16, 1e-7, 1e-3, rng.uniform(-1, 1)]) for _ in range(3)]
            direction[rng.randrange(3)] = rng.choice([1, -1])
            lengths = plain_model.millimeters(cell, plain_model.random_grasp(rng))
            roll = 15 * rng.randint(-48, 48) + rng.choice([0, 0, 1e-6, -0.01, rng.uniform(0, 15)])
            yield rng, cell, (direction, *lengths), roll

    def test_a_grip_point_is_like_moving_the_target(self):
        for rng, cell, grasp, roll in self.cases():
            elsewhere = [rng.randrange(side) for side in cell.size]
            point = [float((a - b) * cell.voxel_mm) for a, b in zip(cell.target, elsewhere)]
            here, moved = (Grid(plain_model.cell_text(cell._replace(target=at))) for at in (cell.target, elsewhere))
            self.assertEqual(
                sweep(moved, *grasp, point, roll_degrees=roll),
                sweep(here, *grasp, roll_degrees=roll),
                (cell, grasp, roll, elsewhere),
            )

    def test_a_roll_is_like_turning_the_jaw_direction(self):
        for rng, cell, grasp, roll in self.cases():
            a = [part / math.hypot(*grasp[0]) for part in grasp[0]]
            least = min(range(3), key=lambda i: abs(a[i]))
            j = [int(i == least) for i in range(3)]

            # This is Rodrigues' formula, less its term along the approach, which doesn't count.
            cos, sin = math.cos(math.radians(roll)), math.sin(math.radians(roll))
            turned = [cos * j[i] + sin * (a[i - 2] * j[i - 1] - a[i - 1] * j[i - 2]) for i in range(3)]
            grid = Grid(plain_model.cell_text(cell))
            self.assertEqual(
                sweep(grid, *grasp, jaw=j, roll_degrees=roll),
                sweep(grid, *grasp, jaw=turned),
                (cell, grasp, j, roll),
            )


unittest.main()
