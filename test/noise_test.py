#!/usr/bin/env python3
"""Tests random grasps that only just touch things, in the model and the built program, $PROGRAM."""

import os
import random
import subprocess
import sys
import unittest
from fractions import Fraction
from pathlib import Path

sys.dont_write_bytecode = True
sys.path.insert(0, str(Path(__file__).resolve().parent.parent / "model"))
import plain_model
from swept_volume import sweep
from voxel_grid import Grid

HEADER = "name,dx,dy,dz,standoff,opening,x,y,z,jx,jy,jz,roll\n"


def run(cell, rows):
    Path("cell.txt").write_text(plain_model.cell_text(cell))
    Path("grasps.csv").write_text(HEADER + "".join(",".join(map(str, row)) + "\n" for row in rows))
    command = [os.environ["PROGRAM"], "cell.txt", "grasps.csv"]
    return subprocess.run(command, stdout=subprocess.PIPE, text=True, check=True).stdout


def flush_grasp(rng):
    """Returns a grasp along the grid's axes, whose faces are mostly level with those of voxels."""
    along, across = rng.sample(range(3), 2)
    direction, jaw = ([rng.choice((1, -1)) * (i == axis) for i in range(3)] for axis in (along, across))
    grip_point = [Fraction(rng.choice([0, 0, 0, 1, 2, -2]), 2) for _ in range(3)]
    return plain_model.Grasp(direction, rng.randint(0, 3), Fraction(rng.choice([1, 3, 4, 5, 7])), grip_point, jaw)


def cell_around_a_part(rng):
    cell = plain_model.random_cell(rng)
    return cell._replace(
        part=[[(middle - rng.randint(0, 1), middle) for middle in cell.target]],
        finger=[[(0, 0)] * 3, *cell.finger[1:]],
    )


class Noise(unittest.TestCase):
    maxDiff = None

    def test_a_planners_noise_changes_nothing_in_the_report(self):
        rng = random.Random(8)

        def noisy(*numbers):
            return [number + rng.choice([0, 1, -1]) * 10 ** rng.uniform(-9, -6.5) for number in numbers]

        reports = ""
        for _ in range(8):
            cell = cell_around_a_part(rng)
            grasps = {f"g{n}": flush_grasp(rng) for n in range(12)}
            rows = []
            for name, grasp in grasps.items():
                standoff, opening = plain_model.millimeters(cell, grasp)
                point, jaw, _ = plain_model.pose_numbers(cell, grasp)
                # Noise in the standoff can add a step.
                rows.append([name, *noisy(*grasp.direction), standoff, *noisy(opening, *point, *jaw, 0)])
            expected = plain_model.report(cell, grasps)
            self.assertEqual(run(cell, rows), expected, (cell, rows))
            reports += expected

        for words in ["3. g", "the part at", "the fixture", "(closing)", "neither", "only one", "leave the grid"]:
            self.assertIn(words, reports)

    def test_every_voxel_is_the_exact_models_on_both_sides_of_the_limit(self):
        rng = random.Random(9)
        for _ in range(150):
            cell, grasp = cell_around_a_part(rng), flush_grasp(rng)
            millionths = [0, 7, 93, 107, 193, 207, 1000]
            if rng.randrange(2):
                millionths += [100, 200]  # Rounding mustn't decide a depth of exactly the limit.
            else:
                # The fingers lean and turn by angles whose sines and cosines are fractions.
                lean, turn = (rng.randint(10_000, 200_000) * rng.choice((1, -1)) for _ in range(2))
                toward = rng.choice(plain_model.axes_of(grasp)[:2])
                grasp = grasp._replace(
                    direction=[int((lean**2 - 1) * a + 2 * lean * b) for a, b in zip(grasp.direction, toward)],
                    roll=[Fraction(side, turn**2 + 1) for side in (turn**2 - 1, 2 * turn)],
                )

            def nudged(length):
                return length + Fraction(rng.choice(millionths) * rng.choice((1, -1)), 10**6)

            grasp = grasp._replace(
                standoff=abs(nudged(grasp.standoff)),
                opening=2 * nudged(grasp.opening / 2),
                grip_point=[nudged(part) for part in grasp.grip_point],
            )
            point, jaw, roll = plain_model.pose_numbers(cell, grasp)
            grid = Grid(plain_model.cell_text(cell))
            result = sweep(grid, grasp.direction, *plain_model.millimeters(cell, grasp), point, jaw, roll or 0)
            self.assertEqual(result, plain_model.sweep(cell, grasp), (cell, grasp))

    def test_a_thousandth_into_a_wall_is_rejected_even_between_its_voxels(self):
        rng = random.Random(10)
        for axis in range(3):
            for sign, wall in [(1, (0, 4)), (-1, (36, 40))]:
                block = [wall if i == axis else (0, 40) for i in range(3)]
                cell = plain_model.random_cell(rng)._replace(size=[41] * 3, target=[20] * 3)
                if rng.randrange(2):
                    cell = cell._replace(part=[block], fixture=[])
                else:
                    cell = cell._replace(part=[[(0, 0)] * 3], fixture=[block])

                rows = []
                for n in range(100):
                    grasp = plain_model.random_posed_grasp(rng)
                    corners = [
                        corner
                        for side in (1, -1)
                        for box in plain_model.boxes_of(cell, [grasp.opening / 2], [grasp.standoff, 0])
                        for corner in plain_model.corners_of((0, 0, 0), plain_model.axes_of(grasp, side), box)
                    ]

                    # The wall's face is 15.5 from the target. Aim where up to four of its voxels meet.
                    aim = [Fraction(rng.choice([0, 1, 1]), 2) for _ in range(3)]
                    aim[axis] = -sign * Fraction("15.501")
                    deepest = min(corners, key=lambda corner: sign * corner[axis])
                    grasp = grasp._replace(grip_point=[a - b for a, b in zip(aim, deepest)])
                    point, jaw, roll = plain_model.pose_numbers(cell, grasp)
                    lengths = plain_model.millimeters(cell, grasp)
                    rows.append([n, *grasp.direction, *lengths, *point, *(jaw or [""] * 3), roll or 0])
                report = run(cell, rows)
                self.assertEqual(report.count(": meets the "), len(rows), (cell, rows, report))


unittest.main()
