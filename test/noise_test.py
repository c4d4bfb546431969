#!/usr/bin/env python3
"""Tests random grasps that only just touch things, in the model and the built program, $PROGRAM."""

import random
import sys
import unittest
from fractions import Fraction

sys.dont_write_bytecode = True
import plain_model
from helpers import COLUMNS, real_sweep, row_of, rows_of, run, with_part_between_pads


def flush_grasp(rng):
    """Returns a grasp along the grid's axes, whose faces are mostly level with those of voxels."""
    along, across = rng.sample(range(3), 2)
    direction, jaw = ([rng.choice((1, -1)) * (i == axis) for i in range(3)] for axis in (along, across))
    grip_point = [Fraction(rng.choice([0, 0, 0, 1, 2, -2]), 2) for _ in range(3)]
    return plain_model.Grasp(direction, rng.randint(0, 3), Fraction(rng.choice([1, 3, 4, 5, 7])), grip_point, jaw)


class Noise(unittest.TestCase):
    maxDiff = None

    def test_a_planners_noise_changes_nothing_in_the_report(self):
        rng = random.Random(8)

        def with_noise(row):
            # Noise in the standoff can add a step.
            return row | {
                column: row.get(column, 0) + rng.choice([0, 1, -1]) * 10 ** rng.uniform(-9, -6.5)
                for column in COLUMNS
                if column not in ("name", "standoff")
            }

        reports = ""
        for _ in range(8):
            cell = with_part_between_pads(plain_model.random_cell(rng), rng)
            grasps = {f"g{n}": flush_grasp(rng) for n in range(12)}
            rows = [with_noise(row) for row in rows_of(cell, grasps)]
            expected = plain_model.report(cell, grasps)
            self.assertEqual(run(cell, rows), expected, (cell, rows))
            reports += expected

        for words in ["3. g", "the part at", "the fixture", "(closing)", "neither", "only one", "leave the grid"]:
            self.assertIn(words, reports)

    def test_every_voxel_is_the_exact_models_on_both_sides_of_the_limit(self):
        rng = random.Random(9)
        for _ in range(150):
            cell, grasp = with_part_between_pads(plain_model.random_cell(rng), rng), flush_grasp(rng)
            millionths = [0, 7, 93, 107, 193, 207, 1000]
            if rng.randrange(2):
                millionths += [100, 200]  # Rounding mustn't decide a depth of exactly the limit.
            else:
                # The fingers lean and turn by angles whose sines and cosines are fractions.
                lean, turn = (rng.randint(10_000, 200_000) * rng.choice((1, -1)) for _ in range(2))
                toward = rng.choice(plain_model.axes_of(grasp)[:2])
                grasp = grasp._replace(
                    direction=[int((lean**2 - 1) * a + 2 * lean * b) for a, b in zip(grasp.direction, toward)],
                    roll=[Fraction(side, turn**2 + 1) for side in (turn**2 - 1, 2 * turn)],
                )

            def nudged(length):
                return length + Fraction(rng.choice(millionths) * rng.choice((1, -1)), 10**6)

            grasp = grasp._replace(
                standoff=abs(nudged(grasp.standoff)),
                opening=2 * nudged(grasp.opening / 2),
                grip_point=[nudged(part) for part in grasp.grip_point],
            )
            self.assertEqual(real_sweep(cell, grasp), plain_model.sweep(cell, grasp), (cell, grasp))

    def test_a_thousandth_into_a_wall_is_rejected_even_between_its_voxels(self):
        rng = random.Random(10)
        for axis in range(3):
            for sign, wall in [(1, (0, 4)), (-1, (36, 40))]:
                block = [wall if i == axis else (0, 40) for i in range(3)]
                cell = plain_model.random_cell(rng)._replace(size=[41] * 3, target=[20] * 3)
                if rng.randrange(2):
                    cell = cell._replace(part=[block], fixture=[])
                else:
                    cell = cell._replace(part=[[(0, 0)] * 3], fixture=[block])

                rows = []
                for n in range(100):
                    grasp = plain_model.random_posed_grasp(rng)
                    corners = [
                        corner
                        for side in (1, -1)
                        for box in plain_model.boxes_of(cell, [grasp.opening / 2], [grasp.standoff, 0])
                        for corner in plain_model.corners_of((0, 0, 0), plain_model.axes_of(grasp, side), box)
                    ]

                    # The wall's face is 15.5 from the target. Aim where up to four of its voxels meet.
                    aim = [Fraction(rng.choice([0, 1, 1]), 2) for _ in range(3)]
                    aim[axis] = -sign * Fraction("15.501")
                    deepest = min(corners, key=lambda corner: sign * corner[axis])
                    grasp = grasp._replace(grip_point=[a - b for a, b in zip(aim, deepest)])
                    rows.append(row_of(n, cell, grasp))
                report = run(cell, rows)
                self.assertEqual(report.count(": meets the "), len(rows), (cell, rows, report))


unittest.main()
