#!/usr/bin/env python3
"""Compares the whole report of the built program, $PROGRAM, with the plain model's."""

import os
import random
import subprocess
import sys
import unittest
from pathlib import Path

sys.dont_write_bytecode = True
import plain_model


def run(cell, grasps):
    rows = [
        ",".join(map(str, [name, *grasp.direction, *plain_model.millimeters(cell, grasp)]))
        for name, grasp in grasps.items()
    ]
    Path("cell.txt").write_text(plain_model.cell_text(cell))
    Path("grasps.csv").write_text("\n".join(["name,dx,dy,dz,standoff,opening", *rows]))
    command = [os.environ["PROGRAM"], "cell.txt", "grasps.csv"]
    result = subprocess.run(command, capture_output=True, text=True)
    return result.returncode, result.stdout, result.stderr


class AgainstPlainModel(unittest.TestCase):
    maxDiff = None

    def compare(self, cell, rng):
        """Checks the report on some random grasps, and returns it."""
        grasps = {f"g{n}": plain_model.random_grasp(rng) for n in range(8)}
        expected = plain_model.report(cell, grasps)
        self.assertEqual(run(cell, grasps), (0, expected, ""), (cell, grasps))
        return expected

    def test_random_cells_and_grasps(self):
        rng = random.Random(2)
        reports = "".join(self.compare(plain_model.random_cell(rng), rng) for _ in range(16))

        # The cases have to reach every kind of line.
        for words in ["3. g", "the part at", "the fixture", "(closing)", "neither", "only one", "leave the grid"]:
            self.assertIn(words, reports)

    def test_a_part_between_the_pads(self):
        # Few grasps grip a random part, and these cells give the ranking more to do.
        rng = random.Random(2)
        reports = ""
        for _ in range(5):
            cell = plain_model.random_cell(rng)
            cell = cell._replace(
                size=[17] * 3,
                target=[8] * 3,
                part=[[(8, 8 + rng.randint(0, 1)) for _ in range(3)]],
                fixture=cell.fixture[:4],
                finger=[[(0, 0)] * 3, *cell.finger[1:]],
            )
            reports += self.compare(cell, rng)
        self.assertGreaterEqual(reports.count(" mm"), 15)


unittest.main()
