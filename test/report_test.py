#!/usr/bin/env python3
"""Compares the whole report of the built program, $PROGRAM, with the plain model's."""

import os
import random
import subprocess
import sys
import unittest
from pathlib import Path

sys.dont_write_bytecode = True
import plain_model


def run(cell, grasps):
    rows = [
        ",".join(map(str, [name, *grasp.direction, *plain_model.millimeters(cell, grasp)]))
        for name, grasp in grasps.items()
    ]
    Path("cell.txt").write_text(plain_model.cell_text(cell))
    Path("grasps.csv").write_text("\n".join(["name,dx,dy,dz,standoff,opening", *rows]))
    command = [os.environ["PROGRAM"], "cell.txt", "grasps.csv"]
    result = subprocess.run(command, capture_output=True, text=True)
    return result.returncode, result.stdout, result.stderr


class AgainstPlainModel(unittest.TestCase):
    maxDiff = None

    def test_random_cells_and_grasps(self):
        rng = random.Random(2)
        reports = ""
        for _ in range(16):
            cell = plain_model.random_cell(rng)
            grasps = {f"g{n}": plain_model.random_grasp(rng) for n in range(8)}
            expected = plain_model.report(cell, grasps)
            self.assertEqual(run(cell, grasps), (0, expected, ""), (cell, grasps))
            reports += expected

        # The cases have to reach every kind of line.
        for words in ["3. g", "the part", "the fixture", "(closing)", "leave the grid"]:
            self.assertIn(words, reports)


unittest.main()
