#!/usr/bin/env python3
"""Compares the whole report of the built program, $PROGRAM, with the plain model's."""

import random
import sys
import unittest

sys.dont_write_bytecode = True
import plain_model
from helpers import REQUIRED_COLUMNS, rows_of, run, with_part_between_pads


class AgainstPlainModel(unittest.TestCase):
    maxDiff = None

    def compare(self, cell, rng):
        """Checks the report on some random grasps, and returns it."""
        grasps = {f"g{n}": plain_model.random_grasp(rng) for n in range(8)}
        expected = plain_model.report(cell, grasps)
        self.assertEqual(run(cell, rows_of(cell, grasps), columns=REQUIRED_COLUMNS), expected, (cell, grasps))
        return expected

    def test_random_cells_and_grasps(self):
        rng = random.Random(2)
        reports = "".join(self.compare(plain_model.random_cell(rng), rng) for _ in range(16))

        # The cases have to reach every kind of line.
        for words in ["3. g", "the part at", "the fixture", "(closing)", "neither", "only one", "leave the grid"]:
            self.assertIn(words, reports)

    def test_a_part_between_the_pads(self):
        # These cells are roomy too, which gives the ranking more to do.
        rng = random.Random(2)
        reports = ""
        for _ in range(5):
            cell = plain_model.random_cell(rng)
            cell = cell._replace(size=[17] * 3, target=[8] * 3, fixture=cell.fixture[:4])
            reports += self.compare(with_part_between_pads(cell, rng), rng)
        self.assertGreaterEqual(reports.count(" mm"), 15)


unittest.main()
