#!/usr/bin/env python3
"""Tests --repeats on random fingers and poses, and on a long file, in the built program, $PROGRAM."""

import random
import re
import sys
import unittest

sys.dont_write_bytecode = True
import plain_model
from helpers import row_of, rows_of, run, with_part_between_pads


def cell_with_lugs(rng, is_symmetric):
    """Returns a cell whose finger has a lug on one side of its pad, or on both."""
    cell = plain_model.random_cell(rng)
    x, _, z = cell.finger[0]
    lugs = [[x, (1, 2), z], [x, (-2, -1), z]]
    cell = with_part_between_pads(cell, rng)
    return cell._replace(finger=[cell.finger[0], *(lugs if is_symmetric else [rng.choice(lugs)])])


def negated(vector):
    return vector and [-part for part in vector]


class Repeats(unittest.TestCase):
    maxDiff = None

    def test_the_report_is_the_exact_models(self):
        rng = random.Random(5)
        reports = {False: "", True: ""}
        for is_symmetric in [False, True] * 2:
            cell = cell_with_lugs(rng, is_symmetric)
            variants = []
            for _ in range(3):
                grasp = plain_model.random_posed_grasp(rng)
                turned = grasp._replace(roll=negated(grasp.roll or (1, 0)))
                variants += [grasp, turned, rng.choice([grasp, turned])._replace(jaw=negated(grasp.jaw))]
            rng.shuffle(variants)
            grasps = {f"g{n}": grasp for n, grasp in enumerate(variants)}
            expected = plain_model.report(cell, grasps, marks_repeats=True)
            self.assertEqual(run(cell, rows_of(cell, grasps), "--repeats"), expected, (cell, grasps))
            reports[is_symmetric] += expected

        # Two of each three repeat the other, but a lopsided finger gives some another verdict.
        self.assertEqual(reports[True].count("same as"), 12)
        self.assertIn(reports[False].count("same as"), range(6, 12))

    def test_the_option_only_adds_marks(self):
        rng = random.Random(6)
        for is_symmetric in [False, True] * 3:
            cell = cell_with_lugs(rng, is_symmetric)
            rows = []
            for _ in range(10):
                grasp = plain_model.random_posed_grasp(rng)
                roll = rng.choice([0, 45, 90, 7.5, 90.1, 1e-13, rng.uniform(-180, 180)])
                for _ in range(6):
                    if grasp.jaw:
                        grasp = grasp._replace(jaw=rng.choice([grasp.jaw, negated(grasp.jaw)]))
                    rows.append(row_of(f"g{len(rows)}", cell, grasp) | {"roll": roll + 180 * rng.randint(-2, 2)})
            rng.shuffle(rows)
            report, marks = re.subn(r" \(same as g\d+\)", "", run(cell, rows, "--repeats"))
            self.assertEqual(report, run(cell, rows), (cell, rows))
            self.assertIn(marks, [50] if is_symmetric else range(40, 51))

    def test_a_long_file_of_few_grasps(self):
        cell = cell_with_lugs(random.Random(7), is_symmetric=True)
        row = row_of("", cell, plain_model.Grasp(direction=(0, 0, -1), standoff=0, opening=0))
        rows = [row | {"name": f"g{n}", "roll": n // 20_000 * 30} for n in range(240_000)]
        report = run(cell, rows, "--repeats")
        originals = dict(re.findall(r"g(\d+): .* \(same as g(\d+)\)", report))
        firsts = {n: n // 20_000 % 6 * 20_000 for n in range(240_000)}
        self.assertTrue(originals == {str(n): str(first) for n, first in firsts.items() if first != n})


unittest.main()
