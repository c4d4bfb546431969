#!/usr/bin/env python3
"""Tests --repeats on random fingers and poses, and on a long file, in the built program, $PROGRAM."""

import os
import random
import re
import subprocess
import sys
import unittest
from pathlib import Path

sys.dont_write_bytecode = True
import plain_model

HEADER = "name,dx,dy,dz,standoff,opening,x,y,z,jx,jy,jz,roll\n"


def run(cell, rows, *options):
    Path("cell.txt").write_text(plain_model.cell_text(cell))
    Path("grasps.csv").write_text(HEADER + "".join(",".join(map(str, row)) + "\n" for row in rows))
    command = [os.environ["PROGRAM"], *options, "cell.txt", "grasps.csv"]
    return subprocess.run(command, stdout=subprocess.PIPE, text=True, check=True).stdout


def row_of(name, cell, grasp):
    point, jaw, roll = plain_model.pose_numbers(cell, grasp)
    pose = [*(point or [""] * 3), *(jaw or [""] * 3), "" if roll is None else roll]
    return [name, *grasp.direction, *plain_model.millimeters(cell, grasp), *pose]


def random_cell(rng, is_symmetric):
    """Returns a cell whose part is near the target, and whose finger has a lug on one side or both."""
    cell = plain_model.random_cell(rng)
    x, _, z = cell.finger[0]
    lugs = [[x, (1, 2), z], [x, (-2, -1), z]]
    return cell._replace(
        part=[[(middle, middle + rng.randint(0, 1)) for middle in cell.target]],
        finger=[[(0, 0)] * 3, *(lugs if is_symmetric else [rng.choice(lugs)])],
    )


def negated(vector):
    return vector and [-part for part in vector]


class Repeats(unittest.TestCase):
    maxDiff = None

    def test_the_report_is_the_exact_models(self):
        rng = random.Random(5)
        reports = {False: "", True: ""}
        for is_symmetric in [False, True] * 2:
            cell = random_cell(rng, is_symmetric)
            variants = []
            for _ in range(3):
                grasp = plain_model.random_posed_grasp(rng)
                turned = grasp._replace(roll=negated(grasp.roll or (1, 0)))
                variants += [grasp, turned, rng.choice([grasp, turned])._replace(jaw=negated(grasp.jaw))]
            rng.shuffle(variants)
            grasps = {f"g{n}": grasp for n, grasp in enumerate(variants)}
            expected = plain_model.report(cell, grasps, marks_repeats=True)
            rows = [row_of(name, cell, grasp) for name, grasp in grasps.items()]
            self.assertEqual(run(cell, rows, "--repeats"), expected, (cell, grasps))
            reports[is_symmetric] += expected

        # Two of each three repeat the other, but a lopsided finger gives some another verdict.
        self.assertEqual(reports[True].count("same as"), 12)
        self.assertIn(reports[False].count("same as"), range(6, 12))

    def test_the_option_only_adds_marks(self):
        rng = random.Random(6)
        for is_symmetric in [False, True] * 3:
            cell = random_cell(rng, is_symmetric)
            rows = []
            for _ in range(10):
                numbers = row_of("", cell, plain_model.random_posed_grasp(rng))[1:]
                jaw = numbers[8:11]
                roll = rng.choice([0, 45, 90, 7.5, 90.1, 1e-13, rng.uniform(-180, 180)])
                for _ in range(6):
                    if jaw[0] != "":
                        jaw = rng.choice([jaw, negated(jaw)])
                    rows.append([f"g{len(rows)}", *numbers[:8], *jaw, roll + 180 * rng.randint(-2, 2)])
            rng.shuffle(rows)
            report, marks = re.subn(r" \(same as g\d+\)", "", run(cell, rows, "--repeats"))
            self.assertEqual(report, run(cell, rows), (cell, rows))
            self.assertIn(marks, [50] if is_symmetric else range(40, 51))

    def test_a_long_file_of_few_grasps(self):
        cell = random_cell(random.Random(7), is_symmetric=True)
        rows = [[f"g{n}", 0, 0, -1, 0, 0, *[""] * 6, n // 20_000 * 30] for n in range(240_000)]
        report = run(cell, rows, "--repeats")
        originals = dict(re.findall(r"g(\d+): .* \(same as g(\d+)\)", report))
        firsts = {n: n // 20_000 % 6 * 20_000 for n in range(240_000)}
        self.assertTrue(originals == {str(n): str(first) for n, first in firsts.items() if first != n})


unittest.main()
