#!/usr/bin/env python3
"""Times the built program, $PROGRAM, on pairs of inputs that should take about as long."""

import itertools
import math
import random
import sys
import tempfile
import time
import unittest
from concurrent.futures import ThreadPoolExecutor

sys.dont_write_bytecode = True
from helpers import report_of, start

HEADER = "name,dx,dy,dz,standoff,opening,roll\n"


def timed_report(cell, rows):
    with tempfile.TemporaryDirectory(dir=".") as folder:
        program = start(cell, HEADER + "\n".join(rows), folder=folder)
        started = time.monotonic()
        report = report_of(program)
        return time.monotonic() - started, report


class Timed(unittest.TestCase):
    def compare(self, case, baseline):
        """Checks that a (cell, rows) pair isn't much slower than another, and returns both reports."""
        # They run side by side, so a busy machine slows them alike.
        with ThreadPoolExecutor() as pool:
            (seconds, report), (baseline_seconds, other) = pool.map(timed_report, *zip(case, baseline))
        self.assertLess(seconds, 3 * baseline_seconds, case[1])
        return report, other


class Clearance(Timed):
    def test_a_roomy_grasp_in_an_enclosure_is_about_as_quick_as_a_rejected_one(self):
        cell = """
            voxel 1
            grid 401 401 400
            target 200 200 180
            part 170 170 10  230 230 199
            fixture 0 0 0  400 400 9
            fixture 0 0 0  4 400 399
            fixture 0 396 0  400 400 399
            finger 0 -10 -5  9 10 54
        """
        usable, rejected = self.compare((cell, ["a,0,0,-1,50,140,"]), (cell, ["a,0,0,-1,50,50,"]))
        self.assertEqual(usable, "Usable, by clearance:\n  1. a: 39.00 mm\n")
        self.assertIn("a: meets the part", rejected)

    def test_rolled_grasps_in_the_enclosure(self):
        cell = """
            voxel 2
            grid 201 201 200
            target 100 100 90
            part 85 85 5  115 115 99
            fixture 0 0 0  200 200 4
            fixture 0 0 0  2 200 199
            fixture 0 198 0  200 200 199
            finger 0 -5 -2  4 5 27
        """
        wide, narrow = (
            [f"r{roll},0,0,-1,50,{opening},{roll}" for roll in (0, 10, 20, 45, 90, 180)] for opening in (140, 50)
        )
        usable, _ = self.compare((cell, wide), (cell, narrow))
        self.assertEqual(usable.splitlines(), [
            "Usable, by clearance:",
            "  1. r0: 38.00 mm",
            "  2. r90: 38.00 mm",
            "  3. r180: 38.00 mm",
            "  4. r10: 36.00 mm",
            "  5. r20: 30.00 mm",
            "  6. r45: 24.08 mm",
        ])

    def test_measuring_clearance_is_a_small_share_of_the_work_in_any_cell(self):
        rng = random.Random(11)
        for shape in ["ball", "diamond"] * 2:
            # The part is round, or has slanted faces, so that few of its rows are alike.
            part = []
            for y in range(-20, 21):
                for z in range(-20, 21):
                    left = 400 - y * y - z * z if shape == "ball" else 20 - abs(y) - abs(z)
                    if left >= 0:
                        x = math.isqrt(left) if shape == "ball" else left
                        part.append(f"{100 - x} {100 + y} {100 + z}  {100 + x} {100 + y} {100 + z}")

            # There are walls on most sides, and bars along the one at the highest x.
            walls = [
                "0 0 0  2 200 200", "0 0 0  200 2 200", "0 0 0  200 200 2",
                "0 198 0  200 200 200", "0 0 198  200 200 200",
            ]
            bars = [f"{x} {y} 0  {x} {y} 200" for x in (194, 196, 198, 200) for y in range(rng.randrange(2), 201, 2)]
            cell = "voxel 1\ngrid 201 201 201\ntarget 100 100 100\nfinger 0 -5 -2  4 5 27\n"
            cell += "".join(f"part {block}\n" for block in part)
            cell += "".join(f"fixture {block}\n" for block in rng.sample(walls, 4) + bars)

            rows = []
            for n in range(4):
                direction = [rng.choice([0, 1, -1, rng.uniform(-1, 1)]) for _ in range(3)]
                direction[rng.randrange(3)] = rng.choice([1, -1])
                roll = rng.choice([0, 45, 90, rng.uniform(0, 360)])
                rows.append(",".join(map(str, [n, *direction, 25, rng.randint(100, 120), roll])))

            # If the part is fixture too, the sweeps are the same, but there's no clearance to measure.
            blocked = cell + "".join(f"fixture {block}\n" for block in part)
            usable, rejected = self.compare((cell, rows), (blocked, rows))
            self.assertEqual((usable.count(" mm"), rejected.count("(closing)")), (4, 4))


class Fingers(Timed):
    def test_a_finger_listed_voxel_by_voxel_is_about_as_quick_as_one_block(self):
        cell = """
            voxel 1
            grid 161 161 120
            target 80 80 40
            part 68 72 30  91 87 49
            fixture 0 0 0  160 160 3
            fixture 70 74 4  89 85 29
            fixture 76 88 4  85 93 39
            fixture 112 76 4  119 85 53
        """
        voxels = itertools.product(range(4), range(-5, 5), range(-2, 28))
        listed = cell + "".join(f"finger {x} {y} {z}\n" for x, y, z in voxels)
        rows = [f"r{roll},0,0,-1,40,40,{roll}" for roll in (10, 40, 60)]
        for report in self.compare((listed, rows), (cell + "finger 0 -5 -2  3 4 27", rows)):
            self.assertEqual(report.splitlines(), [
                "Usable, by clearance:",
                "  1. r10: 6.00 mm",
                "  2. r40: 3.00 mm",
                "Rejected:",
                "  r60: meets the fixture at step 41 (closing), voxel (76, 92, 38)",
            ])


unittest.main()
