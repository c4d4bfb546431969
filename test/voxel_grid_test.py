#!/usr/bin/env python3
"""Tests how the Python model loads a cell file."""

import sys
import unittest

sys.dont_write_bytecode = True
import helpers  # This puts model/ on the path.
from voxel_grid import FormatError, Grid

CELL = "voxel 0.5\ngrid 6 5 4\ntarget 1 2 3\npart 1 2 3\nfinger 0 -1 0  1 1 2\n"


class Loading(unittest.TestCase):
    def test_settings_are_read_past_comments_and_carriage_returns(self):
        grid = Grid("# A cell\r\n\r\n" + CELL.replace("\n", "  # note\r\n"))
        self.assertEqual((grid.voxel_mm, grid.size, grid.target), (0.5, (6, 5, 4), (1, 2, 3)))
        self.assertEqual(grid.finger, [((0, -1, 0), (1, 1, 2))])

    def test_a_comment_ends_at_any_line_break(self):
        for line_break in ["\n", "\r\n", "\r", "\v", "\f", "\x85", "\u2028", "\u2029"]:
            with self.subTest(line_break=line_break):
                self.assertIn((0, 0, 0), Grid(f"{CELL}# post{line_break}fixture 0 0 0").fixture)

    def test_blocks_join_into_runs_whichever_corner_comes_first(self):
        grid = Grid(CELL + "fixture 1 1 2  0 0 2\nfixture 2 1 2\nfixture 5 1 2\n")
        rows = {(y, z): grid.fixture.runs(y, z) for y in range(5) for z in range(4)}
        self.assertEqual(
            {row: runs for row, runs in rows.items() if runs},
            {(0, 2): [(0, 1)], (1, 2): [(0, 2), (5, 5)]},
        )
        self.assertIn((1, 2, 3), grid.part)
        self.assertNotIn((2, 1, 3), grid.part)

    def test_a_finger_is_symmetric_if_its_blocks_mirror_each_other_in_y(self):
        for blocks, expected in [
            ([], True),
            (["0 0 3"], True),
            (["0 2 0  1 3 1", "1 -2 1  0 -3 0"], True),
            (["0 2 0"], False),
            (["0 -1 3  0 2 3"], False),
            (["0 2 0", "1 -2 0"], False),
            (["0 2 0", "0 -2 0  0 -2 1"], False),
        ]:
            with self.subTest(blocks):
                grid = Grid(CELL + "".join(f"finger {block}\n" for block in blocks))
                self.assertEqual(grid.has_symmetric_finger(), expected)

    def test_each_mistake_is_named(self):
        for text, message in [
            ("", "there's no voxel line"),
            (CELL.replace("part", "fixture"), "there's no part line"),
            (CELL + "clamp 1 1 1", "expected one of voxel, grid, target, part, fixture, finger, on line 6"),
            (CELL + "voxel 1", "voxel: can only be given once, on line 6"),
            (CELL.replace("0.5", "nan"), "voxel: must be a length above 0, on line 1"),
            (CELL.replace("0.5", "1 mm"), "voxel: expected one number, on line 1"),
            (CELL.replace("0.5", "1e307"), "the grid is too long to measure in millimeters"),
            (CELL.replace("6 5 4", "6 0 4"), "grid: each side must be a count of 1 or more, on line 2"),
            (CELL.replace("6 5 4", "9999999 9999999 9999999"), "the grid doesn't fit in memory"),
            (CELL.replace("target 1 2 3", "target 1 2 4"), "target: must be inside the grid, on line 3"),
            (CELL + "fixture 0 0 0  6 0 0", "fixture: must be inside the grid, on line 6"),
            (CELL + "part -1 0 0", "part: must be inside the grid, on line 6"),
            (CELL + "part 1 1 1 1", "part: expected x, y and z as whole numbers, on line 6"),
            (CELL + "finger -1 0 0", "finger: x counts outward from the pad, so it can't be negative, on line 6"),
            (CELL + "finger 0 0 9", "finger: can't fit in the grid, on line 6"),
        ]:
            with self.subTest(message):
                with self.assertRaises(FormatError) as caught:
                    Grid(text)
                self.assertEqual(str(caught.exception), message)


unittest.main()
