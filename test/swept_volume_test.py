#!/usr/bin/env python3
"""Tests the Python model's sweeps, by hand-worked cases and against plain geometry."""

import itertools
import math
import random
import sys
import unittest

sys.dont_write_bytecode = True
import plain_model
from helpers import real_sweep
from swept_volume import sweep
from voxel_grid import Grid

DOWN = (0, 0, -1)


def grid_with(part="10 10 10", finger="0 0 0"):
    return Grid(f"voxel 2\ngrid 21 21 21\ntarget 10 10 10\npart {part}\nfinger {finger}")


def in_row(*xs, z=10):
    return [(x, 10, z) for x in xs]


class ByHand(unittest.TestCase):
    def test_the_fingers_come_down_and_close_on_the_part(self):
        steps, _, leaves_grid = sweep(grid_with(part="9 10 10  10 10 10"), DOWN, 4, 10)
        self.assertEqual(steps[0], in_row(7, 13, z=12))
        self.assertEqual(steps[1], [(7, 10, 11), (7, 10, 12), (13, 10, 11), (13, 10, 12)])
        self.assertEqual(steps[2], [(7, 10, 10), (7, 10, 11), (13, 10, 10), (13, 10, 11)])
        self.assertEqual(steps[3:], [in_row(7, 8, 12, 13, 9, 11, 10)])
        self.assertFalse(leaves_grid)

    def test_each_finger_stops_at_the_part(self):
        steps, _, _ = sweep(grid_with(part="8 10 10  11 10 10"), DOWN, 0, 14)
        self.assertEqual(steps, [in_row(6, 14), in_row(6, 7, 13, 14, 8, 12, 11)])

    def test_each_finger_has_its_own_closing_and_they_can_share_the_middle(self):
        for part, first, second in [
            ("10 10 10", in_row(10, 11, 12, 13), in_row(7, 8, 9, 10)),
            ("12 10 10", in_row(12, 13), in_row(7, 8, 9, 10)),
            ("8 10 10  11 10 10", in_row(11, 12, 13), in_row(7, 8)),
        ]:
            self.assertEqual(sweep(grid_with(part), DOWN, 0, 10).closings, [set(first), set(second)])

    def test_jaws_close_horizontally_from_the_side(self):
        steps, _, _ = sweep(grid_with(), (1, 0, 0), 6, 2)
        self.assertEqual(steps[0], [(7, 9, 10), (7, 11, 10)])

    def test_closed_jaws_still_have_a_closing_step(self):
        self.assertEqual(sweep(grid_with(), DOWN, 0, 0).steps, [in_row(9, 10, 11)] * 2)

    def test_leaving_the_grid_is_reported(self):
        for standoff, opening, leaves_grid in [
            (20, 38, False), (20.1, 38, True), (20, 38.1, True), (2e6, 2, True), (2, 1e308, True),
        ]:
            result = sweep(grid_with(), DOWN, standoff, opening)
            self.assertEqual(result.leaves_grid, leaves_grid)
            self.assertTrue(all(0 <= i < 21 for step in result.steps for voxel in step for i in voxel))

    def test_one_finger_leaving_by_any_side_is_reported(self):
        # Each finger takes up the voxel beside the target's, and backs off by one voxel.
        for direction, inside, outside in [
            (DOWN, "1 4 4", "0 4 4"), (DOWN, "7 4 4", "8 4 4"),
            ((1, 0, 0), "4 1 4", "4 0 4"), ((1, 0, 0), "4 7 4", "4 8 4"),
            ((0, 0, 1), "4 4 1", "4 4 0"), (DOWN, "4 4 7", "4 4 8"),
        ]:
            for target, leaves_grid in [(inside, False), (outside, True)]:
                with self.subTest(direction=direction, target=target):
                    grid = Grid(f"voxel 2\ngrid 9 9 9\ntarget {target}\npart 0 0 0\nfinger 0 0 0")
                    self.assertEqual(sweep(grid, direction, 2, 2).leaves_grid, leaves_grid)

    def test_every_block_of_a_finger_is_swept_where_it_is(self):
        grid = grid_with(part="9 10 10  11 10 10", finger="0 0 0\nfinger 2 0 3  3 0 3")
        start, closing = sweep(grid, DOWN, 0, 6).steps
        self.assertCountEqual(start, in_row(8, 12) + in_row(5, 6, 14, 15, z=13))
        self.assertCountEqual(closing, start + in_row(9, 11) + in_row(7, 13, z=13))

    def test_an_overlap_counts_only_past_a_ten_thousandth_of_a_voxel(self):
        for opening, xs in [
            (10, (7, 13)), (9.9996, (7, 13)), (10.0004, (7, 13)),
            (9.9996 - 1e-8, (7, 8, 12, 13)), (10.0004 + 1e-8, (6, 7, 13, 14)),
        ]:
            self.assertEqual(sweep(grid_with(), DOWN, 0, opening).steps[0], in_row(*xs))

    def test_the_slightest_standoff_has_a_step(self):
        steps, _, _ = sweep(grid_with(), DOWN, 1e-8, 10)
        self.assertEqual(steps[:-1], [in_row(7, 13)] * 2)

    def test_a_finger_goes_on_for_a_ten_thousandth_after_it_sweeps_the_part(self):
        # The pad leans away from the part, so it reaches the voxel above later by the lean.
        grid = grid_with(part="9 10 10  11 10 10", finger="0 0 0  0 0 1")
        for lean, is_reached in [(0.99e-4, True), (1.01e-4, False)]:
            closing = sweep(grid, (-lean, 0, -1), 0, 10, jaw=(1, 0, 0)).closings[0]
            self.assertEqual((11, 10, 11) in closing, is_reached)

    def test_a_finger_does_not_go_on_past_the_middle(self):
        for x_mm, is_met in [(1 - 1.9e-4, False), (1 - 2.1e-4, True)]:
            closing = sweep(grid_with(), DOWN, 0, 10, grip_point_mm=(x_mm, 0, 0)).closings[0]
            self.assertEqual((10, 10, 10) in closing, is_met)

    def test_a_huge_standoff_starts_outside_the_grid_even_for_the_longest_finger(self):
        grid = Grid("voxel 2\ngrid 3 1 40\ntarget 1 0 0\npart 1 0 0\nfinger 0 0 -40")
        steps, _, _ = sweep(grid, DOWN, 2e6, 2)
        self.assertEqual(steps[0], [])
        self.assertEqual(set().union(*steps), set(itertools.product((0, 2), [0], range(40))))

    def test_only_the_direction_matters_and_not_its_length(self):
        expected = sweep(grid_with(), (1, 1, -1), 7, 5)
        for length in (5e-324, 1.7e308):
            self.assertEqual(sweep(grid_with(), (length, length, -length), 7, 5), expected)

    def test_a_nearly_vertical_approach_is_like_a_vertical_one(self):
        grid = grid_with(finger="0 0 0  0 1 0")
        for tilt, dz in itertools.product((1e-320, 1e-16), (-1, 1)):
            expected = sweep(grid, (0, 0, dz), 7, 5)
            for dx, dy in itertools.product((-tilt, 0, tilt), repeat=2):
                with self.subTest(direction=(dx, dy, dz)):
                    self.assertEqual(sweep(grid, (dx, dy, dz), 7, 5), expected)

    def test_the_jaws_turn_only_past_a_millionth_of_a_radian(self):
        for dx, ys in [(0.9e-6, {10}), (1.1e-6, {7, 13})]:
            start = sweep(grid_with(), (dx, 0, -1), 0, 10).steps[0]
            self.assertEqual({y for _, y, _ in start}, ys)

    def test_a_slight_tilt_is_still_swept(self):
        # 1,100 voxels back along this approach, the fingers have moved 1.1e-4 into the next row.
        grid = Grid("voxel 2\ngrid 21 21 1200\ntarget 10 10 10\npart 10 10 10\nfinger 0 0 0")
        start = sweep(grid, (0, -1e-7, -1), 2200, 10).steps[0]
        self.assertEqual({y for _, y, _ in start}, {10, 11})

    def test_a_slight_tilt_raises_one_finger_and_lowers_the_other(self):
        grid = Grid("voxel 2\ngrid 2401 21 21\ntarget 1200 10 10\npart 1200 10 10\nfinger 0 0 0")
        start = sweep(grid, (1e-7, 0, -1), 0, 4400).steps[0]
        self.assertEqual(
            [(x, z) for x, _, z in start if z != 10], [(99, 9), (100, 9), (2300, 11), (2301, 11)]
        )

    def test_a_fingers_y_points_up_or_along_y_from_above(self):
        for direction, expected in [
            ((1, 0, 0), [(10, 9, 12), (10, 11, 12)]), ((-1, 0, 0), [(10, 9, 12), (10, 11, 12)]),
            ((0, 1, 0), [(9, 10, 12), (11, 10, 12)]), ((0, -1, 0), [(9, 10, 12), (11, 10, 12)]),
            (DOWN, [(9, 12, 10), (11, 12, 10)]), ((0, 0, 1), [(9, 8, 10), (11, 8, 10)]),
        ]:
            self.assertEqual(sweep(grid_with(finger="0 2 0"), direction, 0, 2).steps[0], expected)

    def test_the_grip_point_takes_the_targets_place_and_is_not_rounded(self):
        steps, _, _ = sweep(grid_with(part="0 0 0"), DOWN, 2, 6, grip_point_mm=(5, 0, -4))
        self.assertEqual(steps[0], in_row(10, 11, 14, 15, z=9))
        self.assertCountEqual(steps[-1], in_row(10, 11, 12, 13, 14, 15, z=8))

    def test_neither_finger_closes_past_the_grip_point(self):
        closings = sweep(grid_with(), DOWN, 0, 10, grip_point_mm=(1, 0, 0)).closings
        self.assertEqual(closings, [set(in_row(11, 12, 13, 14)), set(in_row(7, 8, 9, 10))])

    def test_a_fingers_y_is_the_jaw_direction_crossed_with_the_approach(self):
        for direction, jaw, expected in [
            (DOWN, (1, 0, 0), [(9, 12, 10), (11, 12, 10)]), (DOWN, (-1, 0, 0), [(9, 8, 10), (11, 8, 10)]),
            (DOWN, (0, 1, 0), [(8, 9, 10), (8, 11, 10)]), ((1, 0, 0), (0, 0, 1), [(10, 12, 9), (10, 12, 11)]),
        ]:
            self.assertEqual(sweep(grid_with(finger="0 2 0"), direction, 0, 2, jaw=jaw).steps[0], expected)

    def test_only_the_jaw_directions_part_square_to_the_approach_matters(self):
        grid = grid_with(finger="0 0 0  0 1 2")
        expected = sweep(grid, (1, 0, -1), 7, 5, jaw=(1, 0, 1))
        for jaw in [(1, 0, 0), (0, 0, 1), (21, 0, -19), (5e-324, 0, 0), (1.7e308, 0, 1.7e308)]:
            self.assertEqual(sweep(grid, (1, 0, -1), 7, 5, jaw=jaw), expected)

    def test_a_roll_is_clockwise_from_the_wrist_and_starts_from_the_jaw_direction(self):
        grid = grid_with(finger="0 0 0  0 1 2")
        for direction, start, roll, jaw in [
            (DOWN, None, 90, (0, -1, 0)), (DOWN, None, 180, (-1, 0, 0)), (DOWN, None, -90, (0, 1, 0)),
            (DOWN, None, 135, (-1, -1, 0)), (DOWN, None, 315, (1, 1, 0)), (DOWN, (0, 1, 0), 45, (1, 1, 0)),
            (DOWN, None, 30, (math.sqrt(3), -1, 0)), (DOWN, None, 360 * 2.0**900, (1, 0, 0)),
            ((0, 0, 1), None, 90, (0, 1, 0)), ((1, 0, 0), None, 90, (0, 0, -1)),
        ]:
            with self.subTest(direction=direction, start=start, roll=roll):
                rolled = sweep(grid, direction, 7, 5, jaw=start, roll_degrees=roll)
                self.assertEqual(rolled, sweep(grid, direction, 7, 5, jaw=jaw))


class AgainstSamples(unittest.TestCase):
    """Moves points of the fingers along slanted paths, and looks at the voxels they fall in."""

    def check(self, voxels, direction, outward_range, back_range):
        yaw = math.atan2(-direction[1], -direction[0])
        tilt = math.acos(-direction[2] / math.hypot(*direction))

        def place(outward, across, back):
            level = back * math.sin(tilt) - across * math.cos(tilt)
            x = level * math.cos(yaw) - outward * math.sin(yaw)
            y = level * math.sin(yaw) + outward * math.cos(yaw)
            return 10 + x, 10 + y, 10 + back * math.cos(tilt) + across * math.sin(tilt)

        def samples(low, high):
            count = math.ceil((high - low) / 0.2)
            return [low + (high - low) * (n + 0.5) / count for n in range(count)]

        ranges = samples(*outward_range), samples(-0.5, 1.5), samples(*back_range)
        points = [place(side * a, b, c) for side in (1, -1) for a, b, c in itertools.product(*ranges)]
        hit = {tuple(map(round, point)) for point in points}
        self.assertEqual(hit - set(voxels), set(), "these were missed")

        # Every point of a finger is within 0.18 of a sample, so a swept voxel has one that near.
        for voxel in set(voxels) - hit:
            self.assertTrue(
                any(all(abs(a - b) < 0.68 for a, b in zip(point, voxel)) for point in points),
                f"{voxel} isn't swept",
            )

    def test_slanted_sweeps(self):
        rng = random.Random(1)
        grid = grid_with(part="0 0 0", finger="0 0 0  0 1 2")
        for _ in range(40):
            direction = [rng.choice([rng.uniform(-1, 1), 1]) for _ in range(3)]
            standoff, half = rng.uniform(1.1, 1.9), rng.uniform(0.5, 3)
            start, first, second, closing = sweep(grid, direction, standoff * 2, half * 4).steps
            with self.subTest(direction=direction, standoff=standoff, half=half):
                self.check(start, direction, (half, half + 1), (standoff - 0.5, standoff + 2.5))
                self.check(first, direction, (half, half + 1), (standoff - 1.5, standoff + 2.5))
                self.check(second, direction, (half, half + 1), (-0.5, standoff + 1.5))
                self.check(closing, direction, (0, half + 1), (-0.5, 2.5))


class InAnyDirection(unittest.TestCase):
    def test_where_the_fingers_stop_does_not_depend_on_the_opening(self):
        rng = random.Random(1)
        grid = grid_with(part="9 9 9  11 10 11", finger="0 -1 0  0 1 2\nfinger 1 0 3")
        for _ in range(100):
            direction = [rng.uniform(-1, 1) for _ in range(3)]
            narrow, wide = sorted(rng.uniform(10, 16) for _ in range(2))
            closings = [set(sweep(grid, direction, 0, opening).steps[-1]) for opening in (narrow, wide)]
            with self.subTest(direction=direction, narrow=narrow, wide=wide):
                self.assertLessEqual(closings[0], closings[1])
                self.assertEqual(*({voxel for voxel in closing if voxel in grid.part} for closing in closings))

    def test_starting_further_back_only_puts_more_steps_first(self):
        rng = random.Random(1)
        grid = grid_with(finger="0 -1 0  0 1 2")
        for _ in range(40):
            direction = [rng.uniform(-1, 1) for _ in range(3)]
            standoff, extra = rng.uniform(0, 8), rng.randint(1, 10 ** rng.randint(1, 4))
            near, far = (sweep(grid, direction, standoff + 2 * n, 9).steps for n in (0, extra))
            with self.subTest(direction=direction, standoff=standoff, extra=extra):
                self.assertEqual(len(far), len(near) + extra)
                self.assertEqual(far[extra + 1 :], near[1:])


class AgainstPlainModel(unittest.TestCase):
    def test_every_voxel_and_its_order_is_the_exact_models(self):
        rng = random.Random(1)
        outcomes = []
        for _ in range(120):
            cell, grasp = plain_model.random_cell(rng), plain_model.random_grasp(rng)
            result = real_sweep(cell, grasp)
            self.assertEqual(result, plain_model.sweep(cell, grasp), (cell, grasp))
            outcomes.append(result.leaves_grid)
        self.assertGreaterEqual(min(outcomes.count(False), outcomes.count(True)), 20)


unittest.main()
