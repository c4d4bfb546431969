"""Works out the voxels that a gripper's fingers sweep on their way to a grasp.

Lengths are in voxels, and a voxel is the unit cube around its index. The gripper only moves along
its own axes, so what a block of a finger sweeps is a longer box. Each box is tested exactly against
the voxels, so a slanted approach can't slip past a thin wall.
"""

import math
from collections import namedtuple

# A finger has to get further than this inside all of a voxel's faces to sweep it, or outside the
# grid to leave it. Any less is resting against it, give or take the noise in a planner's numbers.
# The second term keeps the model's own arithmetic from deciding a depth of exactly the limit.
RESTING = 1e-4 + 1e-11

# A finger goes on this far after it first sweeps the part, so it also meets what's flush with it.
PRESS = 1e-4

# In floating point, 2.1 / 0.7 is just over 3, and that isn't a fourth move.
ROUNDING = 1e-9

# An approach within this many radians of vertical has its jaws along x. A direction that comes from
# an angle is seldom exactly vertical, and its rounding mustn't choose which way the jaws close.
NEARLY_VERTICAL = 1e-6

GRID_AXES = ((1, 0, 0), (0, 1, 0), (0, 0, 1))

# `steps` has a list of (x, y, z) for each step, in the order that the fingers reach them.
# `closings` has a set for each of the two fingers, of the last step's voxels that it sweeps.
Sweep = namedtuple("Sweep", "steps closings leaves_grid")


def sweep(grid, direction, standoff_mm, opening_mm, grip_point_mm=(0, 0, 0), jaw=None, roll_degrees=0):
    """Returns the fingers at the standoff, each voxel's length of the approach, and the closing.

    The grip point is measured from the center of the target voxel, and has to be in the grid. A jaw
    direction mustn't lie along the approach.
    """
    # Beyond this, no part of a finger is in the grid, so there's nothing to sweep.
    reach = 2 * grid.diagonal + 1
    standoff = standoff_mm / grid.voxel_mm
    half_opening = min(opening_mm / grid.voxel_mm / 2, reach)
    grip_point = [center + mm / grid.voxel_mm for center, mm in zip(grid.target, grip_point_mm)]

    outward, across, back = _rolled(*_gripper_axes(direction, jaw), roll_degrees)
    sides = outward, _scaled(outward, -1)
    fingers = [_Finger(grid, grip_point, (side, across, back)) for side in sides]

    steps = []
    for distances in [(standoff, standoff), *_moves_to_zero(standoff)]:
        if min(distances) > reach:
            steps.append([])
            continue
        first, second = (finger.sweep((half_opening, half_opening), distances) for finger in fingers)
        steps.append(sorted(first | second))
    last_step, closings = _close(fingers, half_opening)

    return Sweep([*steps, last_step], closings, any(finger.has_left_grid for finger in fingers))


def _close(fingers, half_opening):
    """Closes each finger until it meets the part, or reaches the middle.

    Returns all the voxels swept, in order, and the set that each finger swept.
    """
    stops = [finger.stop(half_opening) for finger in fingers]
    reached = {}  # Its keys keep their order.
    closings = [set() for _ in fingers]
    for move, (end, start) in enumerate(_moves_to_zero(half_opening) or [(0, 0)]):
        # After the first move, only the inner faces reach anything new.
        swept = [
            finger.sweep((max(end, stop), start), (0, 0), only_faces=move > 0) if stop <= start else set()
            for finger, stop in zip(fingers, stops)
        ]
        reached.update(dict.fromkeys(sorted(set().union(*swept))))
        for closing, voxels in zip(closings, swept):
            closing.update(voxels)
    return list(reached), closings


def _moves_to_zero(start):
    """Divides the way from `start` to 0 into moves of one voxel. Each is (to, from)."""
    return [(max(start - n - 1, 0), start - n) for n in range(math.ceil(start - ROUNDING))]


def _gripper_axes(direction, jaw):
    """Returns the axes along the jaws, across a finger, and from the tip back to the wrist."""
    back = _scaled(_unit(direction), -1)
    if jaw is not None:
        outward = _unit(_cross(_cross(back, _unit(jaw)), back))  # Its part that's square to `back`.
    elif math.hypot(back[0], back[1]) <= NEARLY_VERTICAL:
        outward = _unit((1, 0, -back[0] / back[2]))  # Along x, but square to the approach.
    else:
        outward = _unit((-back[1], back[0], 0))
    return outward, _cross(back, outward), back


def _rolled(outward, across, back, degrees):
    """Turns the gripper's axes about its approach, clockwise as seen from the wrist."""
    # Quarter turns only swap the axes, so they have no rounding to tilt the fingers by.
    rest = math.remainder(degrees, 90)
    for _ in range(round((math.remainder(degrees, 360) - rest) / 90) % 4):
        outward, across = _scaled(across, -1), outward

    cos, sin = math.cos(math.radians(rest)), math.sin(math.radians(rest))
    return (
        tuple(cos * x - sin * y for x, y in zip(outward, across)),
        tuple(sin * x + cos * y for x, y in zip(outward, across)),
        back,
    )


class _Finger:
    def __init__(self, grid, grip_point, axes):
        self.grid = grid
        self.grip_point = grip_point
        self.axes = axes
        self.has_left_grid = False

        # Two boxes overlap unless their shadows on one of these lines are apart.
        edges = [_cross(axis, other) for axis in axes for other in GRID_AXES]
        self.lines = {_unit(line) for line in [*GRID_AXES, *axes, *edges] if any(line)}

    def sweep(self, offsets, distances, only_faces=False):
        """Returns the voxels swept between two offsets of the pad, and two distances to go."""
        voxels = set()
        for box in self._boxes(offsets, distances, only_faces):
            ranges = self._ranges(*box)
            self.has_left_grid |= any(
                first < 0 or last >= size for (first, last), size in zip(ranges, self.grid.size)
            )
            voxels.update(self._voxels_in_box(*box))
        return voxels

    def stop(self, half_opening):
        """Returns the pad's offset once the finger has closed on the part, or 0 if it misses."""
        contact = 0
        for box in self._boxes((0, half_opening), (0, 0)):
            spans = self._spans(*box)
            for voxel in self._voxels_in_box(*box):
                if voxel in self.grid.part:
                    contact = max(contact, _depth(voxel, self.axes[0], spans))
        return max(min(contact, half_opening) - PRESS, 0)

    def _boxes(self, offsets, distances, only_faces=False):
        """Returns the two corners of what each block or its inner face sweeps, along the finger's own axes."""
        return [
            (
                (low[0] + offsets[0], low[1] - 0.5, low[2] - 0.5 + distances[0]),
                ((low[0] if only_faces else high[0] + 1) + offsets[1], high[1] + 0.5, high[2] + 0.5 + distances[1]),
            )
            for low, high in self.grid.finger
        ]

    def _span(self, line, low, high):
        """Returns where on a line a voxel's center has to be, for the box to sweep it there."""
        start = end = _dot(line, self.grip_point)
        for axis, near, far in zip(self.axes, low, high):
            slope = _dot(line, axis)
            start += min(slope * near, slope * far)
            end += max(slope * near, slope * far)
        margin = sum(map(abs, line)) * (0.5 - RESTING)
        return start - margin, end + margin

    def _spans(self, low, high):
        return [(line, *self._span(line, low, high)) for line in self.lines]

    def _ranges(self, low, high):
        """Returns the first and last x, y and z that a box sweeps, in or out of the grid."""
        spans = (self._span(axis, low, high) for axis in GRID_AXES)
        return [(math.ceil(start), math.floor(end)) for start, end in spans]

    def _voxels_in_box(self, low, high):
        xs, ys, zs = (
            range(max(first, 0), min(last + 1, size))
            for (first, last), size in zip(self._ranges(low, high), self.grid.size)
        )
        spans = self._spans(low, high)
        return [(x, y, z) for z in zs for y in ys for x in _within_spans(xs, y, z, spans)]


def _depth(voxel, outward, spans):
    """Returns how far a box's inner face can move outward before the box lets go of a voxel."""
    return min(
        (_dot(line, voxel) - (start if slope > 0 else end)) / slope
        for line, start, end in spans
        if (slope := _dot(line, outward)) != 0
    )


def _within_spans(xs, y, z, spans):
    """Returns the part of a row whose voxels are within every span."""
    first, last = xs.start, xs.stop - 1
    for (along_x, along_y, along_z), start, end in spans:
        base = along_y * y + along_z * z
        if along_x == 0:
            if not start <= base <= end:
                return ()
        else:
            ends = (start - base) / along_x, (end - base) / along_x
            first, last = max(first, min(ends)), min(last, max(ends))
            if first > last:
                return ()
    return range(math.ceil(first), math.floor(last) + 1)


def _dot(a, b):
    return a[0] * b[0] + a[1] * b[1] + a[2] * b[2]


def _cross(a, b):
    return a[1] * b[2] - a[2] * b[1], a[2] * b[0] - a[0] * b[2], a[0] * b[1] - a[1] * b[0]


def _scaled(vector, factor):
    return tuple(part * factor for part in vector)


def _unit(vector):
    # Dividing by the largest part first keeps a huge or tiny vector's length accurate.
    largest = max(map(abs, vector))
    parts = [part / largest for part in vector]
    return _scaled(parts, 1 / math.hypot(*parts))
