"""Works out the voxels that a gripper's fingers sweep on their way to a grasp.

Lengths are in voxels, and a voxel is the unit cube around its index. The gripper only moves along
its own axes, so what a block of a finger sweeps is a longer box. Each box is tested exactly against
the voxels, so a slanted approach can't slip past a thin wall.

A finger's own axes are `outward` from its pad, `across` it, and `back` toward the wrist. They're
measured from the grip point.
"""

import math
from collections import namedtuple

from voxel_grid import Block

# A finger has to get further than this inside all of a voxel's faces to sweep it, or outside the
# grid to leave it. Any less is resting against it, give or take the noise in a planner's numbers.
# The second term keeps the model's own arithmetic from deciding a depth of exactly the limit.
RESTING = 1e-4 + 1e-11

# A finger goes on this far after it first sweeps the part, so it also meets what's flush with it.
PRESS = 1e-4

# In floating point, 2.1 / 0.7 is just over 3, and that isn't a fourth move. This has to equal
# `step_rounding` in src/model.stet, where the command counts the steps for itself.
STEP_ROUNDING = 1e-9

# An approach within this many radians of vertical has its jaws along x. A direction that comes from
# an angle is seldom exactly vertical, and its rounding mustn't choose which way the jaws close.
NEARLY_VERTICAL = 1e-6

GRID_AXES = ((1, 0, 0), (0, 1, 0), (0, 0, 1))

# `steps` has a list of (x, y, z) for each step, in the order that the fingers reach them.
# `closings` has a set for each of the two fingers, of the last step's voxels that it sweeps.
Sweep = namedtuple("Sweep", "steps closings leaves_grid")

# The voxels of the grid that one finger sweeps in one move, and whether it also sweeps space outside the grid.
Swept = namedtuple("Swept", "voxels leaves_grid")

# A stretch of one of a finger's axes, which may be a single place. Fingers move from high to low.
Interval = namedtuple("Interval", "low high")


class Box(namedtuple("Box", "outward across back")):
    """A piece of space, with an Interval along each of a finger's axes."""

    def inner_face(self):
        return Box(Interval(self.outward.low, self.outward.low), self.across, self.back)

    def moved(self, outward=Interval(0, 0), back=Interval(0, 0)):
        """Returns all the space that the box passes through, as its finger moves over these intervals."""
        return Box(
            Interval(self.outward.low + outward.low, self.outward.high + outward.high),
            self.across,
            Interval(self.back.low + back.low, self.back.high + back.high),
        )


def sweep(grid, direction, standoff_mm, opening_mm, grip_point_mm=(0, 0, 0), jaw=None, roll_degrees=0):
    """Returns the fingers at the standoff, each voxel's length of the approach, and the closing.

    The grip point is measured from the center of the target voxel, and has to be in the grid. A jaw
    direction mustn't lie along the approach.
    """
    # Beyond this, no part of a finger is in the grid, so there's nothing to sweep.
    reach = 2 * grid.diagonal + 1
    standoff = standoff_mm / grid.voxel_mm
    half_opening = min(opening_mm / grid.voxel_mm / 2, reach)
    grip_point = [center + mm / grid.voxel_mm for center, mm in zip(grid.target, grip_point_mm)]

    outward, across, back = _rolled(*_gripper_axes(direction, jaw), roll_degrees)
    sides = outward, _scaled(outward, -1)
    fingers = [_Finger(grid, grip_point, (side, across, back)) for side in sides]
    boxes = [_box_of(block) for block in grid.finger]

    steps, approach_leaves_grid = _approach(fingers, boxes, standoff, half_opening, reach)
    last_step, closings, closing_leaves_grid = _close(fingers, boxes, half_opening)
    return Sweep([*steps, last_step], closings, approach_leaves_grid or closing_leaves_grid)


def _approach(fingers, boxes, standoff, half_opening, reach):
    """Returns the voxels of each step before the closing, in order, and whether the fingers leave the grid."""
    open_jaws = Interval(half_opening, half_opening)
    steps, leaves_grid = [[] for _ in range(_count_moves(standoff) + 1)], False

    # Working back from the grip point skips the steps that are out of reach, which may be a million.
    for number in reversed(range(len(steps))):
        move = _move(standoff, number)
        if move.low > reach:
            break
        moved = [box.moved(outward=open_jaws, back=move) for box in boxes]
        first, second = (finger.sweep(moved) for finger in fingers)
        steps[number] = sorted(first.voxels | second.voxels)
        leaves_grid |= first.leaves_grid or second.leaves_grid
    return steps, leaves_grid


def _close(fingers, boxes, half_opening):
    """Closes each finger until it meets the part, or reaches the middle.

    Returns all the voxels swept, in order, the set that each finger swept, and whether either left the grid.
    """
    stops = [finger.stop(boxes, half_opening) for finger in fingers]
    moves = [_move(half_opening, number) for number in range(1, _count_moves(half_opening) + 1)]
    faces = [box.inner_face() for box in boxes]

    reached = {}  # Its keys keep their order.
    closings, leaves_grid = [set() for _ in fingers], False
    for index, move in enumerate(moves or [Interval(0, 0)]):
        # After the first move, only the inner faces reach anything new.
        leading = boxes if index == 0 else faces
        voxels = set()
        for finger, stop, closing in zip(fingers, stops, closings):
            if stop > move.high:
                continue
            travel = Interval(max(move.low, stop), move.high)
            swept = finger.sweep([box.moved(outward=travel) for box in leading])
            voxels |= swept.voxels
            closing |= swept.voxels
            leaves_grid |= swept.leaves_grid
        reached.update(dict.fromkeys(sorted(voxels)))
    return list(reached), closings, leaves_grid


def _box_of(block):
    """Returns the space that one of a finger's blocks takes up, with its pad at the grip point."""
    (low_x, low_y, low_z), (high_x, high_y, high_z) = block
    return Box(
        outward=Interval(low_x, high_x + 1),
        across=Interval(low_y - 0.5, high_y + 0.5),
        back=Interval(low_z - 0.5, high_z + 0.5),
    )


def _count_moves(start):
    """Returns how many moves it takes from `start` to 0. Each is one voxel's length, or what's left."""
    return math.ceil(start - STEP_ROUNDING)


def _move(start, number):
    """Returns the interval that one of those moves covers. They count from 1, and 0 is standing at the start."""
    if number == 0:
        return Interval(start, start)
    high = start - (number - 1)
    return Interval(max(high - 1, 0), high)


def _gripper_axes(direction, jaw):
    """Returns the axes along the jaws, across a finger, and from the tip back to the wrist."""
    back = _scaled(_unit(direction), -1)
    if jaw is not None:
        outward = _unit(_cross(_cross(back, _unit(jaw)), back))  # Its part that's square to `back`.
    elif math.hypot(back[0], back[1]) <= NEARLY_VERTICAL:
        outward = _unit((1, 0, -back[0] / back[2]))  # Along x, but square to the approach.
    else:
        outward = _unit((-back[1], back[0], 0))
    return outward, _cross(back, outward), back


def _rolled(outward, across, back, degrees):
    """Turns the gripper's axes about its approach, clockwise as seen from the wrist."""
    # Quarter turns only swap the axes, so they have no rounding to tilt the fingers by.
    rest = math.remainder(degrees, 90)
    for _ in range(round((math.remainder(degrees, 360) - rest) / 90) % 4):
        outward, across = _scaled(across, -1), outward

    cos, sin = math.cos(math.radians(rest)), math.sin(math.radians(rest))
    return (
        tuple(cos * x - sin * y for x, y in zip(outward, across)),
        tuple(sin * x + cos * y for x, y in zip(outward, across)),
        back,
    )


class _Finger:
    """Finds the voxels that boxes sweep, given where one finger's axes lie in the grid.

    A box's shadow on a line is the stretch that a voxel's center has to fall in, along that line, for
    the box to sweep the voxel. It's a plain (line, start, end), which is quicker to unpack for each row.
    """

    def __init__(self, grid, grip_point, axes):
        self.grid = grid
        self.grip_point = grip_point
        self.axes = axes

        # A box sweeps a voxel exactly when the voxel is in its shadow on every one of these lines.
        edges = [_cross(axis, other) for axis in axes for other in GRID_AXES]
        self.lines = {_unit(line) for line in [*GRID_AXES, *axes, *edges] if any(line)}

    def sweep(self, boxes):
        """Returns the boxes' voxels as a set, and whether any box leaves the grid."""
        voxels, leaves_grid = set(), False
        for box in boxes:
            block = self._block_around(box)
            leaves_grid |= min(block.low) < 0 or any(last >= size for last, size in zip(block.high, self.grid.size))
            voxels.update(self._voxels_in(block, self._all_shadows(box)))
        return Swept(voxels, leaves_grid)

    def stop(self, boxes, half_opening):
        """Returns how far out the pad is once the finger has closed on the part, or 0 if it misses."""
        contact = 0
        for box in boxes:
            path = box.moved(outward=Interval(0, half_opening))
            shadows = self._all_shadows(path)
            for voxel in self._voxels_in(self._block_around(path), shadows):
                if voxel in self.grid.part:
                    contact = max(contact, _depth(voxel, self.axes[0], shadows))
        return max(min(contact, half_opening) - PRESS, 0)

    def _shadow_on(self, line, box):
        start = end = _dot(line, self.grip_point)
        for axis, (low, high) in zip(self.axes, box):
            slope = _dot(line, axis)
            start += min(slope * low, slope * high)
            end += max(slope * low, slope * high)
        margin = sum(map(abs, line)) * (0.5 - RESTING)
        return line, start - margin, end + margin

    def _all_shadows(self, box):
        return [self._shadow_on(line, box) for line in self.lines]

    def _block_around(self, box):
        """Returns the lowest and the highest x, y and z that a box sweeps, in or out of the grid."""
        _, starts, ends = zip(*(self._shadow_on(axis, box) for axis in GRID_AXES))
        return Block(low=tuple(map(math.ceil, starts)), high=tuple(map(math.floor, ends)))

    def _voxels_in(self, block, shadows):
        """Returns the block's voxels that are in the grid, and in every shadow."""
        xs, ys, zs = (
            range(max(first, 0), min(last + 1, size))
            for first, last, size in zip(block.low, block.high, self.grid.size)
        )
        return [(x, y, z) for z in zs for y in ys for x in _row_in_shadows(xs, y, z, shadows)]


def _depth(voxel, outward, shadows):
    """Returns how far a box's inner face can move outward before the box lets go of a voxel."""
    return min(
        (_dot(line, voxel) - (start if slope > 0 else end)) / slope
        for line, start, end in shadows
        if (slope := _dot(line, outward)) != 0
    )


def _row_in_shadows(xs, y, z, shadows):
    """Returns those of a row's `xs` whose voxels are in every shadow."""
    first, last = xs.start, xs.stop - 1
    for (along_x, along_y, along_z), start, end in shadows:
        base = along_y * y + along_z * z
        if along_x == 0:
            if not start <= base <= end:
                return ()
        else:
            ends = (start - base) / along_x, (end - base) / along_x
            first, last = max(first, min(ends)), min(last, max(ends))
            if first > last:
                return ()
    return range(math.ceil(first), math.floor(last) + 1)


def _dot(a, b):
    return a[0] * b[0] + a[1] * b[1] + a[2] * b[2]


def _cross(a, b):
    return a[1] * b[2] - a[2] * b[1], a[2] * b[0] - a[0] * b[2], a[0] * b[1] - a[1] * b[0]


def _scaled(vector, factor):
    return tuple(part * factor for part in vector)


def _unit(vector):
    # Dividing by the largest part first keeps a huge or tiny vector's length accurate.
    largest = max(map(abs, vector))
    parts = [part / largest for part in vector]
    return _scaled(parts, 1 / math.hypot(*parts))
