"""A slow, exact model of what README.md and NOTES.md describe, and random cases to try it on.

It shares no code or method with model/, and has to stay that way. Its arithmetic is in fractions,
so it allows nothing for its own rounding.
"""

import itertools
import math
from collections import namedtuple
from fractions import Fraction

HALF = Fraction(1, 2)

# A finger has to get further than this inside a voxel to sweep it, or outside the grid to leave it.
ALLOWANCE = Fraction(1, 10_000)

# A block is a (low, high) pair for each axis. A grasp's lengths are in voxels, and its roll is a
# (cosine, sine) pair. What its row leaves blank is None.
Cell = namedtuple("Cell", "voxel_mm size target part fixture finger")
Grasp = namedtuple("Grasp", "direction standoff opening grip_point jaw roll", defaults=[None] * 3)


def voxels_of(blocks):
    return {
        voxel
        for block in blocks
        for voxel in itertools.product(*(range(low, high + 1) for low, high in block))
    }


def is_repeat(a, b):
    def numbers(grasp):
        return list(grasp.direction), grasp.standoff, grasp.opening, list(grasp.grip_point or (0, 0, 0))

    def either_way(vector):
        return vector and {tuple(vector), tuple(-part for part in vector)}

    return (
        numbers(a) == numbers(b)
        and either_way(a.jaw) == either_way(b.jaw)
        and either_way(a.roll or (1, 0)) == either_way(b.roll or (1, 0))
    )


def report(cell, grasps, marks_repeats=False):
    """Returns what the command prints for a dict of grasps by name. It sweeps even a repeat."""
    part, fixture = voxels_of(cell.part), voxels_of(cell.fixture)
    gaps, rejected, no_grip, unchecked = {}, {}, {}, {}
    for name, grasp in grasps.items():
        steps, closings, leaves_grid = sweep(cell, grasp)
        closing = len(steps) - 1
        forbidden = [fixture | part] * closing + [fixture]
        swept = [(step, voxel) for step, voxels in enumerate(steps) for voxel in voxels]
        contacts = [(step, voxel) for step, voxel in swept if voxel in forbidden[step]]
        misses = sum(part.isdisjoint(voxels) for voxels in closings)
        if contacts:
            step, voxel = contacts[0]
            obstacle = "fixture" if voxel in fixture else "part"
            when = f"{step} (closing)" if step == closing else step
            rejected[name] = f"meets the {obstacle} at step {when}, voxel {voxel}"
        elif leaves_grid:
            unchecked[name] = "the fingers leave the grid"
        elif misses:
            no_grip[name] = f"{'neither' if misses == 2 else 'only one'} finger meets the part"
        else:
            gaps[name] = min(
                sum(max(abs(a - b) - 1, 0) ** 2 for a, b in zip(voxel, other))
                for step, voxel in swept
                for other in forbidden[step]
            )

    verdicts = gaps | rejected | no_grip | unchecked

    def mark(name):
        for earlier in itertools.takewhile(lambda other: other != name, grasps):
            if marks_repeats and is_repeat(grasps[name], grasps[earlier]) and verdicts[name] == verdicts[earlier]:
                return f" (same as {earlier})"
        return ""

    def listed(reasons):
        return [f"{name}: {reason}{mark(name)}" for name, reason in reasons.items()]

    usable = []
    for place, name in enumerate(sorted(gaps, key=lambda name: -gaps[name]), start=1):
        hundredths = math.isqrt(math.floor(gaps[name] * (cell.voxel_mm * 100) ** 2))
        usable.append(f"{place}. {name}: {hundredths // 100}.{hundredths % 100:02} mm{mark(name)}")

    text = "" if usable else "No grasp is usable.\n"
    for title, lines in [
        ("Usable, by clearance", usable),
        ("Rejected", listed(rejected)),
        ("No grip", listed(no_grip)),
        ("Not checked", listed(unchecked)),
    ]:
        if lines:
            text += f"{title}:\n" + "".join(f"  {line}\n" for line in lines)
    return text


def sweep(cell, grasp):
    """Returns each step's voxels in order, each finger's in the closing, and if any left the grid."""
    half = grasp.opening / 2
    origin = [center + offset for center, offset in zip(cell.target, grasp.grip_point or (0, 0, 0))]

    def swept(side, last_pad, to_go):
        """Yields each voxel that a block sweeps, with the block's inner x and their overlap."""
        for box in boxes_of(cell, (last_pad, half), to_go):
            overlaps = _voxels_in_box(origin, axes_of(grasp, side), box)
            yield from ((voxel, box[0][0] - last_pad, overlap) for voxel, overlap in overlaps.items())

    def leaves_grid(side, last_pad):
        boxes = boxes_of(cell, (half, half), [grasp.standoff, 0]) + boxes_of(cell, (last_pad, half), [0])
        return any(
            not -HALF - ALLOWANCE <= part <= size - HALF + ALLOWANCE
            for box in boxes
            for corner in corners_of(origin, axes_of(grasp, side), box)
            for part, size in zip(corner, cell.size)
        )

    steps = [
        sorted({voxel for side in (1, -1) for voxel, _, _ in swept(side, half, to_go)})
        for to_go in [[grasp.standoff], *_moves(grasp.standoff)]
    ]

    # A finger reaches each voxel after some travel, and goes only a little past the part's first.
    part, first_move, closings, has_left = voxels_of(cell.part), {}, [], False
    for side in (1, -1):
        outward = axes_of(grasp, side)[0]
        travels = [
            (max(inner_x + half - _highest(outward, overlap), 0), voxel)
            for voxel, inner_x, overlap in swept(side, 0, [0])
        ]
        stop = min((travel for travel, voxel in travels if voxel in part), default=half) + ALLOWANCE
        for travel, voxel in travels:
            if travel < stop:
                first_move[voxel] = min(math.floor(travel), first_move.get(voxel, math.inf))
        closings.append({voxel for travel, voxel in travels if travel < stop})
        has_left |= leaves_grid(side, max(half - stop, 0))
    steps.append(sorted(first_move, key=lambda voxel: (first_move[voxel], voxel)))

    grid = voxels_of([[(0, side - 1) for side in cell.size]])
    inside = [[voxel for voxel in step if voxel in grid] for step in steps]
    return inside, [closing & grid for closing in closings], has_left


def boxes_of(cell, pads, to_go):
    """Returns the extents that each block covers between two places of its pad, and of its tip."""
    return [
        [
            (x[0] + min(pads), x[1] + 1 + max(pads)),
            (y[0] - HALF, y[1] + HALF),
            (z[0] - HALF + min(to_go), z[1] + HALF + max(to_go)),
        ]
        for x, y, z in cell.finger
    ]


def corners_of(origin, axes, extents):
    return [
        [origin[i] + sum(axis[i] * length for axis, length in zip(axes, corner)) for i in range(3)]
        for corner in itertools.product(*extents)
    ]


def _moves(distance):
    return [[distance, max(distance - 1, 0)], *_moves(distance - 1)] if distance > 0 else []


def axes_of(grasp, side=1):
    """Returns a finger's x, y and z, as directions in the grid."""
    x, y, back = _default_axes(grasp.direction)
    approach = [-part for part in back]
    if grasp.jaw:
        along = sum(a * b for a, b in zip(grasp.jaw, approach))
        square = _whole([a - along * b for a, b in zip(grasp.jaw, approach)])
        x = [Fraction(part, _length(square)) for part in square]
        y = _cross(x, approach)
    if grasp.roll:
        # To someone looking along an axis, a right-handed turn about it is clockwise.
        cos, sin = grasp.roll
        x, y = ([cos * a + sin * b for a, b in zip(axis, _cross(approach, axis))] for axis in (x, y))
    return [side * part for part in x], y, back


def _cross(a, b):
    return [a[i - 2] * b[i - 1] - a[i - 1] * b[i - 2] for i in range(3)]


def _default_axes(direction):
    dx, dy, dz = map(Fraction, direction)
    level, length = _length(direction[:2]), _length(direction)
    back = (-dx / length, -dy / length, -dz / length)
    if level == 0:
        return (1, 0, 0), (0, back[2], 0), back
    upward = (back[2] * dx / level, back[2] * dy / level, level / Fraction(length))
    return (dy / level, -dx / level, 0), upward, back


def _length(vector):
    squared = sum(part * part for part in vector)
    assert math.isqrt(squared) ** 2 == squared, "only whole lengths are exact"
    return math.isqrt(squared)


def _voxels_in_box(origin, axes, extents):
    """Returns the voxels that the box gets further inside than the allowance, in or out of the grid.

    Each is mapped to the inequalities that the box's points there solve.
    """
    # Each (a, b, c, d) says that a*x + b*y + c*z < d, measured from the origin.
    faces = []
    for axis, (low, high) in zip(axes, extents):
        faces += [_whole([*axis, high]), _whole([-part for part in (*axis, low)])]

    # For each of the grid's axes, this has the nearby indexes, and the two faces of each one's slab.
    nearby = []
    for i, corners in enumerate(zip(*corners_of(origin, axes, extents))):
        up = [int(i == j) for j in range(3)]
        nearby.append({
            index: [
                _whole([*up, index + HALF - ALLOWANCE - origin[i]]),
                _whole([-part for part in (*up, index - HALF + ALLOWANCE - origin[i])]),
            ]
            for index in range(math.floor(min(corners)), math.ceil(max(corners)) + 1)
        })

    voxels = {}
    for x, y, z in itertools.product(*nearby):
        rows = faces + nearby[0][x] + nearby[1][y] + nearby[2][z]
        if _has_solution(rows):
            voxels[x, y, z] = rows
    return voxels


def _whole(row):
    scale = math.lcm(*(Fraction(part).denominator for part in row))
    return tuple(int(part * scale) for part in row)


def _has_solution(rows):
    """Solves strict inequalities, one variable at a time."""
    if any(row[-1] <= 0 and not any(row[:-1]) for row in rows):
        return False
    return not rows or len(rows[0]) == 1 or _has_solution(_without_first_variable(rows))


def _highest(axis, rows):
    """Returns how far along an axis the solutions go, as the limit on a fourth variable."""
    rows = [(a, b, c, 0, d) for a, b, c, d in rows] + [_whole([*(-part for part in axis), 1, 0])]
    for _ in range(3):
        rows = _without_first_variable(rows)
    return min(Fraction(limit, factor) for factor, limit in rows if factor > 0)


def _without_first_variable(rows):
    """This is a step of Fourier-Motzkin elimination."""
    above, below = [row for row in rows if row[0] > 0], [row for row in rows if row[0] < 0]
    return [row[1:] for row in rows if row[0] == 0] + [
        [a[0] * q - b[0] * p for p, q in zip(a[1:], b[1:])] for a in above for b in below
    ]


# Each has a whole length, and so does its horizontal part.
DIRECTIONS = [
    (0, 0, 1), (0, 0, 1), (1, 0, 0), (3, 4, 0), (3, 0, 4), (12, 0, 5), (3, 4, 12), (9, 12, 8),
    (12, 16, 21), (40, 0, 399),
]


def random_grasp(rng):
    dx, dy, dz = (part * rng.choice((1, -1)) for part in rng.choice(DIRECTIONS))
    direction = rng.choice([(dx, dy, dz), (dy, dx, dz)])
    return Grasp(direction, Fraction(rng.randint(0, 12), 4), Fraction(rng.randint(0, 16), 2))


def random_posed_grasp(rng):
    """Returns a grasp that has each group of the pose's columns two times in three."""
    grasp = random_grasp(rng)
    if rng.randrange(3):
        grasp = grasp._replace(grip_point=[Fraction(rng.randint(-4, 4), 4) for _ in range(3)])
    if rng.randrange(3):
        square, _, back = axes_of(grasp._replace(roll=_random_turn(rng)))
        lean = rng.choice([0, 1, -2, 50])
        grasp = grasp._replace(jaw=_whole([a + lean * b for a, b in zip(square, back)]))
    if rng.randrange(3):
        grasp = grasp._replace(roll=_random_turn(rng))
    return grasp


def _random_turn(rng):
    sides = rng.choice([(1, 0), (1, 0), (3, 4), (5, 12), (40, 399)])
    return [Fraction(side * rng.choice((1, -1)), _length(sides)) for side in rng.sample(sides, 2)]


def random_cell(rng):
    size = [rng.randint(11, 17) for _ in range(3)]
    target = [side // 2 + rng.randint(-2, 2) for side in size]

    def blocks(count, ranges):
        def extent(low, high):
            start = rng.randint(low, high)
            return start, min(start + rng.randint(0, 1), high)

        return [[extent(*bounds) for bounds in ranges] for _ in range(count)]

    return Cell(
        voxel_mm=Fraction(rng.choice(["0.1", "0.7", "1", "2.5"])),
        size=size,
        target=target,
        part=blocks(rng.randint(1, 2), [(middle - 1, middle + 1) for middle in target]),
        fixture=blocks(rng.randint(0, 12), [(0, side - 1) for side in size]),
        finger=blocks(rng.randint(1, 3), [(0, 2), (-1, 1), (-1, 2)]),
    )


def cell_text(cell):
    def words(numbers):
        return " ".join(map(str, numbers))

    lines = [f"voxel {float(cell.voxel_mm)}", f"grid {words(cell.size)}", f"target {words(cell.target)}"]
    for keyword in ("part", "fixture", "finger"):
        for block in getattr(cell, keyword):
            low, high = zip(*block)
            lines.append(f"{keyword} {words(low)}  {words(high)}")
    return "\n".join(lines)


def millimeters(cell, grasp):
    """Returns the standoff and the opening, rounded as they would be in a file."""
    return float(grasp.standoff * cell.voxel_mm), float(grasp.opening * cell.voxel_mm)


def pose_numbers(cell, grasp):
    """Returns the grip point in mm, the jaw direction and the roll in degrees, or None for each."""
    return (
        grasp.grip_point and [float(part * cell.voxel_mm) for part in grasp.grip_point],
        grasp.jaw,
        grasp.roll and math.degrees(math.atan2(grasp.roll[1], grasp.roll[0])),
    )
