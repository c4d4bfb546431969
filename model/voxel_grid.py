"""Loads a robot cell and its gripper as a voxel grid. README.md describes the file."""

import math
import re
from bisect import bisect_left
from collections import namedtuple

# The voxels from one corner to the other, inclusive. Each corner is (x, y, z).
Block = namedtuple("Block", "low high")

# A finger is long in z, so it's cut across that first, and then across x. With y last, each block is a
# whole run of voxels in y, so a shape that's symmetric in y has symmetric blocks.
CUTTING_ORDER = (2, 0, 1)

SETTINGS = ("voxel", "grid", "target")
SOLIDS = ("part", "fixture", "finger")


class FormatError(Exception):
    """The file isn't a valid cell."""


class Solid:
    """A set of the grid's voxels."""

    def __init__(self, size, blocks):
        self.size = size
        self.occupied = bytearray(math.prod(size))
        for low, high in blocks:
            row = b"\1" * (high[0] - low[0] + 1)
            for z in range(low[2], high[2] + 1):
                for y in range(low[1], high[1] + 1):
                    start = self._index(low[0], y, z)
                    self.occupied[start : start + len(row)] = row

    def _index(self, x, y, z):
        return (z * self.size[1] + y) * self.size[0] + x

    def __contains__(self, voxel):
        return self.occupied[self._index(*voxel)] == 1

    def runs(self, y, z):
        """Returns the first and last x of each run of voxels in a row."""
        start = self._index(0, y, z)
        row = self.occupied[start : start + self.size[0]]
        return [(run.start(), run.end() - 1) for run in re.finditer(b"\1+", row)]


class Grid:
    """The cell, and the shape of one finger. The other finger is its mirror image."""

    def __init__(self, text):
        lines = _lines_by_keyword(text)
        self.voxel_mm = _read_one(lines, "voxel", _voxel_mm)
        self.size = _read_one(lines, "grid", _size)
        self.diagonal = math.hypot(*self.size)
        # Clearances are worked out in hundredths of a millimeter, and one mustn't overflow.
        if math.isinf(self.diagonal * self.voxel_mm * 100):
            raise FormatError("the grid is too long to measure in millimeters")
        self.target = _read_one(lines, "target", self._target)
        self.finger = sorted(_joined(_read_some(lines, "finger", self._finger_block)))
        try:
            self.part = Solid(self.size, _read_some(lines, "part", self._cell_block))
            self.fixture = Solid(self.size, _read_all(lines, "fixture", self._cell_block))
        except (MemoryError, OverflowError):
            raise FormatError("the grid doesn't fit in memory") from None

    def has_symmetric_finger(self):
        """Says whether the finger is its own mirror image in y, so a half turn only swaps the two."""
        mirrored = {
            Block((low[0], -high[1], low[2]), (high[0], -low[1], high[2])) for low, high in self.finger
        }
        return mirrored == set(self.finger)

    def _holds(self, voxel):
        return all(0 <= index < size for index, size in zip(voxel, self.size))

    def _target(self, words):
        target = _triple(words)
        if not self._holds(target):
            raise FormatError("must be inside the grid")
        return target

    def _cell_block(self, words):
        block = _block(words)
        if not (self._holds(block.low) and self._holds(block.high)):
            raise FormatError("must be inside the grid")
        return block

    def _finger_block(self, words):
        block = _block(words)
        if block.low[0] < 0:
            raise FormatError("x counts outward from the pad, so it can't be negative")
        if any(abs(index) > self.diagonal for index in block.low + block.high):
            raise FormatError("can't fit in the grid")
        return block


def _joined(blocks, axes=CUTTING_ORDER):
    """Returns the blocks' voxels as a set of large blocks that don't overlap, and depend only on the shape.

    This cuts the shape across the first of the axes, and joins each cross-section along the others.
    """
    axis, other_axes = axes[0], axes[1:]
    if not other_axes:
        return _joined_in_line(blocks, axis)

    # The cross-section can only change where a block begins or ends. Each is flattened to 0 on this
    # axis, so that it can be compared with the next.
    cuts = sorted({cut for low, high in blocks for cut in (low[axis], high[axis] + 1)})
    sections = [set() for _ in cuts]
    for block in blocks:
        flat = _with_ends(block, axis, 0, 0)
        for section in sections[bisect_left(cuts, block.low[axis]) : bisect_left(cuts, block.high[axis] + 1)]:
            section.add(flat)

    # Each piece of a cross-section goes on for as long as the next ones have it too.
    joined, starts = set(), {}
    for cut, section in zip(cuts, sections):
        pieces = _joined(section, other_axes)
        joined.update(
            _with_ends(piece, axis, start, cut - 1) for piece, start in starts.items() if piece not in pieces
        )
        starts = {piece: starts.get(piece, cut) for piece in pieces}
    return joined


def _joined_in_line(blocks, axis):
    """Joins the blocks that touch or overlap. They differ only along this axis, so that's how they sort."""
    runs = []
    for block in sorted(blocks):
        if runs and block.low[axis] <= runs[-1].high[axis] + 1:
            runs[-1] = Block(runs[-1].low, max(runs[-1].high, block.high))
        else:
            runs.append(block)
    return set(runs)


def _with_ends(block, axis, first, last):
    """Returns the block with these ends on one axis."""
    low, high = list(block.low), list(block.high)
    low[axis], high[axis] = first, last
    return Block(tuple(low), tuple(high))


def _lines_by_keyword(text):
    lines = {keyword: [] for keyword in SETTINGS + SOLIDS}
    for number, line in enumerate(text.splitlines(), start=1):
        words = line.partition("#")[0].split()
        if not words:
            continue
        if words[0] not in lines:
            raise FormatError(f"expected one of {', '.join(lines)}, on line {number}")
        lines[words[0]].append((number, words[1:]))
    return lines


def _read_all(lines, keyword, read):
    values = []
    for number, words in lines[keyword]:
        try:
            values.append(read(words))
        except FormatError as error:
            raise FormatError(f"{keyword}: {error}, on line {number}") from None
    return values


def _read_some(lines, keyword, read):
    if not lines[keyword]:
        raise FormatError(f"there's no {keyword} line")
    return _read_all(lines, keyword, read)


def _read_one(lines, keyword, read):
    if len(lines[keyword]) > 1:
        raise FormatError(f"{keyword}: can only be given once, on line {lines[keyword][1][0]}")
    return _read_some(lines, keyword, read)[0]


def _voxel_mm(words):
    try:
        (length,) = map(float, words)
    except ValueError:
        raise FormatError("expected one number") from None
    if not 0 < length < math.inf:
        raise FormatError("must be a length above 0")
    return length


def _triple(words):
    try:
        x, y, z = map(int, words)
    except ValueError:
        raise FormatError("expected x, y and z as whole numbers") from None
    return x, y, z


def _size(words):
    size = _triple(words)
    if not all(0 < side < 2**63 for side in size):
        raise FormatError("each side must be a count of 1 or more")
    return size


def _block(words):
    """Reads one voxel, or two opposite corners."""
    first = _triple(words[:3])
    second = _triple(words[3:]) if words[3:] else first
    return Block(tuple(map(min, first, second)), tuple(map(max, first, second)))
