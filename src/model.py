"""The Python side of model.stet, which converts between its types and the voxel model's."""

import hashlib
import os
import stat
from functools import cached_property

import swept_volume
import voxel_grid
from stet import Bounds, Cell, Fingers, Layout, Loaded, Run, Solid, Sweep, Voxel


class Scene:
    def __init__(self, file, digest):
        self.file = file
        self.digest = digest

    @staticmethod
    def open(file, digest):
        return Scene(file, digest)

    # Loading waits for the first question, since a crash in `open` couldn't be retried.
    @cached_property
    def grid(self):
        with open(self.file, "rb") as file:
            contents = file.read()

        # After a crash, a different file would give the later grasps a different cell.
        if hashlib.sha256(contents).hexdigest() != self.digest:
            raise RuntimeError("the cell file changed during the run")
        return voxel_grid.Grid(contents.decode("utf-8-sig", errors="replace"))

    def layout(self):
        if advice := _advice_if_unreadable(self.file):
            return Loaded.invalid(advice)
        try:
            return Loaded.valid(_layout(self.grid))
        except voxel_grid.FormatError as error:
            return Loaded.invalid(str(error))

    def sweep(self, grasp, _bounds, _voxel_mm):
        swept = swept_volume.sweep(
            self.grid,
            _triple(grasp.approach),
            grasp.standoff,
            grasp.opening,
            grip_point_mm=_triple(grasp.pose.grip_point),
            jaw=None if grasp.pose.jaw is None else _triple(grasp.pose.jaw),
            roll_degrees=grasp.pose.roll,
        )
        return Sweep(
            steps=[[Voxel(*voxel) for voxel in step] for step in swept.steps],
            closing_fingers=[_fingers(voxel, *swept.closings) for voxel in swept.steps[-1]],
            leaves_grid=swept.leaves_grid,
        )


def _advice_if_unreadable(path):
    """Returns what the user should do if the model can't read a file that the command could, or None.

    A name such as /dev/stdin means something else here, and the sandbox keeps the model out of some
    folders, such as /dev/shm.
    """
    try:
        if not _is_file(path):
            return "the model can't find it by this name, so give the file's own path, in UTF-8"
        with open(path, "rb") as file:
            file.read(1)
    except PermissionError:
        return "the model isn't allowed to read it here, so move it, or a copy, to an ordinary folder"
    return None


def _is_file(path):
    """Unlike os.path.isfile, this doesn't take a path that's denied for one that's missing."""
    try:
        return stat.S_ISREG(os.stat(path).st_mode)
    except PermissionError:
        raise
    except OSError:
        return False


def _layout(grid):
    return Layout(
        voxel_mm=grid.voxel_mm,
        bounds=Bounds(*grid.size),
        target=Voxel(*grid.target),
        cell=Cell(part=_solid(grid.part), fixture=_solid(grid.fixture)),
        has_symmetric_finger=grid.has_symmetric_finger(),
    )


def _triple(vector):
    return vector.x, vector.y, vector.z


def _fingers(voxel, first, second):
    if voxel not in second:
        return Fingers.first
    return Fingers.both if voxel in first else Fingers.second


def _solid(solid):
    _, rows, layers = solid.size
    return Solid([
        _trimmed([[Run(*run) for run in solid.runs(y, z)] for y in range(rows)])
        for z in range(layers)
    ])


def _trimmed(rows):
    """Leaves out a layer's last empty rows, which the search for clearance then skips."""
    while rows and not rows[-1]:
        rows.pop()
    return rows
