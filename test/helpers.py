"""What the Python tests share. Importing this also lets them import the modules in model/.

A row of a grasps file is a dict by column, in which a column that's left out is blank.
"""

import os
import subprocess
import sys
from pathlib import Path

PROJECT = Path(__file__).resolve().parent.parent
sys.path.insert(0, str(PROJECT / "model"))

import plain_model
from swept_volume import sweep
from voxel_grid import Grid

REQUIRED_COLUMNS = ["name", "dx", "dy", "dz", "standoff", "opening"]
COLUMNS = [*REQUIRED_COLUMNS, "x", "y", "z", "jx", "jy", "jz", "roll"]


def start(cell_text, grasps_text, *options, folder="."):
    """Writes the two files, and starts the built program, $PROGRAM, on them."""
    Path(folder, "cell.txt").write_text(cell_text)
    Path(folder, "grasps.csv").write_text(grasps_text)
    command = [os.environ["PROGRAM"], *options, "cell.txt", "grasps.csv"]
    return subprocess.Popen(command, cwd=folder, stdout=subprocess.PIPE, stderr=subprocess.PIPE, text=True)


def report_of(program):
    """Waits for a started program, which has to succeed with no message, and returns its report."""
    report, errors = program.communicate()
    if program.returncode != 0 or errors:
        raise AssertionError(f"the exit code was {program.returncode}, and the messages were: {errors}")
    return report


def run(cell, rows, *options, columns=COLUMNS):
    """Returns the program's report on these rows, in one of the plain model's cells."""
    lines = [columns, *([row.get(column, "") for column in columns] for row in rows)]
    grasps_text = "".join(",".join(map(str, line)) + "\n" for line in lines)
    return report_of(start(plain_model.cell_text(cell), grasps_text, *options))


def row_of(name, cell, grasp):
    """Returns the row for one of the plain model's grasps."""
    point, jaw, roll = plain_model.pose_numbers(cell, grasp)
    row = dict(zip(REQUIRED_COLUMNS, [name, *grasp.direction, *plain_model.millimeters(cell, grasp)]))
    row.update(zip(["x", "y", "z"], point or []))
    row.update(zip(["jx", "jy", "jz"], jaw or []))
    if roll is not None:
        row["roll"] = roll
    return row


def rows_of(cell, grasps):
    """Returns the rows for a dict of grasps by name."""
    return [row_of(name, cell, grasp) for name, grasp in grasps.items()]


def grid_of(cell):
    """Loads one of the plain model's cells into the real model."""
    return Grid(plain_model.cell_text(cell))


def real_sweep(cell, grasp):
    """Returns the real model's answer to what plain_model.sweep is asked."""
    point, jaw, roll = plain_model.pose_numbers(cell, grasp)
    lengths = plain_model.millimeters(cell, grasp)
    return sweep(grid_of(cell), grasp.direction, *lengths, point or (0, 0, 0), jaw, roll or 0)


def with_part_between_pads(cell, rng):
    """Puts a small part at the cell's target, and a pad in line with it. Few grasps grip a random part."""
    return cell._replace(
        part=[[(middle, middle + rng.randint(0, 1)) for middle in cell.target]],
        finger=[[(0, 0)] * 3, *cell.finger[1:]],
    )
