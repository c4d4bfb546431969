#!/usr/bin/env python3
"""Kills the real model while the built program, $PROGRAM, is using it."""

import contextlib
import os
import signal
import sys
import time
import unittest
from pathlib import Path

sys.dont_write_bytecode = True
from helpers import PROJECT, report_of, start

CELL, TUBE, BAR = ((PROJECT / "testdata" / name).read_text() for name in ("cell.txt", "tube.txt", "bar.txt"))
GRASPS = "name,dx,dy,dz,standoff,opening\n" + "".join(
    f"g{n},{n % 5 - 2},{n % 3 - 1},-4,40,{20 + n % 40}\n" for n in range(120)
)


def descendants(pid):
    """Yields each process below this one, with the clock ticks that it has computed for."""
    try:
        for task in Path(f"/proc/{pid}/task").iterdir():
            for child in (task / "children").read_text().split():
                fields = Path(f"/proc/{child}/stat").read_text().rpartition(")")[2].split()
                yield int(child), int(fields[11])
                yield from descendants(child)
    except (FileNotFoundError, ProcessLookupError):
        return


def busy_models(program):
    """Yields each of the model's processes in turn, once it's well into the grasps."""
    seen = set()
    while program.poll() is None:
        for pid, ticks in descendants(program.pid):
            if pid not in seen and ticks >= os.sysconf("SC_CLK_TCK") // 2:
                seen.add(pid)
                yield pid
        time.sleep(0.01)


def kill_once(program):
    """Kills the model while it's sweeping. Like the next two, this returns how many it killed."""
    os.kill(next(busy_models(program)), signal.SIGKILL)
    return 1


def kill_twice(program):
    models = busy_models(program)
    os.kill(next(models), signal.SIGKILL)
    os.kill(next(models), signal.SIGKILL)
    return 2


def kill_again_as_it_restarts(program):
    model = next(busy_models(program))
    seen = {pid for pid, _ in descendants(program.pid)}
    os.kill(model, signal.SIGKILL)
    while not (restarted := [pid for pid, _ in descendants(program.pid) if pid not in seen]):
        assert program.poll() is None, "the program ended without restarting the model"
    os.kill(restarted[-1], signal.SIGKILL)
    return 2


class Crashes(unittest.TestCase):
    def report_despite(self, kill, cell, grasps, *options):
        """Checks that `kill` leaves a run's report as it is with no crash, and returns that report."""
        expected = report_of(start(cell, grasps, *options))
        program = start(cell, grasps, *options)
        kills = kill(program)
        report, errors = program.communicate()
        self.assertEqual(errors.count("The process for src/model was killed by signal"), kills, errors)
        self.assertEqual((program.returncode, report), (0, expected))
        return report

    def test_the_report_is_the_same_after_crashes(self):
        report = self.report_despite(kill_twice, CELL, GRASPS)
        self.assertIn("Usable", report)
        self.assertIn("Rejected", report)

    def test_a_crash_leaves_each_grasp_in_its_list(self):
        grasps = "name,dx,dy,dz,standoff,opening\n" + "".join(
            f"g{n},0,0,-1,{60 if n % 7 == 0 else 40},{10 + n % 5 * 15}\n" for n in range(60)
        )
        report = self.report_despite(kill_once, TUBE, grasps)
        for title in ["Usable", "Rejected", "No grip", "Not checked"]:
            self.assertIn(title, report)

    def test_a_crash_leaves_each_grasp_at_its_own_pose(self):
        poses = ["-24,0,0,0,1,0,", ",,,,,,", "16,0.5,0,,,,80", ",,,0,1,0,", "48,0,0,1,1,0,-45"]
        grasps = "name,dx,dy,dz,standoff,opening,x,y,z,jx,jy,jz,roll\n" + "".join(
            f"g{n},0,0,-1,20,30,{poses[n % 5]}\n" for n in range(150)
        )
        report = self.report_despite(kill_once, BAR, grasps)
        self.assertEqual(len({line.partition(": ")[2] for line in report.splitlines()} - {""}), 5)

    def test_a_crash_leaves_each_repeat_with_its_mark(self):
        grasps = "name,dx,dy,dz,standoff,opening,roll\n" + "".join(
            f"g{roll},0,0,-1,20,30,{roll}\n" for roll in range(0, 360, 4)
        )
        report = self.report_despite(kill_once, BAR, grasps, "--repeats")
        self.assertEqual(report.count("(same as "), 45)

    def test_a_crash_as_the_model_restarts_is_tried_again(self):
        grasps = "".join(GRASPS.splitlines(keepends=True)[:61])
        self.report_despite(kill_again_as_it_restarts, CELL, grasps)

    def test_a_crash_after_the_report_leaves_the_exit_code_alone(self):
        for delay_ms in range(20):
            with start(CELL, "name,dx,dy,dz,standoff,opening\na,0,0,-1,40,32\n") as program:
                self.assertEqual(program.stdout.readline(), "Usable, by clearance:\n")
                time.sleep(delay_ms / 2000)
                for pid, _ in list(descendants(program.pid))[-1:]:
                    with contextlib.suppress(ProcessLookupError):
                        os.kill(pid, signal.SIGKILL)
                self.assertEqual(program.wait(), 0)

    def test_a_cell_that_changed_before_a_crash_is_not_reloaded(self):
        program = start(CELL, GRASPS)
        model = next(busy_models(program))
        Path("cell.txt").write_text(CELL.replace("target 40", "target 41"))
        os.kill(model, signal.SIGKILL)
        report, errors = program.communicate()
        self.assertIn("the cell file changed during the run", errors)
        self.assertEqual((program.returncode, report), (3, ""))


if os.path.exists(f"/proc/self/task/{os.getpid()}/children"):
    unittest.main()
else:
    Path(os.environ["SKIP_FILE"]).write_text("finding the model's process needs Linux's /proc")
