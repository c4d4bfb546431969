#!/usr/bin/env python3
"""Kills the real model while the built program, $PROGRAM, is using it."""

import contextlib
import os
import signal
import subprocess
import time
import unittest
from pathlib import Path

TESTDATA = Path(__file__).resolve().parent.parent / "testdata"
CELL = (TESTDATA / "cell.txt").read_text()
GRASPS = "name,dx,dy,dz,standoff,opening\n" + "".join(
    f"g{n},{n % 5 - 2},{n % 3 - 1},-4,40,{20 + n % 40}\n" for n in range(120)
)


def start(grasps=GRASPS, cell=CELL, options=()):
    Path("cell.txt").write_text(cell)
    Path("grasps.csv").write_text(grasps)
    command = [os.environ["PROGRAM"], *options, "cell.txt", "grasps.csv"]
    return subprocess.Popen(command, stdout=subprocess.PIPE, stderr=subprocess.PIPE, text=True)


def descendants(pid):
    """Yields each process below this one, with the clock ticks that it has computed for."""
    try:
        for task in Path(f"/proc/{pid}/task").iterdir():
            for child in (task / "children").read_text().split():
                fields = Path(f"/proc/{child}/stat").read_text().rpartition(")")[2].split()
                yield int(child), int(fields[11])
                yield from descendants(child)
    except (FileNotFoundError, ProcessLookupError):
        return


def busy_models(program):
    """Yields each of the model's processes in turn, once it's well into the grasps."""
    seen = set()
    while program.poll() is None:
        for pid, ticks in descendants(program.pid):
            if pid not in seen and ticks >= os.sysconf("SC_CLK_TCK") // 2:
                seen.add(pid)
                yield pid
        time.sleep(0.01)


class Crashes(unittest.TestCase):
    def test_the_report_is_the_same_after_crashes(self):
        expected, _ = start().communicate()
        self.assertIn("Usable", expected)
        self.assertIn("Rejected", expected)

        program = start()
        models = busy_models(program)
        os.kill(next(models), signal.SIGKILL)
        os.kill(next(models), signal.SIGKILL)
        report, errors = program.communicate()
        self.assertEqual(errors.count("killed by signal"), 2)
        self.assertEqual((program.returncode, report), (0, expected))

    def test_a_crash_leaves_each_grasp_in_its_list(self):
        tube = (TESTDATA / "tube.txt").read_text()
        grasps = "name,dx,dy,dz,standoff,opening\n" + "".join(
            f"g{n},0,0,-1,{60 if n % 7 == 0 else 40},{10 + n % 5 * 15}\n" for n in range(60)
        )
        expected, _ = start(grasps, tube).communicate()
        for title in ["Usable", "Rejected", "No grip", "Not checked"]:
            self.assertIn(title, expected)

        program = start(grasps, tube)
        os.kill(next(busy_models(program)), signal.SIGKILL)
        report, errors = program.communicate()
        self.assertEqual(errors.count("killed by signal"), 1)
        self.assertEqual((program.returncode, report), (0, expected))

    def test_a_crash_leaves_each_grasp_at_its_own_pose(self):
        bar = (TESTDATA / "bar.txt").read_text()
        poses = ["-24,0,0,0,1,0,", ",,,,,,", "16,0.5,0,,,,80", ",,,0,1,0,", "48,0,0,1,1,0,-45"]
        grasps = "name,dx,dy,dz,standoff,opening,x,y,z,jx,jy,jz,roll\n" + "".join(
            f"g{n},0,0,-1,20,30,{poses[n % 5]}\n" for n in range(150)
        )
        expected, _ = start(grasps, bar).communicate()
        self.assertEqual(len({line.partition(": ")[2] for line in expected.splitlines()} - {""}), 5)

        program = start(grasps, bar)
        os.kill(next(busy_models(program)), signal.SIGKILL)
        report, errors = program.communicate()
        self.assertEqual(errors.count("killed by signal"), 1)
        self.assertEqual((program.returncode, report), (0, expected))

    def test_a_crash_leaves_each_repeat_with_its_mark(self):
        bar = (TESTDATA / "bar.txt").read_text()
        grasps = "name,dx,dy,dz,standoff,opening,roll\n" + "".join(
            f"g{roll},0,0,-1,20,30,{roll}\n" for roll in range(0, 360, 4)
        )
        expected, _ = start(grasps, bar, ["--repeats"]).communicate()
        self.assertEqual(expected.count("(same as "), 45)

        program = start(grasps, bar, ["--repeats"])
        os.kill(next(busy_models(program)), signal.SIGKILL)
        report, errors = program.communicate()
        self.assertEqual(errors.count("killed by signal"), 1)
        self.assertEqual((program.returncode, report), (0, expected))

    def test_a_crash_as_the_model_restarts_is_tried_again(self):
        grasps = "".join(GRASPS.splitlines(keepends=True)[:61])
        expected, _ = start(grasps).communicate()

        program = start(grasps)
        model = next(busy_models(program))
        seen = {pid for pid, _ in descendants(program.pid)}
        os.kill(model, signal.SIGKILL)
        while not (restarted := [pid for pid, _ in descendants(program.pid) if pid not in seen]):
            self.assertIsNone(program.poll())
        os.kill(restarted[-1], signal.SIGKILL)
        report, errors = program.communicate()
        self.assertEqual(errors.count("The process for src/model was killed"), 2)
        self.assertEqual((program.returncode, report), (0, expected))

    def test_a_crash_after_the_report_leaves_the_exit_code_alone(self):
        for delay_ms in range(20):
            with start("name,dx,dy,dz,standoff,opening\na,0,0,-1,40,32\n") as program:
                self.assertEqual(program.stdout.readline(), "Usable, by clearance:\n")
                time.sleep(delay_ms / 2000)
                for pid, _ in list(descendants(program.pid))[-1:]:
                    with contextlib.suppress(ProcessLookupError):
                        os.kill(pid, signal.SIGKILL)
                self.assertEqual(program.wait(), 0)

    def test_a_cell_that_changed_before_a_crash_is_not_reloaded(self):
        program = start()
        model = next(busy_models(program))
        Path("cell.txt").write_text(CELL.replace("target 40", "target 41"))
        os.kill(model, signal.SIGKILL)
        report, errors = program.communicate()
        self.assertIn("the cell file changed during the run", errors)
        self.assertEqual((program.returncode, report), (3, ""))


if os.path.exists(f"/proc/self/task/{os.getpid()}/children"):
    unittest.main()
else:
    Path(os.environ["SKIP_FILE"]).write_text("finding the model's process needs Linux's /proc")
