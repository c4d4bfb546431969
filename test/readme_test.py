#!/usr/bin/env python3
"""Runs each example in README.md with the built program, $PROGRAM, and compares what it prints."""

import os
import re
import shutil
import subprocess
import sys
import unittest
from pathlib import Path

sys.dont_write_bytecode = True
from helpers import PROJECT


def examples():
    """Yields each command in a console block, with the output that's shown below it."""
    for block in re.findall(r"^```console\n(.*?)^```", (PROJECT / "README.md").read_text(), re.M | re.S):
        for example in re.split(r"^\$ ", block, flags=re.M)[1:]:
            yield example.split("\n", 1)


class Readme(unittest.TestCase):
    maxDiff = None

    def test_every_example_runs_as_shown(self):
        shutil.copytree(PROJECT / "testdata", "testdata")
        Path("out").mkdir()
        Path("out/sweepcheck").symlink_to(os.environ["PROGRAM"])

        runs = 0
        for command, shown in examples():
            with self.subTest(command):
                result = subprocess.run(command, shell=True, capture_output=True, text=True)
                self.assertEqual((result.returncode, result.stdout, result.stderr), (0, shown, ""))
            runs += command.startswith("out/sweepcheck")
        self.assertGreaterEqual(runs, 4)


unittest.main()
