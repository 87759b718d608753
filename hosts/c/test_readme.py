"""Runs README.md's examples as they're shown, with the library that's built in LIBRARY."""

import os
import pathlib
import re
import shutil
import subprocess
import tempfile
import unittest

PROJECT = pathlib.Path(__file__).resolve().parents[2]
README = (PROJECT / "README.md").read_text(encoding="utf-8")
RELEASE = "stet release upload.stet --lib c -o out\n"


def blocks_under(heading):
    """Returns the code blocks in one section."""
    section = README.split(f"\n## {heading}\n")[1].split("\n## ")[0]
    return re.findall(r"^```\w*\n(.*?)^```$", section, re.MULTILINE | re.DOTALL)


class Readme(unittest.TestCase):
    def run_commands(self, commands):
        """Returns what they print. The release has been made already, so it's left out."""
        self.assertTrue(commands.startswith(RELEASE))
        with tempfile.TemporaryDirectory() as top:
            shutil.copytree(os.environ["LIBRARY"], f"{top}/out")
            shutil.copytree(PROJECT / "hosts", f"{top}/hosts")
            script = commands.removeprefix(RELEASE)
            done = subprocess.run(["sh", "-ec", script], cwd=top, capture_output=True, timeout=120)
        self.assertEqual((done.returncode, done.stderr), (0, b""))
        return done.stdout.decode()

    def test_the_c_example_builds_and_runs_as_shown(self):
        source, commands, printed = blocks_under("Call it from C")
        self.assertEqual(source, (PROJECT / "hosts/c/example.c").read_text())
        self.assertEqual(self.run_commands(commands), printed)

    def test_the_small_caller_builds_and_runs_as_shown(self):
        commands, printed = blocks_under("The small caller")
        self.assertEqual(self.run_commands(commands), printed)
