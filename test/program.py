"""Runs the built program, whose path is in $PROGRAM."""
import json
import os
import pathlib
import re
import resource
import subprocess
from collections import namedtuple

# `seconds` is the processor time that the run took.
Result = namedtuple("Result", "exit_code stdout stderr seconds")


def run(tank, folder="out"):
    pathlib.Path("tank.json").write_text(json.dumps(tank))
    before = resource.getrusage(resource.RUSAGE_CHILDREN).ru_utime
    done = subprocess.run([os.environ["PROGRAM"], "tank.json", "--out", folder], encoding="utf-8", capture_output=True)
    return Result(done.returncode, done.stdout, done.stderr, resource.getrusage(resource.RUSAGE_CHILDREN).ru_utime - before)


def split_warnings(result):
    """Returns the list without its warnings, which have to be the terminal's, and the names in them."""
    pairs = [re.fullmatch('tank-shell: warning: "(.+)" and "(.+)" overlap', line).groups() for line in result.stderr.splitlines()]
    ending = "\n" * bool(pairs) + "".join('Warning: "%s" and "%s" overlap\n' % pair for pair in pairs)
    assert result.stdout.endswith(ending), "the list leaves out a warning"
    return result.stdout.removesuffix(ending), {name for pair in pairs for name in pair}
