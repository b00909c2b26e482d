#!/usr/bin/env python3
"""Breaks the old module in a copy of the built program, in ways that a fake in Stet can't."""

import os
import shutil
import subprocess
from pathlib import Path

shutil.copy(os.environ["PROGRAM"], "main")
shutil.copytree(os.environ["PROGRAM"] + ".foreign", "main.foreign", symlinks=True)
[module] = Path("main.foreign").rglob("model_points.py")
source = module.read_text()


def run_with(change):
    """Runs the program with some lines added at the end of the module."""
    module.write_text(f"{source}\nimport os\n{change}\n")
    shutil.rmtree(module.parent / "__pycache__", ignore_errors=True)
    return subprocess.run(["./main", "--policies", "5"], capture_output=True, text=True)


def expect_refusal(change, message):
    result = run_with(change)
    assert (result.returncode, result.stdout) == (1, ""), (change, result)
    assert result.stderr.splitlines()[-1] == f"standins: the Python module {message}", (change, result)


unchanged = run_with("")
assert unchanged.returncode == 0 and "\nKept the " in unchanged.stdout, unchanged

FUNCTIONS = ["make_up_policies", "group_by_age_band", "project"]
UNUSABLE = "stopped, or gave an answer of the wrong kind or out of range"

for function in FUNCTIONS:
    expect_refusal(f"def {function}(*_): raise ValueError('boom')", 'failed: "ValueError: boom"')
    expect_refusal(f"def {function}(*_): raise SystemExit(0)", UNUSABLE)
    expect_refusal(f"def {function}(*_): os._exit(0)", UNUSABLE)

for payouts in ["[-0.01] * n", "[1e13 + 0.01] * n", "[1e30] * n", "[1] * (n - 1)", "[1] * (n + 1)", "[1] * 50"]:
    expect_refusal(f"def project(policy, basis, n): return {payouts}", UNUSABLE)

for stand_ins in ["[-1] * 5", "[None] * 5", "None"]:
    expect_refusal(f"def group_by_age_band(_): return {stand_ins}", UNUSABLE)

expect_refusal("def make_up_policies(*_): return [Policy(c, 'term', 121, False, 1, 1) for c in 'abcde']", UNUSABLE)

# Whichever function gives it, an answer is only taken as a list or a tuple of the right kind of item. Each of these
# is made from the right answer.
WRONG_KINDS = [
    "dict(enumerate(answer))",
    "dict.fromkeys(answer)",
    "set(answer)",
    "set(range(len(answer)))",
    "bytes(range(len(answer)))",
    "[str(item) for item in answer]",
    "[[item] for item in answer]",
    "[bool(item) for item in answer]",
]


def outcome(function, new_answer):
    result = run_with(f"right = {function}\ndef {function}(*args):\n answer = right(*args)\n return {new_answer}")
    return result.returncode, result.stdout


assert all(outcome(function, "tuple(answer)") == (0, unchanged.stdout) for function in FUNCTIONS)
accepted = [(function, kind) for function in FUNCTIONS for kind in WRONG_KINDS if outcome(function, kind) != (1, "")]
assert not accepted, accepted

# Looping over payouts that are keyed by year would give the years.
by_year = run_with("def project(policy, basis, n): return dict.fromkeys(range(n), 1000.0)")
assert (by_year.returncode, by_year.stdout) == (1, ""), by_year

# A module that can't be imported stops the program before main, with the runtime's own code.
unloadable = run_with("import no_such_module")
assert (unloadable.returncode, unloadable.stdout) == (2, ""), unloadable
