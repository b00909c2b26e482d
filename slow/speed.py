#!/usr/bin/env python3
"""Holds the program to the owner's limits on time for 100,000 policies. Run it as PROGRAM=tmp/main slow/speed.py."""

import os
import subprocess
import time


def seconds_for(*arguments):
    start = time.monotonic()
    subprocess.run([os.environ["PROGRAM"], *arguments], stdout=subprocess.DEVNULL, check=True)
    return time.monotonic() - start


ordinary = seconds_for("--policies", "100000")
within = seconds_for("--policies", "100000", "--within", "2")
assert within <= 3 * ordinary, (within, ordinary)

# Trying every size may take twice as long as trying one, and no one size is quicker than the smallest.
one_size = seconds_for("--policies", "100000", "--stand-ins", "3")
every_size = seconds_for("--policies", "100000", "--stand-ins", "64")
assert max(ordinary, every_size) <= 2 * one_size, (ordinary, every_size, one_size)
