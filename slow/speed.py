#!/usr/bin/env python3
"""Holds --within to the owner's limit on time for 100,000 policies. Run it as PROGRAM=tmp/main slow/speed.py."""

import os
import subprocess
import time


def seconds_for(*arguments):
    start = time.monotonic()
    subprocess.run([os.environ["PROGRAM"], *arguments], stdout=subprocess.DEVNULL, check=True)
    return time.monotonic() - start


ordinary = seconds_for("--policies", "100000")
within = seconds_for("--policies", "100000", "--within", "2")
assert within <= 3 * ordinary, (within, ordinary)
