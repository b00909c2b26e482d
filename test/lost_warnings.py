#!/usr/bin/env python3
"""Checks that a warning that can't be written changes neither the output nor the exit code."""

import os
import subprocess


def check(arguments, code):
    command = [os.environ["PROGRAM"], *arguments]
    usual = subprocess.run(command, capture_output=True)
    assert usual.returncode == code and usual.stdout and usual.stderr, usual

    reading_end, unread_pipe = os.pipe()
    os.close(reading_end)
    with open("/dev/full", "wb") as full_disk:
        for mishap in [{"stderr": full_disk}, {"stderr": unread_pipe}, {"preexec_fn": lambda: os.close(2)}]:
            result = subprocess.run(command, stdout=subprocess.PIPE, **mishap)
            assert (result.returncode, result.stdout) == (code, usual.stdout), (mishap, result)


check(["--policies", "200", "--csv"], 0)
check(["--policies", "200", "--csv", "--within", "1", "--stand-ins", "30"], 4)

with open("weighted.csv", "w") as file:
    file.write("id,product,age,smoker,amount,term,weight\nT3,term,44,no,250000,20,4\n")
check(["weighted.csv"], 0)
