#!/usr/bin/env python3
"""Audits the built program's report as an actuary would, from the printed text and the old module alone."""

import csv
import math
import os
import random
import subprocess
import sys
from collections import Counter
from fractions import Fraction
from pathlib import Path

sys.dont_write_bytecode = True
sys.path.insert(0, str(Path(__file__).resolve().parent.parent / "legacy"))
from model_points import Basis, Policy, make_up_policies, project

YEARS = 50
FITTING = {
    "central": Basis(1, 0.01, 0, 0.04, 0.02),
    "short lives": Basis(1.25, 0, 0, 0.04, 0.02),
    "long lives": Basis(0.8, 0.02, 0, 0.04, 0.02),
    "many lapses": Basis(1, 0.01, 0, 0.08, 0.02),
    "high inflation": Basis(1, 0.01, 0, 0.04, 0.05),
}
HELD_OUT = {
    "pandemic": Basis(1, 0.01, 0.6, 0.04, 0.02),
    "breakthrough": Basis(0.9, 0.035, 0, 0.04, 0.02),
    "few lapses": Basis(1, 0.01, 0, 0.01, 0.02),
    "deflation": Basis(1, 0.01, 0, 0.03, -0.01),
    "stagflation": Basis(1.1, 0.005, 0, 0.1, 0.07),
}


def run(policies, options):
    """Returns the report's sections, each as a list of lines."""
    with open("portfolio.csv", "w", newline="") as file:
        csv.writer(file).writerows([Policy._fields, *policies])
    command = [os.environ["PROGRAM"], "portfolio.csv", "--members", *options]
    return [section.splitlines() for section in subprocess.check_output(command, text=True).split("\n\n")]


def checked_weights(policies, table, stand_in_ids):
    """Returns each printed stand-in's weight, having checked it against the list of members."""
    by_id = {policy.id: policy for policy in policies}
    weights = {}
    for line in table[2:]:
        name, product, age, smoker, amount, term, weight = line.replace(",", "").split()
        stand_in = Policy(name, product, int(age), smoker == "yes", int(amount), int(term))
        assert stand_in == by_id[name] and stand_in not in weights, line
        weights[stand_in] = int(weight)

    assert sum(weights.values()) == len(policies)
    assert weights == Counter(by_id[name] for name in stand_in_ids)
    assert [by_id[name].product for name in stand_in_ids] == [policy.product for policy in policies]
    return weights


def yearly_totals(weights, basis):
    rows = [[weight * round(100 * paid) for paid in project(policy, basis, YEARS)] for policy, weight in weights.items()]
    return [sum(year) for year in zip(*rows)]


def checked_worst_errors(policies, selections, table, forecasts):
    """Returns each selection's worst error, having checked every printed one."""
    rows = {}
    for name, basis in forecasts.items():
        actual = yearly_totals(Counter(policies), basis)
        gaps = [sum(abs(a - b) for a, b in zip(actual, yearly_totals(weights, basis))) for weights in selections]
        rows[name] = [Fraction(gap, sum(actual)) if gap else 0 for gap in gaps]
    rows["worst"] = [max(column) for column in zip(*rows.values())]

    expected = [[name, *(f"{math.ceil(error * 10_000) / 100:.2f}%" for error in row)] for name, row in rows.items()]
    assert [line.rsplit(None, 2) for line in table[2:]] == expected, (table, expected)
    return rows["worst"]


def audit(policies, *options):
    """Returns which selection was kept, and both worst held-out errors."""
    members, old, new, fitting, held_out, [verdict] = run(policies, options)
    ids, old_ids, new_ids = zip(*(line.split() for line in members[2:]))
    assert list(ids) == [policy.id for policy in policies]
    selections = [checked_weights(policies, old, old_ids), checked_weights(policies, new, new_ids)]

    old_worst, new_worst = checked_worst_errors(policies, selections, fitting, FITTING)
    kept = "old" if old_worst < new_worst else "new"
    assert verdict.startswith(f"Kept the {kept} selection"), verdict
    return kept, *checked_worst_errors(policies, selections, held_out, HELD_OUT)


def odd_policies(count, seed):
    """Returns policies at the ends of every range, with many ties."""
    choices = (["term", "endowment", "annuity"], [0, 64, 119, 120], [False, True], [1, 10**9], [1, 50, 51, 120])
    rng = random.Random(seed)
    return [Policy(f"X{number}", *map(rng.choice, choices)) for number in range(count)]


# At full size, the new selection should be far better on forecasts that it never saw.
kept, old_error, new_error = audit(make_up_policies(10_000, 7))
assert kept == "new" and new_error < old_error / 4, (float(old_error), float(new_error))

assert audit(make_up_policies(20, 1), "--stand-ins", "3")[0] == "old"
assert audit(make_up_policies(200, 2), "--stand-ins", "200")[2] == 0
assert audit([Policy("never-pays", "annuity", 120, False, 1, 1)]) == ("new", 0, 0)
for seed in range(8):
    audit(odd_policies(2**seed, seed))
