#!/usr/bin/env python3
"""Audits the built program's report as an actuary would, from the printed text and the rules in NOTES.md.

It only takes made-up policies from the old module. The payouts and the age bands are worked out here.
"""

import csv
import math
import os
import random
import re
import subprocess
import sys
from collections import Counter, namedtuple
from fractions import Fraction
from functools import cache
from pathlib import Path

sys.dont_write_bytecode = True
sys.path.insert(0, str(Path(__file__).resolve().parent.parent / "legacy"))
from model_points import Policy, make_up_policies

Basis = namedtuple("Basis", "mortality improvement shock lapse inflation")

YEARS = 121  # By then even a newborn has died, so nothing can be paid later.
FITTING = {
    "central": Basis(1, 0.01, 0, 0.04, 0.02),
    "short lives": Basis(1.25, 0, 0, 0.04, 0.02),
    "long lives": Basis(0.8, 0.02, 0, 0.04, 0.02),
    "many lapses": Basis(1, 0.01, 0, 0.08, 0.02),
    "high inflation": Basis(1, 0.01, 0, 0.04, 0.05),
}
HELD_OUT = {
    "pandemic": Basis(1, 0.01, 0.6, 0.04, 0.02),
    "breakthrough": Basis(0.9, 0.035, 0, 0.04, 0.02),
    "few lapses": Basis(1, 0.01, 0, 0.01, 0.02),
    "deflation": Basis(1, 0.01, 0, 0.03, -0.01),
    "stagflation": Basis(1.1, 0.005, 0, 0.1, 0.07),
}


def saved(policies):
    """Returns the name of a file that holds the policies."""
    with open("portfolio.csv", "w", newline="") as file:
        csv.writer(file).writerows([Policy._fields, *policies])
    return "portfolio.csv"


def run(*arguments):
    """Returns the report's sections, each as a list of lines."""
    command = [os.environ["PROGRAM"], "--members", *arguments]
    return [section.splitlines() for section in subprocess.check_output(command, text=True).split("\n\n")]


def checked_weights(policies, table, stand_in_ids):
    """Returns each printed stand-in's weight, having checked it against the list of members."""
    by_id = {policy.id: policy for policy in policies}
    weights = {}
    for line in table[2:]:
        name, product, age, smoker, amount, term, weight = line.replace(",", "").split()
        stand_in = Policy(name, product, int(age), smoker == "yes", int(amount), int(term))
        assert stand_in == by_id[name] and stand_in not in weights, line
        weights[stand_in] = int(weight)

    assert re.findall(r"\d+", table[0].replace(",", "")) == [str(len(weights)), str(len(policies))], table[0]
    assert sum(weights.values()) == len(policies)
    assert weights == Counter(by_id[name] for name in stand_in_ids)
    assert [by_id[name].product for name in stand_in_ids] == [policy.product for policy in policies]
    return weights


def check_age_bands(policies, stand_in_ids):
    bands = {}
    for policy, name in zip(policies, stand_in_ids):
        bands.setdefault((policy.product, policy.age // 5), {})[policy] = name
    for band in bands.values():
        average = Fraction(sum(policy.amount for policy in band), len(band))
        assert set(band.values()) == {min(band, key=lambda policy: abs(policy.amount - average)).id}, band


@cache
def chances_alive(age, smoker, basis):
    """Returns the chance of being alive at the start of each year, and at the end of the last."""
    alive = [1.0]
    for year in range(YEARS):
        standard = 0.0005 + 0.00003 * 1.1 ** (age + year)
        loading = basis.mortality * (2 if smoker else 1) * (1 + basis.shock if year in (0, 1) else 1)
        dies = 1 if age + year >= 120 else min(standard * loading * (1 - basis.improvement) ** year, 1)
        alive.append(alive[-1] * (1 - dies))
    assert alive[-1] == 0
    return alive


@cache
def shares_paid(product, age, smoker, term, basis):
    """Returns the share of its amount that a policy is expected to pay in each year."""
    alive, last = chances_alive(age, smoker, basis), term - 1

    def share(year):
        prices, not_lapsed = (1 + basis.inflation) ** year, (1 - basis.lapse) ** year
        if product == "annuity":
            return alive[year + 1] * prices if year >= last else 0
        if year > last:
            return 0
        if product == "term":
            return (alive[year] - alive[year + 1]) * not_lapsed
        return (alive[year] if year == last else alive[year] - alive[year + 1]) * not_lapsed * prices

    return [share(year) for year in range(YEARS)]


def yearly_cents(policy, basis):
    shares = shares_paid(policy.product, policy.age, policy.smoker, policy.term, basis)
    return [round(100 * policy.amount * share) for share in shares]


def yearly_totals(weights, basis):
    rows = [[weight * cents for cents in yearly_cents(policy, basis)] for policy, weight in weights.items()]
    return [sum(year) for year in zip(*rows)]


def percent(share):
    return f"{math.ceil(abs(share) * 10_000) / 100:.2f}%"


def checked_worst_errors(policies, selections, table, forecasts):
    """Returns each selection's worst error, having checked every printed one."""
    rows = {}
    for name, basis in forecasts.items():
        actual = yearly_totals(Counter(policies), basis)
        gaps = [sum(abs(a - b) for a, b in zip(actual, yearly_totals(weights, basis))) for weights in selections]
        rows[name] = [Fraction(gap, sum(actual)) if gap else 0 for gap in gaps]
    rows["worst"] = [max(column) for column in zip(*rows.values())]

    expected = [[name, *map(percent, row)] for name, row in rows.items()]
    assert [line.rsplit(None, 2) for line in table[2:]] == expected, (table, expected)
    return rows["worst"]


def product_figures(product, policies, weights):
    """Returns a product's worst error and its furthest total, by running only its policies and its stand-ins."""
    own_policies = Counter(policy for policy in policies if policy.product == product)
    own_weights = {policy: weight for policy, weight in weights.items() if policy.product == product}
    errors, totals = [], []
    for basis in HELD_OUT.values():
        actual = yearly_totals(own_policies, basis)
        gaps = [estimate - paid for estimate, paid in zip(yearly_totals(own_weights, basis), actual)]
        errors.append(Fraction(sum(map(abs, gaps)), sum(actual)) if any(actual) else 0)
        totals.append(Fraction(sum(gaps), sum(actual)) if any(actual) else 0)
    total = max(totals, key=abs)
    return percent(max(errors)), ("+" if total > 0 else "-" if total < 0 else "") + percent(total)


def check_products(policies, selections, table):
    expected = []
    for product in ["term", "endowment", "annuity"]:
        if any(policy.product == product for policy in policies):
            errors, totals = zip(*(product_figures(product, policies, weights) for weights in selections))
            expected.append([product, *errors, *totals])
    assert [line.split() for line in table[2:]] == expected, (table, expected)


def audit(policies, stand_ins=None):
    """Returns which selection was kept, and both worst held-out errors."""
    options = ["--stand-ins", str(stand_ins)] if stand_ins else []
    members, old, new, fitting, held_out, products, [verdict] = run(saved(policies), *options)
    ids, old_ids, new_ids = zip(*(line.split() for line in members[2:]))
    assert list(ids) == [policy.id for policy in policies]
    selections = [checked_weights(policies, old, old_ids), checked_weights(policies, new, new_ids)]
    check_age_bands(policies, old_ids)
    assert len(selections[1]) <= (stand_ins or len(selections[0]))
    check_products(policies, selections, products)

    old_worst, new_worst = checked_worst_errors(policies, selections, fitting, FITTING)
    kept = "old" if old_worst < new_worst else "new"
    assert verdict.startswith(f"Kept the {kept} selection"), verdict
    return kept, *checked_worst_errors(policies, selections, held_out, HELD_OUT)


def odd_policies(count, seed):
    """Returns policies at the ends of every range, with many ties."""
    choices = (["term", "endowment", "annuity"], [0, 64, 119, 120], [False, True], [1, 10**9], [1, 50, 51, 120])
    rng = random.Random(seed)
    return [Policy(f"X{number}", *map(rng.choice, choices)) for number in range(count)]


def pensions(count, seed):
    """Returns annuities that start at 67, for people who are still at work."""
    rng = random.Random(seed)
    ages = [rng.randint(22, 64) for _ in range(count)]
    return [
        Policy(f"R{number}", "annuity", age, rng.random() < 0.2, 100 * rng.randint(20, 200), 67 - age)
        for number, age in enumerate(ages)
    ]


# At full size, the new selection should be far better on forecasts that it never saw.
kept, old_error, new_error = audit(make_up_policies(10_000, 7))
assert kept == "new" and new_error < old_error / 4, (float(old_error), float(new_error))

assert audit(make_up_policies(20, 1), stand_ins=3)[0] == "old"
assert audit(make_up_policies(200, 2), stand_ins=200)[2] == 0
assert audit([Policy("never-pays", "annuity", 120, False, 1, 1)]) == ("new", 0, 0)
audit(pensions(2000, 1), stand_ins=60)
for seed in range(8):
    audit(odd_policies(2**seed, seed))

# The policies that the program makes up for itself get the same report as they do from a file.
assert run("--policies", "300", "--seed", "5") == run(saved(make_up_policies(300, 5)))
assert run() == run(saved(make_up_policies(2000, 1)))
