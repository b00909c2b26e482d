#!/usr/bin/env python3
"""Audits the built program's report as an actuary would, from its text and the rules in README.md and NOTES.md.

It only takes made-up policies from the old module. The payouts and the age bands are worked out here.
"""

import csv
import io
import math
import os
import random
import re
import subprocess
import sys
from collections import Counter, namedtuple
from fractions import Fraction
from functools import cache
from pathlib import Path

sys.dont_write_bytecode = True
sys.path.insert(0, str(Path(__file__).resolve().parent.parent / "legacy"))
from model_points import Policy, make_up_policies

Basis = namedtuple("Basis", "mortality improvement shock lapse inflation")

PRODUCTS = ["term", "endowment", "annuity"]
YEARS = 121  # By then even a newborn has died, so nothing can be paid later.
FITTING = {
    "central": Basis(1, 0.01, 0, 0.04, 0.02),
    "short lives": Basis(1.25, 0, 0, 0.04, 0.02),
    "long lives": Basis(0.8, 0.02, 0, 0.04, 0.02),
    "many lapses": Basis(1, 0.01, 0, 0.08, 0.02),
    "high inflation": Basis(1, 0.01, 0, 0.04, 0.05),
}
HELD_OUT = {
    "pandemic": Basis(1, 0.01, 0.6, 0.04, 0.02),
    "breakthrough": Basis(0.9, 0.035, 0, 0.04, 0.02),
    "few lapses": Basis(1, 0.01, 0, 0.01, 0.02),
    "deflation": Basis(1, 0.01, 0, 0.03, -0.01),
    "stagflation": Basis(1.1, 0.005, 0, 0.1, 0.07),
}


def saved(policies):
    """Returns the name of a file that holds the policies."""
    with open("portfolio.csv", "w", newline="", encoding="utf-8") as file:
        csv.writer(file).writerows([Policy._fields, *policies])
    return "portfolio.csv"


def run_for_code(*arguments):
    """Returns the exit code, and the report's sections, each as a list of lines."""
    result = subprocess.run([os.environ["PROGRAM"], "--members", *arguments], stdout=subprocess.PIPE, text=True)
    return result.returncode, [section.splitlines() for section in result.stdout.split("\n\n")]


def run(*arguments):
    code, sections = run_for_code(*arguments)
    assert code == 0, (arguments, code)
    return sections


def checked_weights(policies, table, stand_in_ids):
    """Returns each printed stand-in's weight, having checked it against the list of members."""
    by_id = {policy.id: policy for policy in policies}
    weights = {}
    for line in table[2:]:
        name, product, age, smoker, amount, term, weight = line.replace(",", "").split()
        stand_in = Policy(name, product, int(age), smoker == "yes", int(amount), int(term))
        assert stand_in == by_id[name] and stand_in not in weights, line
        weights[stand_in] = int(weight)

    assert re.findall(r"\d+", table[0].replace(",", "")) == [str(len(weights)), str(len(policies))], table[0]
    assert sum(weights.values()) == len(policies)
    assert weights == Counter(by_id[name] for name in stand_in_ids)
    assert [by_id[name].product for name in stand_in_ids] == [policy.product for policy in policies]
    return weights


def check_age_bands(policies, stand_in_ids):
    bands = {}
    for policy, name in zip(policies, stand_in_ids):
        bands.setdefault((policy.product, policy.age // 5), {})[policy] = name
    for band in bands.values():
        average = Fraction(sum(policy.amount for policy in band), len(band))
        assert set(band.values()) == {min(band, key=lambda policy: abs(policy.amount - average)).id}, band


@cache
def chances_alive(age, smoker, basis):
    """Returns the chance of being alive at the start of each year, and at the end of the last."""
    alive = [1.0]
    for year in range(YEARS):
        standard = 0.0005 + 0.00003 * 1.1 ** (age + year)
        loading = basis.mortality * (2 if smoker else 1) * (1 + basis.shock if year in (0, 1) else 1)
        dies = 1 if age + year >= 120 else min(standard * loading * (1 - basis.improvement) ** year, 1)
        alive.append(alive[-1] * (1 - dies))
    assert alive[-1] == 0
    return alive


@cache
def shares_paid(product, age, smoker, term, basis):
    """Returns the share of its amount that a policy is expected to pay in each year."""
    alive, last = chances_alive(age, smoker, basis), term - 1

    def share(year):
        prices, not_lapsed = (1 + basis.inflation) ** year, (1 - basis.lapse) ** year
        if product == "annuity":
            return alive[year + 1] * prices if year >= last else 0
        if year > last:
            return 0
        if product == "term":
            return (alive[year] - alive[year + 1]) * not_lapsed
        return (alive[year] if year == last else alive[year] - alive[year + 1]) * not_lapsed * prices

    return [share(year) for year in range(YEARS)]


def yearly_cents(policy, basis):
    shares = shares_paid(policy.product, policy.age, policy.smoker, policy.term, basis)
    return [round(100 * policy.amount * share) for share in shares]


def yearly_totals(weights, basis):
    rows = [[weight * cents for cents in yearly_cents(policy, basis)] for policy, weight in weights.items()]
    return [sum(year) for year in zip(*rows)]


def percent(share):
    return f"{math.ceil(abs(share) * 10_000) / 100:.2f}%"


def checked_worst_errors(policies, selections, table, forecasts):
    """Returns each selection's worst error, having checked every printed one."""
    rows = {}
    for name, basis in forecasts.items():
        actual = yearly_totals(Counter(policies), basis)
        gaps = [sum(abs(a - b) for a, b in zip(actual, yearly_totals(weights, basis))) for weights in selections]
        rows[name] = [Fraction(gap, sum(actual)) if gap else 0 for gap in gaps]
    rows["worst"] = [max(column) for column in zip(*rows.values())]

    expected = [[name, *map(percent, row)] for name, row in rows.items()]
    assert [line.rsplit(None, 2) for line in table[2:]] == expected, (table, expected)
    return rows["worst"]


def product_figures(product, policies, weights, forecasts):
    """Returns a product's worst error and its furthest total, by running only its policies and its stand-ins."""
    own_policies = Counter(policy for policy in policies if policy.product == product)
    own_weights = {policy: weight for policy, weight in weights.items() if policy.product == product}
    errors, totals = [], []
    for basis in forecasts.values():
        actual = yearly_totals(own_policies, basis)
        gaps = [estimate - paid for estimate, paid in zip(yearly_totals(own_weights, basis), actual)]
        errors.append(Fraction(sum(map(abs, gaps)), sum(actual)) if any(actual) else 0)
        totals.append(Fraction(sum(gaps), sum(actual)) if any(actual) else 0)
    return max(errors), max(totals, key=abs)


def signed_percent(total):
    return ("+" if total > 0 else "-" if total < 0 else "") + percent(total)


def check_products(policies, selections, table):
    expected = []
    for product in PRODUCTS:
        if any(policy.product == product for policy in policies):
            errors, totals = zip(*(product_figures(product, policies, weights, HELD_OUT) for weights in selections))
            expected.append([product, *map(percent, errors), *map(signed_percent, totals)])
    assert [line.split() for line in table[2:]] == expected, (table, expected)


def checked_report(policies, sections):
    """Returns both selections, which was kept, and both worst held-out errors."""
    members, old, new, fitting, held_out, products, [verdict] = sections
    ids, old_ids, new_ids = zip(*(line.split() for line in members[2:]))
    assert list(ids) == [policy.id for policy in policies]
    selections = [checked_weights(policies, old, old_ids), checked_weights(policies, new, new_ids)]
    check_age_bands(policies, old_ids)
    check_products(policies, selections, products)

    old_worst, new_worst = checked_worst_errors(policies, selections, fitting, FITTING)
    kept = "old" if old_worst < new_worst else "new"
    assert verdict.startswith(f"Kept the {kept} selection"), verdict
    return *selections, kept, *checked_worst_errors(policies, selections, held_out, HELD_OUT)


def audit(policies, stand_ins=None):
    """Returns which selection was kept, and both worst held-out errors."""
    options = ["--stand-ins", str(stand_ins)] if stand_ins else []
    old, new, *outcome = checked_report(policies, run(saved(policies), *options))
    assert len(new) <= (stand_ins or len(old))
    return tuple(outcome)


def audit_within(policies, percentages, ceiling=None):
    """Returns the new selection. There's a percentage for each of PRODUCTS."""
    options = ["--within", ",".join(f"{product}={each}" for product, each in zip(PRODUCTS, percentages))]
    options += ["--stand-ins", str(ceiling)] if ceiling else []
    code, (*sections, table, closing) = run_for_code(saved(policies), *options)
    old, new, verdict, _, _ = checked_report(policies, sections)
    kept = old if verdict == "old" else new

    rows, over = [], {"fitting": [], "held-out": []}
    for product, percentage in zip(PRODUCTS, percentages):
        if not any(policy.product == product for policy in policies):
            continue
        tolerance = Fraction(str(percentage)) / 100
        rows.append([product, f"{sum(policy.product == product for policy in kept):,}", percent(tolerance)])
        for purpose, forecasts in [("fitting", FITTING), ("held-out", HELD_OUT)]:
            error, _ = product_figures(product, policies, kept, forecasts)
            rows[-1].append(percent(error))
            over[purpose] += [product] * (error > tolerance)
        assert ceiling or product_figures(product, policies, new, FITTING)[0] <= tolerance

    assert [line.split() for line in table[2:]] == rows, (table, rows)
    assert closing == [
        f"Over tolerance on the {purpose} forecasts: {', '.join(products)}."
        if products
        else f"Within tolerance on the {purpose} forecasts."
        for purpose, products in over.items()
    ], (closing, over)
    assert code == (4 if over["fitting"] else 0)
    assert len(new) <= ceiling if ceiling else code == 0
    return new


def check_lone_stand_ins(policies, selection):
    """A product that has one stand-in has the best there is, to the billionth."""
    for stand_in, weight in selection.items():
        own = [policy for policy in policies if policy.product == stand_in.product]
        if weight == len(own):
            errors = [product_figures(stand_in.product, own, {policy: weight}, FITTING)[0] for policy in own]
            billionths = [math.ceil(error * 10**9) for error in errors]
            assert stand_in == own[billionths.index(min(billionths))], stand_in


def run_for_csv(*arguments):
    """Returns the exit code, the output with its line breaks as they were written, and any message."""
    result = subprocess.run([os.environ["PROGRAM"], "--csv", *arguments], capture_output=True)
    return result.returncode, result.stdout.decode(), result.stderr.decode()


def loaded(text):
    """Returns each row's policy and weight, as a valuation model would read them."""
    header, *rows = csv.reader(io.StringIO(text, newline=""), strict=True)
    assert header == [*Policy._fields, "weight"] and text.endswith("\n")
    return [
        (Policy(name, product, int(age), {"yes": True, "no": False}[smoker], int(amount), int(term)), int(weight))
        for name, product, age, smoker, amount, term, weight in rows
    ]


def error_lines(policies, weights, percentage):
    """Returns what should be said beside a CSV, by running its rows with their weights."""
    lines = ""
    for product in PRODUCTS:
        if any(policy.product == product for policy in weights):
            error, _ = product_figures(product, policies, weights, FITTING)
            is_over = percentage is not None and 100 * error > percentage
            ending = f", over its tolerance of {percentage}.00%" if is_over else ""
            lines += f"standins: {product} is out by up to {percent(error)} on the fitting forecasts{ending}\n"
    return lines


def audit_csv(policies, percentage=None, ceiling=None):
    """Returns which selection the report keeps and the exit code of --csv, having compared the two runs."""
    options = [] if percentage is None else ["--within", str(percentage)]
    arguments = [saved(policies), *options, *(["--stand-ins", str(ceiling)] if ceiling else [])]
    report_code, sections = run_for_code(*arguments)
    old, new, verdict, _, _ = checked_report(policies, sections[:7])
    kept = old if verdict == "old" else new

    code, text, message = run_for_csv(*arguments)
    if ceiling and len(kept) > ceiling:
        assert (code, text) == (2, "") and "--stand-ins" in message, (arguments, code, message)
    else:
        expected = error_lines(policies, dict(loaded(text)), percentage)
        assert (code, message) == (report_code, expected), (arguments, code, message)
        assert loaded(text) == [(policy, kept[policy]) for policy in policies if policy in kept], arguments
    return verdict, code


def odd_policies(count, seed):
    """Returns policies at the ends of every range, with many ties."""
    choices = (["term", "endowment", "annuity"], [0, 64, 119, 120], [False, True], [1, 10**9], [1, 50, 51, 120])
    rng = random.Random(seed)
    return [Policy(f"X{number}", *map(rng.choice, choices)) for number in range(count)]


def pensions(count, seed):
    """Returns annuities that start at 67, for people who are still at work."""
    rng = random.Random(seed)
    ages = [rng.randint(22, 64) for _ in range(count)]
    return [
        Policy(f"R{number}", "annuity", age, rng.random() < 0.2, 100 * rng.randint(20, 200), 67 - age)
        for number, age in enumerate(ages)
    ]


# At full size, the new selection should be far better on forecasts that it never saw.
kept, old_error, new_error = audit(make_up_policies(10_000, 7))
assert kept == "new" and new_error < old_error / 4, (float(old_error), float(new_error))

assert audit(make_up_policies(20, 1), stand_ins=3)[0] == "old"
assert audit(make_up_policies(200, 2), stand_ins=200)[2] == 0
assert audit([Policy("never-pays", "annuity", 120, False, 1, 1)]) == ("new", 0, 0)
audit(pensions(2000, 1), stand_ins=60)
for seed in range(8):
    audit(odd_policies(2**seed, seed))

# The owner's targets for the default portfolio.
assert len(audit_within(make_up_policies(2000, 1), [5, 5, 5])) <= 50
assert len(audit_within(make_up_policies(2000, 1), [2, 2, 2])) <= 80

# In portfolios this small, the old selection often wins until the new one has grown.
for seed, percentages in enumerate([[100, 100, 100], [30, 0, 12.5], [0.01, 60, 3], [40, 40, 40]]):
    for policies in [make_up_policies(24, seed), odd_policies(24, seed)]:
        free = audit_within(policies, percentages)
        check_lone_stand_ins(policies, free)
        assert audit_within(policies, percentages, ceiling=len(free)) == free
        audit_within(policies, percentages, ceiling=max(len(free) - 2, 3))

# The policies that the program makes up for itself get the same report as they do from a file.
assert run("--policies", "300", "--seed", "5") == run(saved(make_up_policies(300, 5)))
assert run() == run(saved(make_up_policies(2000, 1)))
assert run_for_csv() == run_for_csv(saved(make_up_policies(2000, 1)))

# The CSV has the selection that the report keeps, or is refused, whichever one that is.
outcomes = {
    audit_csv(policies, percentage, ceiling)
    for policies in [make_up_policies(12, 1), make_up_policies(24, 2), odd_policies(24, 3)]
    for percentage in [None, 1, 100]
    for ceiling in [None, 3, 10]
}
assert outcomes >= {("new", 0), ("new", 4), ("old", 0), ("old", 2)}, outcomes
assert audit_csv(make_up_policies(2000, 1)) == ("new", 0)
assert audit_csv(make_up_policies(2000, 1), percentage=1, ceiling=30) == ("new", 4)

# Another reader of CSV gets back ids that the report can't show.
names = ["a,b", '"c"', "d\ne", "f\rg", "h\r\ni", "\ufeffj", "k\u2028l", "m\x1b[0mn", "=o", "p\\", "e\u0301"]
named = [policy._replace(id=name) for policy, name in zip(make_up_policies(len(names), 1), names)]
code, text, _ = run_for_csv(saved(named), "--within", "0")
assert code == 0 and loaded(text) == [(policy, 1) for policy in named], text
