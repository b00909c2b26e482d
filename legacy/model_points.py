"""The actuaries' old model point module. It knows nothing about the command that calls it."""

import math
import random
from collections import defaultdict, namedtuple

Policy = namedtuple("Policy", "id product age smoker amount term")
Basis = namedtuple("Basis", "mortality improvement shock lapse inflation")

BAND_YEARS = 5
LAST_AGE = 120
SHOCK_YEARS = 2

# For each product: its share of the portfolio, its ages, its terms and its median amount.
PRODUCT_MIX = {
    "term": (0.5, (25, 64), (1, 30), 200_000),
    "endowment": (0.3, (25, 64), (1, 25), 30_000),
    "annuity": (0.2, (50, 84), (1, 10), 4_000),
}


def make_up_policies(count, seed):
    """Returns a made-up portfolio. The same seed gives the same policies."""
    rng = random.Random(seed)
    shares = [mix[0] for mix in PRODUCT_MIX.values()]
    policies = []
    for number in range(1, count + 1):
        [product] = rng.choices(list(PRODUCT_MIX), shares)
        _, ages, terms, median = PRODUCT_MIX[product]
        policies.append(
            Policy(
                id=f"P{number:05}",
                product=product,
                age=rng.randint(*ages),
                smoker=rng.random() < 0.2,
                amount=100 * math.ceil(median * rng.lognormvariate(0, 0.5) / 100),
                term=rng.randint(*terms),
            )
        )
    return policies


def death_rate(age, smoker, year, basis):
    """Returns the chance of dying in a year, counted from 0, for someone who starts it at this age."""
    if age >= LAST_AGE:
        return 1.0
    rate = (0.0005 + 0.00003 * 1.1**age) * basis.mortality * (1 - basis.improvement) ** year
    if smoker:
        rate *= 2
    if year < SHOCK_YEARS:
        rate *= 1 + basis.shock
    return min(rate, 1.0)


def project(policy, basis, years):
    """Returns what a policy is expected to pay in each of the coming years.

    Deaths come first in a year, then payments to survivors, then lapses. A lapse pays nothing, and annuities don't
    lapse. Endowments and annuities grow with inflation from the second year, and term cover stays level.
    """
    payouts = [0.0] * years
    in_force = 1.0
    is_annuity = policy.product == "annuity"
    growth = 1 if policy.product == "term" else 1 + basis.inflation
    for year in range(years if is_annuity else min(policy.term, years)):
        benefit = policy.amount * growth**year
        deaths = in_force * death_rate(policy.age + year, policy.smoker, year, basis)
        in_force -= deaths
        term_is_over = year + 1 >= policy.term
        if is_annuity:
            payouts[year] = benefit * in_force if term_is_over else 0.0
        else:
            maturing = in_force if policy.product == "endowment" and term_is_over else 0.0
            payouts[year] = benefit * (deaths + maturing)
            in_force *= 1 - basis.lapse
    return payouts


def group_by_age_band(policies):
    """Returns the position of each policy's stand-in.

    Each product has one for each age band: the first policy that's nearest to the band's average amount.
    """
    bands = defaultdict(list)
    for position, policy in enumerate(policies):
        bands[policy.product, policy.age // BAND_YEARS].append(position)

    stand_in_of = [None] * len(policies)
    for members in bands.values():
        average = sum(policies[member].amount for member in members) / len(members)
        stand_in = min(members, key=lambda member: abs(policies[member].amount - average))
        for member in members:
            stand_in_of[member] = stand_in
    return stand_in_of
