"""The actuaries' old model point module. It knows nothing about the command that calls it."""

import math
import random
from collections import defaultdict, namedtuple

Policy = namedtuple("Policy", "id product age smoker amount term")

BAND_YEARS = 5

# For each product: its share of the portfolio, its ages, its terms and its median amount.
PRODUCT_MIX = {
    "term": (0.5, (25, 64), (1, 30), 200_000),
    "endowment": (0.3, (25, 64), (1, 25), 30_000),
    "annuity": (0.2, (50, 84), (1, 10), 4_000),
}


def make_up_policies(count, seed):
    """Returns a made-up portfolio. The same seed gives the same policies."""
    rng = random.Random(seed)
    shares = [mix[0] for mix in PRODUCT_MIX.values()]
    policies = []
    for number in range(1, count + 1):
        [product] = rng.choices(list(PRODUCT_MIX), shares)
        _, ages, terms, median = PRODUCT_MIX[product]
        policies.append(
            Policy(
                id=f"P{number:05}",
                product=product,
                age=rng.randint(*ages),
                smoker=rng.random() < 0.2,
                amount=100 * math.ceil(median * rng.lognormvariate(0, 0.5) / 100),
                term=rng.randint(*terms),
            )
        )
    return policies


def group_by_age_band(policies):
    """Returns the position of each policy's stand-in.

    Each product has one for each age band: the first policy that's nearest to the band's average amount.
    """
    bands = defaultdict(list)
    for position, policy in enumerate(policies):
        bands[policy.product, policy.age // BAND_YEARS].append(position)

    stand_in_of = [None] * len(policies)
    for members in bands.values():
        average = sum(policies[member].amount for member in members) / len(members)
        stand_in = min(members, key=lambda member: abs(policies[member].amount - average))
        for member in members:
            stand_in_of[member] = stand_in
    return stand_in_of
