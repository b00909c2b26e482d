"""The Python side of legacy.stet. It only converts between Stet's records and the old module's."""

import model_points
from stet import Policy, Product


def _to_old(policy):
    return model_points.Policy(policy.id, policy.product.name, policy.age, policy.smoker, policy.amount, policy.term)


def _from_old(policy):
    return Policy(policy.id, Product[policy.product], policy.age, policy.smoker, policy.amount, policy.term)


def make_up_policies(count, seed):
    return [_from_old(policy) for policy in model_points.make_up_policies(count, seed)]


def group_by_age_band(policies):
    return model_points.group_by_age_band([_to_old(policy) for policy in policies])
