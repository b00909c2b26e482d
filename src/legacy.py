"""The Python side of legacy.stet. It only converts between Stet's records and the old module's."""

import model_points
from stet import Policy, Product, WrongAnswer


def _to_old(policy):
    return model_points.Policy(policy.id, policy.product.name, policy.age, policy.smoker, policy.amount, policy.term)


def _from_old(policy):
    return Policy(policy.id, Product[policy.product], policy.age, policy.smoker, policy.amount, policy.term)


def _listed(answer):
    """Stet only checks what it's given, and a loop here would turn a dict or a set into a list of its keys."""
    if not isinstance(answer, (list, tuple)):
        raise WrongAnswer.unusable()
    return answer


def _cents_paid(policy, basis, year_count):
    # Nobody outlives the module's mortality table, but it would still work through the years after that.
    end = min(year_count, model_points.LAST_AGE + 1 - policy.age)
    payouts = _listed(model_points.project(policy, basis, end))
    if len(payouts) != end or bool in map(type, payouts):
        raise WrongAnswer.unusable()
    while end > 0 and payouts[end - 1] == 0:
        end -= 1
    return [round(100 * payout) for payout in payouts[:end]]


def make_up_policies(count, seed):
    return [_from_old(policy) for policy in _listed(model_points.make_up_policies(count, seed))]


def project(policies, basis, year_count):
    old_basis = model_points.Basis(basis.mortality, basis.improvement, basis.shock, basis.lapse, basis.inflation)
    return [_cents_paid(_to_old(policy), old_basis, year_count) for policy in policies]


def group_by_age_band(policies):
    return _listed(model_points.group_by_age_band([_to_old(policy) for policy in policies]))
