"""Checks the program's plan for a sample against a model that tries every retry at every step, in
both orders."""
import copy
from decimal import Decimal
from fractions import Fraction
from functools import lru_cache

from helpers import program
from helpers.model import check_figures, forecast, retried, test_outlook

BUG_RATE, MISS_LIMIT = Fraction("0.95"), Fraction("0.2")
MAX_TEST_RETRIES = 2

# Two of the model's chances that agree to 80 places count as a tie.
TIE = Decimal("1e-80")


@lru_cache(maxsize=None)
def miss_chance(test_retries, stage_retries):
    return 1 - BUG_RATE ** ((test_retries + 1) * (stage_retries + 1))


@lru_cache(maxsize=None)
def keeps_miss_limit(test_retries, stage_retries):
    return miss_chance(test_retries, stage_retries) <= MISS_LIMIT


def stage_trials(stage, max_stage_retries, assumed):
    """Returns the stage's chance of passing and its time, and the same after each allowed retry."""
    outlooks = [test_outlook(test, test["retries"], assumed) for test in stage["tests"]]
    passes, seconds, retries = Decimal(1), Decimal(stage["setup_seconds"]), stage["retries"]
    for test_passes, test_seconds in outlooks:
        passes, seconds = passes * test_passes, seconds + test_seconds

    trials = []
    for test, before in zip(stage["tests"], outlooks):
        more = test["retries"] + 1
        is_flaky = "history" in test and before[0] < 1
        if is_flaky and more <= MAX_TEST_RETRIES and keeps_miss_limit(more, retries):
            after = test_outlook(test, more, assumed)
            attempt = passes / before[0] * after[0], seconds - before[1] + after[1]
            trials.append((test["name"], test["seconds"], retried(*attempt, retries)))
    if retries < max_stage_retries:
        if all(keeps_miss_limit(test["retries"], retries + 1) for test in stage["tests"]):
            trials.append((None, float("inf"), retried(passes, seconds, retries + 1)))
    return retried(passes, seconds, retries), trials


def every_retry(trials_by_stage):
    """Yields each allowed retry in the file's order, with its rank and the time after it."""
    for stage_name, (_, trials) in trials_by_stage.items():
        for test_name, tie_breaker, changed in trials:
            reached, seconds = Decimal(1), Decimal(0)
            for name, (unchanged, _) in trials_by_stage.items():
                stage_passes, stage_seconds = changed if name == stage_name else unchanged
                reached, seconds = reached * stage_passes, seconds + reached * stage_seconds
            yield (stage_name, test_name), (-reached.quantize(TIE), tie_breaker), seconds


def fitting_retries(trials_by_stage, budget):
    reached, now = Decimal(1), Decimal(0)
    for (passes, seconds), _ in trials_by_stage.values():
        reached, now = reached * passes, now + reached * seconds
    return [trial for trial in every_retry(trials_by_stage) if trial[2] <= budget or trial[2] < now]


def plan_in_order(original, budget, max_stage_retries, assumed, puts_tests_first):
    """Returns the steps, the stages after them, and the retries that are allowed but don't fit."""
    stages, steps = copy.deepcopy(original), []
    targets = {(stage["name"], None): stage for stage in stages}
    targets.update({(s["name"], test["name"]): test for s in stages for test in s["tests"]})
    trials = {stage["name"]: stage_trials(stage, max_stage_retries, assumed) for stage in stages}
    while fitting := fitting_retries(trials, budget):
        if puts_tests_first:
            fitting = [trial for trial in fitting if trial[0][1] is not None] or fitting
        (stage_name, test_name), _, _ = min(fitting, key=lambda trial: trial[1])
        target = targets[stage_name, test_name]
        target["retries"] += 1
        steps.append((stage_name, test_name, target["retries"]))
        trials[stage_name] = stage_trials(targets[stage_name, None], max_stage_retries, assumed)
    return steps, stages, {retry for retry, _, _ in every_retry(trials)}


def rank(plan, assumed):
    passes, seconds = forecast(plan[1], assumed)
    return -passes, seconds


def check_plan(stages, budget, max_stage_retries, assumed=0):
    """Returns how many retries are stopped by the budget."""
    report, exit_code = program.run(
        stages,
        timeout=60,
        bug_rate=float(BUG_RATE),
        miss_limit=float(MISS_LIMIT),
        budget_seconds=budget,
        max_test_retries=MAX_TEST_RETRIES,
        max_stage_retries=max_stage_retries,
        assumed_flake_rate=assumed,
    )
    today = check_figures(report["today"], stages, assumed)
    assert report["unknown_tests"] == 10
    assert len(report["steps"]) > 100

    orders = [False, True] if max_stage_retries > 0 else [False]
    plans = [plan_in_order(stages, budget, max_stage_retries, assumed, order) for order in orders]
    steps, stages, left = min(plans, key=lambda plan: rank(plan, assumed))
    assert [(step["stage"], step["test"], step["retries"]) for step in report["steps"]] == steps

    before = today
    for step in report["steps"]:
        assert step["seconds"] <= budget or step["seconds"] < before
        before = step["seconds"]
    planned = check_figures(report["planned"], stages, assumed)
    assert planned <= budget or planned < today
    assert exit_code == (0 if planned <= budget else 1)

    reasons = {}
    for stage, stage_entry in zip(stages, report["stages"]):
        reasons[stage["name"], None] = stage_entry["stopped_by"]
        for test, entry in zip(stage["tests"], stage_entry["tests"]):
            miss = miss_chance(test["retries"], stage["retries"])
            assert Fraction(entry["miss_chance"]["planned"]["exact"]) == miss <= MISS_LIMIT
            reasons[stage["name"], test["name"]] = entry["stopped_by"]

    # The retries that are still allowed don't fit the budget, and are the ones said not to.
    assert left == {retry for retry, reason in reasons.items() if reason == "budget"}
    return len(left)
