#!/usr/bin/env python3
"""Plans a build of 10,000 tests, 500 of them flaky. Checks the figures with Python's own fractions,
and the steps against trying every retry, in both orders. Then rebalances it."""
import copy
import decimal
import json
import os
import random
import subprocess
import sys
from decimal import Decimal
from fractions import Fraction
from functools import lru_cache

if hasattr(sys, "set_int_max_str_digits"):
    sys.set_int_max_str_digits(0)

BUG_RATE, MISS_LIMIT = Fraction("0.95"), Fraction("0.2")
MAX_TEST_RETRIES = 2

# Fractions are too slow for trying every retry at every step, so that works to 100 digits. Two
# chances that agree to 80 places count as a tie.
decimal.getcontext().prec = 100
TIE = Decimal("1e-80")


def make_stages():
    rng = random.Random(1)
    stages = [
        {"name": f"stage{n}", "setup_seconds": 30, "retries": int(n % 3 == 0), "tests": []}
        for n in range(10)
    ]
    for n in range(10_000):
        test = {"name": f"test{n}", "seconds": rng.randint(1, 20_000) / 1000, "retries": 0}
        if n % 1000 != 999:
            fails = rng.randint(1, 3) if n % 20 == 0 else 0
            test["history"] = {"passes": rng.randint(500, 2000), "fails": fails}
        rng.choice(stages)["tests"].append(test)
    return stages


def flake_rate(test, assumed):
    if "history" not in test:
        return Fraction(str(assumed))
    return Fraction(test["history"]["fails"], sum(test["history"].values()))


def forecast(stages, assumed):
    """Returns the chance that the build passes, and its expected time."""
    reached, seconds = Fraction(1), Fraction(0)
    for stage in stages:
        passes, attempt = Fraction(1), Fraction(stage["setup_seconds"])
        for test in stage["tests"]:
            flake = flake_rate(test, assumed)
            passes *= 1 - flake ** (test["retries"] + 1)
            runs = sum(flake**n for n in range(test["retries"] + 1))
            attempt += Fraction(str(test["seconds"])) * runs
        seconds += reached * attempt * sum((1 - passes) ** n for n in range(stage["retries"] + 1))
        reached *= 1 - (1 - passes) ** (stage["retries"] + 1)
    return reached, seconds


def check_figures(figures, stages, assumed):
    passes, seconds = forecast(stages, assumed)
    assert Fraction(figures["pass"]["exact"]) == passes
    assert Fraction(figures["false_failure"]["exact"]) == 1 - passes
    assert Fraction(figures["seconds"]["exact"]) == seconds
    return seconds


@lru_cache(maxsize=None)
def miss_chance(test_retries, stage_retries):
    return 1 - BUG_RATE ** ((test_retries + 1) * (stage_retries + 1))


@lru_cache(maxsize=None)
def keeps_miss_limit(test_retries, stage_retries):
    return miss_chance(test_retries, stage_retries) <= MISS_LIMIT


def retried(passes, seconds, retries):
    runs = 1 + sum((1 - passes) ** n for n in range(1, retries + 1))
    return 1 - (1 - passes) ** (retries + 1), seconds * runs


def test_outlook(test, retries, assumed):
    flake = flake_rate(test, assumed)
    passes = 1 - Decimal(flake.numerator) / flake.denominator
    return retried(passes, Decimal(str(test["seconds"])), retries)


def stage_trials(stage, max_stage_retries, assumed):
    """Returns the stage's chance of passing and its time, and the same after each allowed retry."""
    outlooks = [test_outlook(test, test["retries"], assumed) for test in stage["tests"]]
    passes, seconds, retries = Decimal(1), Decimal(stage["setup_seconds"]), stage["retries"]
    for test_passes, test_seconds in outlooks:
        passes, seconds = passes * test_passes, seconds + test_seconds

    trials = []
    for test, before in zip(stage["tests"], outlooks):
        more = test["retries"] + 1
        is_flaky = "history" in test and before[0] < 1
        if is_flaky and more <= MAX_TEST_RETRIES and keeps_miss_limit(more, retries):
            after = test_outlook(test, more, assumed)
            attempt = passes / before[0] * after[0], seconds - before[1] + after[1]
            trials.append((test["name"], test["seconds"], retried(*attempt, retries)))
    if retries < max_stage_retries:
        if all(keeps_miss_limit(test["retries"], retries + 1) for test in stage["tests"]):
            trials.append((None, float("inf"), retried(passes, seconds, retries + 1)))
    return retried(passes, seconds, retries), trials


def every_retry(trials_by_stage):
    """Yields each allowed retry in the file's order, with its rank and the build's time after it."""
    for stage_name, (_, trials) in trials_by_stage.items():
        for test_name, tie_breaker, changed in trials:
            reached, seconds = Decimal(1), Decimal(0)
            for name, (unchanged, _) in trials_by_stage.items():
                stage_passes, stage_seconds = changed if name == stage_name else unchanged
                reached, seconds = reached * stage_passes, seconds + reached * stage_seconds
            yield (stage_name, test_name), (-reached.quantize(TIE), tie_breaker), seconds


def fitting_retries(trials_by_stage, budget):
    reached, now = Decimal(1), Decimal(0)
    for (passes, seconds), _ in trials_by_stage.values():
        reached, now = reached * passes, now + reached * seconds
    return [trial for trial in every_retry(trials_by_stage) if trial[2] <= budget or trial[2] < now]


def plan_in_order(original, budget, max_stage_retries, assumed, puts_tests_first):
    """Returns the steps, the stages after them, and the retries that are allowed but don't fit."""
    stages, steps = copy.deepcopy(original), []
    targets = {(stage["name"], None): stage for stage in stages}
    targets.update({(s["name"], test["name"]): test for s in stages for test in s["tests"]})
    trials = {stage["name"]: stage_trials(stage, max_stage_retries, assumed) for stage in stages}
    while fitting := fitting_retries(trials, budget):
        if puts_tests_first:
            fitting = [trial for trial in fitting if trial[0][1] is not None] or fitting
        (stage_name, test_name), _, _ = min(fitting, key=lambda trial: trial[1])
        target = targets[stage_name, test_name]
        target["retries"] += 1
        steps.append((stage_name, test_name, target["retries"]))
        trials[stage_name] = stage_trials(targets[stage_name, None], max_stage_retries, assumed)
    return steps, stages, {retry for retry, _, _ in every_retry(trials)}


def rank(plan, assumed):
    passes, seconds = forecast(plan[1], assumed)
    return -passes, seconds


def check_plan(stages, budget, max_stage_retries, assumed=0):
    """Returns how many retries are stopped by the budget."""
    limits = {
        "bug_rate": float(BUG_RATE),
        "miss_limit": float(MISS_LIMIT),
        "budget_seconds": budget,
        "max_test_retries": MAX_TEST_RETRIES,
        "max_stage_retries": max_stage_retries,
        "assumed_flake_rate": assumed,
    }
    source = json.dumps({"limits": limits, "stages": stages}).encode()
    command = [os.environ["PROGRAM"], "--json"]
    run = subprocess.run(command, input=source, stdout=subprocess.PIPE, timeout=60)
    report = json.loads(run.stdout)
    today = check_figures(report["today"], stages, assumed)
    assert report["unknown_tests"] == 10
    assert len(report["steps"]) > 100

    orders = [False, True] if max_stage_retries > 0 else [False]
    plans = [plan_in_order(stages, budget, max_stage_retries, assumed, order) for order in orders]
    steps, stages, left = min(plans, key=lambda plan: rank(plan, assumed))
    assert [(step["stage"], step["test"], step["retries"]) for step in report["steps"]] == steps

    before = today
    for step in report["steps"]:
        assert step["seconds"] <= budget or step["seconds"] < before
        before = step["seconds"]
    planned = check_figures(report["planned"], stages, assumed)
    assert planned <= budget or planned < today
    assert run.returncode == (0 if planned <= budget else 1)

    reasons = {}
    for stage, stage_entry in zip(stages, report["stages"]):
        reasons[stage["name"], None] = stage_entry["stopped_by"]
        for test, entry in zip(stage["tests"], stage_entry["tests"]):
            miss = miss_chance(test["retries"], stage["retries"])
            assert Fraction(entry["miss_chance"]["planned"]["exact"]) == miss <= MISS_LIMIT
            reasons[stage["name"], test["name"]] = entry["stopped_by"]

    # The retries that are still allowed don't fit the budget, and are the ones said not to.
    assert left == {retry for retry, reason in reasons.items() if reason == "budget"}
    return len(left)


def with_retries(stage_retries, test_retries):
    stages = make_stages()
    for stage in stages:
        stage["retries"] = stage_retries
        for test in stage["tests"]:
            test["retries"] = test_retries(test)
    return stages


def check_rebalancing(assumed=0):
    """Every test has six runs today, and the miss limit allows three."""
    limits = {
        "bug_rate": 0.9,
        "miss_limit": 0.3,
        "budget_seconds": 200_000,
        "max_test_retries": 3,
        "max_stage_retries": 3,
        "assumed_flake_rate": assumed,
    }
    today = with_retries(1, lambda test: 2)
    start = with_retries(0, lambda test: 0 if "history" in test else 2)
    planned = with_retries(0, lambda test: 0 if test.get("history", {}).get("fails") == 0 else 2)

    source = json.dumps({"limits": limits, "stages": today}).encode()
    command = [os.environ["PROGRAM"], "--rebalance", "--json"]
    run = subprocess.run(command, input=source, stdout=subprocess.PIPE, timeout=30, check=True)
    report = json.loads(run.stdout)
    check_figures(report["today"], today, assumed)
    check_figures(report["start"], start, assumed)
    check_figures(report["planned"], planned, assumed)
    assert report["start"]["retries_removed"] == 10 + 2 * 9_990
    assert len(report["steps"]) == 2 * 500
    for stage, entry in zip(planned, report["stages"]):
        assert entry["retries"] == {"today": 1, "planned": 0}
        assert [test["retries"] for test in entry["tests"]] == [
            {"today": 2, "planned": test["retries"]} for test in stage["tests"]
        ]


if __name__ == "__main__":
    assert check_plan(make_stages(), 200_000, max_stage_retries=1) == 0
    assert check_plan(make_stages(), 100_000, max_stage_retries=1) > 0

    # With no retries of stages, the budget runs out halfway, and most of the offers don't fit.
    once_only = [{**stage, "retries": 0} for stage in make_stages()]
    assert check_plan(once_only, 85_000, max_stage_retries=0) > 400

    # Far over the budget, only the retries that save time are taken. None can in the six stages
    # that aren't retried, which have about 300 flaky tests.
    assert check_plan(make_stages(), 1_000, max_stage_retries=0) > 250

    check_rebalancing()
