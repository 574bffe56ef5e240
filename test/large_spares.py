#!/usr/bin/env python3
"""Takes spare retries from builds of 10,000 tests, and checks them against a model that takes them
one at a time."""
import copy
import math
from decimal import Decimal

from helpers import program
from helpers.model import check_figures, retried, test_outlook
from helpers.samples import with_retries


def all_unknown(retries):
    return with_retries(0, lambda test: retries, is_new=lambda number: True)


def tenth_unknown(stage_retries):
    """1,000 tests are unknown and have two retries each. The stages' retries are marked."""
    # The last of each ten takes in the sample's own unknown tests, and none of its flaky ones.
    stages = with_retries(
        stage_retries,
        lambda test: 0 if "history" in test else 2,
        is_new=lambda number: number % 10 == 9,
    )
    for stage in stages:
        stage["keep_retries"] = True
    return stages


def spares_in_order(stages):
    spares = [
        (test["seconds"], count, stage_at, at)
        for stage_at, stage in enumerate(stages)
        for at, test in enumerate(stage["tests"])
        for count in range(1, test["retries"] + 1)
    ]
    return sorted(spares, reverse=True)


def times_as_spares_go(stages, assumed):
    """Yields the build's time with all of its spare retries, and after each one has gone."""
    attempts = []
    for stage in stages:
        passes, seconds = zip(*(test_outlook(t, t["retries"], assumed) for t in stage["tests"]))
        attempts.append([math.prod(passes), stage["setup_seconds"] + sum(seconds)])

    def time():
        reached, total = Decimal(1), Decimal(0)
        for stage, attempt in zip(stages, attempts):
            passes, seconds = retried(*attempt, stage["retries"])
            reached, total = reached * passes, total + reached * seconds
        return total

    yield time()
    for _, count, stage_at, at in spares_in_order(stages):
        test = stages[stage_at]["tests"][at]
        before, after = test_outlook(test, count, assumed), test_outlook(test, count - 1, assumed)
        attempts[stage_at][0] *= after[0] / before[0]
        attempts[stage_at][1] += after[1] - before[1]
        yield time()


def check_spares(today, assumed):
    """Every retry is spare or marked, and the budget pays for about a third of the spare ones."""
    times = list(times_as_spares_go(today, assumed))
    budget = math.ceil(times[len(times) * 2 // 3])
    assert times[-1] <= budget < times[0]
    taken = next(count for count, time in enumerate(times) if time <= budget)
    start = copy.deepcopy(today)
    for _, _, stage_at, at in spares_in_order(today)[:taken]:
        start[stage_at]["tests"][at]["retries"] -= 1

    report, exit_code = program.run(
        today,
        "--rebalance",
        timeout=30,
        bug_rate=0.9,
        miss_limit=0.5,
        budget_seconds=budget,
        max_test_retries=0,
        assumed_flake_rate=assumed,
    )
    assert exit_code == 0
    check_figures(report["today"], today, assumed)
    check_figures(report["planned"], start, assumed)
    assert report["start"]["retries_removed"] == taken
    for stage, entry in zip(start, report["stages"]):
        planned = [test["retries"]["planned"] for test in entry["tests"]]
        assert planned == [test["retries"] for test in stage["tests"]]


check_spares(all_unknown(3), assumed=0.05)
check_spares(tenth_unknown(stage_retries=0), assumed=0.05)
check_spares(tenth_unknown(stage_retries=1), assumed=0.05)
