#!/usr/bin/env python3
"""Plans builds of 10,000 tests that are over their budgets, and whose retries change the time by
very little. Each should take seconds."""
import random

from helpers import program

STAGE_SIZE = 5_000
FLAKY = 250  # in each stage


def flaky_test(at, runs, **fields):
    return {"name": f"t{at}", "history": {"passes": runs + at, "fails": 1}, **fields}


def stage(name, flaky, unknown, retries=1, size=STAGE_SIZE):
    """Fills a stage up to `size` tests, with steady and then unknown ones of a second each."""
    steady = [{"history": {"passes": 600, "fails": 0}}] * (size - len(flaky) - unknown)
    histories = steady + [{}] * unknown
    others = [{"name": f"other{at}", "seconds": 1, **each} for at, each in enumerate(histories)]
    return {"name": name, "retries": retries, "tests": flaky + others}


def planned_steps(stages, max_test_retries, budget=9_000, assumed=0.05):
    report, exit_code = program.run(
        stages,
        timeout=60,
        bug_rate=1,
        miss_limit=0,
        budget_seconds=budget,
        max_test_retries=max_test_retries,
        assumed_flake_rate=assumed,
    )
    assert exit_code == int(report["is_over_budget"])
    return [(step["stage"], step["test"], step["retries"]) for step in report["steps"]]


def one_each(stage_name, retries):
    return [(stage_name, f"t{at}", retries) for at in range(FLAKY)]


# In both, a retry in the first stage would send more builds on to the second, which costs more than
# it saves. So only the second stage's are taken.


def check_rare_flakes():
    flaky = [flaky_test(at, 50_000, seconds=1, retries=3) for at in range(FLAKY)]
    stages = [stage("a", flaky, unknown=20), stage("b", flaky, unknown=0)]
    assert planned_steps(stages, max_test_retries=4) == one_each("b", 4)


def check_instant_tests():
    flaky = [flaky_test(at, 500, seconds=0) for at in range(FLAKY)]
    stages = [stage(name, flaky, unknown=1_000) for name in "ab"]
    assert planned_steps(stages, max_test_retries=2) == one_each("b", 1) + one_each("b", 2)


def check_near_tie():
    """With two retries of the first stage, and a second that's as long, what a retry there spends
    and what it saves agree to 20 digits. The last stage tips it."""
    flaky = [flaky_test(at, 500, seconds=0) for at in range(FLAKY)]
    stages = [
        stage("a", flaky, unknown=1_000, retries=2),
        # The first stage's flaky tests take no time, so this has that many fewer to be as long.
        stage("b", [], unknown=900, retries=0, size=STAGE_SIZE - FLAKY),
        {"name": "c", "retries": 1, "setup_seconds": 100, "tests": flaky},
    ]
    assert planned_steps(stages, max_test_retries=1) == one_each("c", 1)


def check_drawn_build(seed):
    """Whatever makes the changes small, and however far the budget is, the plan comes in time."""
    rng = random.Random(seed)
    runs, retries = rng.choice([(500, 0), (500, 6), (50_000, 3), (4_000_000_000, 1)])
    seconds = rng.choice([0, 0, 1e-9, 1])
    flaky = [flaky_test(at, runs, seconds=seconds, retries=retries) for at in range(FLAKY)]
    stages = [
        stage(name, flaky, rng.choice([20, 1_000, 4_000]), rng.choice([1, 2])) for name in "ab"
    ]

    # This is what the first stage takes if it's nearly sure to use up its retries.
    edge = round(sum(test["seconds"] for test in stages[0]["tests"])) * (stages[0]["retries"] + 1)
    planned_steps(stages, retries + 1, rng.choice([0, edge]), assumed=rng.choice([0.05, 0.5, 0.9]))


check_rare_flakes()
check_instant_tests()
check_near_tie()
for seed in range(8):
    check_drawn_build(seed)
