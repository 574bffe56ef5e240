#!/usr/bin/env python3
"""Plans a build of 10,000 tests, 500 of them flaky, and checks it with Python's own fractions."""
import json
import os
import random
import subprocess
import sys
from fractions import Fraction

if hasattr(sys, "set_int_max_str_digits"):
    sys.set_int_max_str_digits(0)

BUG_RATE, MISS_LIMIT = Fraction("0.95"), Fraction("0.2")


def make_stages():
    rng = random.Random(1)
    stages = [
        {"name": f"stage{n}", "setup_seconds": 30, "retries": int(n % 3 == 0), "tests": []}
        for n in range(10)
    ]
    for n in range(10_000):
        test = {"name": f"test{n}", "seconds": rng.randint(1, 20_000) / 1000, "retries": 0}
        if n % 1000 != 999:
            fails = rng.randint(1, 3) if n % 20 == 0 else 0
            test["history"] = {"passes": rng.randint(500, 2000), "fails": fails}
        rng.choice(stages)["tests"].append(test)
    return stages


def forecast(stages):
    """Returns the chance that the build passes, and its expected time."""
    reached, seconds = Fraction(1), Fraction(0)
    for stage in stages:
        passes, attempt = Fraction(1), Fraction(stage["setup_seconds"])
        for test in stage["tests"]:
            history = test.get("history", {"passes": 1, "fails": 0})
            flake = Fraction(history["fails"], history["passes"] + history["fails"])
            passes *= 1 - flake ** (test["retries"] + 1)
            runs = sum(flake**n for n in range(test["retries"] + 1))
            attempt += Fraction(str(test["seconds"])) * runs
        seconds += reached * attempt * sum((1 - passes) ** n for n in range(stage["retries"] + 1))
        reached *= 1 - (1 - passes) ** (stage["retries"] + 1)
    return reached, seconds


def check_figures(figures, stages):
    passes, seconds = forecast(stages)
    assert Fraction(figures["pass"]["exact"]) == passes
    assert Fraction(figures["false_failure"]["exact"]) == 1 - passes
    assert Fraction(figures["seconds"]["exact"]) == seconds
    return seconds


def check_plan(budget):
    """Returns the reasons that the plan gives for stopping."""
    stages = make_stages()
    limits = {
        "bug_rate": float(BUG_RATE),
        "miss_limit": float(MISS_LIMIT),
        "budget_seconds": budget,
        "max_test_retries": 2,
        "max_stage_retries": 1,
    }
    source = json.dumps({"limits": limits, "stages": stages}).encode()
    command = [os.environ["PROGRAM"], "--json"]
    report = json.loads(subprocess.check_output(command, input=source, timeout=60))
    check_figures(report["today"], stages)
    assert report["unknown_tests"] == 10
    assert len(report["steps"]) > 100

    # Following the steps has to lead to the planned figures.
    targets = {(stage["name"], None): stage for stage in stages}
    targets.update({(s["name"], test["name"]): test for s in stages for test in s["tests"]})
    for step in report["steps"]:
        target = targets[step["stage"], step["test"]]
        target["retries"] += 1
        assert step["retries"] == target["retries"] and step["seconds"] <= budget
    assert check_figures(report["planned"], stages) <= budget

    reasons = set()
    for stage, stage_entry in zip(stages, report["stages"]):
        for test, entry in zip(stage["tests"], stage_entry["tests"]):
            miss = 1 - BUG_RATE ** ((test["retries"] + 1) * (stage["retries"] + 1))
            assert Fraction(entry["miss_chance"]["planned"]["exact"]) == miss <= MISS_LIMIT
            reasons.add(entry["stopped_by"])
    return reasons


assert "budget" not in check_plan(200_000)
assert "budget" in check_plan(100_000)
