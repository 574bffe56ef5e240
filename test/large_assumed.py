#!/usr/bin/env python3
"""Makes large.py's checks with an assumed flake rate, and rebalances 10,000 unknown tests."""
import json
import math
import os
import subprocess

from large import check_figures, check_plan, check_rebalancing, forecast, make_stages, with_retries


def all_unknown(retries):
    stages = with_retries(0, lambda test: retries)
    for stage in stages:
        for test in stage["tests"]:
            test.pop("history", None)
    return stages


def check_cap(assumed):
    """Every test has three retries today, and the budget only just pays for one."""
    today, capped = all_unknown(3), all_unknown(1)
    limits = {
        "bug_rate": 0.9,
        "miss_limit": 0.5,
        "budget_seconds": math.ceil(forecast(capped, assumed)[1]),
        "max_test_retries": 3,
        "assumed_flake_rate": assumed,
    }
    source = json.dumps({"limits": limits, "stages": today}).encode()
    command = [os.environ["PROGRAM"], "--rebalance", "--json"]
    run = subprocess.run(command, input=source, stdout=subprocess.PIPE, timeout=30, check=True)
    report = json.loads(run.stdout)
    check_figures(report["today"], today, assumed)
    check_figures(report["planned"], capped, assumed)
    assert report["start"]["retries_removed"] == 2 * 10_000


assert check_plan(make_stages(), 100_000, max_stage_retries=1, assumed=0.0123456789012345) > 0
check_rebalancing(assumed=0.01)
check_cap(assumed=0.05)
