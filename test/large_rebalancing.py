#!/usr/bin/env python3
"""Rebalances a build of 10,000 tests that has too many retries, and whose right plan is known."""
from helpers import program
from helpers.model import check_figures
from helpers.samples import with_retries


def check_rebalancing(assumed):
    """Every test has six runs today, and the miss limit allows three."""
    today = with_retries(1, lambda test: 2)
    start = with_retries(0, lambda test: 0 if "history" in test else 2)
    planned = with_retries(0, lambda test: 0 if test.get("history", {}).get("fails") == 0 else 2)

    report, exit_code = program.run(
        today,
        "--rebalance",
        timeout=30,
        bug_rate=0.9,
        miss_limit=0.3,
        budget_seconds=200_000,
        max_test_retries=3,
        max_stage_retries=3,
        assumed_flake_rate=assumed,
    )
    assert exit_code == 0
    check_figures(report["today"], today, assumed)
    check_figures(report["start"], start, assumed)
    check_figures(report["planned"], planned, assumed)
    assert report["start"]["retries_removed"] == 10 + 2 * 9_990
    assert len(report["steps"]) == 2 * 500
    for stage, entry in zip(planned, report["stages"]):
        assert entry["retries"] == {"today": 1, "planned": 0}
        assert [test["retries"] for test in entry["tests"]] == [
            {"today": 2, "planned": test["retries"]} for test in stage["tests"]
        ]


check_rebalancing(assumed=0)
check_rebalancing(assumed=0.01)
