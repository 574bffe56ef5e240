"""A build of 10,000 tests in ten stages. 500 of the tests are flaky, and ten are unknown."""
import random


def make_stages(is_new=lambda number: False):
    """The tests are numbered, and every 20th from 0 is flaky. Those that `is_new` picks are made
    unknown too, which changes nothing else in the build."""
    rng = random.Random(1)
    stages = [
        {"name": f"stage{n}", "setup_seconds": 30, "retries": int(n % 3 == 0), "tests": []}
        for n in range(10)
    ]
    for n in range(10_000):
        test = {"name": f"test{n}", "seconds": rng.randint(1, 20_000) / 1000, "retries": 0}
        if n % 1000 != 999:
            fails = rng.randint(1, 3) if n % 20 == 0 else 0
            test["history"] = {"passes": rng.randint(500, 2000), "fails": fails}
        if is_new(n):
            test.pop("history", None)
        rng.choice(stages)["tests"].append(test)
    return stages


def with_retries(stage_retries, test_retries, **options):
    stages = make_stages(**options)
    for stage in stages:
        stage["retries"] = stage_retries
        for test in stage["tests"]:
            test["retries"] = test_retries(test)
    return stages
