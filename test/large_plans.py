#!/usr/bin/env python3
"""Plans a build of 10,000 tests at several budgets, and checks every step against a model."""
from helpers.plans import check_plan
from helpers.samples import make_stages

assert check_plan(make_stages(), 200_000, max_stage_retries=1) == 0
assert check_plan(make_stages(), 100_000, max_stage_retries=1) > 0

# With no retries of stages, the budget runs out halfway, and most of the offers don't fit.
once_only = [{**stage, "retries": 0} for stage in make_stages()]
assert check_plan(once_only, 85_000, max_stage_retries=0) > 400

# Far over the budget, only the retries that save time are taken. None can in the six stages that
# aren't retried, which have about 300 flaky tests.
assert check_plan(make_stages(), 1_000, max_stage_retries=0) > 250
