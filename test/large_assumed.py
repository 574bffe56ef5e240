#!/usr/bin/env python3
"""Plans a build of 10,000 tests at an assumed flake rate with all 16 places."""
from helpers.plans import check_plan
from helpers.samples import make_stages

assert check_plan(make_stages(), 100_000, max_stage_retries=1, assumed=0.0123456789012345) > 0
