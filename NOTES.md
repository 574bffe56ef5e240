# Notes

## Open questions
SPEC.md is a short brief. These are the readings that were chosen, and the owner may want others.

- **Does a flake count as catching a bug?** No. A test's chance of missing the bug is worked out as
  if only the bug could fail it, so a flakier test never looks safer. That is never below the real
  chance that the build goes green with the bug in it.
- **What does "help most" mean?** The largest drop in the build's chance of a false failure, among
  the retries that keep to the limits. It isn't the largest drop for each second spent.
- **What are a build's figures when a test is unknown?** They count that test as passing on its
  first run, and the report says so. The budget is held against that figure too.
- **What if today's retries already break a limit?** It's reported, and no retry is taken away. A
  build that's over its budget only gets a retry that brings it within the budget.

## Rules that must always hold
1. No proposed retry puts a test's chance of missing the bug above my limit, whether it retries
   that test or its whole stage.
2. No proposed retry leaves the build's expected time above my budget.
3. A build's chances of passing and of failing total exactly one.
4. A test with no history is reported as unknown, and is never given a retry of its own.
5. The chances and the times are exact. Rounding never changes which retries are proposed.
6. Each proposed retry is the one that helps most, of those that my rules allow, and the plan only
   stops when none is left that helps.
