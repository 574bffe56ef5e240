# Notes

## Open questions
SPEC.md is a short brief. These are the readings that were chosen, and the owner may want others.

- **Does a flake count as catching a bug?** No. A test's chance of missing the bug is worked out as
  if only the bug could fail it, so a flakier test never looks safer. That is never below the real
  chance that the build goes green with the bug in it.
- **What does "help most" mean?** The largest drop in the build's chance of a false failure, among
  the retries that keep to the limits. It isn't the largest drop for each second spent, and it
  doesn't look ahead. So allowing a stage's retry can make a plan much worse. Take five tests that
  each fail 10% of runs, with a bug rate of 0.9 and a miss limit of 0.3. The planned build fails
  0.5% of the time, but 16.8% if `max_stage_retries` is 1. The plan could be made both ways, and
  the better one kept.
- **What are a build's figures when a test is unknown?** They count that test as passing on its
  first run, and the report says so. The budget is held against that figure too, so a plan can
  really be over it, and a build with only unknown tests is shown as failing 0% of the time. The
  budget could be held against the worst case instead.
- **What if today's retries already break a limit?** No retry is taken away, and it's reported if
  the plan still breaks it.
- **Should a build that's over its budget get retries that save time?** It only gets one that brings
  it within the budget in a single step. Take a stage with one retry, 100 s of setup, and two tests
  of 1 s that each fail half their runs. It takes 178.5 s. With a budget of 170 the plan brings that
  down to 116 s, but with 160 it says "No retry can be added". The spec's "pushes above" would also
  allow any retry that doesn't add time, which would loosen rule 2.
- **Is one failure enough to call a test broken?** Yes, if it has never passed. So a new test that
  failed its only run leaves the whole build with no retries, and the command still exits with 0.
  It could count as unknown, or have an exit code of its own.
- **Should a count of retries have a cap, or a plan stop when a retry hardly helps?** The spec gives
  neither, so any count that fits 32 bits is taken, and so is any gain. But figures are exact, so a
  large plan takes minutes (README.md has times), and a count in the billions doesn't finish.
- **Should a number with too many places be rounded?** It's refused, so that figures stay exact. A
  script that writes a mean time such as 0.30000000000000004 has to round it first.

## Rules that must always hold
1. No proposed retry puts a test's chance of missing the bug above my limit, whether it retries
   that test or its whole stage.
2. No proposed retry leaves the build's expected time above my budget.
3. A build's chances of passing and of failing total exactly one.
4. A test with no history is reported as unknown, and is never given a retry of its own.
5. The chances and the times are exact. Rounding never changes which retries are proposed.
6. Each proposed retry is the one that helps most, of those that my rules allow, and the plan only
   stops when none is left that helps.

## Other rules
- Of two retries that help equally, a test's beats a stage's, then the shorter test wins, and then
  the one that's earlier in the file.
- A retry that doesn't fit the budget is considered again at each later step.
- A history of 0 passes and 0 fails is no history. Any other is taken as it stands, however short.
- A stage can be retried when some of its tests are unknown, if they too keep the miss limit.
- A test that has run and never passed is reported as broken, and its build gets no retries. That
  alone doesn't change the exit code.
- A chance or a time that equals its limit keeps it.
- Stages need different names, and so do the tests of one stage. The same name in two stages is two
  separate tests.
- An unknown or repeated field is refused, and so is a rate with more than 16 decimal places or a
  time with more than 9. A count has to fit 32 bits, and a time or a budget is at most about 9.2
  billion seconds.
- Rounding is to the nearest, with ties to the even digit. In the text report, only an impossible
  event is 0% and only a certain one is 100%. A limit that a warning quotes is never rounded.
- In JSON, `exact` is in lowest terms and `rounded` has up to 12 places. Steps only have rounded
  figures. An unknown test's `flake_rate` is null, and so is the `test` of a step for a whole stage.
