# Notes

## Open questions
None.

## Rules that must always hold
The retries that a plan proposes are those added from its start, which is today's build or, with
`--rebalance`, may be the fresh start.
1. No proposed retry puts a test's chance of missing the bug above my limit, whether it retries
   that test or its whole stage, and whichever plan is kept.
2. No proposed retry takes the build's expected time from within my budget to over it. While it's
   over, every proposed retry saves time.
3. A build's chances of passing and of failing total exactly one.
4. A test with no history is reported as unknown, and is never given a retry of its own.
5. `seconds` and `setup_seconds` are rounded to nine places as they're read. From there on the
   chances and the times are exact, and no other rounding changes which retries are proposed.
6. Each proposed retry is the one that helps most, of those that my rules and the kept plan's order
   allow. The first order allows any retry. The second only allows a stage's when no test's can be
   taken. The plan only stops when none is left that helps.
7. Allowing stage retries never gives a higher chance of a false failure than forbidding them all.
8. If no test is broken and nothing is marked with `keep_retries`, the rebalanced plan keeps both
   limits whenever any choice of retries could.
9. Rebalancing never puts a test over the miss limit, or the build over the budget, where the
   ordinary plan doesn't. If that plan keeps both limits, rebalancing never gives a higher chance of
   a false failure.
10. What I mark with `keep_retries` never ends with fewer retries than today.
11. For the retries that a report shows, its chances and times are exactly what they would be if my
    unknown tests really flaked at `assumed_flake_rate`.
12. If every test has a history, `assumed_flake_rate` changes no figure and no retry.
13. If no test is broken, and my build would keep both limits with only the retries that I've
    marked, the rebalanced plan keeps both.
14. An unmarked unknown test only loses a retry for the budget's sake once every slower one has
    none.

## Other rules
- Of the two orders' plans, the one with the lower exact chance of a false failure is kept. A tie
  goes to the lower exact expected time, and then to the first order. Only that plan is reported.
- "Helps most" is the largest drop in the chance of a false failure, and no gain is too small.
- Of two retries that help equally, a test's beats a stage's, then the shorter test wins, and then
  the one that's earlier in the file.
- A retry fits the budget if the expected time after it is within the budget, or is strictly less
  than just before it. One that doesn't fit is considered again at each later step.
- Without `--rebalance`, planning takes no retry away, and `keep_retries` is checked but has no
  effect. That's the ordinary plan. A limit that the kept plan still breaks is reported.
- The fresh start is today's build with all retries set to 0, with two exceptions. A test or stage
  with `keep_retries` has today's, even above a limit, and a stage's mark doesn't cover its tests.
  An unknown test without it has the most of today's that keep the miss limit, given its stage's
  retries at the fresh start and whatever its maximum, or else 0. That doesn't protect its stage's.
- The retries that unmarked unknown tests then have are spare. If that start is over the budget, but
  wouldn't be with no spare retries, they're taken away one at a time, until the first time that it
  keeps the budget. Otherwise none is taken. It makes no difference what else is marked.
- Each is taken from the test with the highest `seconds` that still has one, in any stage. A tie
  goes to the test with the most retries left, and then to the later in the file.
- The fresh plan adds retries to the fresh start by the same rules as the ordinary plan.
- `--rebalance` keeps the ordinary plan if a test is broken, or if the fresh plan is both over the
  budget and slower. Otherwise the first of these that differs decides, compared exactly: fewer
  tests over the miss limit, being within the budget, a lower chance of a false failure, a lower
  expected time, and fewer retries over all tests and stages. A tie keeps the ordinary plan.
- "Today" is always the build as given. The rest of a report, and the exit code, are about the kept
  plan. Only with `--rebalance`, the text says what's taken away first, after any warnings, and JSON
  has `start` after `planned`. That's null for the ordinary plan.
- A flake doesn't count as catching a bug.
- A history of 0 passes and 0 fails is no history. Any other is taken as it stands, however short.
- Each run of an unknown test fails with the chance `assumed_flake_rate`, independently. That's at
  least 0 and less than 1, and 0 if it's left out. It doesn't change the chance of missing the bug.
- Above 0, the warning about unknown tests quotes that rate, unrounded. JSON has it just after
  `unknown_tests`, even if there are none. Such a test's own flake rate is still shown as unknown.
- A stage can be retried when some of its tests are unknown, if they too keep the miss limit. With
  an assumed rate above 0 they make it flaky, so the stage is never stopped by "no history".
- A test that has run and never passed is broken, even if it ran only once. Its build gets the usual
  report, with no retries, and exits with 4. That outranks 1, but not 2, 3 or 141.
- A chance or a time that equals its limit keeps it.
- Stages need different names, and so do the tests of one stage. The same name in two stages is two
  separate tests.
- A measured time is rounded from its digits as written, in exponent form too, so 1e-12 is 0. A
  negative one is refused, however small, but -0 is 0.
- An unknown or repeated field is refused, and so is a rate with more than 16 decimal places or a
  budget with more than 9. A time or a budget is at most about 9.2 billion seconds.
- A count of retries, or a maximum, above 100 is refused, with its field and the cap. A count of
  passes or fails has to fit 32 bits.
- Rounding is to the nearest, with ties to the even digit. In the text report, only an impossible
  event is 0% and only a certain one is 100%. A limit that a warning quotes is never rounded.
- In JSON, `exact` is in lowest terms and `rounded` has up to 12 places. Steps only have rounded
  figures. An unknown test's `flake_rate` is null, and so is the `test` of a step for a whole stage.
