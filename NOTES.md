# Notes

## Rules that must always hold
README.md defines a plan's start, its proposed retries and its two orders.
1. No proposed retry puts a test's chance of missing the bug above my limit, whether it retries
   that test or its whole stage, and whichever plan is kept.
2. No proposed retry takes the build's expected time from within my budget to over it. While it's
   over, every proposed retry saves time.
3. A build's chances of passing and of failing total exactly one.
4. A test with no history is reported as unknown, and is never given a retry of its own.
5. `seconds` and `setup_seconds` are rounded to nine places as they're read. From there on the
   chances and the times are exact, and no other rounding changes which retries are proposed.
6. Each proposed retry is the one that helps most, of those that my rules and the kept plan's order
   allow. The plan only stops when none is left that helps, so one that didn't fit the budget is
   considered again at each later step.
7. Allowing stage retries never gives a higher chance of a false failure than forbidding them all.
8. If no test is broken, and my build would keep both limits with only the retries that I've marked
   with `keep_retries`, the rebalanced plan keeps both. With nothing marked, that's whenever any
   choice of retries could.
9. Rebalancing never puts a test over the miss limit, or the build over the budget, where the
   ordinary plan doesn't. If that plan keeps both limits, rebalancing never gives a higher chance of
   a false failure.
10. What I mark never ends with fewer retries than today.
11. An unmarked unknown test only loses a retry for the budget's sake once every slower one has
    none.
12. For the retries that a report shows, its chances and times are exactly what they would be if my
    unknown tests really flaked at `assumed_flake_rate`. If every test has a history, that rate
    changes no figure and no retry.

## Other rules
Planning:
- Of two retries that help equally, a test's beats a stage's, then the shorter test wins, and then
  the one that's earlier in the file.
- A chance or a time that equals its limit keeps it.
- Neither a flake nor the assumed rate changes the chance of missing the bug.
- An unknown test's spare retries are those that keep the miss limit given its stage's retries at
  the fresh start, whatever the test's maximum. If no count keeps it, the test has none.

The input:
- A history of 0 passes and 0 fails is no history. Any other is taken as it stands, however short.
- Stages need different names, and so do the tests of one stage. The same name in two stages is two
  separate tests.
- A measured time is rounded from its digits as written, in exponent form too, so 1e-12 is 0. A
  negative one is refused, however small, but -0 is 0.
- An unknown or repeated field is refused, and so is a rate with more than 16 decimal places or a
  budget with more than 9. A time or a budget is at most about 9.2 billion seconds, and a count of
  passes or fails has to fit 32 bits.
- The message for more than 100 retries names the field and the cap.
- `keep_retries` is checked even without `--rebalance`, where it has no effect.

The reports:
- A warning names each limit that the kept plan still breaks. What rebalancing takes away comes
  after the warnings.
- Rounding is to the nearest, with ties to the even digit. In the text report, only an impossible
  event is 0% and only a certain one is 100%. A limit or a rate that a warning quotes is never
  rounded.
- At an assumed rate above 0, the warning about unknown tests quotes that rate, and no stage is
  stopped by "no history". Such a test's own flake rate is still shown as unknown.
- In JSON, `start` comes just after `planned`. An assumed rate above 0 comes just after
  `unknown_tests`, even if there are none.
- In JSON, `exact` is in lowest terms and `rounded` has up to 12 places. Steps only have rounded
  figures. An unknown test's `flake_rate` is null, and so is the `test` of a step for a whole stage.
