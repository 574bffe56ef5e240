# Flaky Test Retry Planner

Works out the exact chance that flaky tests turn a healthy build red, the machine time that the
build is expected to take, and each test's chance of missing an intermittent bug. Then it adds
retries one at a time, where they help most, within your miss limit and your time budget.

    stet build
    tmp/main examples/shop.json           # a report for people
    tmp/main --json < examples/shop.json  # the same, with exact fractions
    tmp/main --rebalance build.json       # a plan that may also take retries away

The first prints:

```text
                           Today    Planned
Healthy build fails     17.9838%    4.3849%
Healthy build passes    82.0162%   95.6151%
Expected machine time  673.780 s  706.377 s

Unknown: 1 test with no history, counted above as passing first time.

Step  Add a retry to      Retries  Build fails       Time
   1  browser / search          1     11.4225%  682.996 s
   2  browser / checkout        1      6.9937%  703.636 s
   3  browser / login           2      5.1740%  704.608 s
   4  browser / search          2      4.6121%  705.345 s
   5  browser / checkout        2      4.3849%  706.377 s

Stage and test  Flake rate  Retries            Misses bug  Stopped by
unit                              0                        max retries
  cart                  0%        0              10.0000%  never fails
  clock            4.0000%        0              10.0000%  budget
  coupons          unknown        0              10.0000%  no history
browser                           0                        miss limit
  login           15.0000%   1 -> 2  19.0000% -> 27.1000%  miss limit
  search           8.0000%   0 -> 2  10.0000% -> 27.1000%  miss limit
  checkout         5.0000%   0 -> 2  10.0000% -> 27.1000%  miss limit
```

"Stopped by" says why there isn't one more retry. Here `clock` is quick, but retrying it would send
more builds on to the slow stage, which the budget can't pay for. A build that's already over its
budget only gets retries that save time, as a test's can when it spares its stage a second attempt.

It exits with 0, or with 1 if today's retries break a limit and the plan still does, 2 for bad
input, and 3 if the output was lost. If a test has run and never passed, it prints the report and
exits with 4, in place of 0 or 1. A closed pipe, as with `| head`, ends it quietly with 141.

## The input
One JSON object with `limits` and `stages`, as in [examples/shop.json](examples/shop.json).

| In | Field | Meaning | Default |
|-|-|-|-|
| `limits` | `bug_rate` | The chance, from 0 to 1, that the bug appears on one run of its test | |
| | `miss_limit` | The highest chance of missing it that you accept, for any one test | |
| | `budget_seconds` | The highest expected machine time that you accept | |
| | `max_test_retries` | The most retries that the plan may bring a test up to | |
| | `max_stage_retries` | The same, for a whole stage | 0 |
| | `assumed_flake_rate` | The chance, at least 0 and less than 1, that one run of a test with no history fails | 0 |
| a stage | `name`, `tests` | | |
| | `setup_seconds` | What each attempt takes apart from its tests | 0 |
| a test | `name`, `seconds` | What one run takes, whether it passes or fails | |
| | `history` | `passes` and `fails`, counting single runs on healthy code | unknown |
| either | `retries` | How many it has today | 0 |
| | `max_retries` | Its own maximum, so 0 forbids adding any | from `limits` |
| | `keep_retries` | If `true`, `--rebalance` takes none of today's away. A stage's doesn't cover its tests | `false` |

A count of retries, or a maximum, can be at most 100. `seconds` and `setup_seconds` are rounded to
nine places as they're read, with ties to the even digit. The budget and rates are never rounded.

## New tests
A test with no history is unknown, and by default the figures count it as passing first time. With
an `assumed_flake_rate` above 0, each of its runs fails with that chance, in every figure and in
every choice that the plan makes. The report then says:

    Unknown: 2 tests with no history, counted above as failing 10.0000% of runs.

JSON gives the rate just after `unknown_tests`, if it's above 0. An unknown test still gets no retry
of its own, but a stage that it makes flaky can be retried like any other.

**A wrong rate in either direction can overspend the budget,** so a high one isn't a safe choice. If
it's too low, retries run more often than the figures say. If it's too high, the figures count on
builds failing early, and more of them really go on to the later stages. Take a stage of ten unknown
tests of 1 s, and then a stage with a test of 1,000 s that fails 20% of runs. At an assumed 0.1, the
plan gives that test two retries and shows 442 s, against a budget of 1,000. If the new tests really
fail 1% of runs, it takes 1,131 s.

## Rebalancing
The ordinary plan only adds retries, so it can't mend a build that has too many. `--rebalance` also
plans from a fresh start, which is today's build with no retries, except that:
- A test or stage with `keep_retries` starts with today's, even above a limit, and may get more.
- Any other unknown test starts with as many of today's as the miss limit allows, since no step
  would give them back. That doesn't protect its stage's retries.
- At an assumed flake rate, those spare retries take time. If the start is over the budget but
  wouldn't be without them, they're taken away one at a time, until the first time that it keeps the
  budget. Each comes from the test with the highest `seconds` that still has one, in any stage. A
  tie goes to the test with the most retries left, and then to the later in the file.

That needn't find the best choice of spare retries. Taking a quicker test's might have been enough,
and in a stage that's retried, taking one away can even add time.

It keeps the ordinary plan if a test is broken, or if the fresh plan is both over the budget and
slower. Otherwise the first of these that differs decides, and a tie keeps the ordinary plan:
1. Fewer tests over the miss limit.
2. Being within the budget.
3. A lower chance of a false failure.
4. A lower expected time.
5. Fewer retries in all.

So keeping a limit can cost more false failures than today. "Today" is still the build as you gave
it, and the last table can show `2 -> 0`. Before a fresh plan's steps, the report says where they
start:

    First take away 8 retries, which leaves 28.0000% false failures and 66.000 s.

For the ordinary plan it says "No retry is taken away." In JSON, `start` has the fresh start's
figures and `retries_removed`, or is null for the ordinary plan. Without the option, it's left out.

## What it assumes
- A test's flake rate is the share of its runs that failed, and every run is independent.
- Stages run in order, and the first to fail ends the build. An attempt at a stage runs all of its
  tests, each until it passes or has no retries left. Retrying a stage repeats all of that.
- A bug is only caught if it appears on every run that its test is allowed. With a bug rate of `b`,
  the chance of missing it is `1 - b^((test retries + 1) * (stage retries + 1))`.
- A test with no history fails at the assumed flake rate. If it really fails more often, the chance
  of a false failure is higher. If it fails more often or less often, the real time may be over the
  budget.

Each step is the best single one, which needn't lead to the best plan. In particular, a stage's
retry often wins the first step, and uses up a miss limit that its tests would have spent better.
So the build is also planned in a second order, which only takes a stage's retry when no test's can
be taken. The report shows the plan with the lower chance of a false failure, or if they tie, the
quicker, or else the first. So allowing stage retries is never worse than forbidding them all.

Exact numbers grow with the flaky tests and their retries, so twice as many of either takes four
or five times as long. If the first order retries a stage, planning the second can double the time
or more. These builds have ten stages, and flaky tests that fail about one run in 600. The budget
stops nothing, except in the last two rows:

| Tests | Flaky | Retries planned for each flaky test | Time to plan |
|-|-|-|-|
| 10,000 | 500 | 2 | about a second |
| 10,000 | 500 | 2, and 1 for each stage | 2 to 4 seconds |
| 10,000 | 500 | 34 | 3 minutes |
| 1,000 | 100 | 100 | 45 seconds |
| 20 | 20 | 100, and 100 for each stage | 8 to 10 minutes |
| 30,000 | 3,000 | 2 | 1 minute |
| 30,000 | 3,000 | 3, and 1 for each stage | about 5 minutes |
| 10,000 | 500 | up to 2 that save time, over the budget with every stage retried | 2 to 4 seconds |
| 30,000 | 3,000 | the same | 40 seconds |

Being over the budget takes no longer if the flakes are very rare, or the flaky tests take no time.
More stages do take longer: split into 500, the over-budget build of 10,000 tests takes 11 seconds.

A retry is added however little it helps, so keep the maximums small. At that growth, a large build
with maximums near 100 would take hours or more, unless the miss limit or the budget stops it first.

Rebalancing takes the time of both plans. Take the first row's build, with two retries on every test
and one on every stage, and a miss limit that allows three runs. It rebalances in 1 to 2 seconds, or
3 to 5 if it's split into 500 stages, and 10 to 20 if into 2,000.

At an assumed rate above 0, unknown tests lengthen the numbers as flaky ones do, and more so if the
rate has many places. With 1,000 of its tests unknown, the first row's build takes 2 seconds at a
rate of 0.05, and with 9,500 it takes 10. With 1,000 that have two retries each, at a rate with 16
places, it takes 20, or 60 to 90 if every stage is retried too. Choosing which of those 2,000
retries to take away adds less than a second. Choosing among 30,000 takes 4 seconds at such a rate.

## What's proved, and what's tested
The proofs are about the plan that's kept for a build, and hold for every build. They measure it
against two definitions that are never run: [src/odds.stet](src/odds.stet) gives a build's chance
and time, run by run, and [src/merits.stet](src/merits.stet) says which retries a plan may take.

A plan's start is today's build, or the fresh start if `--rebalance` keeps the fresh plan. These are
proved of every plan, counting from its start:
- The chance of passing, the chance of a false failure and the expected time are exactly what the
  assumptions above give, today, at the start and as planned. The two chances total one.
- A test that the plan lets run more often, by its own retries or its stage's, keeps the miss limit.
- No proposed retry takes the expected time from within the budget to over it, and while it's over,
  each one saves time.
- A test only gets retries of its own if it has both passed and failed. So an unknown test's own
  retry never counts as allowed below, even where it would help.
- Each retry lowers the chance of a false failure at least as much as any other that the limits, the
  maximums and the plan's order allow. A tie is settled as NOTES.md says.
- The plan only stops when no allowed retry would help.
- Of the two orders' plans, the one that fails less often is kept, then the quicker, then the first.
- Letting the plan add stage retries never gives a higher chance of a false failure than letting it
  add none. Other limits have no such promise: a larger budget can give a worse plan.
- "Stopped by" says "budget" just when one more retry would help, and is allowed but for the budget.
- A test's "Stopped by" says "no history" just when it has never run.
- Nothing is raised above its maximum, and the plan changes nothing but the retries in its steps.
- Each step's chance and time are within 10^-18 of the exact ones, before they're rounded to print.

Proved of `--rebalance`:
- The fresh start, and which plan is kept, are as "Rebalancing" says. The count of retries taken
  away and the fresh start's figures are exact.
- If no test is broken and nothing has `keep_retries`, the plan keeps both limits whenever any
  choice of retries could, even one above the maximums.
- If no test is broken, and the build would keep both limits with only its marked retries, the plan
  keeps both.
- An unmarked unknown test only loses a retry that the miss limit allowed once every slower one has
  none.
- It never puts a test over the miss limit, or the build over the budget, where the ordinary plan
  doesn't. If that plan keeps both limits, it never gives a higher chance of a false failure.
- What has `keep_retries` never ends with fewer retries than today.
- Allowing stage retries never gives a higher chance of a false failure than a maximum of 0 for
  every stage.

Proved of `assumed_flake_rate`, with or without `--rebalance`:
- All of the above holds whatever the rate is, with each run of an unknown test failing at that rate.
- For the same retries, the chances and the time are what they would be if each unknown test had a
  history with that rate. This covers the rates that a history's counts can give, which include all
  those with up to nine places.
- If every test has a history, the rate changes no step, no count of retries, and no exact chance or
  time, at the start or after any step.

Every chance and time here rests on "What it assumes", including the rate for unknown tests. The
proofs start after the input is read, and stop before the report is written. They don't say that the
planner finishes, how long it takes, or that it never panics. Some things are only checked as it
runs, where a slip would stop the command: most indexes and counts, that no divisor is zero, that no
chance is above one, and that no retry lowers a test's chance of passing.

Only tested:
- That the definition of the odds is the right one. The figures are compared with a model that plays
  out every run, and with Python's fractions on 10,000 tests.
- That the definition of a plan is the right one. Whole plans are compared with a model that tries
  every retry at every step in both orders, on small builds at the edge of their budgets and over
  them, and on 10,000 tests.
- That the definition of rebalancing is the right one. The kept plan is compared with a model's on
  small builds, and with the known answer on 10,000 tests. The proofs rank all the spare retries at
  once, so it's the models that take them away one at a time, on builds of both sizes.
- That planning is quick over the budget, however little a retry changes the time. Builds of 10,000
  tests, both fixed and drawn at random, each have a time limit.
- The other reasons under "Stopped by".
- Reading the input and the options, the exit code, and what the reports print. That includes
  rounding measured times, refusing more than 100 retries, calling a test unknown, quoting a broken
  limit or the assumed rate exactly, writing fractions in lowest terms, and the rounded chances
  still totaling 100%.
