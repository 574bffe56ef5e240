# Flaky Test Retry Planner

Some automated tests fail at random, and turn a healthy build red. Retrying them helps, but it takes
machine time, and it can hide a real bug that only appears now and then. This command helps a build
engineer decide where retries should go.

You give it each test's running time and its history of passes and fails. It works out the exact
chance of a false failure, the machine time that the build is expected to take, and each test's
chance of missing an intermittent bug. Then it adds retries one at a time, where they help most,
without breaking your limit on missed bugs or your time budget.

## Planning a build
Describe your build in JSON, as [examples/shop.json](examples/shop.json) does. Its limits say that a
bug which appears on 90% of runs may be missed at most 30% of the time, and that the build may take
720 seconds on average.

```json
{
  "limits": {
    "bug_rate": 0.9,
    "miss_limit": 0.3,
    "budget_seconds": 720,
    "max_test_retries": 3
  },
  "stages": [
    {
      "name": "unit",
      "setup_seconds": 20,
      "tests": [
        { "name": "cart", "seconds": 12, "history": { "passes": 500, "fails": 0 } },
        { "name": "clock", "seconds": 2.5, "history": { "passes": 480, "fails": 20 } },
        { "name": "coupons", "seconds": 4 }
      ]
    },
    {
      "name": "browser",
      "setup_seconds": 60,
      "max_retries": 1,
      "tests": [
        { "name": "login", "seconds": 45, "history": { "passes": 170, "fails": 30 }, "retries": 1 },
        { "name": "search", "seconds": 120, "history": { "passes": 184, "fails": 16 } },
        { "name": "checkout", "seconds": 430, "history": { "passes": 190, "fails": 10 } }
      ]
    }
  ]
}
```

Build the program, and run it on that file:

    stet build
    tmp/main examples/shop.json

```text
                           Today    Planned
Healthy build fails     17.9838%    4.3849%
Healthy build passes    82.0162%   95.6151%
Expected machine time  673.780 s  706.377 s

Unknown: 1 test with no history, counted above as passing first time.

Step  Add a retry to      Retries  Build fails       Time
   1  browser / search          1     11.4225%  682.996 s
   2  browser / checkout        1      6.9937%  703.636 s
   3  browser / login           2      5.1740%  704.608 s
   4  browser / search          2      4.6121%  705.345 s
   5  browser / checkout        2      4.3849%  706.377 s

Stage and test  Flake rate  Retries            Misses bug  Stopped by
unit                              0                        max retries
  cart                  0%        0              10.0000%  never fails
  clock            4.0000%        0              10.0000%  budget
  coupons          unknown        0              10.0000%  no history
browser                           0                        miss limit
  login           15.0000%   1 -> 2  19.0000% -> 27.1000%  miss limit
  search           8.0000%   0 -> 2  10.0000% -> 27.1000%  miss limit
  checkout         5.0000%   0 -> 2  10.0000% -> 27.1000%  miss limit
```

The first table compares today's build with the planned one. The second lists the retries to add,
with the build's figures after each. In the third, "Stopped by" says why a test or a stage doesn't
get one more. Here `clock` is quick, but retrying it would send more builds on to the slow stage,
which the budget can't pay for.

With no file, the command reads standard input. With `--json`, it prints a report for programs,
which has the exact fractions:

    tmp/main --json < examples/shop.json

| Exit code | Meaning |
|-|-|
| 0 | The planned build keeps both limits. |
| 1 | Today's retries break a limit, and the planned build still does. |
| 2 | The input is bad. |
| 3 | The output was lost. |
| 4 | A test is broken: it has run, if only once, and never passed. The report adds no retries, and this code replaces 0 or 1. |
| 141 | The pipe was closed, as by `head`, and the command ended quietly. |

## The input
The input is one JSON object, with `limits` and `stages`. A field with no default is required.

| In | Field | Meaning | Default |
|-|-|-|-|
| `limits` | `bug_rate` | The chance, from 0 to 1, that the bug appears on one run of its test | |
| | `miss_limit` | The highest chance of missing it that you accept, for any one test | |
| | `budget_seconds` | The highest expected machine time that you accept | |
| | `max_test_retries` | The most retries that the plan may bring a test up to | |
| | `max_stage_retries` | The same, for a whole stage | 0 |
| | `assumed_flake_rate` | The chance, at least 0 and less than 1, that one run of a test with no history fails | 0 |
| a stage | `name`, `tests` | | |
| | `setup_seconds` | What each attempt takes apart from its tests | 0 |
| a test | `name`, `seconds` | What one run takes, whether it passes or fails | |
| | `history` | `passes` and `fails`, counting single runs on healthy code | unknown |
| either | `retries` | How many it has today | 0 |
| | `max_retries` | Its own maximum, so 0 forbids adding any | from `limits` |
| | `keep_retries` | If `true`, `--rebalance` takes none of today's away. A stage's doesn't cover its tests | `false` |

A count of retries, or a maximum, can be at most 100. `seconds` and `setup_seconds` are rounded to
nine places as they're read, with ties to the even digit. The budget and rates are never rounded.

## What it assumes
- A test's flake rate is the share of its runs that failed, and every run is independent.
- Stages run in order, and the first to fail ends the build. An attempt at a stage runs all of its
  tests, each until it passes or has no retries left. Retrying a stage repeats all of that.
- A bug is only caught if it appears on every run that its test is allowed. With a bug rate of `b`,
  the chance of missing it is `1 - b^((test retries + 1) * (stage retries + 1))`.
- A test with no history fails at the assumed flake rate. If it really fails more often, the chance
  of a false failure is higher than the report says.

## How it chooses
Each step takes the retry that lowers the chance of a false failure most, of those that your limits
and maximums allow. A retry is added however little it helps. A build that's already over its budget
only gets retries that save time, as a test's can when it spares its stage a second attempt.

The best single step needn't lead to the best plan. In particular, a stage's retry often wins the
first step, and uses up a miss limit that its tests would have spent better. So the build is also
planned in a second order, which only takes a stage's retry when no test's can be taken. The report
shows the plan with the lower chance of a false failure, or if they tie, the quicker, or else the
first.

## New tests
A test with no history is reported as unknown, and by default the figures count it as passing first
time. If you set `assumed_flake_rate`, each of its runs fails with that chance, in every figure and
in every choice that the plan makes. An unknown test never gets a retry of its own, but a stage that
it makes flaky can be retried like any other.

**A wrong rate in either direction can overspend the budget,** so a high one isn't a safe choice. If
it's too low, retries run more often than the figures say. If it's too high, the figures count on
builds failing early, and more of them really go on to the later stages. Take a stage of ten unknown
tests of 1 s, and then a stage with a test of 1,000 s that fails 20% of runs. At an assumed 0.1, the
plan gives that test two retries and shows 442 s, against a budget of 1,000. If the new tests really
fail 1% of runs, it takes 1,131 s.

## Rebalancing
The ordinary plan only adds retries, so it can't mend a build that has too many. With `--rebalance`,
the plan may take some away first. In [examples/over_retried.json](examples/over_retried.json),
every test has two retries and every stage has one, which puts all three tests over the miss limit.

    tmp/main --rebalance examples/over_retried.json

```text
                          Today   Planned
Healthy build fails     0.0065%   0.8992%
Healthy build passes   99.9935%  99.1008%
Expected machine time  82.389 s  81.750 s

First take away 8 retries, which leaves 28.0000% false failures and 66.000 s.

Step  Add a retry to   Retries  Build fails      Time
   1  browser / login        1     13.6000%  73.200 s
   2  unit / clock           1      4.9600%  79.520 s
   3  browser / login        2      1.7920%  81.104 s
   4  unit / clock           2      0.8992%  81.750 s

Stage and test  Flake rate  Retries                   Misses bug  Stopped by
unit                         1 -> 0                               max retries
  cart                  0%   2 -> 0  (over) 46.8559% -> 10.0000%  never fails
  clock           10.0000%        2  (over) 46.8559% -> 27.1000%  miss limit
browser                      1 -> 0                               max retries
  login           20.0000%        2  (over) 46.8559% -> 27.1000%  miss limit
```

"Today" is still the build as you gave it. As this shows, keeping a limit can cost more false
failures than you have now. To protect the retries of a test or a stage, mark it with
`keep_retries`.

### Three answers that may surprise you
- **A stage of only unknown tests loses its retries, at an assumed rate of 0.** The figures say that
  it never fails, so `--rebalance` takes the stage's retries away and shows no cost. Mark the stage,
  or set `assumed_flake_rate` to have the cost counted.
- **One pass makes a new test "never fails".** It's no longer unknown, so `--rebalance` takes its
  retries away unless they're marked.
- **If the miss limit is out of reach even with no retries, rebalancing doesn't try to get closer to
  it.** At a bug rate of 0.5, one run already misses the bug half of the time. Against a limit of
  0.3, a flaky test that misses it 98% of the time can keep all of its retries. The report warns
  that it's over the limit and exits with 1, but doesn't say that the limit can't be met.

### What's taken away
Rebalancing makes a second plan by the same rules, but from a fresh start. That's today's build with
no retries, with two exceptions:
- A marked test or stage starts with today's retries, even above a limit, and may get more.
- Any other unknown test starts with as many of today's as the miss limit allows, since no step
  would give them back. These are its *spare* retries. They don't protect its stage's.

At an assumed rate above 0, spare retries take time. If the start is over the budget but wouldn't be
without them, they're taken away one at a time, until the first time that it keeps the budget. Each
comes from the test with the highest `seconds` that still has one, in any stage. A tie goes to the
test with the most retries left, and then to the later in the file. That needn't be the best choice.
Taking a quicker test's might have been enough, and in a stage that's retried, taking one away can
even add time.

### Which plan is kept
The ordinary plan is kept if a test is broken, or if the fresh plan is both over the budget and
slower. Otherwise the first of these that differs decides, and a tie keeps the ordinary plan:
1. Fewer tests over the miss limit.
2. Being within the budget.
3. A lower chance of a false failure.
4. A lower expected time.
5. Fewer retries in all.

If the ordinary plan is kept, the report says "No retry is taken away." In JSON, `start` is then
null, and otherwise has the fresh start's figures and `retries_removed`. Without `--rebalance`, it's
left out.

## How long it takes
A build of 10,000 tests, with a few hundred flaky ones and small maximums, takes seconds to plan.
But the exact numbers grow with the flaky tests and their retries, so twice as many of either takes
four or five times as long. **Keep the maximums small.** A large build with maximums near 100 would
take hours or more, unless the miss limit or the budget stops it first.

In these builds, the flaky tests fail about one run in 600. Unless a row says otherwise, there are
ten stages, and the budget stops nothing.

| Tests | Flaky | Retries planned for each flaky test | Time to plan |
|-|-|-|-|
| 10,000 | 500 | 2 | about a second |
| 10,000 | 500 | 2, and 1 for each stage | 2 to 4 seconds |
| 10,000 | 500 | 34 | 3 minutes |
| 1,000 | 100 | 100 | 45 seconds |
| 20 | 20 | 100, and 100 for each stage | 8 to 10 minutes |
| 30,000 | 3,000 | 2 | 1 minute |
| 30,000 | 3,000 | 3, and 1 for each stage | about 5 minutes |
| 10,000 | 500 | up to 2 that save time, over the budget with every stage retried | 2 to 4 seconds |
| 30,000 | 3,000 | the same | 40 seconds |

Being over the budget takes no longer if the flakes are very rare, or the flaky tests take no time.
Four other things do make planning slower, and their times here are for a build like the first.
- **Stage retries.** If the first order retries a stage, planning the second order can double the
  time or more.
- **Rebalancing** takes the time of both plans. Starting from two retries on every test and one on
  every stage, with a miss limit that allows three runs, it takes 1 to 2 seconds. Choosing among
  2,000 spare retries adds less than a second, and among 30,000 takes 4 to 7 seconds if the assumed
  rate has 16 places.
- **Many stages.** That rebalancing takes 3 to 5 seconds if the build is split into 500 stages, and
  10 to 25 if into 2,000. In 500 stages, the build that's over its budget takes up to 11 seconds.
- **Unknown tests** lengthen the numbers as flaky ones do, if the assumed rate is above 0. At 0.05,
  planning takes 2 seconds with 1,000 of them, and 10 with 9,500. At a rate with 16 places, 1,000
  that have two retries each take 20 seconds, or 60 to 90 if every stage is retried too.

## What's proved, and what's tested
Stet's prover has checked the statements below for every build, whatever its assumed flake rate, and
with or without `--rebalance`. They measure the plan against definitions that are never run:
[src/odds.stet](src/odds.stet) gives a build's chance and time, run by run, and
[src/merits.stet](src/merits.stet) says which retries a plan may take. A plan's *start* is today's
build, or the fresh start if the fresh plan is kept, and its *proposed retries* are those added from
there.

**The figures are exact.** The chance of passing, the chance of a false failure and the expected
time are exactly what "What it assumes" gives, today, at the start and as planned. The two chances
total one. Each step's chance and time are within 10^-18 of the exact ones, before they're rounded
to print.

**No proposed retry breaks your limits.** A test that the plan lets run more often, by its own
retries or its stage's, keeps the miss limit. No proposed retry takes the expected time from within
the budget to over it, and while it's over, each one saves time. Nothing is raised above its
maximum, and from its start the plan changes nothing but the retries in its steps. A test only gets
retries of its own if it has both passed and failed.

**The plan is chosen as "How it chooses" says.** Each retry helps at least as much as any other
that's allowed in the plan's order, with ties settled as NOTES.md says. The plan only stops when no
allowed retry would help, and the better of the two orders' plans is kept. An unknown test's own
retry never counts as allowed, even where it would help. "Stopped by" says "budget" just when one
more retry would help and is allowed but for the budget, and it says "no history" of a test just
when that has never run.

**Allowing stage retries never adds false failures.** Their chance is never higher than with a
maximum of 0 for every stage. Other limits have no such promise: a larger budget can give a worse
plan.

**Rebalancing breaks no limit that the ordinary plan keeps,** for any test or for the build. If that
plan keeps both limits, rebalancing never gives a higher chance of a false failure. What's marked
never ends with fewer retries than today, and an unmarked unknown test only loses a retry that the
miss limit allowed once every slower unmarked one has none.

**Rebalancing gets within the limits if your marks let it.** If no test is broken, and the build
would keep both limits with only its marked retries, the rebalanced plan keeps both. With nothing
marked, that's whenever any choice of retries could, even one above the maximums. The fresh start
and the choice of plan are as "Rebalancing" says, and the count of retries taken away is exact.

**The assumed rate counts just as a history would.** For the same retries, the chances and the time
are what they would be if each unknown test had a history with that rate. This covers the rates that
a history's counts can give, which include all those with up to nine places. If every test has a
history, the rate changes no step, no count of retries, and no exact chance or time.

### Where the proofs stop
The proofs start after the input is read, and stop before the report is written. They don't say that
the planner finishes, how long it takes, or that it never panics. Some things are only checked as it
runs, where a slip would stop the command: most indexes and counts, that no divisor is zero, that no
chance is above one, and that no retry lowers a test's chance of passing.

These are only tested:
- **That the definitions are the right ones.** The figures are compared with a model that plays out
  every run, and with Python's fractions. Whole plans are compared with a model that tries every
  retry at every step, in both orders. Rebalanced plans are compared with a model that takes spare
  retries away one at a time, and with a known answer. The tests use small builds, at the edge of
  their budgets and over them, and builds of 10,000 tests.
- **Reading and reporting.** That covers the input, the options, the exit code, the other reasons
  under "Stopped by" and all that the reports print. It includes rounding measured times, refusing
  more than 100 retries, calling a test unknown, quoting a broken limit or the assumed rate exactly,
  writing fractions in lowest terms, and the rounded chances still totaling 100%.
- **Speed.** Builds of 10,000 tests each have a time limit. They include builds over the budget
  whose retries barely change the time, as when flakes are very rare or flaky tests take no time.

To check it all, run `stet prove --thorough`, and then `stet test --thorough --scripts`.
