# Reviews
Nothing here is open. Both bugs are fixed, and test/large_over_budget.py has builds of both kinds.
The owner has settled all eight questions:
- For 1 and 2, spare retries are now taken from the slowest unknown test first, whatever is marked.
- For 6, README.md warns that a wrong rate in either direction can overspend.
- For 3, 4, 5, 7 and 8, the program stays as it is.

Each review below describes the program at the commit that it names.

## 2027-01-07, at 34b824f
One bug, of speed. No wrong figure, wrong plan or panic was found.

### What was tried
- 4,000 random small builds, with and without `--rebalance`, against a new model in Python's
  fractions. They had ties, empty stages, marks, broken and unknown tests, assumed rates from 0 to
  just under 1, and budgets around today's time. Every chance, time, step and exit code matched.
- Odd numbers as a time, a budget and the assumed rate: huge exponents, thousands of digits, -0 and
  quotes. Nulls, repeated and misspelled fields, and names with control characters or 70,000 letters.
- Input that's cut short, doubled, deeply nested, in UTF-16, a folder, a link or the program's own
  output. A full disk and a closed output.
- About 50 large builds, of up to 300,000 tests or 1,000 stages, within the budget and over it.

### Fixed: an over-budget build with tests of 0 seconds takes 8 minutes
The input is 10,000 tests in two stages that each have one retry. 2,000 are unknown, and 500 are
flaky and take 0 seconds, as a test runner reports for a very quick test. Save this as gen.py:

```python
import json, sys
flaky, quick, budget = int(sys.argv[1]), float(sys.argv[2]), int(sys.argv[3])
def test(i):
    t = {"name": f"t{i}", "seconds": 1}
    if i < flaky: t |= {"seconds": quick, "history": {"passes": 500 + i, "fails": 1}}
    elif i < 4000: t["history"] = {"passes": 600, "fails": 0}
    return t
stages = [{"name": name, "retries": 1, "tests": [test(i) for i in range(5000)]} for name in "ab"]
limits = {"bug_rate": 0.9, "miss_limit": 0.5, "budget_seconds": budget,
          "max_test_retries": 2, "assumed_flake_rate": 0.05}
print(json.dumps({"limits": limits, "stages": stages}))
```

    python3 gen.py 250 0 9000 > slow.json
    tmp/main slow.json

It should take seconds. README.md gives 2 to 10 for 10,000 tests with 500 flaky and 1,000 to 9,500
unknown at this rate, and the owner allowed minutes only "so long as README.md gives true times".
It took 495 seconds, printing nothing until the end. Nearly the same builds are quick:

| Arguments | What differs | Steps | Time |
|-|-|-|-|
| `250 0 9000` | | 500 | **495 s** |
| `250 0.001 9000` | The flaky tests take a millisecond | 0 | 0.1 s |
| `250 0 10000` | It's within the budget | 1,000 | 3 s |
| `100 0 9000` | 200 flaky tests | 200 | 53 s |
| `50 0 9000` | 100 flaky tests | 100 | 10 s |

Up to four of these ran at once, on four cores. A like build, with its flaky tests spread through the
stages, was stopped after 9 minutes, with and without `--rebalance`. The new field isn't needed: the
last row takes as long if its unknown tests have 19 passes, 1 fail and `max_retries` of 0 instead.

### Settled by the owner
Each of these is as README.md or NOTES.md says, but could hurt. All have one stage and a bug rate of
0.9, and the miss limit is 0.3 unless another is given.
1. **The cap takes retries from quick unknown tests to pay for a slow one.** Take one unknown test of
   100 s and ten of 1 s, with two retries each, an assumed rate of 0.1 and a budget of 115.
   `--rebalance` takes away all 22 retries, and false failures go from 1.1% to 68.6%. Taking just
   the slow test's two would keep the budget, at 10.9%. The rebalancing ticket had unknown tests keep
   what the miss limit allows, and no ticket asks for the cap.
2. **One unrelated mark turns the cap off.** Take that slow test, a steady test of 1 s and a budget of
   105. It rebalances to 101 s. With `keep_retries` on the steady test, which has no retries to keep,
   it stays at 112 s and exits with 1.
3. **An unknown test gets no retry of its own.** One of 1 s, at an assumed rate of 0.1, stays at 10%
   false failures with a budget of 1,000 and a maximum of two retries. Those would give 0.1%.
4. **A larger budget can give a much worse plan.** Take a test of 95 s that fails 11% of runs, and five
   of 1 s that fail 10%, with a maximum of one retry and a miss limit of 0.2. A budget of 101.5 is
   planned to 15.4% false failures, and one of 110.5 to 41.7%. That follows from "helps most".
5. **At the default rate of 0, a stage of only unknown tests loses its retries.** `--rebalance` takes
   them away and reports 0% false failures, with just the usual warning about unknown tests.

## 2027-01-07, a second review, at f4b29d5
One bug, of speed. It's like the one above, but needs no test of 0 seconds. No
wrong figure, wrong plan or panic was found. README.md's "proved" part wasn't checked again.

### What was tried
- 3,000 random builds against another new model, with and without `--rebalance`. It compared the
  whole text report, byte for byte, and every field of the JSON, including "Stopped by". They had
  up to 100 retries, counts up to 2^32 - 1, ties in rounding, budgets within a nanosecond of the
  expected time, and names with quotes, braces and backslashes. All matched.
- 300 builds with exact fractions of up to 100,000 digits. Today's figures were right, checked modulo
  a large prime, and in lowest terms.
- Counts, histories and marks of the wrong type or range, escaped field names, a byte-order mark,
  bad UTF-8, repeated and misspelled options, a closed input, and a pipe that stalls for 40 s.
- For speed, 250 random builds of 2,000 tests with uneven stages and budgets near today's time, and
  about 50 of 10,000 tests, with times of nine places, long histories or `--json`. Apart from the
  bug, the slowest had a stage for each of its 10,000 tests. Its 136 s fits README.md's growth.

### Fixed: an over-budget build whose flaky tests seldom use up their retries takes 10 minutes
The input is 10,000 tests of 1 s, in two stages that each have one retry. 20 tests are unknown. The
rest have three retries, and 500 of those have failed once in about 50,000 runs. Save this as gen.py:

```python
import json, sys
flaky, runs, budget = map(int, sys.argv[1:])
def test(i):
    fails = int(i < flaky)
    return {"name": f"t{i}", "seconds": 1, "retries": 3,
            "history": {"passes": runs + i, "fails": fails}}
stages = [{"name": name, "retries": 1, "tests": [test(i) for i in range(5000)]} for name in "ab"]
stages[0]["tests"][-20:] = [{"name": f"new{i}", "seconds": 1} for i in range(20)]
limits = {"bug_rate": 0.99, "miss_limit": 0.2, "budget_seconds": budget,
          "max_test_retries": 4, "assumed_flake_rate": 0.05}
print(json.dumps({"limits": limits, "stages": stages}))
```

    python3 gen.py 250 50000 9000 > slow.json
    tmp/main slow.json

It should take seconds. It adds just one retry to each of 250 tests, and README.md gives 1.5 minutes
for an over-budget build with six times as many flaky tests. It took 604 seconds. Nearly the same
builds are quick:

| Arguments | What differs | Steps | Time |
|-|-|-|-|
| `250 50000 9000` | | 250 | **604 s** |
| `250 20000 9000` | The histories have about 20,000 runs | 250 | 4 s |
| `250 50000 12000` | It's within the budget | 500 | 2 s |
| `100 50000 9000` | 200 flaky tests | 100 | 24 s |

Up to four runs shared four cores. Each of these changes to the last row also took 20 to 28 s, and
under a second with a budget of 20,000:
- Histories of about 600 runs, with six retries and a maximum of seven.
- Histories of about 200,000 runs, with two retries, a maximum of three and 200 unknown tests.
- No assumed rate, with 19 passes, 1 fail and `max_retries` of 0 for each of the 20 new tests.
- `--rebalance`.

### Settled by the owner
These follow the tickets, but could hurt. Unless it's said otherwise, the bug rate is 0.9, the miss
limit 0.3, the budget 1,000 and the maximum two retries.

6. **A cautiously high assumed rate can overspend the budget.** Take a stage of ten unknown tests of
   1 s, and then a stage with one test of 1,000 s that fails 20% of runs. At an assumed 0.1, most
   builds end early, so the slow test gets two retries, for 442 s. If the new tests really fail 1% of
   runs, those take the build from 914 s to 1,131 s. README.md only warns that the time may be over
   the budget if they fail *more* often than assumed.
7. **One pass costs a new test its retries, with no warning.** At an assumed rate of 0.1, an unknown
   test keeps its two retries under `--rebalance`. Once it has one pass and no fails, it loses both,
   and the report says "never fails" and 0% false failures.
8. **If the miss limit can't be met, rebalancing doesn't get any closer to it.** At a bug rate of 0.5,
   take a test that fails 10% of runs, with two retries and one for its stage. It misses the bug
   98.4% of the time, and would miss 50% with none. Both are over the limit, so `--rebalance` says
   "No retry is taken away." It warns and exits with 1, but doesn't say that the limit is out of reach.
