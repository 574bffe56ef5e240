// The laws that odds obey.
part of odds

// Something that's retried only fails if every run does. Each run costs its time if all of those
// before it failed.
pub proof fn retried_in_closed_form(once: Odds, retries: Int) {
  require retries >= 0

  spec fail_once = once.pass.complement()
  claim retried(once, retries).pass == fail_once.power(retries + 1).complement()
  claim retried(once, retries).seconds == once.seconds.times(fail_once.sum_of_powers(retries))

  ratios.complements(once.pass)
  ratios.zero_and_one(once.seconds)
  if retries == 0 {
    ratios.zero_and_one(fail_once)
  } else {
    retried_in_closed_form(once, retries - 1)
    ratios.complement_of_product(fail_once, fail_once.power(retries))
    later_runs = fail_once.sum_of_powers(retries - 1)
    ratios.distributes(once.seconds, one(), fail_once.times(later_runs))
    ratios.factors_swap(fail_once, once.seconds, later_runs)
  }
}

pub proof fn steady_needs_no_retry(seconds: Ratio, retries: Int) {
  claim retried(steady(seconds), retries) == steady(seconds)

  if retries > 0 { steady_needs_no_retry(seconds, retries - 1) }
  ratios.zero_and_one(one())
  ratios.zero_and_one(seconds)
}

pub proof fn both_in_any_order(a: Odds, b: Odds, c: Odds) {
  claim both(a, b) == both(b, a)
  claim both(both(a, b), c) == both(a, both(b, c))

  ratios.products_regroup(a.pass, b.pass, c.pass)
  ratios.sums_regroup(a.seconds, b.seconds, c.seconds)
}

pub proof fn both_swap(a: Odds, b: Odds, c: Odds) {
  claim both(both(a, b), c) == both(both(a, c), b)

  both_in_any_order(a, b, c)
  both_in_any_order(a, c, b)
}

pub proof fn together_splits(parts: [Odds], at: Int) {
  require 0 <= at <= parts.size
  decreases parts.size
  claim together(parts) == both(together(parts[..at]), together(parts[at..]))

  if at == parts.size {
    ratios.zero_and_one(together(parts).pass)
    ratios.zero_and_one(together(parts).seconds)
  } else {
    rest = parts[..parts.size - 1]
    together_splits(rest, at)
    both_in_any_order(together(rest[..at]), together(rest[at..]), parts[parts.size - 1])
  }
}

pub proof fn together_alone(only: Odds) {
  claim together([only]) == only

  ratios.zero_and_one(only.seconds)
}

pub proof fn together_grows(parts: [Odds], next: Odds) {
  claim together(parts + [next]) == both(together(parts), next)
}

// A test that can't fail takes its time once, whatever its retries.
pub proof fn steady_test(test: Test, assumed: AssumedRate) {
  require not test.can_fail(assumed)
  claim of_test(test, assumed) == steady(in_seconds(test.seconds))

  steady_needs_no_retry(in_seconds(test.seconds), test.retries)
}

pub proof fn steady_test_adds_its_time(units: Int, test: Test, assumed: AssumedRate) {
  require not test.can_fail(assumed)

  spec second = builds.second_units
  claim both(steady(ratios.of(units, second)), of_test(test, assumed))
    == steady(ratios.of(units + test.seconds.units, second))

  steady_test(test, assumed)
  ratios.add_fractions(units, second, test.seconds.units, second)
  ratios.equal_fractions(
    units * second + test.seconds.units * second,
    second * second,
    units + test.seconds.units,
    second,
  )
}

proof fn stage_counts_as_real(
  stage: Stage,
  assumed: AssumedRate,
  real: Stage,
  other: AssumedRate,
  runs: History,
) {
  require has_rate(runs, assumed), is_filled_in(real, stage, runs)
  claim of_stage(stage, assumed) == of_stage(real, other)

  total = runs.passes + runs.fails
  ratios.equal_fractions(builds.rate_units - assumed.units, builds.rate_units, runs.passes, total)
  prove every at, test in stage.tests { of_run(test, assumed) == of_run(real.tests[at], other) }
}

// When things are sure to pass, and when they're sure to fail.

pub proof fn retried_chance(once: Odds, retries: Int) {
  require once.pass.is_chance(), retries >= 0

  spec pass = retried(once, retries).pass
  claim pass.is_chance()
  claim (pass == zero()) == (once.pass == zero()) and (pass == one()) == (once.pass == one())

  retried_in_closed_form(once, retries)
  ratios.complement_of_chance(once.pass)
  ratios.power_of_chance(once.pass.complement(), retries + 1)
  ratios.complement_of_chance(once.pass.complement().power(retries + 1))
}

pub proof fn together_chance(parts: [Odds]) {
  require every each_part in parts { each_part.pass.is_chance() }

  spec pass = together(parts).pass
  claim pass.is_chance()
  claim (pass == zero()) == any each_part in parts { each_part.pass == zero() }
  claim (pass == one()) == every each_part in parts { each_part.pass == one() }

  if parts.last() is some(last) {
    together_chance(parts[..parts.size - 1])
    ratios.product_of_chances(together(parts[..parts.size - 1]).pass, last.pass)
  }
}

pub proof fn order_leaves_the_chance(parts: [Odds]) {
  claim in_order(parts).pass == together(parts).pass

  if parts.first() is some(first) {
    order_leaves_the_chance(parts[1..])
    together_splits(parts, 1)
    together_alone(first)
  }
}

pub proof fn test_chance(test: Test, assumed: AssumedRate) {
  claim of_run(test, assumed).pass.is_chance() and of_test(test, assumed).pass.is_chance()
  claim (of_run(test, assumed).pass == zero()) == test.is_broken()
  claim (of_run(test, assumed).pass == one()) == not test.can_fail(assumed)
  claim (of_test(test, assumed).pass == zero()) == test.is_broken()
  claim (of_test(test, assumed).pass == one()) == not test.can_fail(assumed)

  if has_history(test) and test.history is some(runs) {
    total = runs.passes + runs.fails
    ratios.equal_fractions(runs.passes, total, 1, 1)
  }

  retried_chance(of_run(test, assumed), test.retries)
}

pub proof fn stage_chance(stage: Stage, assumed: AssumedRate) {
  claim of_attempt(stage, assumed).pass.is_chance() and of_stage(stage, assumed).pass.is_chance()
  claim (of_attempt(stage, assumed).pass == zero()) == any test in stage.tests { test.is_broken() }
  claim (of_attempt(stage, assumed).pass == one())
    == every test in stage.tests { not test.can_fail(assumed) }
  claim (of_stage(stage, assumed).pass == zero()) == (of_attempt(stage, assumed).pass == zero())

  parts = of_tests(stage.tests, assumed)
  prove every at, test in stage.tests {
    parts[at].pass.is_chance()
      and (parts[at].pass == zero()) == test.is_broken()
      and (parts[at].pass == one()) == not test.can_fail(assumed)
  } by {
    test_chance(test, assumed)
  }

  together_chance(parts)
  ratios.zero_and_one(together(parts).pass)
  retried_chance(of_attempt(stage, assumed), stage.retries)
}

// A build's chance of passing is from zero to one, and is only zero if a test has never passed.
pub proof fn build_chance(build: Build) {
  claim of_build(build).pass.is_chance()
  claim (of_build(build).pass == zero()) == any stage in build.stages {
    any test in stage.tests { test.is_broken() }
  }

  assumed = build.limits.assumed_flake_rate
  parts = of_stages(build)
  prove every at, stage in build.stages {
    parts[at].pass.is_chance()
      and (parts[at].pass == zero()) == any test in stage.tests { test.is_broken() }
  } by {
    stage_chance(stage, assumed)
  }

  together_chance(parts)
  order_leaves_the_chance(parts)
}

// What makes a chance of passing go up.

pub proof fn one_more_retry(once: Odds, retries: Int) {
  require once.pass.is_chance(), retries >= 0
  claim retried(once, retries).pass.below(retried(once, retries + 1).pass)
    == (once.pass != zero() and once.pass != one())

  fail_once = once.pass.complement()
  fail_all = fail_once.power(retries + 1)
  retried_in_closed_form(once, retries)
  retried_in_closed_form(once, retries + 1)
  ratios.complement_of_chance(once.pass)
  ratios.power_of_chance(fail_once, retries + 1)
  ratios.multiplying_keeps_order(one(), fail_once, fail_all)
  ratios.zero_and_one(fail_all)
  ratios.products_commute(fail_all, fail_once)
  ratios.ordered(fail_once, one())
  ratios.complement_reverses_order(fail_all, fail_once.power(retries + 2))
}

pub proof fn retries_keep_order(a: Odds, b: Odds, retries: Int) {
  require a.pass.is_chance(), b.pass.is_chance(), retries >= 0
  claim retried(a, retries).pass.below(retried(b, retries).pass) == a.pass.below(b.pass)

  fail_a = a.pass.complement()
  fail_b = b.pass.complement()
  retried_in_closed_form(a, retries)
  retried_in_closed_form(b, retries)
  ratios.complement_reverses_order(fail_a.power(retries + 1), fail_b.power(retries + 1))
  ratios.ordered(fail_a, fail_b)
  if fail_b.below(fail_a) { ratios.powers_keep_order(fail_b, fail_a, retries + 1) }
  if fail_a.below(fail_b) { ratios.powers_keep_order(fail_a, fail_b, retries + 1) }
}

// Whatever stands at `at`, the other parts add the same to it.
pub proof fn one_part_and_the_others(parts: [Odds], at: Int, other: Odds) {
  require 0 <= at < parts.size
  decreases parts.size
  claim together(parts) == both(together(parts.without(at)), parts[at])
  claim together(parts.with_item_at(at, other)) == both(together(parts.without(at)), other)

  rest = parts[..parts.size - 1]
  last = parts[parts.size - 1]
  if at < rest.size {
    one_part_and_the_others(rest, at, other)
    both_swap(together(rest.without(at)), parts[at], last)
    both_swap(together(rest.without(at)), other, last)
  }
}

// The whole gains when one part does, unless another part is sure to fail.
pub proof fn one_part_gains(parts: [Odds], at: Int, other: Odds) {
  require 0 <= at < parts.size, every each_part in parts { each_part.pass.is_chance() }

  spec pass = together(parts).pass
  claim if parts[at].pass == zero() { pass == zero() }
  claim if parts[at].pass != zero() or not parts[at].pass.below(other.pass) {
    pass.below(together(parts.with_item_at(at, other)).pass)
      == (parts[at].pass.below(other.pass) and pass != zero())
  }

  others = together(parts.without(at)).pass
  one_part_and_the_others(parts, at, other)
  together_chance(parts.without(at))
  ratios.product_of_chances(others, parts[at].pass)
  ratios.multiplying_keeps_order(other.pass, parts[at].pass, others)
}

// What lower bounds on the parts say about the whole.

pub proof fn bounds_chain(a: Odds, b: Odds, c: Odds) {
  require a.up_to(b), b.up_to(c)
  claim a.up_to(c)
}

pub proof fn bounds_combine(a: Odds, most_a: Odds, b: Odds, most_b: Odds) {
  require a.up_to(most_a), b.up_to(most_b)
  claim both(a, b).up_to(both(most_a, most_b))
  claim and_then(a, b).up_to(and_then(most_a, most_b))

  ratios.bounds_multiply(a.pass, most_a.pass, b.pass, most_b.pass)
  ratios.bounds_add(a.seconds, most_a.seconds, b.seconds, most_b.seconds)
}

pub proof fn parts_bound_the_whole(parts: [Odds], most: [Odds]) {
  require parts.size == most.size, every at, each_part in parts { each_part.up_to(most[at]) }
  decreases parts.size
  claim together(parts).up_to(together(most)) and in_order(parts).up_to(in_order(most))

  if parts.size > 0 {
    last = parts.size - 1
    parts_bound_the_whole(parts[..last], most[..last])
    bounds_combine(together(parts[..last]), together(most[..last]), parts[last], most[last])
    parts_bound_the_whole(parts[1..], most[1..])
    bounds_combine(parts[0], most[0], in_order(parts[1..]), in_order(most[1..]))
  }
}

// Each run that's made has its chance of being the one that passes.
pub proof fn chance_by_runs(once: Odds, retries: Int) {
  require retries >= 0

  spec fail_once = once.pass.complement()
  claim retried(once, retries).pass == once.pass.times(fail_once.sum_of_powers(retries))

  ratios.zero_and_one(once.pass)
  if retries > 0 {
    chance_by_runs(once, retries - 1)
    later_runs = fail_once.sum_of_powers(retries - 1)
    ratios.distributes(once.pass, one(), fail_once.times(later_runs))
    ratios.factors_swap(fail_once, once.pass, later_runs)
  }
}

proof fn and_then_regroups(a: Odds, b: Odds, c: Odds) {
  claim and_then(and_then(a, b), c) == and_then(a, and_then(b, c))

  ratios.products_regroup(a.pass, b.pass, c.pass)
  ratios.distributes(a.pass, b.seconds, b.pass.times(c.seconds))
  ratios.sums_regroup(a.seconds, a.pass.times(b.seconds), a.pass.times(b.pass.times(c.seconds)))
}

proof fn in_order_splits(parts: [Odds], at: Int) {
  require 0 <= at <= parts.size
  decreases at
  claim in_order(parts) == and_then(in_order(parts[..at]), in_order(parts[at..]))

  if at == 0 {
    ratios.zero_and_one(in_order(parts).pass)
  } else {
    in_order_splits(parts[1..], at - 1)
    and_then_regroups(parts[0], in_order(parts[1..at]), in_order(parts[at..]))
  }
}

pub proof fn in_order_grows(parts: [Odds], at: Int) {
  require 0 <= at < parts.size
  claim in_order(parts[..at + 1]) == and_then(in_order(parts[..at]), parts[at])

  in_order_splits(parts[..at + 1], at)
  ratios.zero_and_one(parts[at].pass)
  ratios.zero_and_one(parts[at].seconds)
}

pub proof fn in_order_around(parts: [Odds], at: Int, other: Odds) {
  require 0 <= at < parts.size
  claim in_order(parts.with_item_at(at, other))
    == and_then(in_order(parts[..at]), and_then(other, in_order(parts[at + 1..])))

  changed = parts.with_item_at(at, other)
  in_order_splits(changed, at)
}

// What changing one part does to the time of the whole.

pub proof fn one_more_run(once: Odds, retries: Int) {
  require retries >= 0

  spec fail_once = once.pass.complement()
  spec fail_all = fail_once.power(retries + 1)
  spec before = retried(once, retries)
  claim retried(once, retries + 1).pass == before.pass.plus(once.pass.times(fail_all))
  claim retried(once, retries + 1).seconds == before.seconds.plus(once.seconds.times(fail_all))

  retried_in_closed_form(once, retries)
  retried_in_closed_form(once, retries + 1)
  chance_by_runs(once, retries)
  ratios.sum_of_powers_grows(fail_once, retries)
  ratios.distributes(once.pass, fail_once.sum_of_powers(retries), fail_all)
  ratios.distributes(once.seconds, fail_once.sum_of_powers(retries), fail_all)
}

// `other` passes more often by `gain`, and its time is higher by `spent` and lower by `saved`.
pub proof fn one_part_changes(
  parts: [Odds],
  at: Int,
  other: Odds,
  gain: Ratio,
  spent: Ratio,
  saved: Ratio,
) {
  require 0 <= at < parts.size, parts[at].pass.plus(gain) == other.pass
  require parts[at].seconds.plus(spent) == other.seconds.plus(saved)

  spec earlier = in_order(parts[..at])
  spec later = in_order(parts[at + 1..])
  spec all_spent = spent.plus(gain.times(later.seconds))
  claim in_order(parts).seconds.plus(earlier.pass.times(all_spent))
    == in_order(parts.with_item_at(at, other)).seconds.plus(earlier.pass.times(saved))

  in_order_around(parts, at, other)
  in_order_around(parts, at, parts[at])
  first_changes(parts[at], other, later, gain, spent, saved)
  second_changes(earlier, and_then(parts[at], later), and_then(other, later), all_spent, saved)
}

proof fn first_changes(
  first: Odds,
  other: Odds,
  later: Odds,
  gain: Ratio,
  spent: Ratio,
  saved: Ratio,
) {
  require first.pass.plus(gain) == other.pass,
    first.seconds.plus(spent) == other.seconds.plus(saved)
  claim and_then(first, later).seconds.plus(spent.plus(gain.times(later.seconds)))
    == and_then(other, later).seconds.plus(saved)

  on_later = first.pass.times(later.seconds)
  more = gain.times(later.seconds)
  ratios.distributes(later.seconds, first.pass, gain)
  ratios.products_commute(later.seconds, first.pass)
  ratios.products_commute(later.seconds, gain)
  ratios.products_commute(later.seconds, other.pass)
  ratios.sums_regroup(first.seconds.plus(on_later), spent, more)
  ratios.terms_swap(other.seconds, saved, on_later.plus(more))
}

proof fn second_changes(first: Odds, second: Odds, other: Odds, spent: Ratio, saved: Ratio) {
  require second.seconds.plus(spent) == other.seconds.plus(saved)
  claim and_then(first, second).seconds.plus(first.pass.times(spent))
    == and_then(first, other).seconds.plus(first.pass.times(saved))

  ratios.distributes(first.pass, second.seconds, spent)
  ratios.distributes(first.pass, other.seconds, saved)
  ratios.sums_regroup(first.seconds, first.pass.times(second.seconds), first.pass.times(spent))
  ratios.sums_regroup(first.seconds, first.pass.times(other.seconds), first.pass.times(saved))
}

// No figure is negative, so more runs never take less time.

pub spec fn Odds.is_sound(self) -> Bool { @up_to(self) }

pub proof fn time_is_sound(time: Seconds) { claim steady(in_seconds(time)).is_sound() }

pub proof fn retried_grows(once: Odds, retries: Int) {
  require once.is_sound(), once.pass.is_chance(), retries >= 0
  claim retried(once, retries).is_sound()
  claim retried(once, retries).up_to(retried(once, retries + 1))

  needed = once.pass.complement()
  shorter = if retries == 0 {
    Odds { pass: zero(), seconds: zero() }
  } else {
    retried(once, retries - 1)
  }

  longer = retried(once, retries)
  if retries > 0 { retried_grows(once, retries - 1) }
  ratios.complement_of_chance(once.pass)
  ratios.zero_and_one(needed)
  ratios.zero_and_one(once.pass)
  ratios.zero_and_one(once.seconds)
  prove longer == or_else(once, shorter)
  ratios.bounds_multiply(needed, needed, shorter.pass, longer.pass)
  ratios.bounds_multiply(needed, needed, shorter.seconds, longer.seconds)
  ratios.bounds_add(
    once.seconds,
    once.seconds,
    needed.times(shorter.seconds),
    needed.times(longer.seconds),
  )
}

pub proof fn fewer_is_less(once: Odds, fewer: Int, retries: Int) {
  require once.is_sound(), once.pass.is_chance(), 0 <= fewer <= retries
  decreases retries
  claim retried(once, fewer).up_to(retried(once, retries))

  retried_grows(once, fewer)
  if fewer < retries {
    fewer_is_less(once, fewer, retries - 1)
    retried_grows(once, retries - 1)
  }
}

// What passes more often than `least` does so when it's retried too. And what passes less often
// than `most` is run more often.
pub proof fn retried_between(least: Odds, once: Odds, most: Odds, retries: Int) {
  require least.up_to(once), once.up_to(most), most.pass.is_chance(), retries >= 0

  spec fewest_runs = most.pass.complement().sum_of_powers(retries)
  claim retried(least, retries).pass.up_to(retried(once, retries).pass)
  claim least.seconds.times(fewest_runs).up_to(retried(once, retries).seconds)

  retries_keep_order(once, least, retries)
  retried_chance(least, retries)
  retried_in_closed_form(once, retries)
  ratios.complement_reverses_order(once.pass, most.pass)
  ratios.sum_of_powers_keeps_order(most.pass.complement(), once.pass.complement(), retries)
  ratios.bounds_multiply(
    least.seconds,
    once.seconds,
    fewest_runs,
    once.pass.complement().sum_of_powers(retries),
  )
}

pub proof fn test_is_sound(test: Test, assumed: AssumedRate) {
  claim of_run(test, assumed).is_sound() and of_test(test, assumed).is_sound()

  test_chance(test, assumed)
  retried_grows(of_run(test, assumed), test.retries)
}

pub proof fn together_is_sound(parts: [Odds]) {
  require every each_part in parts { each_part.is_sound() }
  claim together(parts).is_sound()

  if parts.last() is some(last) {
    rest = parts[..parts.size - 1]
    together_is_sound(rest)
    bounds_combine(together(rest), together(rest), last, last)
  }
}

pub proof fn in_order_is_sound(parts: [Odds]) {
  require every each_part in parts { each_part.is_sound() }
  claim in_order(parts).is_sound()

  if parts.first() is some(first) {
    in_order_is_sound(parts[1..])
    bounds_combine(first, first, in_order(parts[1..]), in_order(parts[1..]))
  }
}

pub proof fn stage_is_sound(stage: Stage, assumed: AssumedRate) {
  claim of_attempt(stage, assumed).is_sound() and of_stage(stage, assumed).is_sound()

  prove every test in stage.tests { of_test(test, assumed).is_sound() } by {
    test_is_sound(test, assumed)
  }

  together_is_sound(of_tests(stage.tests, assumed))
  time_is_sound(stage.setup_seconds)
  stage_chance(stage, assumed)
  retried_grows(of_attempt(stage, assumed), stage.retries)
}

pub proof fn later_time_counts(first: Odds, second: Odds, slower: Odds) {
  require first.is_sound(), second.seconds.at_most(slower.seconds)
  claim and_then(first, second).seconds.at_most(and_then(first, slower).seconds)

  ratios.multiplying_keeps_order(second.seconds, slower.seconds, first.pass)
  ratios.adding_keeps_order(
    first.pass.times(second.seconds),
    first.pass.times(slower.seconds),
    first.seconds,
  )
}
