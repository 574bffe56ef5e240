// Why a retry that fits the budget is safe.
part of plans

proof fn fitting_is_safe(before: Build, retry: Retry) {
  require merits.fits_budget(before, retry)
  claim spends_safely(before, retry)

  now = odds.of_build(before).seconds
  next = odds.of_build(merits.with_retry(before, retry)).seconds
  budget = odds.in_seconds(before.limits.budget_seconds)
  ratios.chain(next, now, budget)
}

proof fn savings_add_up(first: Build, second: Build, third: Build) {
  claim if merits.is_quicker(second, first) and merits.is_quicker(third, second) {
    merits.is_quicker(third, first)
  }

  start = odds.of_build(first).seconds
  middle = odds.of_build(second).seconds
  end = odds.of_build(third).seconds
  ratios.chain(start, end, middle)
}
