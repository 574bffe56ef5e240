// How offers rank retries.
part of planner

proof fn offers_are_ordered(a: Offer, b: Offer, c: Offer) {
  claim a.is_as_good_as(b) or b.is_as_good_as(a)
  claim if a.is_as_good_as(b) and b.is_as_good_as(c) { a.is_as_good_as(c) }

  ratios.ordered(a.gain.value(), b.gain.value())
  ratios.chain(c.gain.value(), b.gain.value(), a.gain.value())
  ratios.chain(b.gain.value(), a.gain.value(), c.gain.value())
  ratios.chain(a.gain.value(), c.gain.value(), b.gain.value())
}

proof fn neighbors_rank(build: Build, best: Offer, other: Offer) {
  require merits.can_pass(build), best.is_open_in(build), other.is_open_in(build)
  require best.retry.stage == other.retry.stage
  require (best.retry.test is none) == (other.retry.test is none), best.is_as_good_as(other)
  claim merits.outranks(build, best.retry, other.retry)

  merits.own_gains_rank(build, best.retry, best.gain.value(), other.retry, other.gain.value())
  merits.own_gains_rank(build, other.retry, other.gain.value(), best.retry, best.gain.value())
}

proof fn leaders_rank(build: Build, best: Offer, other: Offer) {
  require merits.can_pass(build), best.is_as_good_as(other)
  require merits.has_gain(build, best.retry, best.gain.value())
  require merits.has_gain(build, other.retry, other.gain.value())
  require best.seconds == merits.length_of(build, best.retry)
  require other.seconds == merits.length_of(build, other.retry)
  claim merits.outranks(build, best.retry, other.retry)

  merits.gains_rank(build, best.retry, best.gain.value(), other.retry, other.gain.value())
  merits.gains_rank(build, other.retry, other.gain.value(), best.retry, best.gain.value())
}
