// Divides whole credits among siblings by weight, while keeping each within its bounds.
//
// There's one exact rate of credits for each unit of weight. A sibling gets its weight times that
// rate, or the nearer of its bounds if that's outside them. Fractions go by largest remainder.
part proofs/division

pub type Credits = Int where it >= 0

// This keeps every product of credits and weights within an i128.
pub const max_weight = 1_000_000_000
pub type Weight = Int where 1 <= it <= max_weight

// What one sibling brings to a division.
pub data Bid { weight: Weight, least: Credits, most: Credits } where least <= most

// Whether `amount` is ahead of `other` by no more than rounding both could explain.
pub spec fn is_not_ahead(amount: Int, weight: Int, other: Int, other_weight: Int) -> Bool {
  (amount - 1) * other_weight < (other + 1) * weight
}

// Whether `amount` is less than a credit away from a fraction.
pub spec fn is_rounded(amount: Int, above: Int, below: Int) -> Bool {
  (amount - 1) * below < above < (amount + 1) * below
}

// Returns an amount for each bid.
pub fn divide(total: Credits, bids: [Bid]) -> List<Credits> {
  proved require bids.sum(bid => bid.least) <= total <= bids.sum(bid => bid.most)

  claim result.size == bids.size
  claim result.sum() == total
  claim every i, bid in bids { bid.least <= result[i] <= bid.most }

  // Only a bound can put one sibling ahead of another.
  claim every i, bid in bids {
    every j, other in bids {
      if result[i] > bid.least and result[j] < other.most {
        is_not_ahead(result[i], bid.weight, result[j], other.weight)
      }
    }
  }

  rate = fair_rate(total, bids)
  amounts = round(total, bids.map(bid => numerator(bid, rate)), rate.weight)
  prove every i, bid in bids {
    every j, other in bids {
      if amounts[i] > bid.least and amounts[j] < other.most {
        is_not_ahead(amounts[i], bid.weight, amounts[j], other.weight)
      }
    }
  } by {
    one_rate_is_fair(rate, bid, amounts[i], other, amounts[j])
  }

  amounts
}

// Divides with no bounds.
pub fn divide_by_weight(total: Credits, weights: [Weight]) -> List<Credits> {
  proved require not weights.is_empty()

  claim result.size == weights.size
  claim result.sum() == total
  claim every i, weight in weights { is_rounded(result[i], total * weight, weights.sum()) }

  round(total, weights.map(weight => i128(total) * weight), weights.sum())
}

type Denominator = Int where it >= 1

// So many credits for so much weight.
data Rate { credits: Credits, weight: Denominator }

fn Rate.is_below(self, other: Rate) -> Bool {
  i128(@credits) * other.weight < i128(other.credits) * @weight
}

// The rates at which a bid starts to grow, and stops.
fn Bid.start(self) -> Rate { Rate { credits: @least, weight: @weight } }
fn Bid.stop(self) -> Rate { Rate { credits: @most, weight: @weight } }

// A bid's exact amount at this rate, as a fraction over `rate.weight`.
fn numerator(bid: Bid, rate: Rate) -> i128 {
  unbounded = i128(rate.credits) * bid.weight
  max(i128(bid.least) * rate.weight, min(unbounded, i128(bid.most) * rate.weight))
}

// Returns a rate at which the exact amounts add up to the total.
fn fair_rate(total: Credits, bids: [Bid]) -> Rate {
  proved require bids.sum(bid => bid.least) <= total <= bids.sum(bid => bid.most)

  claim bids.sum(bid => numerator(bid, result)) == total * result.weight

  (low, high) = bracket(total, bids)
  fixed = bids.sum(bid => fixed_between(bid, low, high))
  growing_weight = bids.sum(bid => weight_between(bid, low, high))
  proof total_is_linear(bids, low, high, low)
  proof total_is_linear(bids, low, high, high)

  // If nothing grows, the two rates give the same total, so it's the right one.
  if growing_weight == 0 { return low }

  rate = Rate { credits: total - fixed, weight: growing_weight }
  proof total_is_linear(bids, low, high, rate)
  rate
}

// A bid's weight if it grows between two neighboring rates, and otherwise 0.
fn weight_between(bid: Bid, low: Rate, high: Rate) -> Size {
  if low.is_below(bid.stop()) and bid.start().is_below(high) { bid.weight } else { 0 }
}

// The bound that a bid stays at between two neighboring rates, or 0 if it grows.
fn fixed_between(bid: Bid, low: Rate, high: Rate) -> Credits {
  if not low.is_below(bid.stop()) { return bid.most }
  if bid.start().is_below(high) { 0 } else { bid.least }
}

fn Rate.is_between(self, low: Rate, high: Rate) -> Bool { low.is_below(self) and @is_below(high) }

// Returns two rates on either side of the fair one, between which no bid starts or stops growing.
fn bracket(total: Credits, bids: [Bid]) -> (Rate, Rate) {
  proved require bids.sum(bid => bid.least) <= total <= bids.sum(bid => bid.most)

  claim result.0.is_below(result.1)
  claim bids.sum(bid => numerator(bid, result.0)) <= total * result.0.weight
  claim bids.sum(bid => numerator(bid, result.1)) >= total * result.1.weight
  claim every bid in bids { has_no_corner_between(bid, result.0, result.1) }

  var low = Rate { credits: 0, weight: 1 }, high = Rate { credits: Int.max_value(), weight: 1 }
  var corners = bids.map(bid => bid.start()) + bids.map(bid => bid.stop())
  corners.retain(corner => corner.is_between(low, high))

  // The order only makes the search quick, by letting each step rule out half.
  corners.sort_with((one, other) => one.is_below(other))
  while not corners.is_empty() {
    invariant low.is_below(high)
    invariant bids.sum(bid => numerator(bid, low)) <= total * low.weight
    invariant bids.sum(bid => numerator(bid, high)) >= total * high.weight
    invariant every corner in corners { corner.is_between(low, high) }
    invariant every bid in bids {
      if bid.start().is_between(low, high) { corners.has(bid.start()) }
    }

    invariant every bid in bids {
      if bid.stop().is_between(low, high) { corners.has(bid.stop()) }
    }

    spec outer_low = low
    spec outer_high = high
    middle = corners[corners.size / 2]
    if bids.sum(bid => numerator(bid, middle)) <= i128(total) * middle.weight {
      low = middle
    } else {
      high = middle
    }

    prove every rate: Rate {
      if rate.is_between(low, high) { rate.is_between(outer_low, outer_high) }
    } by {
      narrows(rate, low, high, outer_low, outer_high)
    }

    corners.retain(corner => corner.is_between(low, high))
  }

  (low, high)
}

// Rounds fractions to whole numbers with the same total. The largest remainders are rounded up, and
// the earliest of equal ones.
fn round(total: Credits, numerators: [i128], denominator: Denominator) -> List<Credits> {
  proved require numerators.sum() == total * denominator, every n in numerators { n >= 0 }

  claim result.size == numerators.size
  claim result.sum() == total
  claim every i, n in numerators { is_rounded(result[i], n, denominator) }

  var amounts = numerators.map(n => Credits(n / denominator))
  var order = List.filled_by(numerators.size, i => i).filter(i => numerators[i] % denominator > 0)
  prove order.all_distinct(i => i)
  order.sort_by(i => -(numerators[i] % denominator))
  left_over = total - amounts.sum()
  for done in 0..left_over {
    invariant amounts.size == numerators.size and amounts.sum() == total - left_over + done
    invariant every k in done..order.size {
      amounts[order[k]] == numerators[order[k]] / denominator
    }

    amounts[order[done]] += 1
  }

  amounts
}
