// The algebra behind the claims of division.stet.
part of division

// Two amounts that were rounded from one rate are in proportion, unless a bound held one of them.
proof fn one_rate_is_fair(rate: Rate, bid: Bid, amount: Int, other: Bid, other_amount: Int) {
  require amount > bid.least, (amount - 1) * rate.weight < numerator(bid, rate)
  require other_amount < other.most, numerator(other, rate) < (other_amount + 1) * rate.weight

  claim is_not_ahead(amount, bid.weight, other_amount, other.weight)

  prove (amount - 1) * rate.weight < rate.credits * bid.weight
}

spec fn has_no_corner_between(bid: Bid, low: Rate, high: Rate) -> Bool {
  not bid.start().is_between(low, high) and not bid.stop().is_between(low, high)
}

// Between two neighboring rates, a bid's amount is a straight line.
proof fn bid_is_linear(bid: Bid, low: Rate, high: Rate, rate: Rate) {
  require low.is_below(high), not rate.is_below(low), not high.is_below(rate)
  require has_no_corner_between(bid, low, high)

  claim numerator(bid, rate)
    == fixed_between(bid, low, high) * rate.weight + weight_between(bid, low, high) * rate.credits
}

proof fn total_is_linear(bids: [Bid], low: Rate, high: Rate, rate: Rate) {
  require low.is_below(high), not rate.is_below(low), not high.is_below(rate)
  require every bid in bids { has_no_corner_between(bid, low, high) }

  claim bids.sum(bid => numerator(bid, rate))
    == bids.sum(bid => fixed_between(bid, low, high)) * rate.weight
      + bids.sum(bid => weight_between(bid, low, high)) * rate.credits

  if bids.last() is some(last) {
    total_is_linear(bids[..bids.size - 1], low, high, rate)
    bid_is_linear(last, low, high, rate)
  }
}

// A rate inside a narrower bracket is inside the wider one.
proof fn narrows(rate: Rate, low: Rate, high: Rate, outer_low: Rate, outer_high: Rate) {
  require not low.is_below(outer_low), not outer_high.is_below(high), rate.is_between(low, high)

  claim rate.is_between(outer_low, outer_high)
}
