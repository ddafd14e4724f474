fn bid(weight: Weight, least: Credits = 0, most: Credits = Int.max_value()) -> Bid {
  Bid { weight, least, most }
}

test "credits follow the weights" {
  expect divide(600, [bid(3), bid(2), bid(1)]) == [300, 200, 100]
  expect divide(0, []).is_empty()
}

test "the largest remainders are rounded up, and the earliest of equal ones" {
  expect divide(10, [bid(1), bid(2)]) == [3, 7]
  expect divide(10_000, [bid(3), bid(1), bid(1), bid(1)]) == [5_000, 1_667, 1_667, 1_666]
  expect divide(2, [bid(3), bid(1)]) == [2, 0] and divide(2, [bid(1), bid(3)]) == [1, 1]
}

test "what one can't take goes to the others by weight" {
  expect divide(100, [bid(5, most: 10), bid(2), bid(1)]) == [10, 60, 30]
  expect divide(100, [bid(5, most: 10), bid(2, most: 50), bid(1)]) == [10, 50, 40]
}

test "a lower bound costs the others only when the weights don't cover it" {
  expect divide(90, [bid(1, least: 60), bid(2), bid(1)]) == [60, 20, 10]
  expect divide(90, [bid(1, least: 40), bid(1), bid(1, most: 0)]) == [45, 45, 0]
}

test "the largest numbers are divided exactly" {
  expect divide(Int.max_value(), [bid(max_weight), bid(max_weight), bid(1, most: 1)])
    == [Int.max_value() / 2, Int.max_value() / 2, 1]
}

type SmallWeight = Int where 1 <= it <= 5
type SmallAmount = Int where 0 <= it <= 12

// Pours 1/60 of a credit at a time for each unit of weight. Every weight divides 60, so no step
// passes a bound, and the last step is shared among those that were growing in it.
fn poured(total: Int, bids: [Bid]) -> List<Int> {
  var level = 0
  while sixtieths(bids, level).sum() < total * 60 { level += 1 }

  after = sixtieths(bids, level)
  before = sixtieths(bids, level - 1)
  step = max(after.sum() - before.sum(), 1)
  missing = total * 60 - before.sum()
  exact = List.filled_by(bids.size, i => before[i] * step + (after[i] - before[i]) * missing)

  var amounts = List.filled(bids.size, 0)
  for _ in 0..total {
    owed = List.filled_by(bids.size, i => exact[i] - amounts[i] * 60 * step)
    amounts[owed.find_where(n => n == owed.max()) else panic("somebody is owed")] += 1
  }

  amounts
}

fn sixtieths(bids: [Bid], level: Int) -> List<Int> {
  bids.map(each_bid => (level * each_bid.weight).clamp(each_bid.least * 60, each_bid.most * 60))
}

test "a division agrees with pouring the credits slowly" (
  drawn: List<(SmallWeight, SmallAmount, SmallAmount)>,
  extra: u8,
) {
  bids = drawn.map(((weight, least, room)) => bid(weight, least, least + room))
  total = bids.sum(b => b.least) + extra % (bids.sum(b => b.most - b.least) + 1)
  expect divide(total, bids) == poured(total, bids)
}
