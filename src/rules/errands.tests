expect is_running_low(0, 1000) and is_running_low(250, 1000) and not is_running_low(251, 1000)

// Housemates are numbered from 0. Returns each item's buyer and receiver.
fn assigned(prices: [Cents], balances: [Int], at_home: [Int] = [0, 1, 2]) -> List<(Int, Int)> {
  household = List.filled_by(balances.size, id => Balance { housemate_id: id, cents: balances[id] })
  assign(prices, household, at_home).map(errand => (errand.buyer_id, errand.receiver_id))
}

expect assigned([], [0, 0, 0]) == []

// The largest debt buys the dearest item, and goes on buying while it's the largest.
expect assigned([300, 100], [400, -100, -300]) == [(2, 0), (1, 0)]
expect assigned([300, 200, 100], [600, 0, -600]) == [(2, 0), (2, 0), (2, 0)]

// Each creditor is paid back in turn.
expect assigned([300, 200], [200, 300, -500]) == [(2, 1), (2, 0)]

// A household that's square takes turns, and nobody hands anything over.
expect assigned([300, 200, 150, 100], [0, 0, 0]) == [(0, 0), (1, 1), (2, 2), (2, 2)]

// An item that would only turn a small debt around stays with its buyer.
expect assigned([300], [10, -10, 0]) == [(1, 1)]

// Someone who's away can be paid back, but only shops if everyone is away.
expect assigned([100], [400, -100, -300], at_home: [1]) == [(1, 0)]
expect assigned([100], [400, -100, -300], at_home: []) == [(2, 0)]

// A tie between buyers, or between receivers, goes to whoever was added first.
expect assigned([100], [200, -100, -100]) == [(1, 0)]
expect assigned([100], [-200, 100, 100]) == [(0, 1)]
