expect is_running_low(0, 1000) and is_running_low(250, 1000) and not is_running_low(251, 1000)

// Housemates are numbered from 0. Returns each item's buyer and receiver.
fn assigned(prices: [Cents], balances: [Int], at_home: [Int] = [0, 1, 2]) -> List<(Int, Int)> {
  household = List.filled_by(balances.size, id => Balance { housemate_id: id, cents: balances[id] })
  assign(prices, household, at_home).map(errand => (errand.buyer_id, errand.receiver_id))
}

expect assigned([], [0, 0, 0]) == []

// The largest debt buys the dearest item, and goes on buying while it's the largest.
expect assigned([300, 100], [400, -100, -300]) == [(2, 0), (1, 0)]
expect assigned([300, 200, 100], [600, 0, -600]) == [(2, 0), (2, 0), (2, 0)]

// Each creditor is paid back in turn.
expect assigned([300, 200], [200, 300, -500]) == [(2, 1), (2, 0)]

// A household that's square takes turns, and nobody hands anything over.
expect assigned([300, 200, 150, 100], [0, 0, 0]) == [(0, 0), (1, 1), (2, 2), (2, 2)]

// An item that would only turn a small debt around stays with its buyer.
expect assigned([300], [10, -10, 0]) == [(1, 1)]

// Someone who's away can be paid back, but only shops if everyone is away.
expect assigned([100], [400, -100, -300], at_home: [1]) == [(1, 0)]
expect assigned([100], [400, -100, -300], at_home: []) == [(2, 0)]

// A tie between buyers, or between receivers, goes to whoever was added first.
expect assigned([100], [200, -100, -100]) == [(1, 0)]
expect assigned([100], [-200, 100, 100]) == [(0, 1)]

// A purchase ticks off as many items as it holds whole, and at least one.
expect ticked_off([1, 1, 1], 1, package: each(1, 1000, 1999), item: 1000) == [0]
expect ticked_off([1, 1, 1], 1, package: 2000, item: 1000) == [0, 1]
expect ticked_off([], 1, package: 2000, item: 1000) == []

// Its buyer's own go first, from the top, and then other people's, from the bottom.
expect ticked_off([2, 1, 3, 1, 2], 1, package: 9000, item: 1000) == [1, 3, 4, 2, 0]
