// Decides what needs replacing, who buys it, and whom they buy it for.
import ./debts { Balance }
import ./money { Cents }

// A food is replaced once the communal stock is down to a quarter of its usual package.
pub fn is_running_low(specks_left: i128, usual_package: Int) -> Bool {
  specks_left * 4 <= usual_package
}

// Returns each item's buyer, as a position in `shoppers`. Pass the dearest item first, so that it
// goes to the largest debt.
pub fn pick_buyers(prices: [Cents], shoppers: [Balance]) -> List<Size> {
  require not shoppers.is_empty()
  claim result.size == prices.size and every buyer in result { buyer < shoppers.size }

  // Each item goes to whoever is furthest behind, counting the items that they already have.
  claim every item in 0..prices.size { is_furthest_behind(item, result, prices, shoppers) }

  // Nobody gets an item before everyone who owes more than they do has one.
  claim every item in 0..prices.size { waits_their_turn(item, result, shoppers) }

  var standings = shoppers.map(shopper => shopper.cents), buyers = List<Size>()
  for item, price in prices {
    invariant buyers.size == item and standings.size == shoppers.size
    invariant every buyer in buyers { buyer < shoppers.size }
    invariant every who in 0..shoppers.size {
      standings[who] == shoppers[who].cents + spent(who, item, buyers, prices)
        and standings[who] >= shoppers[who].cents
        and (buyers.has(who) or standings[who] == shoppers[who].cents)
    }

    invariant every done in 0..item { is_furthest_behind(done, buyers, prices, shoppers) }
    invariant every done in 0..item { waits_their_turn(done, buyers, shoppers) }

    buyer = standings.find_min_by(standing => standing) else panic("there's a shopper")
    standings[buyer] += price
    buyers.push(buyer)
  }

  buyers
}

// What `who` has to pay for the items before `item`.
spec fn spent(who: Int, item: Int, buyers: [Size], prices: [Cents]) -> Int {
  if item <= 0 or item > buyers.size or item > prices.size { return 0 }
  spent(who, item - 1, buyers, prices) + if buyers[item - 1] == who { prices[item - 1] } else { 0 }
}

spec fn is_furthest_behind(
  item: Int,
  buyers: [Size],
  prices: [Cents],
  shoppers: [Balance],
) -> Bool {
  0 <= item < buyers.size and buyers[item] < shoppers.size and every other in 0..shoppers.size {
    shoppers[buyers[item]].cents + spent(buyers[item], item, buyers, prices)
      <= shoppers[other].cents + spent(other, item, buyers, prices)
  }
}

spec fn waits_their_turn(item: Int, buyers: [Size], shoppers: [Balance]) -> Bool {
  0 <= item < buyers.size and buyers[item] < shoppers.size and every other in 0..shoppers.size {
    shoppers[other].cents >= shoppers[buyers[item]].cents or buyers[..item].has(other)
  }
}

// Says whether a replacement should be handed over, which moves its price from the receiver's
// balance to the buyer's. If it isn't, the buyer keeps it, and is credited as the others eat it.
pub fn squares_up(buyer_balance: Int, receiver_balance: Int, price: Cents) -> Bool {
  // It only goes from someone in debt to someone in credit, and brings the two nearer to zero.
  claim result
    == (buyer_balance < 0 < receiver_balance
      and (buyer_balance + price).abs() + (receiver_balance - price).abs()
        < receiver_balance - buyer_balance)

  buyer_balance < 0 < receiver_balance and 0 < price < receiver_balance - buyer_balance
}

// If the buyer is to keep it, they're its receiver too.
pub data Errand { buyer_id: Int, receiver_id: Int }

// Returns an errand for each price. Those who are away aren't sent shopping, unless everyone is.
pub fn assign(prices: [Cents], household: [Balance], at_home: [Int]) -> List<Errand> {
  require not household.is_empty()

  var shoppers = household.filter(balance => at_home.has(balance.housemate_id))
  if shoppers.is_empty() { shoppers = copy household[..] }

  var balances = Map.of(household, balance => (balance.housemate_id, balance.cents))
  var errands = List<Errand>()
  for item, buyer in pick_buyers(prices, shoppers) {
    buyer_id = shoppers[buyer].housemate_id
    best_off =
      household.max_by(balance => balances[balance.housemate_id]) else panic("there's a household")
    var receiver_id = buyer_id
    if squares_up(balances[buyer_id], balances[best_off.housemate_id], prices[item]) {
      receiver_id = best_off.housemate_id
      balances[buyer_id] += prices[item]
      balances[receiver_id] -= prices[item]
    }

    errands.push(Errand { buyer_id, receiver_id })
  }

  errands
}
