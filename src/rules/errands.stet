// Decides what needs replacing, who buys it, whom they buy it for, and what a purchase ticks off.
import ./debts { Balance }
import ./measures { Specks }
import ./money { Cents }

// A food is replaced once the communal stock is down to a quarter of its usual package.
pub fn is_running_low(specks_left: i128, usual_package: Int) -> Bool {
  specks_left * 4 <= usual_package
}

// Returns each item's buyer, as a position in `shoppers`. Pass the dearest item first, so that it
// goes to the largest debt.
pub fn pick_buyers(prices: [Cents], shoppers: [Balance]) -> List<Size> {
  require not shoppers.is_empty()
  claim result.size == prices.size and every buyer in result { buyer < shoppers.size }

  // Each item goes to whoever is furthest behind, counting the items that they already have.
  claim every item in 0..prices.size { is_furthest_behind(item, result, prices, shoppers) }

  // Nobody gets an item before everyone who owes more than they do has one.
  claim every item in 0..prices.size { waits_their_turn(item, result, shoppers) }

  var standings = shoppers.map(shopper => shopper.cents), buyers = List<Size>()
  for item, price in prices {
    invariant buyers.size == item and standings.size == shoppers.size
    invariant every buyer in buyers { buyer < shoppers.size }
    invariant every who in 0..shoppers.size {
      standings[who] == shoppers[who].cents + spent(who, item, buyers, prices)
        and standings[who] >= shoppers[who].cents
        and (buyers.has(who) or standings[who] == shoppers[who].cents)
    }

    invariant every done in 0..item { is_furthest_behind(done, buyers, prices, shoppers) }
    invariant every done in 0..item { waits_their_turn(done, buyers, shoppers) }

    buyer = standings.find_min_by(standing => standing) else panic("there's a shopper")
    standings[buyer] += price
    buyers.push(buyer)
  }

  buyers
}

// What `who` has to pay for the items before `item`.
spec fn spent(who: Int, item: Int, buyers: [Size], prices: [Cents]) -> Int {
  if item <= 0 or item > buyers.size or item > prices.size { return 0 }
  spent(who, item - 1, buyers, prices) + if buyers[item - 1] == who { prices[item - 1] } else { 0 }
}

spec fn is_furthest_behind(
  item: Int,
  buyers: [Size],
  prices: [Cents],
  shoppers: [Balance],
) -> Bool {
  0 <= item < buyers.size and buyers[item] < shoppers.size and every other in 0..shoppers.size {
    shoppers[buyers[item]].cents + spent(buyers[item], item, buyers, prices)
      <= shoppers[other].cents + spent(other, item, buyers, prices)
  }
}

spec fn waits_their_turn(item: Int, buyers: [Size], shoppers: [Balance]) -> Bool {
  0 <= item < buyers.size and buyers[item] < shoppers.size and every other in 0..shoppers.size {
    shoppers[other].cents >= shoppers[buyers[item]].cents or buyers[..item].has(other)
  }
}

// Says whether a replacement should be handed over, which moves its price from the receiver's
// balance to the buyer's. If it isn't, the buyer keeps it, and is credited as the others eat it.
pub fn squares_up(buyer_balance: Int, receiver_balance: Int, price: Cents) -> Bool {
  claim result == brings_nearer(buyer_balance, receiver_balance, price)

  buyer_balance < 0 < receiver_balance and 0 < price < receiver_balance - buyer_balance
}

// It only goes from someone in debt to someone in credit, and brings the two nearer to zero.
spec fn brings_nearer(buyer_balance: Int, receiver_balance: Int, price: Int) -> Bool {
  buyer_balance < 0 < receiver_balance
    and (buyer_balance + price).abs() + (receiver_balance - price).abs()
      < receiver_balance - buyer_balance
}

// If the buyer is to keep it, they're its receiver too.
pub data Errand { buyer_id: Int, receiver_id: Int }

// Returns an errand for each price. Those who are away aren't sent shopping, unless everyone is.
pub fn assign(prices: [Cents], household: [Balance], at_home: [Int]) -> List<Errand> {
  require not household.is_empty()
  require every i in 0..household.size {
    every j in 0..i { household[j].housemate_id != household[i].housemate_id }
  }

  claim result.size == prices.size
  claim every errand in result {
    lives_in(household, errand.buyer_id) and lives_in(household, errand.receiver_id)
  }

  // Nobody who's away is sent shopping, unless everyone is away.
  claim every errand in result { is_shopper(errand.buyer_id, household, at_home) }

  // Each item goes to the shopper who's furthest behind, counting the items that they already have.
  claim every item, errand in result {
    every other in household {
      not is_shopper(other.housemate_id, household, at_home)
        or cents_of(errand.buyer_id, household) + bought(errand.buyer_id, result[..item], prices)
          <= other.cents + bought(other.housemate_id, result[..item], prices)
    }
  }

  // Nobody is sent shopping while someone at home who owes more has nothing to buy.
  claim every errand in result {
    every other in household {
      not at_home.has(other.housemate_id)
        or other.cents >= cents_of(errand.buyer_id, household)
        or any theirs in result { theirs.buyer_id == other.housemate_id }
    }
  }

  // It's for whoever has the most credit, if that squares the two up, and otherwise for its buyer.
  claim every item, errand in result {
    has_right_receiver(errand, result[..item], prices, household)
  }

  var shoppers = household.filter(balance => at_home.has(balance.housemate_id))
  if shoppers.is_empty() { shoppers = copy household[..] }

  prove every one in household { cents_of(one.housemate_id, household) == one.cents }
  prove every one in shoppers { cents_of(one.housemate_id, household) == one.cents }
  prove every one in household {
    not is_shopper(one.housemate_id, household, at_home) or shoppers.has(one)
  }

  var balances = Map.of(household, balance => (balance.housemate_id, balance.cents))
  var errands = List<Errand>()
  buyers = pick_buyers(prices, shoppers)
  for item, buyer in buyers {
    invariant errands.size == item
    invariant every done, errand in errands {
      errand.buyer_id == shoppers[buyers[done]].housemate_id
        and lives_in(household, errand.receiver_id)
    }

    invariant every one in household {
      balances.get(one.housemate_id) is some(cents)
        and cents == credit_after(errands, one.housemate_id, prices, household)
    }

    invariant every done in 0..=item {
      every who, shopper in shoppers {
        bought(shopper.housemate_id, errands[..done], prices) == spent(who, done, buyers, prices)
      }
    }

    buyer_id = shoppers[buyer].housemate_id
    best_off =
      household.max_by(balance => balances[balance.housemate_id]) else panic("there's a household")
    var receiver_id = buyer_id
    if squares_up(balances[buyer_id], balances[best_off.housemate_id], prices[item]) {
      receiver_id = best_off.housemate_id
      balances[buyer_id] += prices[item]
      balances[receiver_id] -= prices[item]
    }

    prove has_right_receiver(Errand { buyer_id, receiver_id }, errands, prices, household)
    errands.push(Errand { buyer_id, receiver_id })
  }

  prove every who, shopper in shoppers {
    not buyers.has(who) or any theirs in errands { theirs.buyer_id == shopper.housemate_id }
  }

  errands
}

spec fn lives_in(household: [Balance], who: Int) -> Bool {
  any one in household { one.housemate_id == who }
}

spec fn is_shopper(who: Int, household: [Balance], at_home: [Int]) -> Bool {
  at_home.has(who) or every one in household { not at_home.has(one.housemate_id) }
}

spec fn cents_of(who: Int, household: [Balance]) -> Int {
  at = household.find_where(one => one.housemate_id == who) else return 0
  household[at].cents
}

spec fn bought(who: Int, errands: [Errand], prices: [Cents]) -> Int {
  last = errands.size - 1
  if last < 0 or last >= prices.size { return 0 }
  bought(who, errands[..last], prices)
    + if errands[last].buyer_id == who { prices[last] } else { 0 }
}

spec fn received(who: Int, errands: [Errand], prices: [Cents]) -> Int {
  last = errands.size - 1
  if last < 0 or last >= prices.size { return 0 }
  received(who, errands[..last], prices)
    + if errands[last].receiver_id == who { prices[last] } else { 0 }
}

// Their balance once these errands have been run.
spec fn credit_after(errands: [Errand], who: Int, prices: [Cents], household: [Balance]) -> Int {
  cents_of(who, household) + bought(who, errands, prices) - received(who, errands, prices)
}

spec fn has_right_receiver(
  errand: Errand,
  earlier: [Errand],
  prices: [Cents],
  household: [Balance],
) -> Bool {
  opaque
  price = prices.get(earlier.size) else return false
  buyers_credit = credit_after(earlier, errand.buyer_id, prices, household)
  any best_off in household {
    most = credit_after(earlier, best_off.housemate_id, prices, household)
    is_handed_over = brings_nearer(buyers_credit, most, price)
    errand.receiver_id == (if is_handed_over { best_off.housemate_id } else { errand.buyer_id })
      and every other in household {
        credit_after(earlier, other.housemate_id, prices, household) <= most
      }
  }
}

// Takes the buyer of each of a food's open items, from the top of the list, and returns the
// positions of those that a purchase ticks off, in the order that it takes them.
pub fn ticked_off(buyer_ids: [Int], buyer_id: Int, package: Specks, item: Specks) -> List<Size> {
  require item > 0

  // It's as many as the package holds whole, and at least one.
  claim result.size == min(max(package / item, 1), buyer_ids.size)
  claim every nth, at in result { at < buyer_ids.size and not result[..nth].has(at) }

  // Its buyer's own go first, from the top, and then other people's, from the bottom.
  claim every at in result {
    every open in 0..buyer_ids.size {
      result.has(open)
        or if buyer_ids[at] == buyer_id {
          buyer_ids[open] != buyer_id or at < open
        } else {
          buyer_ids[open] != buyer_id and at > open
        }
    }
  }

  size = buyer_ids.size
  in_turn = List
    .filled_by(size, at => Size(at))
    .sorted_by(at => if buyer_ids[at] == buyer_id { at } else { 2 * size - at })
  copy in_turn.first_items(max(package / item, 1))
}
