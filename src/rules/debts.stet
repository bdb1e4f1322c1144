// What housemates owe each other, and the favors that cancel out.
import json { Json }
import sql { Row }

pub data Debt { debtor_id: Int, creditor_id: Int, cents: Size }
pub Debt is Json, Row

// A credit is positive, and a debt is negative.
pub data Balance { housemate_id: Int, cents: Int }
pub Balance is Json

pub spec fn balance_of(who: Int, debts: [Debt]) -> Int {
  debts.sum(debt => {
    (if debt.creditor_id == who { debt.cents } else { 0 })
      - (if debt.debtor_id == who { debt.cents } else { 0 })
  })
}

pub spec fn owed(debtor: Int, creditor: Int, debts: [Debt]) -> Int {
  debts.sum(debt => if debt.debtor_id == debtor and debt.creditor_id == creditor {
    debt.cents
  } else {
    0
  })
}

pub data Statement { balances: List<Balance>, debts: List<Debt> }
pub Statement is Json

// Returns each balance, and the debts that are left once circles are canceled.
pub fn settle(housemates: [Int], favors: [Debt]) -> Statement {
  // Each balance counts every favor, and they add up to zero.
  claim result.balances.size == housemates.size and every at, who in housemates {
    result.balances[at].housemate_id == who and result.balances[at].cents == balance_of(who, favors)
  }

  claim result.balances.sum(balance => balance.cents) == 0

  // The debts come to the same balances, and nobody owes anyone more than they had from them.
  claim every who: Int { balance_of(who, result.debts) == balance_of(who, favors) }
  claim every debtor: Int {
    every creditor: Int {
      owed(debtor, creditor, result.debts) <= owed(debtor, creditor, favors)
    }
  }

  // They run in no circle.
  claim any order: [Debt] { is_permutation(order, result.debts) and has_no_circle(order) }

  var totals = Totals()
  totals.add(favors)
  left = cancel_circles(totals.list())
  Statement {
    balances: balances(housemates, left),
    debts: left.sorted_by(debt => (debt.debtor_id, debt.creditor_id)),
  }
}

// Adds debts up, so that there's one for each debtor and creditor.
pub type Totals { cents: Map<(Int, Int), Size> }

pub spec fn Totals.owed(self, debtor: Int, creditor: Int) -> Int {
  @cents.get((debtor, creditor)) else 0
}

pub spec fn Totals.balance_of(self, who: Int) -> Int {
  @cents.entry_list().sum(entry => {
    (if entry.key.1 == who { entry.value } else { 0 })
      - (if entry.key.0 == who { entry.value } else { 0 })
  })
}

pub fn Totals.new() -> Totals {
  claim every who: Int { result.balance_of(who) == 0 }
  claim every debtor: Int {
    every creditor: Int { result.owed(debtor, creditor) == 0 }
  }

  Totals { cents: Map() }
}

pub fn Totals.add(edit self, debts: [Debt]) {
  // Each debt is counted once, between the same two people.
  claim has_added(old self, self, debts)

  for done, debt in debts {
    invariant has_added(old self, self, debts[..done])

    @cents.get_or_insert((debt.debtor_id, debt.creditor_id), 0) += debt.cents
  }
}

pub spec fn has_added(before: Totals, after: Totals, debts: [Debt]) -> Bool {
  (every who: Int {
    after.balance_of(who) == before.balance_of(who) + balance_of(who, debts)
  })
    and every debtor: Int {
      every creditor: Int {
        after.owed(debtor, creditor)
          == before.owed(debtor, creditor) + owed(debtor, creditor, debts)
      }
    }
}

// The order doesn't depend on how they were added, so the same circles are canceled each time.
pub fn Totals.list(self) -> List<Debt> {
  // Nothing that was added is left out, and each debt is its pair's whole total.
  claim every who: Int { balance_of(who, result) == @balance_of(who) }
  claim every debtor: Int {
    every creditor: Int { owed(debtor, creditor, result) == @owed(debtor, creditor) }
  }

  claim every debt in result { debt.cents == @owed(debt.debtor_id, debt.creditor_id) }

  @cents
    .map((pair, cents) => Debt { debtor_id: pair.0, creditor_id: pair.1, cents })
    .sorted_by(debt => (debt.debtor_id, debt.creditor_id))
}

pub fn balances(housemates: [Int], debts: [Debt]) -> List<Balance> {
  require every i in 0..housemates.size {
    every j in 0..i { housemates[j] != housemates[i] }
  }

  require every debt in debts {
    housemates.has(debt.debtor_id) and housemates.has(debt.creditor_id)
  }

  claim result.sum(balance => balance.cents) == 0
  claim result.size == housemates.size
  claim every at, who in housemates {
    result[at].housemate_id == who and result[at].cents == balance_of(who, debts)
  }

  var totals = housemates.map(housemate_id => Balance { housemate_id, cents: 0 })
  for done, debt in debts {
    invariant every at, who in housemates {
      totals[at].housemate_id == who and totals[at].cents == balance_of(who, debts[..done])
    }

    totals[housemates.find(debt.debtor_id) else panic("that's required")].cents -= debt.cents
    totals[housemates.find(debt.creditor_id) else panic("that's required")].cents += debt.cents
  }

  totals
}

// Cancels favors that run in a circle, by taking the circle's smallest debt off each of its debts.
// Two people who owe each other are a circle too.
//
// It follows debts from one person to the next. If that chain comes back on itself, it has found a
// circle. If it ends at someone who owes nothing more, its last debt is in no circle, and is kept.
pub fn cancel_circles(debts: [Debt]) -> List<Debt> {
  // Nobody is better or worse off, and nobody owes anyone more than they did.
  claim every who: Int { balance_of(who, result) == balance_of(who, debts) }
  claim every debtor: Int {
    every creditor: Int {
      owed(debtor, creditor, result) <= owed(debtor, creditor, debts)
    }
  }

  claim has_no_circle(result)

  var waiting = copy debts[..], chain = List<Debt>(), kept = List<Debt>()
  loop {
    invariant every who: Int {
      balance_of(who, waiting) + balance_of(who, chain) + balance_of(who, kept)
        == balance_of(who, debts)
    }

    invariant every debtor: Int {
      every creditor: Int {
        owed(debtor, creditor, waiting)
            + owed(debtor, creditor, chain)
            + owed(debtor, creditor, kept)
          <= owed(debtor, creditor, debts)
      }
    }

    invariant is_chain(chain) and has_no_circle(kept)
    invariant every debt in kept {
      owes_nothing(debt.creditor_id, waiting) and owes_nothing(debt.creditor_id, chain)
    }

    if chain.is_empty() { chain.push(waiting.pop() else break) }
    last = chain[chain.size - 1]
    if chain.find_where(debt => debt.debtor_id == last.creditor_id) is some(start) {
      waiting += cancel(chain.split_off(start))
    } else if waiting.find_where(debt => debt.debtor_id == last.creditor_id) is some(next) {
      chain.push(waiting.remove(next))
    } else {
      _ = chain.pop()
      if last.cents > 0 { kept.push(last) }
    }
  }

  kept
}

// Returns what's still owed once the circle's smallest debt is paid all the way around.
fn cancel(circle: [Debt]) -> List<Debt> {
  proved require circle.size > 0 and is_chain(circle)
  proved require circle[circle.size - 1].creditor_id == circle[0].debtor_id
  claim every who: Int { balance_of(who, result) == balance_of(who, circle) }
  claim every debtor: Int {
    every creditor: Int {
      owed(debtor, creditor, result) <= owed(debtor, creditor, circle)
    }
  }

  claim every debt in result { not owes_nothing(debt.debtor_id, circle) }

  smallest = (circle.min_by(debt => debt.cents) else panic("a circle isn't empty")).cents
  var rest = List<Debt>()
  for done, debt in circle {
    // What's been paid so far has gone from the first debtor to the latest creditor.
    invariant every who: Int {
      balance_of(who, rest)
        == balance_of(who, circle[..done])
          + (if done > 0 and who == circle[0].debtor_id { smallest } else { 0 })
          - (if done > 0 and who == circle[done - 1].creditor_id { smallest } else { 0 })
    }

    invariant every debtor: Int {
      every creditor: Int {
        owed(debtor, creditor, rest) <= owed(debtor, creditor, circle[..done])
      }
    }

    if debt.cents > smallest { rest.push(Debt { ..debt, cents: debt.cents - smallest }) }
  }

  rest
}

// Whatever a debt's creditor owes in turn is earlier in the list. So following debts from one
// person to the next only ever leads toward its start, and can't come back around.
pub spec fn has_no_circle(debts: [Debt]) -> Bool {
  every i in 0..debts.size {
    every j in i..debts.size { debts[j].debtor_id != debts[i].creditor_id }
  }
}

spec fn is_chain(debts: [Debt]) -> Bool {
  every i in 1..debts.size { debts[i - 1].creditor_id == debts[i].debtor_id }
}

spec fn owes_nothing(who: Int, debts: [Debt]) -> Bool {
  every debt in debts { debt.debtor_id != who }
}
