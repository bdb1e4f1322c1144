fn owes(debtor_id: Int, creditor_id: Int, cents: Size) -> Debt {
  Debt { debtor_id, creditor_id, cents }
}

fn canceled(debts: [Debt]) -> List<Debt> {
  cancel_circles(debts).sorted_by(debt => (debt.debtor_id, debt.creditor_id))
}

expect canceled([]) == [] and canceled([owes(1, 1, 5), owes(1, 2, 0)]) == []
expect canceled([owes(1, 2, 70), owes(2, 1, 30)]) == [owes(1, 2, 40)]
expect canceled([owes(1, 2, 50), owes(2, 3, 50), owes(3, 1, 50)]) == []

expect canceled([owes(1, 2, 90), owes(2, 3, 50), owes(3, 1, 60)])
  == [owes(1, 2, 40), owes(3, 1, 10)]

// A chain isn't a circle, so nobody comes to owe someone whose food they never had.
expect canceled([owes(1, 2, 50), owes(2, 3, 50)]) == [owes(1, 2, 50), owes(2, 3, 50)]

expect balances([1, 2, 3], [owes(1, 2, 70), owes(2, 1, 30)]).map(b => b.cents) == [-40, 40, 0]

test "totals have one debt for each debtor and creditor" {
  var totals = Totals()
  totals.add([owes(2, 1, 5), owes(1, 2, 7), owes(2, 1, 6)])
  expect totals.list() == [owes(1, 2, 7), owes(2, 1, 11)]
}

type Someone = Int where 0 <= it <= 4

test "no debt that's left can be followed back to its debtor" (
  favors: List<(Someone, Someone, u8)>,
) {
  left = cancel_circles(favors.map(((debtor, creditor, cents)) => owes(debtor, creditor, cents)))
  for debt in left {
    var reached = Set.of([debt.creditor_id])
    for _ in 0..5 {
      for next in left {
        if reached.has(next.debtor_id) { reached.add(next.creditor_id) }
      }
    }

    expect debt.cents > 0 and not reached.has(debt.debtor_id)
  }
}

test "a statement adds favors up, cancels their circles, and has everyone's balance" {
  statement = settle([1, 2, 3, 4], [owes(3, 1, 4), owes(2, 1, 5), owes(1, 2, 7), owes(2, 1, 6)])
  expect statement.debts == [owes(2, 1, 4), owes(3, 1, 4)]
  expect statement.balances.map(balance => balance.cents) == [8, -4, -4, 0]
}
