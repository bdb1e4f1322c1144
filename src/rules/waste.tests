fn days(first: DayNumber, last: DayNumber) -> Days { Days { first, last } }

// Milk that resident 1 bought on day 10, and that spoiled on day 14.
const milk = Spoiled { buyer_id: 1, owner_id: 1, cents: 101, on_shelf: days(10, 14) }

fn shares(residents: [Resident]) -> List<(Int, Int)> {
  share_out(milk, residents).map(debt => (debt.debtor_id, Int(debt.cents)))
}

expect shares([Resident(1, 0, []), Resident(2, 0, [])]) == [(1, 51), (2, 50)]
expect shares([Resident(1, 0, []), Resident(2, 0, [days(10, 14)])]) == [(1, 101)]

// An owner who was away is paid back in full.
expect shares([Resident(1, 0, [days(0, 99)]), Resident(2, 0, [])]) == [(2, 101)]

test "if nobody was home the buyer pays, and not the one that they bought it for" {
  away = [Resident(1, 0, [days(0, 99)]), Resident(2, 15, [])]
  expect shares(away) == [(1, 101)]
  expect share_out(Spoiled { ..milk, owner_id: 2 }, away)
    == [Debt { debtor_id: 1, creditor_id: 2, cents: 101 }]
}

// One day at home is enough.
expect Resident(2, 0, [each(days(11, 14), days(10, 13))]).was_home(milk.on_shelf)
expect Resident(2, 0, [days(13, 20), days(5, 11)]).was_home(milk.on_shelf)
expect Resident(2, 14, []).was_home(milk.on_shelf)

// Absences that touch or overlap count as one.
expect not Resident(2, 0, [days(12, 20), days(6, 7), days(5, 11)]).was_home(milk.on_shelf)
expect not Resident(2, 12, [days(12, 14)]).was_home(milk.on_shelf)
