// Shares the cost of spoiled communal food among those who were there to eat it.
import time { DayNumber }
import ./debts { Debt }
import ./money { Cents }

// A run of days, which includes its first and its last.
pub data Days { first: DayNumber, last: DayNumber }

pub type Resident { pub readonly id: Int, moved_in: DayNumber, absences: List<Days> }
  claim every i in 0..@absences.size {
    every j in 0..i { @absences[j].first <= @absences[i].first }
  }

// The absences may overlap, and be in any order.
pub fn Resident.new(id: Int, moved_in: DayNumber, absences: [Days]) -> Resident {
  claim result.id == id
  claim every day: Int {
    result.is_home(day)
      == (day >= moved_in and every away in absences { not (away.first <= day <= away.last) })
  }

  Resident { id, moved_in, absences: absences.sorted_by(away => away.first) }
}

pub spec fn Resident.is_home(self, day: Int) -> Bool {
  day >= @moved_in and every away in @absences { not (away.first <= day <= away.last) }
}

// Says whether they were home on any of these days.
pub fn Resident.was_home(self, days: Days) -> Bool {
  claim result == any day in days.first..=days.last { @is_home(day) }

  var first_home: Int = max(days.first, @moved_in)
  for away in @absences {
    invariant every day in days.first..first_home { not @is_home(day) }

    if away.first > first_home { break }
    first_home = max(first_home, away.last + 1)
  }

  // They're home on this day, and on none of `days` before it.
  prove @is_home(first_home)
  first_home <= days.last
}

// What was left of a communal package, and the days from its purchase or sharing to its spoiling.
pub data Spoiled { buyer_id: Int, owner_id: Int, cents: Cents, on_shelf: Days }

// Returns what each resident owes the owner. The owner's own share is a debt to themselves.
pub fn share_out(spoiled: Spoiled, residents: [Resident]) -> List<Debt> {
  spec home = residents.filter(resident => resident.was_home(spoiled.on_shelf))

  // The owner gets exactly what was lost.
  claim result.sum(debt => debt.cents) == spoiled.cents
  claim every debt in result { debt.creditor_id == spoiled.owner_id }

  // Those who were home pay shares that are equal to within a cent.
  claim if home.size > 0 {
    result.size == home.size and every at, debt in result {
      debt.debtor_id == home[at].id and 0 <= debt.cents - spoiled.cents / home.size <= 1
    }
  }

  // Nobody pays who was away the whole time, except the buyer if everyone was.
  claim every debt in result {
    (home.is_empty() and debt.debtor_id == spoiled.buyer_id) or any resident in residents {
      resident.id == debt.debtor_id
        and any day in spoiled.on_shelf.first..=spoiled.on_shelf.last { resident.is_home(day) }
    }
  }

  var sharers =
    residents.filter(resident => resident.was_home(spoiled.on_shelf)).map(resident => resident.id)
  if sharers.is_empty() { sharers.push(spoiled.buyer_id) }
  shares = money.split_evenly(spoiled.cents, sharers.size)
  List.filled_by(sharers.size, at => Debt {
    debtor_id: sharers[at],
    creditor_id: spoiled.owner_id,
    cents: shares[at],
  })
}
