const gram = 1000 * milligram

test "a calendar has the 28 days before today, and the coming ones from today" {
  calendar = Calendar(Resident(1, 0, [Days { first: 74, last: 100 }]), today: 100, horizon: 3)
  expect calendar.past == [72, 73] and calendar.coming == [101, 102]
  expect calendar.appetite(5, communal_since: 73)
    == Appetite { specks: 5, past_days: 1, coming_days: 2 }
}

// Days before moving in count as away.
expect Calendar(Resident(1, 102, []), 100, 4) == Calendar { id: 1, past: [], coming: [102, 103] }

fn ate(milligrams: Size, past_days: Size, coming_days: Size) -> Appetite {
  Appetite { specks: milligrams * milligram, past_days, coming_days }
}

// Each housemate's need is rounded down, and not their rate or the sum.
expect milligrams_needed([ate(10, 3, 2), ate(10, 3, 2)]) == 12
expect milligrams_needed([ate(10, 3, 3)]) == 10

// A newcomer gets the household's rate, which isn't the average of the others' rates.
expect milligrams_needed([ate(90, 1, 0), ate(10, 9, 0), ate(0, 0, 2)]) == 20
expect milligrams_needed([ate(0, 0, 7), ate(0, 0, 7)]) == 0

// Someone who was home and ate none needs none.
expect milligrams_needed([ate(90, 1, 0), ate(0, 1, 7)]) == 0

// A stock that meets the need exactly is enough, and a speck less isn't.
expect packages_to_buy(3_500_000, 500 * gram, 1000 * gram) == 3
expect packages_to_buy(3_500_000, 500 * gram - 1, 1000 * gram) == 4
expect packages_to_buy(500_000, 500 * gram, 1000 * gram) == 0

expect packages_to_buy(0, 250 * gram, 1000 * gram) == 1
expect packages_to_buy(each(19_001, 20_000, 20_001), 0, gram) == 20

test "a whole quota of the heaviest packages doesn't overflow" {
  all = i128(50_000) * measures.tonne
  needed = milligrams_needed([Appetite { specks: all, past_days: 1, coming_days: 31 }])
  expect needed == 31 * 50_000 * 1_000_000_000 and packages_to_buy(needed, all, milligram) == 20
}
