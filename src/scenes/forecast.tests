// What the household will eat before the next shop.
import server/scenarios { move_clock }
import ../main
import ./helpers { Mate, Snacks, eggs, milk, oil, rice, with_a_week_of_milk, with_kitchen }

with main

// ## The need and the stock

test "the forecast carries on what was eaten, for a week unless it's told, and changes nothing" {
  with_a_week_of_milk((ann, _, _) => {
    before = ann.everything()
    expect ann.get("/forecast").body
      == `{"items":[{"food_id":1,"grams_needed":3500.000,"grams_in_stock":500.000,"packages":3}]}`
    expect ann.forecast(days: 8) == [(4000, 500, 4)] and ann.forecast(days: 1) == [(500, 500, 0)]
    expect ann.everything() == before and ann.draw_up() == []
  })
}

test "nobody needs food for the days that they'll be away" {
  with_a_week_of_milk((ann, bo, _) => {
    _ = bo.leave(2, 6)
    expect ann.forecast() == [(2000, 500, 2)]
  })
}

test "a rate goes by the days at home, and what was eaten on those" {
  with_a_week_of_milk((ann, _, cy) => {
    trip = cy.leave(-7, -4).int_at("id")
    expect ann.forecast() == [(5366.666, 500, 5)]
    _ = (cy.delete("/absences/{trip}"), cy.leave(-1, -1))
    expect ann.forecast() == [(2100, 500, 2)]
  })
}

test "a newcomer needs the household's rate, once they've moved in" {
  with_a_week_of_milk((ann, _, _) => {
    _ = ann.add("Di", moved_in: 3)
    expect ann.forecast() == [(4166.666, 500, 4)]
  })
}

test "the forecast looks back 28 days, and buys up to 20 of the latest package" {
  with_kitchen((ann, bo, _) => {
    for _ in 0..3 { _ = ann.buy_carton(day: -40) }
    for (grams, day) in [(1000, -29), (1400, -28), (300, 0)] { _ = bo.drink(grams, day) }
    expect ann.forecast() == [(350, 300, 1)]
    _ = ann.buy(milk, "10 g", 1)
    expect ann.forecast(days: 31) == [(1550, 310, 20)]
  })
}

test "a food with no past days needs nothing, but is bought if it's running low" {
  with_kitchen((ann, bo, _) => {
    _ = ann.buy_carton()
    _ = bo.drink(800, day: 0)
    expect ann.forecast() == [(0, 200, 1)]
    for days in ["0", "32", "1.5", "-1", "week", ""] {
      expect ann.get("/forecast?days={days}").status() == 400
    }
  })
}

test "the forecast has the restocked foods that have a communal package, in order" {
  with_kitchen((ann, bo, _) => {
    expect ann.forecast() == []
    _ = (ann.buy(oil, "1 kg", 900, day: -1), ann.buy(rice, "1 kg", 200, day: -2))
    _ = (ann.buy(eggs, "6 piece", 180, is_private: true), ann.buy(milk, "1 l", 120))
    _ = (ann.eat([ann, bo], rice, "1 kg", day: -1), bo.eat([bo], oil, "10 g", day: -1))
    expect ann.forecast() == [(0, 1033.333, 0), (3500, 0, 4), (70, 990, 0)]

    _ = ann.put("/foods/{rice}", `{"name":"rice","is_restocked":false}`)
    expect ann.forecast() == [(0, 1033.333, 0), (70, 990, 0)]
  })
}

// ## Private food

test "private food and spoiled food aren't counted as eaten, or as stock" {
  with_a_week_of_milk((ann, bo, _) => {
    _ = bo.buy(milk, "1000 g", 100, is_private: true, day: -3)
    _ = bo.drink(700, day: -2)
    expect ann.spoil(4).status() == 200
    expect ann.forecast() == [(3500, 0, 4)]

    // Nor does an older private package give the food more past days.
    _ = bo.buy(milk, "1000 g", 100, is_private: true, day: -20)
    expect ann.forecast() == [(3500, 0, 4)]
  })
}

test "what's eaten from private packages never adds to the need" (shared: Snacks, own: Snacks) {
  set_time_limit(10m)
  with_kitchen((ann, bo, cy) => {
    mates = [ann, bo, cy]
    _ = (ann.buy(milk, "45 g", 450, day: -4), ann.add("Di", moved_in: 1))
    for snack in shared { _ = mates[snack.eater].drink(snack.grams, snack.day) }

    before = ann.forecast()
    var cartons = List<(Mate, Int)>()
    for snack in own {
      eater = mates[snack.eater]
      day = 2 * snack.day
      cartons.push((eater, eater.buy(milk, "9 g", 90, is_private: true, day: day)))
      _ = eater.drink(snack.grams, day)
    }

    expect ann.forecast() == before

    for (owner, carton) in cartons { _ = owner.share(carton) }
    expect ann.forecast()[0].0 == before[0].0
  })
}

// ## Shared packages

test "what was eaten before a carton was shared doesn't add to the need, and later meals do" {
  with_kitchen((ann, bo, _) => {
    carton = ann.buy_private_carton(day: -7)
    meal = ann.eat([ann, bo], milk, "400 g", day: -1)
    expect ann.forecast() == [] and ann.balances() == [20, -20, 0]

    ann.begin_the_week()
    _ = ann.share(carton)
    expect ann.forecast() == [(0, 600, 0)] and ann.balances() == [20, -20, 0]
    expect ann.get("/meals/{meal.int_at("id")}").body == meal.body

    _ = ann.drink(100, day: -1)
    _ = bo.drink(200, day: -2)
    expect ann.forecast() == [(300, 300, 0)]
  })
}

test "sharing an old scrap doesn't spread what was eaten over more days" {
  with_kitchen((ann, bo, cy) => {
    scrap = ann.buy_private_carton(day: -28)
    _ = ann.drink(950, day: -10)
    _ = bo.buy_carton(day: -4)
    for day in -4..=-1 { _ = bo.eat([bo, cy], milk, "240 g", day) }
    expect ann.forecast() == [(1680, 40, 2)]
    expect ann.share(scrap).status() == 200 and ann.forecast() == [(1680, 90, 2)]
  })
}

test "a late meal may have a shared carton before its sharing, and counts only on past days" {
  with_kitchen((ann, bo, cy) => {
    carton = ann.buy_private_carton(day: -7)
    _ = ann.share(carton)
    _ = bo.drink(100, day: -5)
    _ = bo.drink(200, day: -2)
    expect ann.forecast() == [(0, 700, 0)] and ann.balances() == [30, -30, 0]

    _ = cy.buy_carton(day: -2)
    expect ann.forecast() == [(700, 1700, 0)]
  })
}

test "a food's past days begin on the day that its first carton was shared" {
  with_kitchen((ann, bo, _) => {
    _ = ann.share(ann.buy_private_carton(day: -7))
    move_clock(48h)
    _ = bo.drink(100, day: 0)
    expect ann.forecast() == [(350, 900, 0)]
  })
}
