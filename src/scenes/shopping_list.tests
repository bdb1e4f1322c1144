// Drawing up a list: what's on it, who buys each item, and for whom.
import ../main
import ./helpers {
  Horizon, Snacks, SomeGrams, eggs, errands_in, milk, oil, raid_the_fridge, rice,
  with_a_week_of_milk, with_kitchen,
}

with main

// ## What's running low

test "those who ate the most of others' food buy the replacements" {
  with_kitchen((ann, bo, cy) => {
    expect ann.draw_up() == []
    raid_the_fridge(ann, bo, cy)
    expect errands_in(ann.get("/shopping-list")) == []
    expect ann.draw_up() == [(eggs, bo.id, ann.id), (milk, cy.id, ann.id)]

    list = cy.get("/shopping-list")
    expect list.json_at("items.0.grams") == "600.000" and list.int_at("items.0.cents") == 360
  })
}

test "someone who's away today isn't sent shopping" {
  with_kitchen((ann, bo, cy) => {
    raid_the_fridge(ann, bo, cy)
    _ = (bo.leave(0, 0), cy.leave(1, 8))
    expect ann.draw_up() == [(eggs, cy.id, ann.id), (milk, cy.id, cy.id)]
  })
}

test "the list has communal food that's low or spoiled, like its latest package" {
  with_kitchen((ann, _, _) => {
    _ = (ann.buy(rice, "1 kg", 250), ann.buy(rice, "2 kg", 400, day: -28))
    _ = ann.buy(eggs, "6 piece", 180, is_private: true)
    _ = (ann.eat([ann], rice, "2749 g"), ann.eat([ann], eggs, "6 piece"))
    expect ann.draw_up() == []

    _ = (ann.eat([ann], rice, "1 g"), ann.buy(rice, "5 kg", 900, is_private: true))
    _ = ann.spoil(ann.buy(milk, "1 l", 120))
    expect ann.draw_up().map(errand => errand.0) == [rice, milk]
    expect ann.get("/shopping-list").int_at("items.0.cents") == 250

    _ = ann.put("/foods/{rice}", `{"name":"rice","is_restocked":false}`)
    expect ann.draw_up().map(errand => errand.0) == [milk]
  })
}

test "of packages that were bought on one day, the list goes by the last that was logged" {
  with_kitchen((ann, _, _) => {
    _ = (ann.buy(rice, "1 kg", 250), ann.buy(rice, "2 kg", 400), ann.eat([ann], rice, "2.5 kg"))
    expect ann.post("/shopping-list", "").int_at("items.0.cents") == 400
  })
}

test "a liter is running low after three glasses" {
  with_kitchen((ann, bo, _) => {
    _ = ann.buy(milk, "1 l", 120)
    for _ in 0..3 {
      expect bo.eat([bo], milk, "250 ml").int_at("portions.0.cents") == 30
    }

    expect ann.draw_up() == [(milk, bo.id, ann.id)]
  })
}

test "a body without days draws up the list of what's running low" {
  with_a_week_of_milk((ann, bo, _) => {
    _ = bo.drink(250, day: 0)
    for body in ["", `{}`, `{"days":null}`, `{"note":"for Friday"}`] {
      expect errands_in(ann.post("/shopping-list", body)) == [(milk, bo.id, ann.id)]
    }
  })
}

// ## A list for some days

test "each package of the forecast is an item, and one food is split among several buyers" {
  with_a_week_of_milk((ann, bo, cy) => {
    expect ann.draw_up_for(days: 7)
      == [(milk, bo.id, ann.id), (milk, cy.id, ann.id), (milk, bo.id, ann.id)]
    list = cy.get("/shopping-list")
    for at in 0..3 {
      expect list.json_at("items.{at}.grams") == "1000.000"
        and list.int_at("items.{at}.cents") == 100
    }

    expect ann.draw_up_for(days: 1) == []
  })
}

test "items are assigned and shown dearest first, and then by food" {
  with_a_week_of_milk((ann, bo, cy) => {
    for (food, cents) in [(oil, 100), (rice, 101)] {
      _ = ann.buy(food, "700 g", cents, day: -7)
      _ = ann.eat([ann], food, "700 g", day: -2)
    }

    list = ann.draw_up_for(days: 8)
    expect list.map(item => item.0) == [rice, rice, milk, milk, milk, milk, oil, oil]
    expect list.map(item => item.1) == [bo, cy, bo, cy, bo, cy, bo, cy].map(mate => mate.id)
  })
}

test "days that are out of bounds are refused, and the last list stays" {
  with_kitchen((ann, bo, _) => {
    _ = ann.buy_carton()
    _ = bo.drink(800, day: 0)
    expect ann.draw_up_for(days: 7) == [(milk, bo.id, ann.id)]

    // Any list that's drawn up from here on would be empty.
    _ = ann.buy_carton()
    before = ann.get("/shopping-list").body
    for days in ["0", "32", "1.5", "-1", `"7"`] { expect ann.try_draw_up_for(days).status() == 400 }
    expect ann.post("/shopping-list", `{"days":7`).status() == 400
    expect ann.get("/shopping-list").body == before
  })
}

test "a shared carton gives the list its size and price only if it's the latest" {
  with_a_week_of_milk((ann, _, _) => {
    (day, forecast, cents) = each((-3, (3500, 1000, 5), 80), (-14, (3500, 1000, 3), 100))
    _ = ann.share(ann.buy(milk, "500 g", 80, is_private: true, day: day))
    expect ann.forecast().map(one => (one.0.units / 1000, one.1.units / 1000, one.2)) == [forecast]
    expect ann.try_draw_up_for("7").int_at("items.0.cents") == cents
  })
}

test "once a list has been bought there's enough for its days, and no package to spare" (
  snacks: Snacks,
  size: SomeGrams,
  days: Horizon,
) {
  set_time_limit(10m)
  with_kitchen((ann, bo, cy) => {
    mates = [ann, bo, cy]
    _ = ann.buy(milk, "45 g", 450, day: -4)
    for snack in snacks { _ = mates[snack.eater].drink(snack.grams, snack.day) }

    _ = bo.buy(milk, "{size} g", 30)

    list = ann.draw_up_for(days)
    for (_, buyer_id, _) in list { _ = mates[buyer_id - ann.id].buy(milk, "{size} g", 30) }
    (needed, in_stock, _) = ann.forecast(days)[0]
    expect not ann.ticks().has(0) and (in_stock >= needed or list.size == 20)
    expect list.is_empty() or in_stock.units - 1000 * size < needed.units
  })
}
