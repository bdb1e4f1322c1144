// Runs the real server beside an empty database, on a simulated network and clock.
import json
import sql
import tasks
import server/db { Schema }
import server/scenarios { Reply, move_clock }
import server/test_db
import ./model
import ./rules/measures
import ./scenes/helpers {
  Few, Horizon, Mate, Nth, Seat, Snacks, SomeGrams, balance_by_receipts, carton_a, carton_b, eggs,
  errands_in, milk, oil, open_kitchen, packages_in, raid_the_fridge, reissue, rice, seated,
  with_a_week_of_milk, with_an_errand, with_kitchen, with_token,
}

with main

// Before the server starts, the database has run the first `migrations`, and then `inserts`.
pub fn with_server(migrations: Size = all_migrations, inserts: [Sql] = [], scene: fn()) {
  test_db.run(main, database.Migrations.steps[..migrations], inserts: inserts, scene)
}

const all_migrations = database.Migrations.steps.size

// ## The shopping list

test "those who ate the most of others' food buy the replacements" {
  with_kitchen((ann, bo, cy) => {
    expect ann.draw_up() == []
    raid_the_fridge(ann, bo, cy)
    expect errands_in(ann.get("/shopping-list")) == []
    expect ann.draw_up() == [(eggs, bo.id, ann.id), (milk, cy.id, ann.id)]

    list = cy.get("/shopping-list")
    expect list.json_at("items.0.grams") == "600.000" and list.int_at("items.0.cents") == 360
  })
}

test "someone who's away today isn't sent shopping" {
  with_kitchen((ann, bo, cy) => {
    raid_the_fridge(ann, bo, cy)
    _ = (bo.leave(0, 0), cy.leave(1, 8))
    expect ann.draw_up() == [(eggs, cy.id, ann.id), (milk, cy.id, cy.id)]
  })
}

test "the list has communal food that's low or spoiled, like its latest package" {
  with_kitchen((ann, _, _) => {
    _ = (ann.buy(rice, "1 kg", 250), ann.buy(rice, "2 kg", 400, day: -28))
    _ = ann.buy(eggs, "6 piece", 180, is_private: true)
    _ = (ann.eat([ann], rice, "2749 g"), ann.eat([ann], eggs, "6 piece"))
    expect ann.draw_up() == []

    _ = (ann.eat([ann], rice, "1 g"), ann.buy(rice, "5 kg", 900, is_private: true))
    _ = ann.spoil(ann.buy(milk, "1 l", 120))
    expect ann.draw_up().map(errand => errand.0) == [rice, milk]
    expect ann.get("/shopping-list").int_at("items.0.cents") == 250

    _ = ann.put("/foods/{rice}", `{"name":"rice","is_restocked":false}`)
    expect ann.draw_up().map(errand => errand.0) == [milk]
  })
}

test "of packages that were bought on one day, the list goes by the last that was logged" {
  with_kitchen((ann, _, _) => {
    _ = (ann.buy(rice, "1 kg", 250), ann.buy(rice, "2 kg", 400), ann.eat([ann], rice, "2.5 kg"))
    expect ann.post("/shopping-list", "").int_at("items.0.cents") == 400
  })
}

test "a replacement that spoils while everyone is away is its buyer's loss" {
  with_kitchen((ann, bo, cy) => {
    raid_the_fridge(ann, bo, cy)
    _ = ann.draw_up()
    for mate in [ann, bo, cy] { _ = mate.leave(0, 0) }
    replacement = bo.buy(eggs, "12 piece", 360)
    expect ann.balances() == [120, 0, -120]
    _ = ann.spoil(replacement)
    expect ann.balances() == [480, -360, -120]
  })
}

test "buying the replacements squares the household" {
  with_kitchen((ann, bo, cy) => {
    raid_the_fridge(ann, bo, cy)
    _ = ann.draw_up()
    replacement = bo.try_buy(eggs, "12 piece", 360)
    expect replacement.int_at("owner_id") == ann.id and replacement.int_at("buyer_id") == bo.id
    expect ann.get("/shopping-list").int_at("items.0.package_id") == replacement.int_at("id")
    expect ann.balances() == [120, 0, -120]

    // Only the first purchase is the errand.
    expect bo.try_buy(eggs, "1 piece", 30).int_at("owner_id") == bo.id
    _ = cy.buy(milk, "1 l", 120)
    expect ann.balances() == [0, 0, 0] and ann.debts() == [] and ann.draw_up() == []
  })
}

test "a replacement squares up any two housemates, whoever was added first" {
  with_kitchen((ann, bo, cy) => {
    (owner, eater) = each((ann, cy), (cy, ann), (bo, cy), (cy, bo))
    _ = (owner.buy(milk, "1 l", 120), eater.eat([eater], milk, "1 l"))
    expect ann.draw_up() == [(milk, eater.id, owner.id)]
    expect eater.try_buy(milk, "1 l", 120).int_at("owner_id") == owner.id
    expect ann.balances() == [0, 0, 0] and ann.debts() == []
  })
}

test "undoing a replacement brings back the debt and the errand" {
  with_kitchen((ann, bo, cy) => {
    raid_the_fridge(ann, bo, cy)
    _ = ann.draw_up()
    package = bo.buy(eggs, "12 piece", 360)
    expect ann.delete("/packages/{package}").status() == 403
    expect bo.delete("/packages/{package}").status() == 204
    expect ann.balances() == [480, -360, -120]
    expect bo.try_buy(eggs, "12 piece", 300).int_at("owner_id") == ann.id
  })
}

test "undoing a purchase doesn't bring back an errand that someone else has run too" {
  with_kitchen((ann, bo, cy) => {
    raid_the_fridge(ann, bo, cy)
    _ = ann.draw_up()
    mistake = ann.buy(eggs, "12 piece", 360)
    real = cy.buy(eggs, "12 piece", 360)
    expect ann.delete("/packages/{mistake}").status() == 204
    expect ann.get("/shopping-list").int_at("items.0.package_id") == real
  })
}

test "a purchase isn't handed over if it's private, too dear, or someone else's errand" {
  with_kitchen((ann, bo, cy) => {
    raid_the_fridge(ann, bo, cy)
    _ = ann.draw_up()
    expect cy.try_buy(milk, "1 l", 120, is_private: true).int_at("owner_id") == cy.id
    expect not ann.get("/shopping-list").contains("package_id")

    expect cy.try_buy(milk, "40 l", 4800).int_at("owner_id") == cy.id
    expect cy.try_buy(eggs, "6 piece", 180).int_at("owner_id") == cy.id
    expect bo.try_buy(eggs, "12 piece", 360).int_at("owner_id") == bo.id
    expect ann.balances() == [480, -360, -120]
  })
}

// ## The forecast

test "the forecast carries on what was eaten, for a week unless it's told, and changes nothing" {
  with_a_week_of_milk((ann, _, _) => {
    before = ann.everything()
    expect ann.get("/forecast").body
      == `{"items":[{"food_id":1,"grams_needed":3500.000,"grams_in_stock":500.000,"packages":3}]}`
    expect ann.forecast(days: 8) == [(4000, 500, 4)] and ann.forecast(days: 1) == [(500, 500, 0)]
    expect ann.everything() == before and ann.draw_up() == []
  })
}

test "nobody needs food for the days that they'll be away" {
  with_a_week_of_milk((ann, bo, _) => {
    _ = bo.leave(2, 6)
    expect ann.forecast() == [(2000, 500, 2)]
  })
}

test "a rate goes by the days at home, and what was eaten on those" {
  with_a_week_of_milk((ann, _, cy) => {
    trip = cy.leave(-7, -4).int_at("id")
    expect ann.forecast() == [(5366.666, 500, 5)]
    _ = (cy.delete("/absences/{trip}"), cy.leave(-1, -1))
    expect ann.forecast() == [(2100, 500, 2)]
  })
}

test "a newcomer needs the household's rate, once they've moved in" {
  with_a_week_of_milk((ann, _, _) => {
    _ = ann.add("Di", moved_in: 3)
    expect ann.forecast() == [(4166.666, 500, 4)]
  })
}

test "private food and spoiled food aren't counted as eaten, or as stock" {
  with_a_week_of_milk((ann, bo, _) => {
    _ = bo.buy(milk, "1000 g", 100, is_private: true, day: -3)
    _ = bo.drink(700, day: -2)
    expect ann.spoil(4).status() == 200
    expect ann.forecast() == [(3500, 0, 4)]

    // Nor does an older private package give the food more past days.
    _ = bo.buy(milk, "1000 g", 100, is_private: true, day: -20)
    expect ann.forecast() == [(3500, 0, 4)]
  })
}

test "the forecast looks back 28 days, and buys up to 20 of the latest package" {
  with_kitchen((ann, bo, _) => {
    for _ in 0..3 { _ = ann.buy_carton(day: -40) }
    for (grams, day) in [(1000, -29), (1400, -28), (300, 0)] { _ = bo.drink(grams, day) }
    expect ann.forecast() == [(350, 300, 1)]
    _ = ann.buy(milk, "10 g", 1)
    expect ann.forecast(days: 31) == [(1550, 310, 20)]
  })
}

test "a food with no past days needs nothing, but is bought if it's running low" {
  with_kitchen((ann, bo, _) => {
    _ = ann.buy_carton()
    _ = bo.drink(800, day: 0)
    expect ann.forecast() == [(0, 200, 1)]
    for days in ["0", "32", "1.5", "-1", "week", ""] {
      expect ann.get("/forecast?days={days}").status() == 400
    }
  })
}

test "the forecast has the restocked foods that have a communal package, in order" {
  with_kitchen((ann, bo, _) => {
    expect ann.forecast() == []
    _ = (ann.buy(oil, "1 kg", 900, day: -1), ann.buy(rice, "1 kg", 200, day: -2))
    _ = (ann.buy(eggs, "6 piece", 180, is_private: true), ann.buy(milk, "1 l", 120))
    _ = (ann.eat([ann, bo], rice, "1 kg", day: -1), bo.eat([bo], oil, "10 g", day: -1))
    expect ann.forecast() == [(0, 1033.333, 0), (3500, 0, 4), (70, 990, 0)]

    _ = ann.put("/foods/{rice}", `{"name":"rice","is_restocked":false}`)
    expect ann.forecast() == [(0, 1033.333, 0), (70, 990, 0)]
  })
}

// ## A list that lasts

test "each package of the forecast is an item, and one food is split among several buyers" {
  with_a_week_of_milk((ann, bo, cy) => {
    expect ann.draw_up_for(days: 7)
      == [(milk, bo.id, ann.id), (milk, cy.id, ann.id), (milk, bo.id, ann.id)]
    list = cy.get("/shopping-list")
    for at in 0..3 {
      expect list.json_at("items.{at}.grams") == "1000.000"
        and list.int_at("items.{at}.cents") == 100
    }

    expect ann.draw_up_for(days: 1) == []
  })
}

test "items are assigned and shown dearest first, and then by food" {
  with_a_week_of_milk((ann, bo, cy) => {
    for (food, cents) in [(oil, 100), (rice, 101)] {
      _ = ann.buy(food, "700 g", cents, day: -7)
      _ = ann.eat([ann], food, "700 g", day: -2)
    }

    list = ann.draw_up_for(days: 8)
    expect list.map(item => item.0) == [rice, rice, milk, milk, milk, milk, oil, oil]
    expect list.map(item => item.1) == [bo, cy, bo, cy, bo, cy, bo, cy].map(mate => mate.id)
  })
}

test "a body without days draws up the list of what's running low" {
  with_a_week_of_milk((ann, bo, _) => {
    _ = bo.drink(250, day: 0)
    for body in ["", `{}`, `{"days":null}`, `{"note":"for Friday"}`] {
      expect errands_in(ann.post("/shopping-list", body)) == [(milk, bo.id, ann.id)]
    }
  })
}

test "days that are out of bounds are refused, and the last list stays" {
  with_kitchen((ann, bo, _) => {
    _ = ann.buy_carton()
    _ = bo.drink(800, day: 0)
    expect ann.draw_up_for(days: 7) == [(milk, bo.id, ann.id)]

    // Any list that's drawn up from here on would be empty.
    _ = ann.buy_carton()
    before = ann.get("/shopping-list").body
    for days in ["0", "32", "1.5", "-1", `"7"`] { expect ann.try_draw_up_for(days).status() == 400 }
    expect ann.post("/shopping-list", `{"days":7`).status() == 400
    expect ann.get("/shopping-list").body == before
  })
}

fn Mate.owner_of(self, package: Int) -> Int {
  @get("/packages/{package}").int_at("package.owner_id")
}

test "buying a week's list squares things up, and leaves enough for the week" {
  with_a_week_of_milk((ann, bo, cy) => {
    _ = ann.draw_up_for(days: 7)
    cartons = [bo, cy, bo].map(buyer => buyer.buy_carton())
    expect ann.ticks() == cartons and cartons.all(carton => ann.owner_of(carton) == ann.id)
    expect ann.balances() == [50, -10, -40] and ann.forecast() == [(3500, 3500, 0)]
  })
}

test "a large package ticks off several items, and others once an earlier purchase is undone" {
  with_a_week_of_milk((ann, bo, _) => {
    _ = ann.draw_up_for(days: 7)
    carton = ann.buy_carton()
    expect ann.ticks() == [0, 0, carton] and ann.owner_of(carton) == ann.id

    jug = bo.buy(milk, "2500 g", 250)
    expect ann.ticks() == [jug, jug, carton] and ann.owner_of(jug) == ann.id
    expect ann.balances() == [100, 40, -140]

    expect ann.delete("/packages/{carton}").status() == 204
    expect ann.ticks() == [jug, 0, jug] and ann.owner_of(jug) == ann.id
  })
}

test "the whole package is for the receiver of its buyer's first open item" {
  with_kitchen((ann, bo, cy) => {
    _ = (ann.buy_carton(day: -7), cy.buy(milk, "1000 g", 150, day: -7))
    _ = bo.drink(2000, day: -1)
    expect ann.draw_up_for(days: 7) == [(milk, bo.id, cy.id), (milk, bo.id, ann.id)]

    jug = bo.buy(milk, "2 kg", 200)
    expect ann.ticks() == [jug, jug] and ann.owner_of(jug) == cy.id
    _ = bo.delete("/packages/{jug}")
    expect [bo.buy_carton(), bo.buy_carton()].map(id => ann.owner_of(id)) == [cy.id, ann.id]
  })
}

test "an undo counts only communal purchases since the list, in the order logged" {
  with_a_week_of_milk((ann, bo, cy) => {
    before_list = [bo.buy(milk, "1 g", 0, day: -7), bo.buy(milk, "1 g", 0, day: -7)]
    _ = ann.buy(milk, "1000 g", 100, day: -7)
    expect ann.draw_up_for(days: 9).map(item => item.1) == [bo.id, cy.id, bo.id]

    jug = ann.buy(milk, "3 kg", 300)
    _ = (cy.buy(milk, "3 kg", 300, is_private: true), cy.buy(rice, "3 kg", 300))
    move_clock(24h)
    (first, second) = (ann.buy_carton(day: 1), bo.buy(milk, "2 kg", 200, day: 0))
    expect bo.delete("/packages/{before_list[0]}").status() == 204
    expect ann.ticks() == [jug, jug, jug]

    // Bo's package now ticks off his own item, but he bought it when none was open, and keeps it.
    _ = ann.delete("/packages/{jug}")
    expect ann.ticks() == [second, second, first] and ann.owner_of(second) == bo.id
  })
}

test "purchases that arrive at once each tick off an item of their own" {
  with_a_week_of_milk((ann, bo, cy) => {
    _ = ann.draw_up_for(days: 7)
    buyers = [bo, bo, cy]
    cartons = tasks.map_index(3, at => buyers[at].buy_carton())
    expect ann.ticks().sorted() == cartons.sorted() and ann.balances() == [50, -10, -40]
  })
}

test "once a list has been bought there's enough for its days, and no package to spare" (
  snacks: Snacks,
  size: SomeGrams,
  days: Horizon,
) {
  set_time_limit(10m)
  with_kitchen((ann, bo, cy) => {
    mates = [ann, bo, cy]
    _ = ann.buy(milk, "45 g", 450, day: -4)
    for snack in snacks { _ = mates[snack.eater].drink(snack.grams, snack.day) }

    _ = bo.buy(milk, "{size} g", 30)

    list = ann.draw_up_for(days)
    for (_, buyer_id, _) in list { _ = mates[buyer_id - ann.id].buy(milk, "{size} g", 30) }
    (needed, in_stock, _) = ann.forecast(days)[0]
    expect not ann.ticks().has(0) and (in_stock >= needed or list.size == 20)
    expect list.is_empty() or in_stock.units - 1000 * size < needed.units
  })
}

test "what's eaten from private packages never adds to the need" (shared: Snacks, own: Snacks) {
  set_time_limit(10m)
  with_kitchen((ann, bo, cy) => {
    mates = [ann, bo, cy]
    _ = (ann.buy(milk, "45 g", 450, day: -4), ann.add("Di", moved_in: 1))
    for snack in shared { _ = mates[snack.eater].drink(snack.grams, snack.day) }

    before = ann.forecast()
    var cartons = List<(Mate, Int)>()
    for snack in own {
      eater = mates[snack.eater]
      day = 2 * snack.day
      cartons.push((eater, eater.buy(milk, "9 g", 90, is_private: true, day: day)))
      _ = eater.drink(snack.grams, day)
    }

    expect ann.forecast() == before

    for (owner, carton) in cartons { _ = owner.share(carton) }
    expect ann.forecast()[0].0 == before[0].0
  })
}

// ## Amounts that add up exactly

test "a liter is running low after three glasses" {
  with_kitchen((ann, bo, _) => {
    _ = ann.buy(milk, "1 l", 120)
    for _ in 0..3 {
      expect bo.eat([bo], milk, "250 ml").int_at("portions.0.cents") == 30
    }

    expect ann.draw_up() == [(milk, bo.id, ann.id)]
  })
}

// ## Sharing

test "a shared carton is stock, but ticks nothing off and isn't handed over" {
  with_an_errand((ann, bo, _) => {
    carton = bo.buy_private_carton()
    expect bo.share(carton).status() == 200
    expect ann.ticks() == [0] and ann.owner_of(carton) == bo.id
    expect ann.balances() == [100, -100, 0] and ann.forecast() == [(1000, 1000, 0)]
  })
}

test "a shared carton ticks nothing off when an earlier purchase is undone" {
  with_an_errand((ann, bo, cy) => {
    cys = cy.buy_carton()
    expect bo.share(bo.buy_private_carton()).status() == 200 and ann.ticks() == [cys]
    expect cy.delete("/packages/{cys}").status() == 204 and ann.ticks() == [0]
  })
}

test "a communal purchase still ticks off after an undo, though its owner has asked to share it" {
  with_an_errand((ann, bo, cy) => {
    (cys, bos, anns) = (cy.buy_carton(), bo.buy_private_carton(), ann.buy_carton())
    expect bo.share(bos).status() == 200 and ann.share(anns).status() == 200
    expect cy.delete("/packages/{cys}").status() == 204 and ann.ticks() == [anns]
  })
}

test "what was eaten before a carton was shared doesn't add to the need, and later meals do" {
  with_kitchen((ann, bo, _) => {
    carton = ann.buy_private_carton(day: -7)
    meal = ann.eat([ann, bo], milk, "400 g", day: -1)
    expect ann.forecast() == [] and ann.balances() == [20, -20, 0]

    ann.begin_the_week()
    _ = ann.share(carton)
    expect ann.forecast() == [(0, 600, 0)] and ann.balances() == [20, -20, 0]
    expect ann.get("/meals/{meal.int_at("id")}").body == meal.body

    _ = ann.drink(100, day: -1)
    _ = bo.drink(200, day: -2)
    expect ann.forecast() == [(300, 300, 0)]
  })
}

test "a shared carton gives the list its size and price only if it's the latest" {
  with_a_week_of_milk((ann, _, _) => {
    (day, forecast, cents) = each((-3, (3500, 1000, 5), 80), (-14, (3500, 1000, 3), 100))
    _ = ann.share(ann.buy(milk, "500 g", 80, is_private: true, day: day))
    expect ann.forecast().map(one => (one.0.units / 1000, one.1.units / 1000, one.2)) == [forecast]
    expect ann.try_draw_up_for("7").int_at("items.0.cents") == cents
  })
}

// ## The day of sharing

test "sharing an old scrap doesn't spread what was eaten over more days" {
  with_kitchen((ann, bo, cy) => {
    scrap = ann.buy_private_carton(day: -28)
    _ = ann.drink(950, day: -10)
    _ = bo.buy_carton(day: -4)
    for day in -4..=-1 { _ = bo.eat([bo, cy], milk, "240 g", day) }
    expect ann.forecast() == [(1680, 40, 2)]
    expect ann.share(scrap).status() == 200 and ann.forecast() == [(1680, 90, 2)]
  })
}

test "a late meal may have a shared carton before its sharing, and counts only on past days" {
  with_kitchen((ann, bo, cy) => {
    carton = ann.buy_private_carton(day: -7)
    _ = ann.share(carton)
    _ = bo.drink(100, day: -5)
    _ = bo.drink(200, day: -2)
    expect ann.forecast() == [(0, 700, 0)] and ann.balances() == [30, -30, 0]

    _ = cy.buy_carton(day: -2)
    expect ann.forecast() == [(700, 1700, 0)]
  })
}

test "a food's past days begin on the day that its first carton was shared" {
  with_kitchen((ann, bo, _) => {
    _ = ann.share(ann.buy_private_carton(day: -7))
    move_clock(48h)
    _ = bo.drink(100, day: 0)
    expect ann.forecast() == [(350, 900, 0)]
  })
}

// ## Forgotten purchases

test "a purchase from before the list's day ticks nothing off, and stays its buyer's" {
  with_kitchen((ann, bo, cy) => {
    _ = ann.buy_carton(day: -3)
    _ = bo.drink(1000, day: -1)
    expect ann.draw_up() == [(milk, bo.id, ann.id)]
    expect ann.owner_of(bo.buy_carton(day: -10)) == bo.id and ann.ticks() == [0]

    cys = cy.buy_carton()
    expect ann.ticks() == [cys]
    expect cy.delete("/packages/{cys}").status() == 204 and ann.ticks() == [0]

    bos = bo.buy_carton()
    expect ann.ticks() == [bos] and ann.owner_of(bos) == ann.id and ann.balances() == [0, 0, 0]
  })
}

test "a forgotten purchase ticks nothing off when an earlier one is undone" {
  with_an_errand((ann, bo, cy) => {
    cys = cy.buy_carton()
    _ = (bo.buy_carton(day: -1), bo.buy_carton(day: -1))
    anns = ann.buy_carton()
    expect cy.delete("/packages/{cys}").status() == 204 and ann.ticks() == [anns]
  })
}

// ## Rows that older builds stored

// How many migrations each had run, and the first one that it lacked.
table OlderBuild         | migrations: Size {
  before_specks          | 12  // the drop of package_adds_up
  before_forgiven_marks  | 17  // mark_forgiven
  before_serving_again   | 19  // spoils_after_its_meals
  before_long_lists      | 20  // number_errands
  before_sharing         | 21  // add_sharing
  before_days_of_sharing | 23  // private_food_stays_eaten
}

// Starts today's server on an older build's database. That has these rows, in a kitchen where Ann
// and Bo keep milk and eggs. All of their ids count from 1.
fn with_rows_from(build: OlderBuild, rows: Sql, scene: fn(Mate, Mate)) {
  kitchen: Sql = """
    insert into kitchen (name, time_zone) values ('Flat 4', 'UTC');
    insert into housemate (kitchen_id, name, name_key, moved_in, token_hash)
      values (1, 'Ann', 'ann', '2027-01-01', 'a'), (1, 'Bo', 'bo', '2027-01-01', 'b');
    insert into food (kitchen_id, name, name_key, grams_per_cup)
      values (1, 'milk', 'milk', 248), (1, 'eggs', 'eggs', null)
    """
  with_server(build.migrations, [kitchen, rows], () => {
    scene(let_in("Ann", id: 1), let_in("Bo", id: 2))
  })
}

fn let_in(name: Str, id: Int) -> Mate {
  Mate { id, home: "/kitchens/1", client: with_token(name, reissue(id).text_at("token")) }
}

test "packages that were logged in milligrams keep their weights, and finish exactly" {
  old_rows: Sql = """
    insert into meal (kitchen_id, eaten_on, logged_by, eater_ids)
      values (1, '2027-02-02', 2, array[2]);
    with bought as (insert into package (kitchen_id, food_id, buyer_id, owner_id, is_private, bought_on,
        milligrams, cents, milligrams_left, cents_left)
      values (1, 1, 1, 1, false, '2027-02-01', 1033333, 120, 0, 0),
        (1, 1, 1, 1, false, '2027-02-01', 516666, 60, 516666, 60),
        (1, 1, 1, 1, false, '2027-02-01', 1000000, 100, 750000, 75))
    insert into portion (kitchen_id, meal_id, package_id, eater_id, milligrams, cents)
      values (1, 1, 1, 2, 1033333, 120), (1, 1, 3, 2, 250000, 25)
    """
  with_rows_from(:before_specks, old_rows, (_, bo) => {
    expect bo.grams_left(milk) == ["0.000", "516.666", "750.000"]
    expect bo.get("/meals/1").json_at("portions.0.grams") == "1033.333"
    expect bo.has_finished(1) and bo.balances() == [145, -145]

    expect bo.delete("/meals/1").status() == 204
    expect packages_in(bo.eat([bo], milk, "1.5 l")) == [1, 2]
    expect bo.grams_left(milk) == ["0.000", "0.000", "1000.000"]
  })
}

test "a shortage that an older build forgave still counts as forgiven" {
  old_rows: Sql = """
    insert into meal (kitchen_id, eaten_on, logged_by, eater_ids)
      select 1, '2027-02-02', 1, array[1] from generate_series(1, 3);
    insert into crumb (kitchen_id, meal_id, food_id, specks)
      values (1, 1, 1, -80000), (1, 2, 1, 240000), (1, 3, 1, -240000)
    """
  with_rows_from(:before_forgiven_marks, old_rows, (_, _) => {
    expect test_db.rows("select meal_id from crumb where is_forgiven") == [["3"]]
  })
}

test "a meal that an older build left on a spoiled package stays until it's served again" {
  old_rows: Sql = """
    insert into meal (kitchen_id, eaten_on, logged_by, eater_ids)
      values (1, '2027-02-27', 1, array[1]);
    with bought as (insert into package (kitchen_id, food_id, buyer_id, owner_id, is_private,
        bought_on, spoiled_on, specks, cents, specks_left, cents_left)
      values (1, 1, 1, 1, false, '2027-02-22', '2027-02-24', 2400000000, 100, 1200000000, 50))
    insert into portion (kitchen_id, meal_id, package_id, eater_id, specks, cents)
      values (1, 1, 1, 1, 1200000000, 50)
    """
  with_rows_from(:before_serving_again, old_rows, (ann, _) => {
    _ = (ann.buy(milk, "10 g", 200, day: -3), ann.drink(1, day: -6))
    expect ann.portions(1) == [(carton_a, 5, 50)]

    served_again = if each(true, false) { ann.spoil(carton_a) } else { ann.try_drink(6, day: -6) }
    expect served_again.status() < 300 and ann.portions(1) == [(carton_b, 5, 100)]
  })
}

test "a list that an older build stored keeps its items and ticks, and works as before" {
  old_rows: Sql = """
    insert into package (kitchen_id, food_id, buyer_id, owner_id, is_private, bought_on,
        specks, cents, specks_left, cents_left)
      select 1, 1, 2, 2, false, '2027-02-01', 240000000, 100, 240000000, 100
      from generate_series(1, 3);
    insert into errand (kitchen_id, food_id, specks, cents, buyer_id, receiver_id, package_id)
      values (1, 1, 240000000, 100, 2, 1, 2), (1, 2, 240000000, 360, 2, 1, null)
    """
  with_rows_from(:before_long_lists, old_rows, (_, bo) => {
    expect errands_in(bo.get("/shopping-list")) == [(eggs, 2, 1), (milk, 2, 1)]
    expect bo.ticks() == [0, 2]

    expect bo.delete("/packages/2").status() == 204 and bo.ticks() == [0, 3]
    expect bo.delete("/packages/3").status() == 204 and bo.ticks() == [0, 0]
    box = bo.buy(eggs, "5 g", 360, day: each(0, -10))
    expect bo.ticks() == [box, 0]

    expect bo.eat([bo], milk, "1 g").status() == 201 and bo.draw_up() == [(milk, 1, 1)]
    _ = bo.buy_carton(day: -1)
    expect bo.ticks() == [0]
  })
}

test "a private package that an older build stored can be shared, and its meals stay private" {
  old_rows: Sql = """
    insert into meal (kitchen_id, eaten_on, logged_by, eater_ids)
      select 1, '2027-02-27', 1, array[1] from generate_series(1, 2);
    with bought as (insert into package (kitchen_id, food_id, buyer_id, owner_id, is_private,
        bought_on, specks, cents, specks_left, cents_left)
      values (1, 1, 1, 1, false, '2027-02-22', 2400000000, 100, 1680000000, 70),
        (1, 1, 1, 1, true, '2027-02-22', 2400000000, 100, 1200000000, 50))
    insert into portion (kitchen_id, meal_id, package_id, eater_id, specks, cents)
      values (1, 1, 1, 1, 720000000, 30), (1, 2, 2, 1, 1200000000, 50)
    """
  with_rows_from(:before_sharing, old_rows, (ann, _) => {
    expect ann.forecast() == [(3, 7, 0)]
    expect ann.share(2).status() == 200 and ann.forecast() == [(3, 12, 0)]
  })
}

test "a package that an older build shared counts as shared on its day of purchase" {
  // Carton A has spoiled. Ann's meal had 5 g of carton B, of which 3 g were private.
  old_rows: Sql = """
    insert into absence (kitchen_id, housemate_id, first_day, last_day)
      values (1, 2, '2027-02-23', '2027-03-31');
    insert into meal (kitchen_id, eaten_on, logged_by, eater_ids)
      values (1, '2027-02-27', 1, array[1]);
    with bought as (insert into package (kitchen_id, food_id, buyer_id, owner_id, is_private,
        is_shared, bought_on, spoiled_on, specks, cents, specks_left, cents_left)
      values (1, 1, 1, 1, false, true, '2027-02-22', '2027-02-24', 2400000000, 100, 2400000000, 100),
        (1, 1, 1, 1, false, true, '2027-02-22', null, 2400000000, 100, 1200000000, 50))
    insert into portion (kitchen_id, meal_id, package_id, eater_id, specks, private_specks, cents)
      values (1, 1, 2, 1, 1200000000, 720000000, 50)
    """
  with_rows_from(:before_days_of_sharing, old_rows, (ann, _) => {
    expect ann.balances() == [50, -50] and ann.forecast() == [(2, 5, 0)]

    _ = ann.buy_carton(day: -7)
    expect ann.spoil(carton_a, day: -7).status() == 200
    expect ann.spoil(carton_b, day: -3).text_at("code") == "eaten_later"
    expect ann.portions(1) == [(carton_b, 5, 50)]
  })
}

// ## Any sequence of steps

type SomeFood = Int where milk <= it <= eggs
type SomeDay = Int where 1 <= it <= 4

// The steps begin on day 5. Their days move on with the clock, so that 5 is always today. Counting
// from -4 to 1 would have three times as many steps drawn for tomorrow, and refused.
type NearDay = Int where 1 <= it <= 6

// A milliliter of either food weighs a whole number of milligrams and a crumb.
type Measure = grams(SomeGrams) | ml(SomeGrams)

// The last two go by the weights that people see, which is how crumbs and shortages come about.
type Helping = measured(Measure) | as_shown(Nth) | all_shown_and(Milligrams)
type Milligrams = Int where 0 <= it <= 2

type Step =
  | buy(Seat, SomeFood, Measure, u8, Bool, NearDay)
  | eat([Seat; 3], SomeFood, Helping, NearDay)
  | spoil(Seat, Nth, NearDay)
  | put_back(Seat, Nth)
  | share(Seat, Nth)
  | leave(Seat, NearDay, NearDay)
  | undo_meal(Seat, Nth)
  | undo_purchase(Seat, Nth)
  | draw_up(Horizon?)
  | next_day

// Every step is checked, so these cover the shorter sequences too.
type Steps = List<Step> where 20 <= it.size <= 30

// Returns what a request says, and what that weighs in specks.
fn Measure.of(self, food: SomeFood) -> (Text, Int) {
  match self {
    :grams(count) => ("{count} g", count * 1000 * model.milligram)
    :ml(count) => ("{count} ml", count * if food == milk { 248_000_000 } else { 220_000_000 })
  }
}

// A kitchen on the server, and a model that has taken the same steps.
data Twins { mates: List<Mate>, plain: model.Kitchen }

fn Twins.new(moved_in: [NearDay; 3]) -> Twins {
  move_clock(24h * model.first_today)
  ann = open_kitchen("Ann", moved_in[0])
  _ = ann.put("/foods/{eggs}", `{"name":"eggs","grams_per_cup":220}`)
  mates: List<Mate> = [ann, ann.add("Bo", moved_in[1]), ann.add("Cy", moved_in[2])]
  people = List.filled_by(3, seat => model.Person { id: mates[seat].id, moved_in: moved_in[seat] })
  Twins { mates, plain: model.Kitchen { people } }
}

// Returns the day that a step means.
fn Twins.day(self, day: NearDay) -> Int { day + @plain.today - model.first_today }

fn Twins.package_id(self, nth: Nth) -> Int {
  @plain.packages.get(nth % max(@plain.packages.size, 1))?.id else 0
}

fn Twins.meal_id(self, nth: Nth) -> Int {
  @plain.meals.get(nth % max(@plain.meals.size, 1))?.id else 0
}

// Returns the size that a request gives, and the meal for the model, which has no id yet.
fn Twins.plan(
  self,
  seats: [Seat; 3],
  food: SomeFood,
  helping: Helping,
  day: NearDay,
) -> (Text, model.Meal) {
  meal = model.Meal {
    id: 0,
    eaters: seated(@mates, seats).map(mate => mate.id),
    food,
    day: @day(day),
    specks: 0,
  }

  shelf = @plain.shelf(meal).map(package => model.shown(@plain.left(package)))
  (size, specks) = match helping {
    :measured(measure) => measure.of(food)
    :as_shown(nth) => by_weight(shelf.get(nth % max(shelf.size, 1)) else 1)
    :all_shown_and(more) => by_weight(max(model.shown(@plain.stock(meal)) + more, 1))
  }

  (size, model.Meal { ..meal, specks })
}

fn by_weight(milligrams: Int) -> (Text, Int) {
  ("{measures.Grams.units(milligrams)} g", milligrams * model.milligram)
}

fn Twins.send(self, step: Step) -> Reply {
  match step {
    :buy(who, food, measure, cents, is_private, day) =>
      @mates[who].try_buy(food, measure.of(food).0, cents, is_private, @day(day))
    :eat(seats, food, helping, day) => {
      eaters = seated(@mates, seats)
      eaters[0].eat(eaters, food, @plan(seats, food, helping, day).0, @day(day))
    }
    :spoil(who, nth, day) => @mates[who].spoil(@package_id(nth), @day(day))
    :put_back(who, nth) => @mates[who].delete("/packages/{@package_id(nth)}/spoilage")
    :share(who, nth) => @mates[who].share(@package_id(nth))
    :leave(who, first, last) => @mates[who].leave(@day(first), @day(last))
    :undo_meal(who, nth) => @mates[who].delete("/meals/{@meal_id(nth)}")
    :undo_purchase(who, nth) => @mates[who].delete("/packages/{@package_id(nth)}")
    :draw_up(none) => @mates[0].post("/shopping-list", "")
    :draw_up(some(days)) => @mates[0].try_draw_up_for("{days}")
    :next_day => {
      move_clock(24h)
      @mates[0].get("")
    }
  }
}

// Takes a step in both, and expects the same outcome.
fn Twins.take_step(edit self, step: Step) {
  reply = @send(step)
  expect reply.status() < 500
  is_done = reply.status() < 300
  is_allowed = match step {
    :buy(who, food, measure, cents, is_private, day) => {
      id = if is_done { reply.int_at("id") } else { 0 }
      (buyer, specks) = (@mates[who].id, measure.of(food).1)
      @plain.buy(model.Package {
        id,
        food,
        buyer,
        owner: buyer,
        is_private,
        bought_on: @day(day),
        specks,
        cents,
      })
    }
    :eat(seats, food, helping, day) => {
      id = if is_done { reply.int_at("id") } else { Int.max_value() }
      @plain.eat(model.Meal { ..@plan(seats, food, helping, day).1, id })
    }
    :spoil(who, nth, day) => @plain.spoil(@mates[who].id, @package_id(nth), @day(day))
    :put_back(who, nth) => @plain.spoil(@mates[who].id, @package_id(nth), none)
    :share(who, nth) => @plain.share(@mates[who].id, @package_id(nth))
    :leave(who, first, last) =>
      @plain.leave(model.Absence { who: @mates[who].id, first: @day(first), last: @day(last) })
    :undo_meal(who, nth) => @plain.undo_meal(@mates[who].id, @meal_id(nth))
    :undo_purchase(who, nth) => @plain.undo_purchase(@mates[who].id, @package_id(nth))
    :draw_up(days) => {
      @compare_forecasts(days else 7)
      @plain.draw_up(days)
      true
    }
    :next_day => {
      @plain.today += 1
      true
    }
  }

  expect is_done == is_allowed
  expect test_db.rows("""
    select portion.id from portion
      join package on package.id = package_id join meal on meal.id = meal_id
    where (eaten_on > spoiled_on or eaten_on < bought_on)
    """)
    .is_empty()
  @compare_portions()
  @compare_lists()
  expect @mates[0].balances() == @mates.map(mate => @plain.balance(mate.id))
}

fn Twins.compare_forecasts(self, days: Int) {
  expected = @plain.forecast(days).map(need => {
    (
      measures.Grams.units(need.milligrams),
      measures.Grams.units(model.shown(need.stock)),
      need.packages,
    )
  })

  expect @mates[0].forecast(days) == expected
}

fn Twins.compare_lists(self) {
  saved = test_db.rows("""
    select concat_ws(' ', food_id, specks, cents, buyer_id, receiver_id, coalesce(package_id, 0))
    from errand order by cents desc, food_id, place
    """)
  expected = @plain.list.map(item => {
    "{item.food} {item.specks} {item.cents} {item.buyer} {item.receiver} {item.package else 0}"
  })

  expect saved.filter_map(row => row[0]) == expected
}

fn Twins.compare_portions(self) {
  saved = test_db.rows(
    "select concat_ws(' ', meal_id, eater_id, package_id, specks, private_specks, cents) from portion"
  )
  expected = @plain.meals.flat_map(meal => {
    meal.portions.map(
      one => "{meal.id} {one.eater} {one.package} {one.specks} {one.private_specks} {one.cents}"
    )
  })

  expect saved.filter_map(row => row[0]).sorted() == expected.sorted()
}

// Both foods have lost crumbs, some of them private, and someone has a replacement to buy.
const first_steps: List<Step> = [
  :buy(0, milk, :ml(8), 200, false, 2),
  :buy(0, eggs, :ml(7), 99, false, 2),
  :buy(2, eggs, :ml(1), 10, true, 1),
  :eat([1, 1, 1], milk, :as_shown(0), 4),
  :eat([2, 2, 2], eggs, :as_shown(0), 3),
  :buy(0, milk, :ml(2), 50, false, 1),
  :buy(2, eggs, :ml(4), 41, true, 1),
  :draw_up(none),
]

test "any steps go as in a plain kitchen, and the balances agree with the receipts" (
  moved_in: [NearDay; 3],
  steps: Steps,
) {
  set_time_limit(20m)
  expect_plain_outcome(moved_in, first_steps + steps)
}

// There's milk from each day, some of it private, and the last days' meals have taken the oldest.
const crowded_shelf: List<Step> = [
  :buy(0, milk, :ml(8), 200, false, 1),
  :buy(1, milk, :ml(5), 99, false, 2),
  :buy(2, milk, :ml(4), 41, true, 3),
  :buy(2, milk, :ml(7), 150, false, 3),
  :buy(1, milk, :grams(9), 77, false, 4),
  :buy(0, milk, :ml(8), 101, false, 4),
  :eat([0, 0, 0], milk, :as_shown(0), 5),
  :eat([1, 2, 2], milk, :measured(:ml(5)), 4),
  :eat([1, 1, 1], milk, :as_shown(0), 3),
]

type LateStep = eat([Seat; 3], Helping, Few) | spoil(Seat, Nth, SomeDay) | other(Step)
type LateSteps = List<LateStep> where 10 <= it.size <= 15

fn LateStep.of_milk(self) -> Step {
  match self {
    :eat(seats, helping, day) => :eat(seats, milk, helping, day)
    :spoil(who, nth, day) => :spoil(who, nth, day)
    :other(other) => other
  }
}

// The steps above are spread over two foods and many kinds, so they seldom serve anything again.
test "late meals and reports go as in a plain kitchen" (steps: LateSteps) {
  set_time_limit(20m)
  expect_plain_outcome([1, 1, 2], crowded_shelf + steps.map(step => step.of_milk()))
}

// Ann and Cy have had private milk on the last days, and Ann has shared the rest of hers.
const shared_shelf: List<Step> = [
  :buy(0, milk, :ml(8), 200, true, 1),
  :buy(2, milk, :ml(7), 99, true, 2),
  :buy(1, milk, :ml(8), 77, false, 4),
  :buy(1, milk, :grams(9), 101, false, 4),
  :eat([0, 1, 1], milk, :measured(:ml(4)), 4),
  :eat([2, 2, 2], milk, :measured(:grams(3)), 4),
  :share(0, 0),
  :eat([1, 1, 1], milk, :as_shown(0), 5),
  :eat([2, 0, 0], milk, :measured(:ml(1)), 5),
]

type Wait = Int where 0 <= it <= 3

// The steps above seldom share a package, and then serve it again.
test "shared packages are served again as in a plain kitchen" (
  is_cys_shared: Bool,
  days_later: Wait,
  steps: LateSteps,
) {
  set_time_limit(20m)
  cys: List<Step> = if is_cys_shared { [:share(2, 1)] } else { [] }
  nights = List.filled(days_later, Step.next_day)
  expect_plain_outcome([1, 1, 2], shared_shelf + cys + nights + steps.map(step => step.of_milk()))
}

// Bo and Cy have had milk of Ann's and of Bo's, and there are several small cartons to buy.
const long_list: List<Step> = [
  :buy(0, milk, :ml(9), 250, false, 1),
  :buy(1, milk, :ml(5), 200, false, 1),
  :eat([1, 2, 2], milk, :measured(:grams(9)), 3),
  :eat([2, 2, 2], milk, :measured(:ml(4)), 4),
  :buy(0, milk, :grams(3), 30, false, 4),
  :draw_up(7),
]

// An undo is of one of the newest packages, by its buyer.
type ShopStep =
  | buy(Seat, Measure, u8, SomeDay)
  | buy_and_share(Seat, Measure)
  | undo(Nth)
  | other(Step)

type ShopSteps = List<ShopStep> where 10 <= it.size <= 15

// The steps above seldom undo a purchase that has ticked something off.
test "purchases and undos tick off a long list as in a plain kitchen" (steps: ShopSteps) {
  set_time_limit(20m)
  with_server(() => {
    var twins = Twins([1, 1, 2])

    // Two days on, half of the purchases are dated before the list.
    for step in long_list + [:next_day, :next_day] { twins.take_step(step) }
    expect twins.plain.list.size == 8
    for step in steps {
      twins.take_step(match step {
        :buy(who, measure, cents, day) => :buy(who, milk, measure, cents, false, day)
        :buy_and_share(who, measure) => {
          twins.take_step(:buy(who, milk, measure, 30, true, model.first_today))
          :share(who, min(twins.plain.packages.size - 1, 7))
        }
        :undo(nth) => twins.undo_of_recent(nth)
        :other(other) => other
      })
    }
  })
}

fn Twins.undo_of_recent(self, nth: Nth) -> Step {
  at = min(max(@plain.packages.size - 1 - nth % 4, 0), 7)
  buyer = @plain.packages.get(at)?.buyer
  :undo_purchase(@mates.find_where(mate => mate.id == buyer) else 0, at)
}

// Ann and Bo end up sharing a milligram, beside Cy's private carton, which isn't in whole ones.
test "the plain kitchen splits a milligram as the server does" {
  steps: List<Step> = [
    :eat([0, 0, 0], milk, :all_shown_and(0), 3),
    :undo_meal(0, 0),
    :eat([0, 0, 0], milk, :all_shown_and(0), 1),
    :spoil(0, 0, 1),
    :eat([1, 0, 0], milk, :as_shown(0), 3),
    :spoil(0, 0, 1),
    :eat([0, 0, 0], milk, :as_shown(0), 1),
    :eat([0, 0, 0], milk, :as_shown(0), 2),
  ]
  expect_plain_outcome([1, 1, 2], crowded_shelf + steps)
}

fn expect_plain_outcome(moved_in: [NearDay; 3], steps: [Step]) {
  with_server(() => {
    var twins = Twins(moved_in)
    for step in steps { twins.take_step(step) }

    twins.compare_forecasts(days: 7)
    ann = twins.mates[0]
    for package in twins.plain.packages {
      expect ann.finishers(package.id) == twins.plain.finishers(package)
    }

    expect ann.balances() == twins.mates.map(mate => balance_by_receipts(mate.id))
    expect test_db.rows("""
      select portion.id from portion
        join package on package.id = package_id join meal on meal.id = meal_id
      where (is_private or private_specks > 0) and owner_id <> all (eater_ids)
      """)
      .is_empty()
  })
}

type Receipt =
  | logged(buyer: Seat, is_private: Bool, nth_day: Few)
  | forgotten(Seat, Few)
  | undone(Nth)

type Receipts = List<Receipt> where 6 <= it.size <= 10

test "an item is ticked off by the first communal purchase since the list that still stands" (
  receipts: Receipts,
) {
  set_time_limit(5m)
  with_kitchen((ann, bo, cy) => {
    mates = [ann, bo, cy]
    raid_the_fridge(ann, bo, cy)
    _ = (ann.draw_up(), ann.buy(eggs, "6 piece", 180))
    move_clock(48h)

    // Each has its buyer, whether it doesn't count, and its id.
    var standing = List<(Seat, Bool, Int)>()
    for receipt in [Receipt.logged(0, false, 1), :logged(1, true, 1), :logged(2, false, 1)]
        + receipts {
      match receipt {
        :logged(buyer, is_private, nth_day) => {
          id = mates[buyer].buy(milk, "1 l", 120, is_private, day: nth_day - 1)
          standing.push((buyer, is_private, id))
          _ = ann.buy(rice, "1 kg", 200)
        }
        :forgotten(buyer, days_before) => {
          id = mates[buyer].buy(milk, "1 l", 120, day: -days_before)
          standing.push((buyer, true, id))
          expect ann.owner_of(id) == mates[buyer].id
        }
        :undone(nth) => if not standing.is_empty() {
          (buyer, _, id) = standing.remove(nth % standing.size)
          expect mates[buyer].delete("/packages/{id}").status() == 204
        }
      }

      item = json.parse(ann.get("/shopping-list").json_at("items.1"))
      expect item.at("package_id").opt_int()
        == standing.first_where(one => not one.1).map(one => one.2)
    }
  })
}

test "housemates who all act at once leave the books right" {
  with_server(() => {
    var twins = Twins([1, 1, 1])

    // Bo finishes Ann's eggs, and Cy her milk.
    earlier: List<Step> = [
      :buy(0, milk, :ml(9), 120, false, 5),
      :buy(0, eggs, :grams(9), 240, false, 5),
      :eat([1, 1, 1], eggs, :as_shown(0), 5),
      :eat([2, 2, 2], milk, :as_shown(0), 5),
      :buy(0, eggs, :grams(2), 100, false, 1),
      :draw_up(none),
    ]
    for step in earlier { twins.take_step(step) }

    steps: List<Step> = [
      :buy(1, eggs, :grams(9), 250, false, 5),
      :eat([2, 1, 1], eggs, :measured(:grams(1)), 5),
      :spoil(0, 2, 3),
      :undo_meal(1, 0),
      :leave(2, 1, 4),
      :draw_up(none),
    ]
    statuses = tasks.map_index(steps.size, at => twins.send(steps[at]).status())
    expect statuses.all(status => status < 300 or status == 409)
    expect twins.mates[0].balances() == twins.mates.map(mate => balance_by_receipts(mate.id))
  })
}
