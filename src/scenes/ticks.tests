// Which purchases tick items off the list, and who then owns them.
import json
import tasks
import server/scenarios { move_clock }
import ../main { with_server }
import ./helpers {
  Few, Mate, Nth, Seat, eggs, milk, open_kitchen, raid_the_fridge, rice, with_a_week_of_milk,
  with_an_errand, with_kitchen,
}

with main

// ## Handing a replacement over

test "buying the replacements squares the household" {
  with_kitchen((ann, bo, cy) => {
    raid_the_fridge(ann, bo, cy)
    _ = ann.draw_up()
    replacement = bo.try_buy(eggs, "12 piece", 360)
    expect replacement.int_at("owner_id") == ann.id and replacement.int_at("buyer_id") == bo.id
    expect ann.get("/shopping-list").int_at("items.0.package_id") == replacement.int_at("id")
    expect ann.balances() == [120, 0, -120]

    // Only the first purchase is the errand.
    expect bo.try_buy(eggs, "1 piece", 30).int_at("owner_id") == bo.id
    _ = cy.buy(milk, "1 l", 120)
    expect ann.balances() == [0, 0, 0] and ann.debts() == [] and ann.draw_up() == []
  })
}

test "a replacement squares up any two housemates, whoever was added first" {
  with_kitchen((ann, bo, cy) => {
    (owner, eater) = each((ann, cy), (cy, ann), (bo, cy), (cy, bo))
    _ = (owner.buy(milk, "1 l", 120), eater.eat([eater], milk, "1 l"))
    expect ann.draw_up() == [(milk, eater.id, owner.id)]
    expect eater.try_buy(milk, "1 l", 120).int_at("owner_id") == owner.id
    expect ann.balances() == [0, 0, 0] and ann.debts() == []
  })
}

test "a purchase isn't handed over if it's private, too dear, or someone else's errand" {
  with_kitchen((ann, bo, cy) => {
    raid_the_fridge(ann, bo, cy)
    _ = ann.draw_up()
    expect cy.try_buy(milk, "1 l", 120, is_private: true).int_at("owner_id") == cy.id
    expect not ann.get("/shopping-list").contains("package_id")

    expect cy.try_buy(milk, "40 l", 4800).int_at("owner_id") == cy.id
    expect cy.try_buy(eggs, "6 piece", 180).int_at("owner_id") == cy.id
    expect bo.try_buy(eggs, "12 piece", 360).int_at("owner_id") == bo.id
    expect ann.balances() == [480, -360, -120]
  })
}

test "a replacement that spoils while everyone is away is its buyer's loss" {
  with_kitchen((ann, bo, cy) => {
    raid_the_fridge(ann, bo, cy)
    _ = ann.draw_up()
    for mate in [ann, bo, cy] { _ = mate.leave(0, 0) }
    replacement = bo.buy(eggs, "12 piece", 360)
    expect ann.balances() == [120, 0, -120]
    _ = ann.spoil(replacement)
    expect ann.balances() == [480, -360, -120]
  })
}

fn Mate.owner_of(self, package: Int) -> Int {
  @get("/packages/{package}").int_at("package.owner_id")
}

test "buying a week's list squares things up, and leaves enough for the week" {
  with_a_week_of_milk((ann, bo, cy) => {
    _ = ann.draw_up_for(days: 7)
    cartons = [bo, cy, bo].map(buyer => buyer.buy_carton())
    expect ann.ticks() == cartons and cartons.all(carton => ann.owner_of(carton) == ann.id)
    expect ann.balances() == [50, -10, -40] and ann.forecast() == [(3500, 3500, 0)]
  })
}

test "the whole package is for the receiver of its buyer's first open item" {
  with_kitchen((ann, bo, cy) => {
    _ = (ann.buy_carton(day: -7), cy.buy(milk, "1000 g", 150, day: -7))
    _ = bo.drink(2000, day: -1)
    expect ann.draw_up_for(days: 7) == [(milk, bo.id, cy.id), (milk, bo.id, ann.id)]

    jug = bo.buy(milk, "2 kg", 200)
    expect ann.ticks() == [jug, jug] and ann.owner_of(jug) == cy.id
    _ = bo.delete("/packages/{jug}")
    expect [bo.buy_carton(), bo.buy_carton()].map(id => ann.owner_of(id)) == [cy.id, ann.id]
  })
}

test "purchases that arrive at once each tick off an item of their own" {
  with_a_week_of_milk((ann, bo, cy) => {
    _ = ann.draw_up_for(days: 7)
    buyers = [bo, bo, cy]
    cartons = tasks.map_index(3, at => buyers[at].buy_carton())
    expect ann.ticks().sorted() == cartons.sorted() and ann.balances() == [50, -10, -40]
  })
}

// ## Undoing a purchase

test "undoing a replacement brings back the debt and the errand" {
  with_kitchen((ann, bo, cy) => {
    raid_the_fridge(ann, bo, cy)
    _ = ann.draw_up()
    package = bo.buy(eggs, "12 piece", 360)
    expect ann.delete("/packages/{package}").status() == 403
    expect bo.delete("/packages/{package}").status() == 204
    expect ann.balances() == [480, -360, -120]
    expect bo.try_buy(eggs, "12 piece", 300).int_at("owner_id") == ann.id
  })
}

test "undoing a purchase doesn't bring back an errand that someone else has run too" {
  with_kitchen((ann, bo, cy) => {
    raid_the_fridge(ann, bo, cy)
    _ = ann.draw_up()
    mistake = ann.buy(eggs, "12 piece", 360)
    real = cy.buy(eggs, "12 piece", 360)
    expect ann.delete("/packages/{mistake}").status() == 204
    expect ann.get("/shopping-list").int_at("items.0.package_id") == real
  })
}

test "a large package ticks off several items, and others once an earlier purchase is undone" {
  with_a_week_of_milk((ann, bo, _) => {
    _ = ann.draw_up_for(days: 7)
    carton = ann.buy_carton()
    expect ann.ticks() == [0, 0, carton] and ann.owner_of(carton) == ann.id

    jug = bo.buy(milk, "2500 g", 250)
    expect ann.ticks() == [jug, jug, carton] and ann.owner_of(jug) == ann.id
    expect ann.balances() == [100, 40, -140]

    expect ann.delete("/packages/{carton}").status() == 204
    expect ann.ticks() == [jug, 0, jug] and ann.owner_of(jug) == ann.id
  })
}

test "an undo counts only communal purchases since the list, in the order logged" {
  with_a_week_of_milk((ann, bo, cy) => {
    before_list = [bo.buy(milk, "1 g", 0, day: -7), bo.buy(milk, "1 g", 0, day: -7)]
    _ = ann.buy(milk, "1000 g", 100, day: -7)
    expect ann.draw_up_for(days: 9).map(item => item.1) == [bo.id, cy.id, bo.id]

    jug = ann.buy(milk, "3 kg", 300)
    _ = (cy.buy(milk, "3 kg", 300, is_private: true), cy.buy(rice, "3 kg", 300))
    move_clock(24h)
    (first, second) = (ann.buy_carton(day: 1), bo.buy(milk, "2 kg", 200, day: 0))
    expect bo.delete("/packages/{before_list[0]}").status() == 204
    expect ann.ticks() == [jug, jug, jug]

    // Bo's package now ticks off his own item, but he bought it when none was open, and keeps it.
    _ = ann.delete("/packages/{jug}")
    expect ann.ticks() == [second, second, first] and ann.owner_of(second) == bo.id
  })
}

// ## Purchases that don't count

test "a shared carton is stock, but ticks nothing off and isn't handed over" {
  with_an_errand((ann, bo, _) => {
    carton = bo.buy_private_carton()
    expect bo.share(carton).status() == 200
    expect ann.ticks() == [0] and ann.owner_of(carton) == bo.id
    expect ann.balances() == [100, -100, 0] and ann.forecast() == [(1000, 1000, 0)]
  })
}

test "a shared carton ticks nothing off when an earlier purchase is undone" {
  with_an_errand((ann, bo, cy) => {
    cys = cy.buy_carton()
    expect bo.share(bo.buy_private_carton()).status() == 200 and ann.ticks() == [cys]
    expect cy.delete("/packages/{cys}").status() == 204 and ann.ticks() == [0]
  })
}

test "a communal purchase still ticks off after an undo, though its owner has asked to share it" {
  with_an_errand((ann, bo, cy) => {
    (cys, bos, anns) = (cy.buy_carton(), bo.buy_private_carton(), ann.buy_carton())
    expect bo.share(bos).status() == 200 and ann.share(anns).status() == 200
    expect cy.delete("/packages/{cys}").status() == 204 and ann.ticks() == [anns]
  })
}

test "a purchase from before the list's day ticks nothing off, and stays its buyer's" {
  with_kitchen((ann, bo, cy) => {
    _ = ann.buy_carton(day: -3)
    _ = bo.drink(1000, day: -1)
    expect ann.draw_up() == [(milk, bo.id, ann.id)]
    expect ann.owner_of(bo.buy_carton(day: -10)) == bo.id and ann.ticks() == [0]

    cys = cy.buy_carton()
    expect ann.ticks() == [cys]
    expect cy.delete("/packages/{cys}").status() == 204 and ann.ticks() == [0]

    bos = bo.buy_carton()
    expect ann.ticks() == [bos] and ann.owner_of(bos) == ann.id and ann.balances() == [0, 0, 0]
  })
}

test "the list's day is the kitchen's own" {
  with_server(() => {
    // It's still yesterday there, so her today is day -1.
    ann = open_kitchen("Ann", time_zone: "Pacific/Honolulu")
    _ = (ann.buy_carton(day: -1), ann.drink(1000, day: -1))
    expect ann.draw_up().size == 1

    _ = ann.buy_carton(day: -2)
    expect ann.ticks() == [0]
    todays = ann.buy_carton(day: -1)
    expect ann.ticks() == [todays]
  })
}

test "a forgotten purchase ticks nothing off when an earlier one is undone" {
  with_an_errand((ann, bo, cy) => {
    cys = cy.buy_carton()
    _ = (bo.buy_carton(day: -1), bo.buy_carton(day: -1))
    anns = ann.buy_carton()
    expect cy.delete("/packages/{cys}").status() == 204 and ann.ticks() == [anns]
  })
}

type Receipt =
  | logged(buyer: Seat, is_private: Bool, nth_day: Few)
  | forgotten(Seat, Few)
  | undone(Nth)

type Receipts = List<Receipt> where 6 <= it.size <= 10

test "an item is ticked off by the first communal purchase since the list that still stands" (
  receipts: Receipts,
) {
  set_time_limit(5m)
  with_kitchen((ann, bo, cy) => {
    mates = [ann, bo, cy]
    raid_the_fridge(ann, bo, cy)
    _ = (ann.draw_up(), ann.buy(eggs, "6 piece", 180))
    move_clock(48h)

    // Each has its buyer, whether it doesn't count, and its id.
    var standing = List<(Seat, Bool, Int)>()
    for receipt in [Receipt.logged(0, false, 1), :logged(1, true, 1), :logged(2, false, 1)]
        + receipts {
      match receipt {
        :logged(buyer, is_private, nth_day) => {
          id = mates[buyer].buy(milk, "1 l", 120, is_private, day: nth_day - 1)
          standing.push((buyer, is_private, id))
          _ = ann.buy(rice, "1 kg", 200)
        }
        :forgotten(buyer, days_before) => {
          id = mates[buyer].buy(milk, "1 l", 120, day: -days_before)
          standing.push((buyer, true, id))
          expect ann.owner_of(id) == mates[buyer].id
        }
        :undone(nth) => if not standing.is_empty() {
          (buyer, _, id) = standing.remove(nth % standing.size)
          expect mates[buyer].delete("/packages/{id}").status() == 204
        }
      }

      item = json.parse(ann.get("/shopping-list").json_at("items.1"))
      expect item.at("package_id").opt_int()
        == standing.first_where(one => not one.1).map(one => one.2)
    }
  })
}
