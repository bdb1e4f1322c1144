// Logging and undoing a meal, whose food it uses, and who finished a package.
import json
import tasks
import ../main
import ./helpers { Sittings, eggs, milk, open_kitchen, rice, seated, with_kitchen }

with main

// ## Whose food

test "a meal takes its eaters' own food, and then the oldest communal food" {
  with_kitchen((ann, bo, cy) => {
    _ = cy.buy(rice, "1 kg", 200, is_private: true, day: -28)
    _ = cy.buy(rice, "1 kg", 200)
    oldest = bo.buy(rice, "1 kg", 300, day: -9)
    _ = ann.buy(rice, "1 cup", 50)

    meal = ann.eat([ann], rice, "2 cup")
    expect ann.grams_left(rice) == ["1000.000", "1000.000", "815.000", "0.000"]
    expect meal.int_at("portions.0.package_id") == oldest and meal.int_at("portions.0.cents") == 56
    expect meal.int_at("portions.0.owner_id") == bo.id
    expect cy.get("/meals/{meal.int_at("id")}").body == meal.body
  })
}

test "a meal that would need someone else's private food is refused whole" {
  with_kitchen((ann, bo, _) => {
    _ = ann.buy(rice, "1 kg", 200)
    _ = bo.buy(eggs, "6 piece", 180, is_private: true)

    // It makes no difference that the owner is the one who logs it.
    refused = each(ann, bo).cook([ann], [(rice, "1 cup"), (eggs, "2 piece")])
    expect refused.status() == 409 and refused.contains("Food 2 is 100.000 g short")
    expect ann.grams_left(rice) == ["1000.000"] and ann.grams_left(eggs) == ["300.000"]
    expect ann.get("/meals").int_at("items.size") == 0
  })
}

test "a food that's listed twice is added up" {
  with_kitchen((ann, _, _) => {
    _ = ann.buy(rice, "1 kg", 200)
    (size, status) = each(("400 g", 201), ("600 g", 409), ("600 kg", 400))
    expect ann.cook([ann], [(rice, size), (rice, size)]).status() == status
    expect ann.grams_left(rice) == [if status == 201 { "200.000" } else { "1000.000" }]
  })
}

test "a meal needs eaters who live here, and food that had been bought by then" {
  with_kitchen((ann, _, _) => {
    _ = ann.buy(rice, "1 kg", 200)
    expect ann.eat([], rice, "1 cup").status() == 400
    expect ann.eat([ann, ann], rice, "1 cup").status() == 400
    expect ann.eat([open_kitchen("Di")], rice, "1 cup").text_at("code") == "unknown_eater"
    expect ann.eat([ann], rice, "1 cup", day: 1).status() == 400
    expect ann.eat([ann], rice, "1 cup", day: -1).text_at("code") == "not_enough"
  })
}

// This is one of the exceptions to rule 9 in NOTES.md.
test "a meal can be refused while private food is left that an earlier guest could have had" {
  with_kitchen((ann, bo, cy) => {
    _ = ann.buy(milk, "100 g", 10, is_private: true, day: -4)
    _ = (ann.buy(milk, "100 g", 10, day: -4), ann.eat([ann, bo], milk, "100 g", day: -3))
    expect cy.try_drink(100, day: -2).text_at("code") == "not_enough"
    expect ann.grams_left(milk) == ["50.000", "50.000"]
  })
}

// ## Who finished it

test "a package says who ate it, and who finished it" {
  with_kitchen((ann, bo, cy) => {
    package = "/packages/{ann.buy(milk, "1000 g", 120)}"
    _ = ann.eat([ann, bo], milk, "900 g")
    expect ann.get(package).json_at("finished_by") == "[]"

    _ = ann.eat([bo, cy], milk, "100 g")
    history = ann.get(package)
    expect history.json_at("finished_by") == json.encode([bo.id, cy.id])
    expect history.int_at("eaters.0.housemate_id") == bo.id
    expect history.json_at("eaters.0.grams") == "500.000" and history.int_at("eaters.0.cents") == 60
  })
}

test "a meal that's logged late doesn't take the blame from a later one" {
  with_kitchen((ann, bo, cy) => {
    carton = ann.buy(milk, "4 cup", 120, day: -9)
    _ = ann.eat([ann], milk, "1 cup", day: -1)
    _ = bo.eat([bo], milk, "1 cup", day: -1)
    _ = cy.eat([cy], milk, "2 cup", day: -5)
    expect ann.finishers(carton) == [bo.id]
    expect ann.balances() == [90, -30, -60]
  })
}

test "a package is finished by its latest meal, in whatever order they're logged" (
  sittings: Sittings,
) {
  set_time_limit(5m)
  with_kitchen((ann, bo, cy) => {
    mates = [ann, bo, cy]
    carton = ann.buy(milk, "{sittings.size} cup", 120, day: -4)
    var latest_day = -4, latest_eaters = List<Int>()
    for sitting in sittings {
      expect ann.finishers(carton) == []
      eaters = seated(mates, [sitting.host, sitting.guest])
      expect ann.eat(eaters, milk, "1 cup", day: sitting.day).status() == 201
      if sitting.day >= latest_day {
        latest_day = sitting.day
        latest_eaters = eaters.map(eater => eater.id)
      }
    }

    // A later meal from another package doesn't count.
    _ = (ann.buy(milk, "1 cup", 30), ann.eat(mates, milk, "1 cup"))
    expect ann.finishers(carton) == latest_eaters.sorted()
  })
}

// ## Undoing

test "undoing a meal puts its food back" {
  with_kitchen((ann, bo, cy) => {
    package = cy.buy(rice, "1 kg", 200)
    meal = ann.eat([ann, bo], rice, "1 kg").int_at("id")
    expect cy.delete("/packages/{package}").text_at("code") == "in_use"
    expect cy.delete("/meals/{meal}").status() == 403
    expect bo.delete("/meals/{meal}").status() == 204
    expect bo.delete("/meals/{meal}").status() == 404
    expect ann.get("/packages").int_at("items.0.cents_left") == 200
    expect cy.delete("/packages/{package}").status() == 204
  })
}

test "whoever logged a meal can undo it, even if they didn't eat" {
  with_kitchen((ann, bo, _) => {
    _ = ann.buy(rice, "1 kg", 200)
    expect ann.delete("/meals/{ann.eat([bo], rice, "1 cup").int_at("id")}").status() == 204
  })
}

// ## Simultaneous and repeated requests

test "when three housemates reach for the last of the milk, one gets it" {
  with_kitchen((ann, bo, cy) => {
    _ = ann.buy(milk, "300 ml", 60)
    mates = [ann, bo, cy]
    statuses = tasks.map_index(3, i => mates[i].eat([mates[i]], milk, "1 cup").status())
    expect statuses.sorted() == [201, 409, 409] and ann.grams_left(milk) == ["62.000"]
  })
}

test "a retry doesn't log a meal twice, even if a reply is lost" {
  with_kitchen((ann, _, _) => {
    _ = ann.buy(rice, "1 kg", 200)
    retrying = ann.with_key("k")
    _ = simulate(only: [:lost_reply], () => retrying.eat([ann], rice, "100 g"))
    expect retrying.eat([ann], rice, "100 g").status() == 201
    expect ann.grams_left(rice) == ["900.000"]
  })
}
