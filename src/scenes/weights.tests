// Amounts add up exactly, in any units, though they're shown rounded.
import ../main
import ../rules/measures
import ./helpers {
  Few, Seat, SomeGrams, balance_by_receipts, carton_a, carton_b, milk, oil, packages_in, rice,
  with_kitchen,
}

with main

test "four glasses finish a liter, and undoing one puts it back" {
  with_kitchen((ann, bo, cy) => {
    first = ann.buy(milk, "1 l", 120)
    glasses = List.filled_by(4, _ => bo.eat([bo], milk, "250 ml").int_at("id"))
    expect bo.has_finished(first) and ann.balances() == [120, -120, 0]

    second = cy.buy(milk, "1 l", 120)
    expect packages_in(ann.eat([ann], milk, "1 tsp")) == [second] and bo.has_finished(first)

    expect bo.delete("/meals/{glasses[3]}").status() == 204
    expect ann.shelf() == [first, second] and ann.finishers(first) == []
    expect packages_in(ann.eat([ann], milk, "250 ml")) == [first] and ann.has_finished(first)
  })
}

test "two hundred teaspoons finish a liter" {
  set_time_limit(5m)
  with_kitchen((ann, bo, _) => {
    bottle = ann.buy(oil, "1 l", 450)
    for _ in 0..199 { expect bo.eat([bo], oil, "1 tsp").status() == 201 }
    expect ann.shelf() == [bottle] and ann.finishers(bottle) == []

    _ = bo.eat([bo], oil, "1 tsp")
    expect bo.has_finished(bottle) and ann.balances() == [450, -450, 0]
    refused = ann.spoil(bottle)
    expect refused.status() == 409 and refused.text_at("code") == "finished"
  })
}

test "a liter finishes two half liters" {
  with_kitchen((ann, bo, _) => {
    cartons = List.filled_by(2, _ => ann.buy(milk, "500 ml", 60))
    expect bo.eat([bo], milk, "1001 ml").text_at("code") == "not_enough"
    expect bo.eat([bo], milk, "1 l").status() == 201
    expect cartons.all(carton => bo.has_finished(carton)) and ann.balances() == [120, -120, 0]
  })
}

test "a package with a milligram left isn't finished, and has no more than that" {
  with_kitchen((ann, bo, cy) => {
    bag = ann.buy(rice, "1 kg", 200)
    _ = bo.eat([bo], rice, "999.999 g")
    expect ann.shelf() == [bag] and ann.grams_left(rice) == ["0.001"] and ann.finishers(bag) == []
    expect cy.eat([cy], rice, "0.002 g").text_at("code") == "not_enough"
    expect cy.eat([cy], rice, "0.001 g").status() == 201 and cy.has_finished(bag)
  })
}

test "eating the weight that a package shows finishes it" {
  with_kitchen((ann, bo, _) => {
    carton = ann.buy(milk, "1 l", 120)
    expect ann.grams_left(milk) == ["1033.333"]
    expect bo.eat([bo], milk, "1033.334 g").contains("0.001 g short")
    expect bo.eat([bo], milk, "1033.333 g").status() == 201 and bo.has_finished(carton)
  })
}

test "a liter finishes a package that was logged by a liter's weight" {
  with_kitchen((ann, bo, _) => {
    carton = ann.buy(milk, "1033.333 g", 120)
    expect bo.eat([bo], milk, "1 l").status() == 201 and bo.has_finished(carton)
  })
}

test "a package with under a milligram left is on the shelf, in stock, and can spoil" {
  with_kitchen((ann, bo, cy) => {
    _ = (ann.buy(milk, "1033.333 g", 120), ann.buy(milk, "500 ml", 60))
    meal = bo.eat([bo], milk, "1 l").int_at("id")
    expect ann.get("/packages/{carton_b}").json_at("eaters")
      == `[{"housemate_id":2,"grams":0.001,"cents":1}]`

    _ = (cy.eat([cy], milk, "516.666 g"), bo.delete("/meals/{meal}"), ann.spoil(carton_a))
    expect ann.shelf() == [carton_b] and ann.grams_left(milk)[1] == "0.001"
    expect ann.finishers(carton_b) == [] and ann.forecast()[0].1 == 0.001

    list = ann.post("/shopping-list", "")
    expect list.int_at("items.size") == 1 and list.json_at("items.0.grams") == "516.666"
    expect ann.spoil(carton_b).status() == 200
  })
}

test "a private package with under a milligram left can be shared" {
  with_kitchen((ann, _, _) => {
    _ = (ann.buy(milk, "1033.333 g", 120, is_private: true), ann.buy(milk, "500 ml", 60, true))
    meal = ann.eat([ann], milk, "1 l").int_at("id")
    _ = (ann.eat([ann], milk, "516.666 g"), ann.delete("/meals/{meal}"))
    expect ann.share(carton_b).json_at("grams_left") == "0.001"
  })
}

test "of eaters whose weights show the same, the one who was added first is listed first" {
  with_kitchen((ann, bo, cy) => {
    _ = ann.buy(milk, "4 l", 480)
    _ = (cy.eat([cy], milk, "1 l"), bo.eat([bo], milk, "1033.333 g"), ann.eat([ann], milk, "1 g"))
    history = ann.get("/packages/{carton_a}")
    expect [0, 1, 2].map(at => history.int_at("eaters.{at}.housemate_id")) == [bo.id, cy.id, ann.id]
  })
}

test "eaters who share just what they each bought finish their own packages" {
  with_kitchen((ann, bo, cy) => {
    mates = [ann, bo, cy]
    eaters = mates[..each(2, 3)]
    cartons = eaters.map(eater => eater.buy(milk, "500 ml", 60))
    expect packages_in(ann.eat(eaters, milk, "{500 * eaters.size} ml")) == cartons
    for at, eater in eaters { expect eater.has_finished(cartons[at]) }
    expect ann.balances() == [0, 0, 0]
  })
}

test "a portion of under a milligram counts as eaten, and can be undone and finished" {
  with_kitchen((ann, bo, cy) => {
    _ = ann.buy(milk, "1033.333 g", 120)
    second = ann.buy(milk, "500 ml", 60)
    meal = bo.eat([bo], milk, "1 l")
    expect meal.json_at("portions.1.grams") == "0.001"
    expect ann.grams_left(milk) == ["0.000", "516.666"]
    expect ann.delete("/packages/{second}").text_at("code") == "in_use"

    _ = cy.eat([cy], milk, "516.666 g")
    expect bo.delete("/meals/{meal.int_at("id")}").status() == 204
    expect ann.grams_left(milk) == ["1033.333", "0.001"]
    _ = (bo.eat([bo], milk, "1033.333 g"), ann.eat([ann], milk, "0.001 g"))
    expect ann.has_finished(second)
  })
}

// An amount that's bought in equal packages and eaten in equal meals.
data Batch {
  unit: measures.Unit,
  hundredths: SomeGrams,
  packages: Few,
  meals: Few,
  buyer: Seat,
  eaters: Few,
}

type Batches = List<Batch> where 1 <= it.size <= 3

fn Batch.part(self, parts: Few) -> Text {
  "{measures.Thousandths.units(10 * @hundredths * @packages * @meals / parts)} {@unit.name}"
}

test "eating just what was bought finishes it all, in any units" (batches: Batches) {
  set_time_limit(20m)
  with_kitchen((ann, bo, cy) => {
    mates = [ann, bo, cy]
    awkward = `{"name":"tofu","grams_per_cup":251.237,"grams_per_piece":33.331}`
    tofu = ann.post("/foods", awkward).int_at("id")
    var paid = 0, charged = 0
    for batch in batches {
      for _ in 0..batch.packages {
        paid += mates[batch.buyer].try_buy(tofu, batch.part(batch.packages), 101).int_at("cents")
      }
    }

    for batch in reverse batches {
      for _ in 0..batch.meals {
        expect ann.shelf() != []
        meal = ann.eat(mates[..batch.eaters], tofu, batch.part(batch.meals))
        expect meal.status() == 201
        for at in 0..meal.int_at("portions.size") { charged += meal.int_at("portions.{at}.cents") }
      }
    }

    expect ann.shelf() == [] and charged == paid
    expect ann.eat([ann], tofu, "0.001 g").text_at("code") == "not_enough"
    expect ann.balances() == mates.map(mate => balance_by_receipts(mate.id))
  })
}
