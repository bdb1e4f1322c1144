// A late meal or a late report can have a food served again to the meals of later days.
import error
import tasks
import server/test_db
import ../main
import ../model
import ../rules/measures
import ./helpers {
  Few, Mate, RecentDay, Seat, Sitting, Sittings, balance_by_receipts, books, carton_a, carton_b,
  fill_the_house, meal_body, milk, rice, seated, with_kitchen, write_by_hand,
}

with main

// ## Late meals

// Ann bought carton A on day -7, and Cy bought carton B on day -3.
fn with_cartons(scene: fn(Mate, Mate, Mate)) {
  with_kitchen((ann, bo, cy) => {
    _ = ann.buy(milk, "1000 g", 100, day: -7)
    _ = cy.buy(milk, "1000 g", 200, day: -3)
    scene(ann, bo, cy)
  })
}

test "a late meal moves a later one on to a newer carton" {
  with_cartons((ann, bo, _) => {
    later = bo.drink(1000, day: -2)
    late = ann.try_drink(400, day: -6)
    expect late.status() == 201 and ann.get("/meals/{late.int_at("id")}").body == late.body
    expect ann.portions(late.int_at("id")) == [(carton_a, 400, 40)]
    expect bo.portions(later) == [(carton_a, 600, 60), (carton_b, 400, 80)]
    expect bo.has_finished(carton_a) and ann.balances() == [60, -140, 80]
  })
}

test "a carton that a meal was moved on to is in use, until that meal is undone" {
  with_cartons((ann, bo, cy) => {
    (later, _) = (bo.drink(1000, day: -2), ann.drink(400, day: -6))
    refused = cy.delete("/packages/{carton_b}")
    expect refused.status() == 409 and refused.text_at("code") == "in_use"

    _ = bo.delete("/meals/{later}")
    expect ann.grams_left(milk)[0] == "600.000" and ann.balances() == [0, 0, 0]
    expect ann.get("/packages/{carton_a}").int_at("package.cents_left") == 60
    expect cy.delete("/packages/{carton_b}").status() == 204
  })
}

test "later meals are served again in the order of their days" {
  with_cartons((ann, bo, _) => {
    (last, middle, late) = (bo.drink(600, day: -1), ann.drink(400, day: -2), bo.drink(700, day: -6))
    expect bo.portions(late) == [(carton_a, 700, 70)]
    expect bo.portions(middle) == [(carton_a, 300, 30), (carton_b, 100, 20)]
    expect bo.portions(last) == [(carton_b, 600, 120)]
    expect ann.has_finished(carton_a) and ann.balances() == [50, -190, 140]
  })
}

test "one day's meals are served again in the order logged, and the late meal's day stays" {
  with_cartons((ann, bo, _) => {
    (same_day, first, second) =
      (bo.drink(100, day: -6), bo.drink(500, day: -2), ann.drink(400, day: -2))
    _ = ann.drink(600, day: -6)
    expect bo.portions(same_day) == [(carton_a, 100, 10)]
    expect bo.portions(first) == [(carton_a, 300, 30), (carton_b, 200, 40)]
    expect bo.portions(second) == [(carton_b, 400, 80)]
  })
}

test "a late meal is refused if it's still short, or a later one would need private food" {
  with_kitchen((ann, bo, cy) => {
    (grams, is_private, reason) =
      each((1001, false, "1.000 g short."), (400, true, "400.000 g short for meal 1."))
    _ = ann.buy(milk, "1000 g", 100, day: -7)
    _ = cy.buy(milk, "1000 g", 200, is_private, day: -3)
    later = bo.drink(1000, day: -2)

    before = books()
    refused = ann.try_drink(grams, day: -6)
    expect refused.status() == 409 and refused.text_at("code") == "not_enough"
    expect refused.contains("Food 1 is {reason}") and books() == before
    expect bo.portions(later) == [(carton_a, 1000, 100)] and ann.balances() == [100, -100, 0]
  })
}

test "a late meal that can be served from what's left moves nothing" {
  with_kitchen((ann, bo, cy) => {
    _ = ann.buy(milk, "1000 g", 100, day: -7)
    _ = cy.buy(milk, "1000 g", 200, day: -7)
    (later, late) = (bo.drink(1000, day: -2), ann.drink(400, day: -6))
    expect ann.portions(late) == [(carton_b, 400, 80)]
    expect bo.portions(later) == [(carton_a, 1000, 100)] and ann.balances() == [20, -100, 80]
  })
}

test "a meal that's served again may use a package that it had, and that spoiled on its day" {
  with_cartons((ann, bo, cy) => {
    later = bo.drink(1200, day: -3)
    _ = cy.spoil(carton_b, day: -3)
    expect ann.portions(ann.drink(400, day: -6)) == [(carton_a, 400, 40)]
    expect bo.portions(later) == [(carton_a, 600, 60), (carton_b, 600, 120)]
    expect ann.loss(carton_b) == (80, [(ann.id, 27), (bo.id, 27), (cy.id, 26)])
    expect ann.balances() == [33, -207, 174]
  })
}

test "a meal that's served again gets no other package that had spoiled by its day" {
  with_cartons((ann, bo, cy) => {
    _ = (bo.drink(1000, day: -2), cy.spoil(carton_b, day: each(-3, -2)))
    expect ann.try_drink(400, day: -6).text_at("code") == "not_enough"
  })
}

test "a meal that's served again keeps its weight, its other foods and all else" {
  with_cartons((ann, bo, cy) => {
    _ = ann.buy(rice, "1 kg", 300, day: -7)
    pudding = meal_body([bo], [(milk, "4 cup"), (rice, "500 g")], day: -2).put("name", "Pudding")
    later = cy.post("/meals", pudding.finish()).int_at("id")
    (listed, list) = (ann.get("/meals").json_at("items.0"), ann.post("/shopping-list", "").body)

    // Served again, Bo's rice would come from his own bag, and his cups would be lighter.
    _ = bo.buy(rice, "1 kg", 900, day: -4)
    _ = ann.put("/foods/{milk}", `{"name":"milk","grams_per_cup":100}`)
    expect ann.cook([ann], [(milk, "400 g"), (rice, "100 g")], day: -6).status() == 201
    expect bo.portions(later) == [(carton_a, 600, 60), (carton_b, 392, 79), (3, 500, 150)]
    expect ann.get("/meals").json_at("items.1") == listed and ann.get("/shopping-list").body == list
  })
}

test "a late meal may take back 2,000 portions in all, of the foods that it's short of" {
  set_time_limit(5m)
  with_cartons((ann, bo, cy) => {
    everyone = fill_the_house([ann, bo, cy])
    _ = (ann.buy(rice, "1040 g", 100, day: -7), cy.buy(rice, "1 kg", 200, day: -3))
    both: List<(Int, Text)> = [(milk, "40 g"), (rice, "40 g")]

    // The first of these isn't taken back. The others have 1,001 portions of milk, and 1,000 of
    // rice.
    _ = ann.eat(everyone, rice, "40 g", day: -6)
    for _ in 0..25 { expect ann.cook(everyone, both, day: -2).status() == 201 }

    extra = bo.drink(1, day: -1)

    before = books()
    refused = ann.cook([ann], both, day: -6)
    expect refused.status() == 409 and refused.text_at("code") == "too_late" and books() == before

    if each(true, false) {
      _ = bo.delete("/meals/{extra}")
    } else {
      _ = ann.buy(rice, "40 g", 4, day: -7)
    }

    expect ann.cook([ann], both, day: -6).status() == 201
  })
}

// Some milk and some rice, which are bought or eaten together.
data Basket { grams: [Few; 2], day: RecentDay, host: Seat, guest: Seat }
type Baskets = List<Basket> where 6 <= it.size <= 9

fn grams_by(day: Int, baskets: [Basket], nth_food: Int) -> Int {
  baskets.filter(basket => basket.day <= day).sum(basket => basket.grams[nth_food])
}

test "in any order, communal meals are refused only if more was eaten than bought by some day" (
  purchases: [Basket; 3],
  meals: Baskets,
) {
  set_time_limit(5m)
  with_kitchen((ann, bo, cy) => {
    mates = [ann, bo, cy]

    // There's a purchase on each of days -4 to -2, which is about two meals' worth.
    bought = List.filled_by(3, at => Basket { ..purchases[at], day: at - 4 })
    for basket in bought {
      for nth, food in [milk, rice] {
        _ = mates[basket.host].buy(food, "{2 * basket.grams[nth]} g", 50, day: basket.day)
      }
    }

    var eaten = List<Basket>()
    for meal in meals + bought + bought {
      fits = every day in -4..=-1 {
        every nth in 0..2 {
          grams_by(day, eaten + [meal], nth) <= 2 * grams_by(day, bought, nth)
        }
      }

      before = books()
      eaters = seated(mates, [meal.host, meal.guest])
      reply = ann.cook(eaters, [(milk, "{meal.grams[0]} g"), (rice, "{meal.grams[1]} g")], meal.day)
      if fits {
        expect reply.status() == 201
        eaten.push(meal)
      } else {
        expect reply.text_at("code") == "not_enough" and books() == before
      }
    }

    // Each meal has the weight that it was logged with, from food that was there by its day.
    had = test_db.rows("""
      select sum(portion.specks)
      from portion join package on package.id = package_id join meal on meal.id = meal_id
      where bought_on <= eaten_on group by meal_id, food_id order by meal_id, food_id
      """)
    expect had.map(row => row[0]?.to_int())
      == eaten.flat_map(meal => meal.grams.map(n => some(n * 1000 * model.milligram)))
  })
}

// ## Late reports

test "a late report moves later meals off the carton, even if they had emptied it" {
  with_cartons((ann, bo, cy) => {
    (grams, cents) = each((500, 100), (1000, 200))
    _ = bo.leave(-7, -5)
    later = bo.drink(grams, day: -2)

    expect ann.spoil(carton_a, day: -5).status() == 200
    expect bo.portions(later) == [(carton_b, measures.Grams.units(1000 * grams), cents)]
    expect ann.loss(carton_a) == (100, [(ann.id, 50), (cy.id, 50)])
    expect ann.finishers(carton_a) == [] and bo.has_finished(carton_b) == (grams == 1000)
    expect ann.balances() == [50, -cents, cents - 50]
  })
}

test "a report is refused if a later meal would be short, and the meal's own day moves nothing" {
  with_kitchen((ann, bo, cy) => {
    _ = (ann.buy(milk, "1000 g", 100, day: -7), bo.leave(-7, -5))
    later = bo.drink(400, day: -2)

    before = books()
    refused = ann.spoil(carton_a, day: -5)
    expect refused.status() == 409 and refused.text_at("code") == "eaten_later"
    expect books() == before and ann.balances() == [40, -40, 0]

    expect ann.spoil(carton_a, day: -2).status() == 200
    expect bo.portions(later) == [(carton_a, 400, 40)] and ann.balances() == [80, -60, -20]
    expect ann.loss(carton_a) == (60, [(ann.id, 20), (bo.id, 20), (cy.id, 20)])
  })
}

test "a report moves nothing unless a later meal used that package, which may be finished by then" {
  with_cartons((ann, bo, cy) => {
    later = (bo.drink(1000, day: -5), bo.drink(500, day: -2)).1
    expect ann.spoil(carton_a, day: -5).text_at("code") == "finished"

    // Served again, Bo's meal would come from his own carton.
    _ = bo.buy(milk, "1000 g", 300, day: -4)
    expect ann.spoil(cy.buy(milk, "1000 g", 200, day: -4), day: -4).status() == 200
    expect bo.portions(later) == [(carton_b, 500, 100)]
  })
}

test "correcting a report to an earlier day moves meals, and a later day or an undo doesn't" {
  with_cartons((ann, bo, _) => {
    (first, second) = (bo.drink(300, day: -3), bo.drink(200, day: -2))
    expect ann.spoil(carton_a, day: -2).int_at("cents") == 50
    expect ann.spoil(carton_a, day: -3).int_at("cents") == 70

    expect ann.spoil(carton_a, day: -1).int_at("cents") == 70
    expect ann.delete("/packages/{carton_a}/spoilage").status() == 204
    expect bo.portions(first) == [(carton_a, 300, 30)]
      and bo.portions(second) == [(carton_b, 200, 40)]
  })
}

test "a report may take back 2,000 portions, counting those of the food's other packages" {
  set_time_limit(5m)
  with_cartons((ann, bo, cy) => {
    everyone = fill_the_house([ann, bo, cy])
    for _ in 0..50 {
      expect ann.eat(everyone, milk, "4 g", day: -2).status() == 201
    }

    extra = cy.drink(1, day: -1)

    before = books()
    refused = ann.spoil(carton_a, day: -5)
    expect refused.status() == 409 and refused.text_at("code") == "too_late" and books() == before

    _ = cy.delete("/meals/{extra}")
    expect ann.spoil(carton_a, day: -5).int_at("cents") == 100
  })
}

test "the database refuses to have a package spoil before a meal that used it" {
  with_cartons((_, bo, _) => {
    _ = bo.drink(400, day: -2)
    expect write_by_hand([
      "update package set spoiled_on = '2027-02-26' where id = {carton_a}",
    ]) fails error.Error { status: 500, .. }
  })
}

type EarlierDay = Int where -4 <= it <= -2

test "a late report leaves the same food as one that's made on its day" (
  cartons: [(Seat, Bool); 3],
  sittings: Sittings,
  spoiled_on: EarlierDay,
) {
  set_time_limit(5m)
  with_kitchen((ann, bo, cy) => {
    mates = [ann, bo, cy]
    spoiled = each(0..3)
    (seat_of_owner, _) = cartons[spoiled]
    owner = mates[seat_of_owner]
    [milks, bags] = [milk, rice].map(food => cartons.map(((seat, is_private)) => {
      mates[seat].buy(food, "3 g", 50, is_private, day: -4)
    })) else panic("there are two foods")

    // The milk's report is made after all of its meals, of which the last is its owner's.
    last = Sitting { host: seat_of_owner, guest: seat_of_owner, day: -1 }
    var eaten = List<(List<Mate>, RecentDay)>()
    for sitting in sittings.sorted_by(one => one.day) + [last] {
      eaters = seated(mates, [sitting.host, sitting.guest])
      if ann.eat(eaters, milk, "2 g", sitting.day).status() == 201 {
        eaten.push((eaters, sitting.day))
      }
    }

    before = books()
    late = owner.spoil(milks[spoiled], spoiled_on)
    expect late.status() == 200 or books() == before

    // The rice is the same, but its report is made on the evening that it spoiled.
    for (eaters, day) in eaten.filter(meal => meal.1 <= spoiled_on) {
      expect ann.eat(eaters, rice, "2 g", day).status() == 201
    }

    on_time = owner.spoil(bags[spoiled], spoiled_on)
    for (eaters, day) in eaten.filter(meal => meal.1 > spoiled_on) {
      if ann.eat(eaters, rice, "2 g", day).status() != 201 {
        expect late.text_at("code") == "eaten_later"
        return
      }
    }

    expect late.body == on_time.body and ann.grams_left(milk) == ann.grams_left(rice)
  })
}

test "late meals and a late report that arrive at once are all served" {
  with_cartons((ann, bo, cy) => {
    _ = (cy.buy(milk, "1000 g", 300, day: -3), bo.drink(1000, day: -2))
    statuses = tasks.map_index(4, at => match at {
      0 => ann.try_drink(300, day: -6).status()
      1 => ann.spoil(carton_a, day: -4).status()
      2 => cy.try_drink(400, day: -5).status()
      else => bo.try_drink(500, day: -1).status()
    })

    expect statuses == [201, 200, 201, 201]
    expect ann.grams_left(milk) == ["300.000", "0.000", "500.000"]
    expect ann.balances() == [ann, bo, cy].map(mate => balance_by_receipts(mate.id))
  })
}
