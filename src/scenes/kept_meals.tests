// A meal that had private food from a package that has since been shared isn't served again.
import error
import server/test_db
import ../main
import ./helpers {
  Mate, RecentDay, Seat, Sitting, Snacks, SomeGrams, books, carton_a, carton_b, fill_the_house,
  milk, packages_in, rice, seated, with_a_shared_rest, with_kitchen, write_by_hand,
}

with main

// ## Late meals

test "another's late meal may have what was shared, but not what was eaten before that" {
  with_a_shared_rest((ann, bo, _) => {
    _ = bo.drink(600, day: -1)
    before = books()
    expect bo.try_drink(601, day: -3).contains("1.000 g short") and books() == before

    _ = bo.drink(600, day: -3)
    expect ann.portions(1) == [(carton_a, 400, 40)] and ann.portions(2) == [(carton_b, 600, 120)]
    expect ann.forecast() == [(1200, 400, 1)] and ann.balances() == [60, -180, 120]
  })
}

test "its owner's late meal can't have what was eaten before the sharing either" {
  with_a_shared_rest((ann, _, _) => {
    refused = ann.try_drink(800, day: -3)
    expect refused.text_at("code") == "not_enough" and refused.contains("200.000 g short")

    _ = ann.drink(600, day: -3)
    expect ann.portions(1) == [(carton_a, 400, 40)] and ann.forecast() == [(600, 1000, 0)]
  })
}

test "a private meal for two is kept, while late meals move another on to the shared carton" {
  with_kitchen((ann, bo, cy) => {
    older = ann.buy_carton(day: -7)
    _ = cy.drink(1000, day: -1)
    carton = ann.buy_private_carton(day: -4)
    meal = ann.eat([ann, bo], milk, "400 g", day: -1)
    _ = ann.share(carton)

    for grams in [1200, 1400, 1600] {
      _ = cy.drink(200, day: -5)
      expect ann.get("/meals/{meal.int_at("id")}").body == meal.body
      expect ann.forecast()[0].0.units == 1000 * grams
    }

    expect ann.portions(1) == [(older, 400, 40), (carton, 600, 60)]
  })
}

// Ann ate 900 g of private carton A, has since logged an older one, B, and has shared A's rest.
fn with_an_older_private_carton(scene: fn(Mate, Mate, Mate)) {
  with_kitchen((ann, bo, cy) => {
    _ = ann.buy_private_carton(day: -5)
    _ = ann.drink(900, day: -2)
    _ = (ann.buy_private_carton(day: -6), ann.share(carton_a))
    scene(ann, bo, cy)
  })
}

test "another's late meal doesn't move a private meal off a shared carton" {
  with_an_older_private_carton((ann, bo, cy) => {
    _ = cy.drink(100, day: 0)
    _ = cy.buy(milk, "100 g", 10)
    _ = bo.drink(100, day: -3)
    expect ann.grams_left(milk) == ["0.000", "1000.000", "0.000"]

    refused = bo.eat([bo], milk, "900 g")
    expect refused.status() == 409 and refused.text_at("code") == "not_enough"
    expect ann.balances() == [10, -10, 0]
  })
}

test "a meal that keeps one food keeps its crumb too, and is served its other foods again" {
  with_kitchen((ann, bo, cy) => {
    carton = ann.buy_private_carton(day: -5)
    bottle = bo.buy(milk, "500 ml", 50, day: -5)
    bag = bo.buy(rice, "600 g", 60, day: -5)

    // Bo's helping leaves a crumb in his bottle, which the meal takes.
    meal = ann.cook([ann, bo], [(milk, "1033.332 g"), (rice, "600 g")], day: -1).int_at("id")
    _ = ann.share(carton)
    _ = cy.drink(400, day: 0)
    _ = cy.buy(milk, "400 g", 40)
    newer_bag = cy.buy(rice, "600 g", 120, day: -1)

    expect cy.cook([cy], [(milk, "400 g"), (rice, "600 g")], day: -3).status() == 201
      and cy.has_finished(bag)
    expect packages_in(ann.get("/meals/{meal}")) == [carton, bottle, newer_bag, newer_bag]
    expect test_db.rows("select meal_id, specks from crumb") == [["{meal}", "160000"]]
  })
}

test "kept portions don't count toward the 2,000 that may be taken back" {
  set_time_limit(5m)
  with_kitchen((ann, bo, cy) => {
    everyone = fill_the_house([ann, bo, cy])
    carton = ann.buy_private_carton(day: -7)
    for _ in 0..51 {
      expect ann.eat(everyone, milk, "4 g", day: -1).status() == 201
    }

    expect ann.try_drink(800, day: -2).text_at("code") == "too_late"
    _ = ann.share(carton)
    expect ann.try_drink(800, day: -2).text_at("code") == "not_enough"
  })
}

test "sharing changes no meal or balance, and others' late meals never have the private ones' food" (
  own: Snacks,
  late: Snacks,
) {
  set_time_limit(10m)
  with_kitchen((ann, bo, cy) => {
    mates = [ann, bo, cy]

    // Ann eats her carton down to 6 g, at times with a guest. Then Cy's milk arrives.
    carton = ann.buy(milk, "{own.sum(snack => snack.grams) + 6} g", 101, true, day: -7)
    meals = own.map(snack => {
      eaters = seated(mates, [0, snack.eater])
      ann.eat(eaters, milk, "{snack.grams} g", day: -1).int_at("id")
    })

    _ = cy.buy(milk, "60 g", 600, day: -1)
    ann.begin_the_week()
    (portions, balances) = (meals.map(meal => ann.portions(meal)), ann.balances())
    expect ann.share(carton).status() == 200
    expect meals.map(meal => ann.portions(meal)) == portions and ann.balances() == balances

    var early = 0
    for snack in late {
      eater = mates[max(snack.eater, 1)]
      fits = early + snack.grams <= 6
      reply = eater.try_drink(snack.grams, day: snack.day - 1)
      expect reply.status() == if fits { 201 } else { 409 }
      if fits { early += snack.grams }
    }

    expect ann.forecast()[0].0.units == 1000 * early
  })
}

// ## Late reports

test "another's report doesn't move a private meal off a shared carton" {
  with_an_older_private_carton((ann, bo, cy) => {
    cy.report_own_milk()
    expect ann.grams_left(milk)[..2] == ["100.000", "1000.000"]
    expect bo.eat([bo], milk, "101 g").text_at("code") == "not_enough"
  })
}

test "serving again doesn't change which of an owner's meals were private" {
  with_kitchen((ann, bo, cy) => {
    _ = bo.buy_carton(day: -7)
    _ = bo.drink(1000, day: -7)
    carton = ann.buy_private_carton(day: -7)
    _ = ann.drink(500, day: 0)
    _ = ann.share(carton)
    _ = ann.drink(400, day: -1)
    expect ann.forecast()[0].0 == 1400

    cy.report_own_milk()
    expect ann.forecast()[0].0 == 1400
  })
}

const carton_c = 2
const carton_d = 3

// Ann bought private carton A on day -5, and Bo bought carton C that day and D the next. Their meal
// on day -1, which is meal 1, had 100 g each from A and C. Ann has shared the rest of hers.
fn with_a_kept_meal_for_two(scene: fn(Mate, Mate, Mate)) {
  with_kitchen((ann, bo, cy) => {
    _ = (ann.buy_private_carton(day: -5), bo.buy_carton(day: -5), bo.buy_carton(day: -4))
    _ = (ann.eat([ann, bo], milk, "200 g", day: -1), ann.share(carton_a))
    scene(ann, bo, cy)
  })
}

test "no package spoils before a kept meal that used it, even a communal one" {
  with_a_kept_meal_for_two((ann, bo, _) => {
    before = books()
    refused = bo.spoil(carton_c, day: -2)
    expect refused.status() == 409 and refused.text_at("code") == "eaten_later"
    expect books() == before
    expect bo.spoil(carton_c, day: -1).status() == 200 and ann.balances() == [-30, 60, -30]
  })
}

test "a kept meal that's undone and logged again can be served again" {
  with_a_kept_meal_for_two((ann, bo, _) => {
    _ = bo.delete("/meals/1")
    meal = bo.eat([ann, bo], milk, "200 g", day: -1).int_at("id")
    expect bo.spoil(carton_c, day: -2).status() == 200

    // Ann's portion is listed first.
    expect bo.portions(meal) == [(carton_a, 100, 10), (carton_d, 100, 10)]
    expect ann.balances() == [-34, 67, -33]
  })
}

test "a report is refused for a kept meal before it's refused as too late" {
  set_time_limit(5m)
  with_a_kept_meal_for_two((ann, bo, cy) => {
    everyone = fill_the_house([ann, bo, cy])
    for _ in 0..51 {
      expect ann.eat(everyone, milk, "4 g", day: -1).status() == 201
    }

    kept = bo.spoil(carton_c, day: -2)
    expect kept.status() == 409 and kept.text_at("code") == "eaten_later"

    _ = bo.delete("/meals/1")
    late = bo.spoil(carton_c, day: -2)
    expect late.status() == 409 and late.text_at("code") == "too_late"
  })
}

// ## Any request

test "the database refuses to take back what was had of a carton before it was shared" {
  with_an_older_private_carton((_, _, _) => {
    expect write_by_hand([
      "delete from portion",
      "update package set specks_left = specks, cents_left = cents",
    ]) fails error.Error { status: 500, .. }
  })
}

// What's logged after a carton has been shared. A report is of a package of the reporter's own.
type Afterthought =
  | meal(Sitting, SomeGrams)
  | carton(Seat, Bool, RecentDay)
  | report(Seat, RecentDay)

type Afterthoughts = List<Afterthought> where 4 <= it.size <= 8

test "whatever is logged later, private meals stay as they were, and no more is shared" (
  own: Snacks,
  afterthoughts: Afterthoughts,
) {
  set_time_limit(10m)
  with_kitchen((ann, bo, cy) => {
    mates = [ann, bo, cy]

    // Ann has her carton, at times with a guest, who begins with Bo's. She shares what's left.
    carton = ann.buy(milk, "50 g", 101, is_private: true, day: -7)
    _ = bo.buy(milk, "3 g", 30, day: -7)
    meals = own.map(snack => {
      eaters = seated(mates, [0, snack.eater])
      ann.eat(eaters, milk, "{snack.grams} g", day: snack.day + 1).int_at("id")
    })

    receipts = meals.map(meal => ann.get("/meals/{meal}").body)
    shared = ann.share(carton).json_at("grams_left")
    for afterthought in afterthoughts {
      match afterthought {
        :meal(sitting, grams) => {
          eaters = seated(mates, [sitting.host, sitting.guest])
          expect ann.eat(eaters, milk, "{3 * grams} g", sitting.day).status() is 201 | 409
        }
        :carton(seat, is_private, day) =>
          _ = mates[seat].buy(milk, "9 g", 90, is_private, day: day - 5)
        :report(seat, day) => {
          sour = mates[seat].buy(milk, "1 g", 10, is_private: true, day: -10)
          _ = mates[seat].drink(1, day + 1)
          expect mates[seat].spoil(sour, day).status() is 200 | 409
        }
      }

      expect meals.map(meal => ann.get("/meals/{meal}").body) == receipts
      expect test_db.rows("""
        select round((specks_left + sum(portion.specks - private_specks)) / 240000000, 3)
        from package join portion on package_id = package.id
        where package.id = {carton} group by package.id
        """)
        == [[shared]]
    }
  })
}
