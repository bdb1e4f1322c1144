// Sharing what's left of a private package. Its spoiling is in spoilage.tests, its forecast in
// forecast.tests, and its ticks in ticks.tests.
import tasks
import ../main
import ./helpers {
  Mate, books, carton_a, milk, open_kitchen, with_an_errand, with_kitchen, write_by_hand,
}

with main

// ## Who may share, and when

fn Mate.is_private(self, package: Int) -> Bool {
  @get("/packages/{package}").json_at("package.is_private") == "true"
}

test "only its owner shares a package, and sharing it again changes nothing" {
  with_kitchen((ann, bo, _) => {
    carton = ann.buy_private_carton()
    expect bo.share(carton).status() == 403 and ann.is_private(carton)

    (first, second) = (ann.share(carton), ann.share(carton))
    expect first.status() == 200 and second.status() == 200 and second.body == first.body
    expect bo.share(carton).status() == 403

    di = open_kitchen("Di")
    theirs = di.buy(di.get("/foods").int_at("items.0.id"), "1000 g", 100, is_private: true)
    expect ann.share(theirs).status() == 404 and di.is_private(theirs)
  })
}

test "a package that's finished or spoiled stays private" {
  with_kitchen((ann, bo, _) => {
    (first, second) = (ann.buy_private_carton(day: -2), ann.buy_private_carton(day: -2))
    _ = ann.drink(1000, day: 0)
    _ = ann.spoil(second)
    for (carton, code) in [(first, "finished"), (second, "spoiled")] {
      refused = ann.share(carton)
      expect refused.status() == 409 and refused.text_at("code") == code
      expect bo.share(carton).status() == 403 and ann.is_private(carton)
    }

    expect ann.balances() == [0, 0, 0]

    // A late meal finishes the spoiled one too.
    _ = ann.drink(1000, day: -1)
    expect ann.has_finished(second) and ann.share(second).text_at("code") == "spoiled"
  })
}

test "a communal package gets 200 for its owner, and not its buyer, even if it's gone" {
  with_an_errand((ann, bo, _) => {
    replacement = bo.buy_carton()
    _ = bo.spoil(replacement)
    before = books()
    expect bo.share(replacement).status() == 403
    expect ann.share(replacement).status() == 200 and ann.share(carton_a).status() == 200
    expect books() == before
  })
}

test "a share, a report and a meal that arrive at once go in some order" {
  with_kitchen((ann, bo, _) => {
    carton = ann.buy_private_carton()
    first = each(0..3)
    statuses = tasks.map_index(3, at => match (first + at) % 3 {
      0 => (0, ann.share(carton).status())
      1 => (1, ann.spoil(carton).status())
      else => (2, bo.eat([bo], milk, "100 g").status())
    })

    outcome = (statuses.sorted().map(one => one.1), ann.balances())
    expect outcome == ([409, 200, 409], [0, 0, 0])
      or outcome == ([200, 200, 409], [66, -33, -33])
      or outcome == ([200, 200, 201], [70, -40, -30])
  })
}

test "the database refuses to make a shared package private again, hand it over or spoil it before" {
  with_kitchen((ann, _, _) => {
    _ = ann.share(ann.buy_private_carton(day: -1))
    expect write_by_hand(["update package set is_private = true"]) fails
    expect write_by_hand(["update package set owner_id = 2"]) fails
    expect write_by_hand(["update package set spoiled_on = bought_on"]) fails
  })
}

// ## Eating a shared package

test "once a private carton is shared, anyone may have it, and its owner is credited" {
  with_kitchen((ann, bo, _) => {
    bought = ann.try_buy(milk, "1000 g", 100, is_private: true)
    refused = bo.eat([bo], milk, "300 g")
    expect refused.status() == 409 and refused.text_at("code") == "not_enough"

    shared = ann.share(bought.int_at("id"))
    expect shared.status() == 200
    expect shared.body == bought.body.replace(`"is_private":true`, `"is_private":false`)
    expect shared.int_at("owner_id") == ann.id and shared.json_at("grams_left") == "1000.000"
    expect ann.get("/packages").json_at("items.0") == shared.body and ann.balances() == [0, 0, 0]

    _ = bo.drink(300, day: 0)
    expect ann.balances() == [30, -30, 0]
  })
}

test "whoever finishes a shared carton replaces it" {
  with_kitchen((ann, bo, _) => {
    carton = ann.buy_private_carton()
    _ = ann.drink(400, day: 0)
    expect ann.share(carton).json_at("grams_left") == "600.000"
    _ = bo.drink(600, day: 0)
    expect bo.has_finished(carton) and ann.balances() == [60, -60, 0]
    expect ann.draw_up() == [(milk, bo.id, ann.id)]

    list = ann.get("/shopping-list")
    expect list.json_at("items.0.grams") == "1000.000" and list.int_at("items.0.cents") == 100
  })
}

test "a shared carton is used in the order of its purchase" {
  with_kitchen((ann, bo, cy) => {
    anns = ann.buy_private_carton(day: -5)
    bos = bo.buy(milk, "1000 g", 200, day: -2)
    _ = ann.share(anns)
    meal = cy.eat([cy], milk, "1200 g").int_at("id")
    expect cy.portions(meal) == [(anns, 1000, 100), (bos, 200, 40)]
    expect ann.balances() == [100, 40, -140]
  })
}

test "what an undone meal gives back to a shared carton is communal" {
  with_kitchen((ann, bo, _) => {
    carton = ann.buy_private_carton(day: -7)
    ann.begin_the_week()
    meal = ann.eat([ann], milk, "400 g").int_at("id")
    _ = (ann.share(carton), ann.delete("/meals/{meal}"))
    _ = bo.drink(1000, day: -1)
    expect ann.forecast() == [(1000, 0, 1)]
  })
}

test "a meal from before the sharing has communal food if it's moved on to a shared carton" {
  with_kitchen((ann, bo, cy) => {
    _ = cy.buy_carton(day: -7)
    _ = ann.drink(1000, day: -1)
    carton = ann.buy_private_carton(day: -4)
    _ = ann.share(carton)
    _ = bo.drink(400, day: -5)
    expect ann.portions(1) == [(carton, 1000, 100)] and ann.forecast() == [(1400, 600, 1)]
  })
}

test "a shared carton keeps its place in the order when it's served again" {
  with_kitchen((ann, bo, cy) => {
    _ = (ann.buy_private_carton(day: -5), cy.buy(milk, "1000 g", 500, day: -4))
    _ = ann.drink(10, day: 0)
    _ = (ann.share(carton_a), ann.eat([ann, bo, cy], milk, "900 g", day: -1))
    expect ann.balances() == [30, -30, 0]

    cy.report_own_milk()
    expect ann.balances() == [30, -30, 0]
  })
}
