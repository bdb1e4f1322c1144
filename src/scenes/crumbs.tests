// A meal takes a remainder of under a milligram to finish a package. A later meal that's short by
// just those crumbs is forgiven.
import error
import server/test_db
import ../main
import ./helpers { Mate, Seat, carton_b, milk, oil, packages_in, rice, with_kitchen, write_by_hand }

with main

// ## What's forgiven

test "crumbs that finished earlier packages don't add up to a shortage" {
  with_kitchen((ann, bo, cy) => {
    cartons = List.filled_by(3, _ => ann.buy(milk, "500 ml", 60))  // 1550 g in all
    _ = bo.eat([bo], milk, "516.666 g")
    expect bo.delete("/meals/{bo.eat([bo], milk, "516.666 g").int_at("id")}").status() == 204
    _ = bo.eat([bo], milk, "516.666 g")

    expect cy.eat([cy], milk, "516.669 g").text_at("code") == "not_enough"
    expect packages_in(cy.eat([cy], milk, "516.668 g")) == [cartons[2]]
    expect cartons[..2].all(carton => bo.has_finished(carton)) and cy.has_finished(cartons[2])

    // They only count once.
    _ = ann.buy(milk, "1 kg", 120)
    expect cy.eat([cy], milk, "1000.002 g").text_at("code") == "not_enough"
    _ = ann.buy(milk, "500 ml", 60)
    expect cy.eat([cy], milk, "1516.668 g").text_at("code") == "not_enough"
  })
}

// A carton of 1000.001 pieces then weighs 700.0007 g, and its crumb is 0.001 of a piece.
fn Mate.count_milk_in_pieces(self) {
  expect @put("/foods/{milk}", `{"name":"milk","grams_per_piece":0.7}`).status() == 200
}

test "a forgiven food doesn't excuse a meal's other shortage, and is forgiven again without it" {
  with_kitchen((ann, bo, cy) => {
    bottles = List.filled_by(3, _ => ann.buy(milk, "500 ml", 60))
    bag = ann.buy(rice, "1000 g", 200)
    for _ in 0..2 { _ = bo.eat([bo], milk, "516.666 g") }

    refused = cy.cook([cy], [(milk, "516.668 g"), (rice, "1001 g")])
    expect refused.status() == 409 and refused.text_at("code") == "not_enough"

    meal = cy.cook([cy], [(milk, "516.668 g"), (rice, "500 g")]).int_at("id")
    expect cy.portions(meal) == [(bottles[2], 516.666, 60), (bag, 500, 100)]
    expect ann.balances() == [280, -120, -160]
  })
}

test "a private crumb counts once its owner has made up for it from communal food" {
  with_kitchen((ann, bo, cy) => {
    ann.count_milk_in_pieces()
    _ = (ann.buy(milk, "700 g", 60, is_private: true), bo.buy(milk, "1 kg", 90))
    for _ in 0..2 { _ = cy.buy(milk, "1000.001 piece", 60, is_private: true) }
    eaters = [cy, ann][..each(1, 2)]
    _ = (cy.eat(eaters, milk, "{700 * eaters.size} g"), cy.eat([cy], milk, "1000.002 piece"))
    expect bo.grams_left(milk)[1] == "999.999" and bo.eat([bo], milk, "1 kg").status() == 201
  })
}

test "a crumb that's been passed along the shelf counts for a meal that's logged late" {
  with_kitchen((ann, bo, cy) => {
    ann.count_milk_in_pieces()
    for _ in 0..2 { _ = ann.buy(milk, "1000.001 piece", 60) }
    _ = bo.buy(milk, "1 kg", 90)
    _ = (cy.eat([cy], milk, "700 g"), cy.eat([cy], milk, "1000.002 piece"))
    _ = (cy.buy(milk, "1 kg", 90, day: -4), bo.eat([bo], milk, "1 kg"))
    expect cy.grams_left(milk)[3] == "999.999"
    expect cy.eat([cy], milk, "1 kg", day: -3).status() == 201 and ann.shelf() == []
  })
}

test "older crumbs, and another food's, don't hide those that explain a shortage" {
  with_kitchen((ann, _, _) => {
    _ = (ann.buy(milk, "1 l", 120), ann.eat([ann], milk, "1033.333 g"))
    ann.count_milk_in_pieces()
    for _ in 0..3 {
      _ = (ann.buy(milk, "1000.001 piece", 60), ann.buy(oil, "1 l", 450))
    }

    for _ in 0..2 {
      expect ann.cook([ann], [(milk, "700 g"), (oil, "916.666 g")]).status() == 201
    }

    expect ann.eat([ann], milk, "1000.003 piece").status() == 201
  })
}

// Who finishes their next carton, and whether they first log that and undo it.
type Turns = List<(Seat, Bool)> where it.size <= 6

// Each drinks a carton by the weight that it shows, and at their last turn all the rest of what
// they bought. Cy's milk is private. Bo logs his meals late, for a day before Ann bought hers.
fn drink_in_turns(turns: [(Seat, Bool)], is_anns_private: Bool) {
  with_kitchen((ann, bo, cy) => {
    mates = [ann, bo, cy]

    ann.count_milk_in_pieces()
    for (who, _) in turns {
      is_private = [is_anns_private, false, true][who]
      _ = mates[who].buy(milk, "1000.001 piece", 60, is_private, day: [-2, -4, -4][who])
    }

    for at, (who, is_redone) in turns {
      is_last = turns[at + 1..].all(turn => turn.0 != who)
      extra = if is_last { turns.count(turn => turn.0 == who) } else { 0 }
      (mate, size, day) = (mates[who], "1000.00{extra} piece", [-1, -3, -1][who])
      if is_redone {
        meal = mate.eat([mate], milk, size, day).int_at("id")
        expect mate.delete("/meals/{meal}").status() == 204
      }

      expect mate.eat([mate], milk, size, day).status() == 201
    }

    expect ann.shelf() == []
  })
}

test "crumbs never refuse those who each drink what they bought, in any order" (
  turns: Turns,
  is_anns_private: Bool,
) {
  set_time_limit(10m)
  first_round: Turns = [(0, false), (1, false), (2, false)]
  drink_in_turns(first_round + turns, is_anns_private)
}

test "another's crumbs in between don't hide those that explain a shortage" {
  drink_in_turns(
    [(1, false), (0, false), (1, false), (2, false), (1, false), (0, false), (2, false)],
    each(true, false),
  )
}

// ## What isn't

test "crumbs aren't forgiven again when the meals that took them are undone and logged anew" {
  with_kitchen((ann, bo, cy) => {
    for _ in 0..3 { _ = ann.buy(milk, "500 ml", 60) }
    meals = List.filled_by(2, _ => bo.eat([bo], milk, "516.666 g").int_at("id"))
    expect cy.eat([cy], milk, "516.668 g").status() == 201
    for meal in meals {
      expect bo.delete("/meals/{meal}").status() == 204
      expect bo.eat([bo], milk, "516.666 g").status() == 201
    }

    _ = ann.buy(milk, "500 ml", 60)
    expect cy.eat([cy], milk, "516.668 g").status() == 409
  })
}

test "crumbs of food that a meal may not use don't excuse its shortage" {
  with_kitchen((ann, bo, cy) => {
    _ = ann.buy(milk, "500 ml", 60, day: -4)
    (is_private, day) = each((true, -4), (false, -2))
    for _ in 0..2 {
      _ = cy.buy(milk, "500 ml", 60, is_private, day)
      expect cy.eat([cy], milk, "516.666 g").status() == 201
    }

    // Another food makes no difference.
    _ = (ann.buy(rice, "1 kg", 200, day: -4), cy.eat([cy], rice, "1 cup"))
    expect bo.eat([bo], milk, "516.668 g", day: -3).status() == 409
    expect bo.eat([bo, cy], milk, "516.668 g", day: -2).status() == 201
  })
}

// This is an exception to rule 9 in NOTES.md.
test "a meal of crumbs alone is refused" {
  with_kitchen((ann, _, _) => {
    for _ in 0..3 {
      _ = (ann.buy(milk, "1 l", 120), ann.eat([ann], milk, "1033.333 g"))
    }

    expect ann.eat([ann], milk, "0.001 g").text_at("code") == "not_enough"
  })
}

// This is an exception to rule 9.
test "a meal that's short by only part of the crumbs is refused" {
  with_kitchen((ann, _, _) => {
    for _ in 0..3 {
      _ = (ann.buy(milk, "500 ml", 60), ann.eat([ann], milk, "516.666 g"))
    }

    _ = ann.buy(milk, "1 kg", 120)
    expect ann.eat([ann], milk, "1000.001 g").text_at("code") == "not_enough"
    expect ann.eat([ann], milk, "1000.002 g").status() == 201
  })
}

// This is an exception to rule 9.
test "what was forgiven stays on the shelf if the meals that took its crumbs are undone" {
  with_kitchen((ann, bo, cy) => {
    for _ in 0..3 { _ = ann.buy(milk, "500 ml", 60) }  // 1550 g in all
    meals = List.filled_by(2, _ => bo.eat([bo], milk, "516.666 g").int_at("id"))
    expect cy.eat([cy], milk, "516.668 g").status() == 201
    for meal in meals { _ = bo.delete("/meals/{meal}") }
    expect bo.eat([bo], milk, "1033.332 g").status() == 201
    expect ann.grams_left(milk) == ["0.000", "0.001", "0.000"]
  })
}

fn forgive_by_hand(meal: Int, specks: Int) {
  write_by_hand([
    """
      insert into crumb (kitchen_id, meal_id, food_id, specks, is_forgiven)
      values (1, {meal}, {milk}, {-specks}, true)
      """,
  ])
}

test "the database refuses to forgive more than the crumbs that were taken" {
  with_kitchen((ann, _, _) => {
    _ = (ann.buy(milk, "1 l", 120), ann.eat([ann], milk, "1033.333 g"))  // a crumb of 80,000 specks
    _ = ann.buy(milk, "1 kg", 120)
    meal = ann.eat([ann], milk, "1 kg").int_at("id")
    expect forgive_by_hand(meal, 80_001) fails error.Error { status: 500, .. }
    expect forgive_by_hand(meal, 80_000) succeeds
  })
}

// ## Meals that are served again

test "a meal that's served again doesn't count the crumb that it took as eaten" {
  with_kitchen((ann, bo, cy) => {
    _ = (ann.buy(milk, "1 l", 100, day: -7), cy.buy(milk, "1 l", 200, day: -3))
    _ = bo.eat([bo], milk, "1033.333 g", day: -2)
    expect ann.eat([ann], milk, "1 l", day: -6).status() == 201 and bo.has_finished(carton_b)
    expect test_db.rows("select meal_id, specks from crumb") == [["1", "80000"]]
  })
}

// The late meal is logged last, but its crumb isn't among the latest, which explain the shortage.
test "crumbs count in the order that meals were served, and not logged" {
  with_kitchen((ann, bo, cy) => {
    _ = ann.buy(milk, "1 l", 120, day: -7)
    for _ in 0..3 { _ = cy.buy(milk, "500 ml", 60, day: -3) }  // 1550 g in all
    for size in ["516.666 g", "516.666 g", "516.668 g"] { _ = bo.eat([bo], milk, size, day: -2) }

    expect ann.eat([ann], milk, "1033.333 g", day: -6).status() == 201
    expect ann.shelf() == [] and ann.balances() == [0, -180, 180]
  })
}

test "a meal that was forgiven takes its whole weight when it's served again from enough" {
  with_kitchen((ann, bo, cy) => {
    for _ in 0..3 { _ = ann.buy(milk, "500 ml", 60, day: -7) }
    for _ in 0..2 { _ = bo.eat([bo], milk, "516.666 g", day: -7) }
    forgiven = bo.eat([bo], milk, "516.668 g", day: -2).int_at("id")
    newer = cy.buy(milk, "1 kg", 100, day: -3)

    expect ann.eat([ann], milk, "500 ml", day: -6).status() == 201
    expect bo.portions(forgiven) == [(newer, 516.668, 52)]
    expect test_db.rows("select meal_id from crumb where is_forgiven").is_empty()
  })
}
