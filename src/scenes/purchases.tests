// Logging and undoing a purchase. What it does to the list is in ticks.tests.
import error
import ../main
import ./helpers { date, eggs, milk, rice, with_kitchen, write_by_hand }

with main

test "a purchase is weighed, and goes on the shelf" {
  with_kitchen((ann, bo, _) => {
    bought = ann.try_buy(eggs, "12 piece", 360)
    expect bought.json_at("grams") == "600.000" and bought.text_at("bought_on") == date(0)
    expect bought.int_at("owner_id") == ann.id and bought.json_at("is_private") == "false"

    _ = bo.buy(rice, "2 cup", 100, is_private: true)
    expect ann.get("/packages?on_shelf=true").int_at("items.size") == 2
    expect ann.get("/packages?food_id={rice}").json_at("items.0.grams_left") == "370.000"
  })
}

test "a purchase that makes no sense is refused" {
  with_kitchen((ann, _, _) => {
    expect ann.try_buy(eggs, "1 cup", 100).text_at("code") == "unmeasurable"
    expect ann.try_buy(999, "1 kg", 100).text_at("code") == "unknown_food"
    expect ann.try_buy(rice, "0 kg", 100).status() == 400
    expect ann.try_buy(rice, "1 kg", -1).status() == 400
    expect ann.try_buy(rice, "1 kg", 100, day: 1).text_at("field") == "bought_on"
    expect ann.get("/packages").int_at("items.size") == 0
  })
}

test "only its buyer undoes a purchase" {
  with_kitchen((ann, bo, _) => {
    id = ann.buy(milk, "1 l", 120)
    expect bo.delete("/packages/{id}").status() == 403
    expect ann.delete("/packages/{id}").status() == 204
    expect ann.delete("/packages/{id}").status() == 404
  })
}

test "undoing the purchase of a package that was shared and has spoiled undoes its loss" {
  with_kitchen((ann, _, cy) => {
    carton = ann.buy(milk, "1000 g", 300, is_private: true)
    _ = (ann.share(carton), cy.spoil(carton))
    expect ann.balances() == [200, -100, -100]
    expect ann.delete("/packages/{carton}").status() == 204
    expect ann.balances() == [0, 0, 0] and ann.forecast() == []
  })
}

test "the database refuses a package that doesn't add up" {
  with_kitchen((ann, _, _) => {
    _ = ann.buy(rice, "1 kg", 200)
    expect write_by_hand(["update package set cents_left = 199"]) fails error.Error {
      status: 500,
      ..,
    }
  })
}
