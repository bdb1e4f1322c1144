// Opening a kitchen, and its housemates, foods and absences.
import server/scenarios { anonymous }
import ../main
import ./helpers { amount, date, fill_the_house, operator, rice, with_kitchen, with_token }

with main

// ## Housemates

test "only the operator opens a kitchen, in a real time zone" {
  with_kitchen((ann, _, _) => {
    body = `{"name":"Flat 5","time_zone":"Pacific/Honolulu","housemate":{"name":"Di"}}`
    expect anonymous().post("/kitchens", body).status() == 401
    expect ann.client.post("/kitchens", body).status() == 403
    expect operator().post("/kitchens", body.replace("Pacific", "Mars")).status() == 400

    // It's still yesterday there.
    opened = operator().post("/kitchens", body)
    kitchen = with_token("Di", opened.text_at("token")).get("/kitchens/{opened.int_at("id")}")
    expect kitchen.text_at("housemates.0.moved_in") == date(-1)
  })
}

test "a kitchen has up to 40 housemates, with different names" {
  with_kitchen((ann, bo, cy) => {
    expect ann.post("/housemates", `{"name":" BO"}`).text_at("code") == "name_taken"
    _ = fill_the_house([ann, bo, cy])
    expect ann.post("/housemates", `{"name":"Di"}`).text_at("code") == "over_quota"
  })
}

// ## Foods

test "a kitchen starts with staples, and can add and correct foods" {
  with_kitchen((ann, bo, _) => {
    expect ann.get("/foods").text_at("items.0.name") == "milk"
    expect ann.post("/foods", `{"name":"Milk"}`).text_at("code") == "name_taken"
    expect ann.post("/foods", `{"name":"tofu","grams_per_cup":0}`).status() == 400

    id = ann.post("/foods", `{"name":"tofu"}`).int_at("id")
    expect bo.put("/foods/{id}", `{"name":"rice"}`).text_at("code") == "name_taken"
    expect bo.put("/foods/{id}", `{"name":"Tofu","grams_per_piece":396.5}`).status() == 200
    tofu = ann.get("/foods").json_at("items.8")
    expect tofu
      == `{"id":` + "{id}" + `,"name":"Tofu","grams_per_piece":396.500,"is_restocked":true}`
  })
}

// ## Absences

test "everyone sees an absence, and only its housemate undoes it" {
  with_kitchen((ann, bo, _) => {
    expect bo.leave(9, 8).text_at("field") == "last_day"
    id = bo.post("/absences", `{"first_day":"2027-03-10","last_day":"9999-12-31"}`).int_at("id")
    expect ann.get("/absences").int_at("items.0.housemate_id") == bo.id
    expect ann.delete("/absences/{id}").status() == 404
    expect bo.delete("/absences/{id}").status() == 204
    expect ann.get("/absences").int_at("items.size") == 0
  })
}

// The database has no year 0.
test "a day that can't be stored is the caller's mistake" {
  with_kitchen((ann, _, _) => {
    trip = `{"first_day":"0000-01-01","last_day":"2027-03-09"}`
    expect ann.post("/absences", trip).status() == 400
    purchase = amount(rice, "1 kg").put("cents", 100).put("bought_on", "0000-01-01")
    expect ann.post("/packages", purchase.finish()).status() == 400
    expect ann.post("/housemates", `{"name":"Di","moved_in":"0000-01-01"}`).status() == 400
  })
}
