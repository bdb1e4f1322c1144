// Who may call, and what they may reach.
import json
import tasks
import server/access_test { Customer }
import server/scenarios { Reply, anonymous }
import server/test_db
import ../main { with_server }
import ./helpers {
  Mate, amount, eggs, meal_body, milk, open_kitchen, operator, reissue, rice, with_kitchen,
  with_token,
}

with main

// ## Keeping kitchens apart

test "only its housemates see a kitchen" {
  with_kitchen((ann, bo, _) => {
    expect bo.get("").int_at("housemates.size") == 3
    expect open_kitchen("Di").client.get(ann.home).status() == 404
    expect operator().get(ann.home).status() == 404
    expect anonymous().get(ann.home).status() == 401
  })
}

fn set_up_household(name: Str) -> Customer {
  first = open_kitchen(name)
  second = first.add("{name} junior")
  food =
    json.object().put("name", "{name} cake").put("grams_per_cup", 90).put("grams_per_piece", 80)
  cake = first.post("/foods", food.finish()).int_at("id")
  for _ in 0..3 { _ = first.buy(cake, "500 g", 400) }
  _ = first.get("/packages?after={first.get("/packages?limit=1").text_at("next")}")
  for _ in 0..2 { _ = first.eat([first, second], cake, "50 g") }
  _ = first.get("/meals?after={first.get("/meals?limit=1").text_at("next")}")
  for _ in 0..2 { _ = first.leave(-19, -17) }
  stale = first.buy(cake, "1 piece", 90)
  _ = (first.spoil(stale), first.get("/packages/{stale}/spoilage"))
  _ = (first.eat([second], cake, "1400 g"), first.draw_up())
  for _ in 0..2 { _ = first.buy(cake, "500 g", 400) }
  _ = first.spoil(first.buy(cake, "1 piece", 90, is_private: true))
  _ = first.buy(cake, "1 piece", 90, is_private: true)
  _ = first.share(first.buy(cake, "1 piece", 90, is_private: true))
  _ = first.eat([first], cake, "1 g")
  leaver = first.add("{name} senior")
  Customer {
    people: [first.client, second.client],
    never_changes: [
      ([second.client], "select * from absence where housemate_id = {first.id}"),
      (
        [second.client],
        "select name, moved_in, token_hash::text from housemate where id = {first.id}",
      ),
      ([second.client], "select id from package where buyer_id = {first.id}"),
      (
        [second.client],
        "select id, spoiled_on from package where is_private and owner_id = {first.id}",
      ),
      (
        [second.client],
        "select id from meal where logged_by = {first.id} and eater_ids = array[{first.id}::int8]",
      ),
    ],
    leavers: [(leaver.client, operator().new_request("POST", "/housemates/{leaver.id}/token", ""))],
  }
}

// This finds each route by itself, and fails if one kitchen can see or change another's data, a
// housemate can change what's another's alone, or a replaced token still works.
test "each route keeps kitchens apart" {
  set_time_limit(5m)
  access_test.run(
    with_server,
    set_up_household,
    [
      // Only the operator can call these.
      :untested("POST /kitchens"),
      :untested("/housemates/*"),
    ],
    read_rows: test_db.rows,
  )
}

// ## Replacing a token

test "a new token ends the last one" {
  with_kitchen((ann, bo, _) => {
    renewed = with_token("Bo", bo.post("/token", "").text_at("token"))
    expect bo.get("").status() == 401 and renewed.get(bo.home).status() == 200

    expect ann.client.post("/housemates/{bo.id}/token", "").status() == 403
    reissued = with_token("Bo", reissue(bo.id).text_at("token"))
    expect renewed.get(bo.home).status() == 401 and reissued.get(bo.home).status() == 200
  })
}

// Sends a request slowly, and runs `meanwhile` once its headers have arrived but its body hasn't.
fn half_sent(
  mate: Mate,
  method: Str,
  path: Str,
  body: Str,
  meanwhile: fn() -> Reply,
) -> (Reply, Reply) {
  tasks.all(
    () => mate.client.with_slow_body(1s).call(method, "{mate.home}{path}", body),
    () => {
      scenarios.wait(500ms)
      meanwhile()
    },
  )
}

test "a thief who keeps a request half sent can't take back a token that's been replaced" {
  with_kitchen((_, bo, _) => {
    (thiefs, reissued) = half_sent(bo, "POST", "/token", `{"slow":true}`, () => reissue(bo.id))
    expect thiefs.status() == 401
    expect with_token("Bo", reissued.text_at("token")).get(bo.home).status() == 200
  })
}

test "of several who replace one token at once, just one gets the next" {
  with_kitchen((_, bo, _) => {
    replies = tasks.map_index(3, _ => bo.post("/token", ""))
    expect replies.map(reply => reply.status()).sorted() == [201, 401, 401]
    for reply in replies.filter(one => one.status() == 201) {
      expect with_token("Bo", reply.text_at("token")).get(bo.home).status() == 200
    }
  })
}

test "no write is saved once its token has been replaced" {
  with_kitchen((ann, first_bo, _) => {
    var bo = copy first_bo
    _ = (bo.buy(milk, "1 l", 120), bo.spoil(bo.buy(eggs, "6 piece", 180)))
    _ = (bo.buy(rice, "1 kg", 200), bo.eat([bo], rice, "1 cup"), bo.leave(-4, -3))
    _ = bo.buy_private_carton()
    writes: List<(Text, Text, Text)> = [
      ("POST", "/token", `{}`),
      ("POST", "/housemates", `{"name":"Di"}`),
      ("POST", "/foods", `{"name":"tofu"}`),
      ("PUT", "/foods/1", `{"name":"cream"}`),
      ("POST", "/packages", amount(milk, "1 cup").put("cents", 30).finish()),
      ("DELETE", "/packages/1", `{}`),
      ("POST", "/packages/4/share", `{}`),
      ("PUT", "/packages/1/spoilage", `{}`),
      ("DELETE", "/packages/2/spoilage", `{}`),
      ("POST", "/meals", meal_body([bo], [(milk, "1 cup")]).finish()),
      ("DELETE", "/meals/1", `{}`),
      ("POST", "/absences", `{"first_day":"2027-02-03","last_day":"2027-02-04"}`),
      ("DELETE", "/absences/1", `{}`),
      ("POST", "/shopping-list", `{}`),
    ]

    (before, is_by_operator) = (ann.everything(), each(true, false))
    for (method, path, body) in writes {
      (late, replaced) = half_sent(bo, method, path, body, () => {
        if is_by_operator { reissue(bo.id) } else { bo.post("/token", "") }
      })

      bo.client = with_token("Bo", replaced.text_at("token"))
      expect late.status() == 401 and bo.everything() == before
    }
  })
}
