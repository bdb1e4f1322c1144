// Kitchens, the people who live in them, and their tokens.
import error
import json { Json }
import sql { Row }
import time { Date }
import tzdata
import unicode
import server/auth
import server/db { Tx }
import server/http { Staff }
import server/row
import server/verbs { Verbs }
import ./access { Bearer, Housemate, Housemates }
import ./foods
import ./names { Name }
import ./quotas

pub fn add_routes(edit router: http.Router<Bearer>) {
  router.change("POST /kitchens", open_kitchen)
  router.query("GET /kitchens/:kitchen", show_kitchen)
  router.change("POST /kitchens/:kitchen/housemates", add_housemate)

  // A token is never stored, so a retry can't be sent the same one. It gets a new one.
  router.change("POST /kitchens/:kitchen/token", replace_own_token, key: :ignored)
  router.change("POST /housemates/:id/token", replace_lost_token, key: :ignored)
}

type ZoneName = Text where tzdata.load(it) is not none, "must be a time zone, such as Europe/Dublin"

data NewHousemate is Json { name: Name, moved_in: Date? = none }
data NewKitchen is Json { name: Name, time_zone: ZoneName = "UTC", housemate: NewHousemate }

fn open_kitchen(operator: Staff<Bearer>, edit tx: Tx, new: NewKitchen) -> http.Response {
  kitchen = access.add_kitchen(operator, edit tx, new.name, new.time_zone)
  foods.add_staples(edit tx, kitchen.foods)
  token = auth.new_token()
  id = move_in(
    edit tx,
    kitchen.housemates,
    new.housemate,
    access.today_in(new.time_zone),
    token.hash,
  )
  http.json(201, json.object().put("id", kitchen.id).put("housemate_id", id).finish())
    .with_token("token", token)
}

fn add_housemate(me: Housemate, edit tx: Tx, new: NewHousemate) -> http.Response {
  quotas.require_room(edit tx, me.housemates().read_only(), quotas.housemates)
  token = auth.new_token()
  id = move_in(edit tx, me.housemates(), new, me.today, token.hash)
  http.json(201, json.object().put("id", id).finish()).with_token("token", token)
}

fn move_in(
  edit tx: Tx,
  housemates: sql.Writable<Housemates>,
  new: NewHousemate,
  today: Date,
  token_hash: [u8; 32],
) -> Int {
  tx.execute_one<Int>("""
    insert into {housemates} (name, name_key, moved_in, token_hash)
    values ({new.name}, {unicode.name_key(new.name)}, {new.moved_in else today}, {token_hash})
    on conflict (kitchen_id, name_key) do nothing returning id
    """)
    else fail error.conflict("A housemate has that name already.", code: "name_taken")
}

data Kitchen is Json, Row { id: Int, name: Text, time_zone: Text }
pub data Person is Json, Row { id: Int, name: Text, moved_in: Date }
data KitchenView is Json { id: Int, name: Text, time_zone: Text, housemates: List<Person> }

// In the order that they were added.
pub fn people(me: Housemate, edit tx: Tx) -> List<Person> {
  tx.all<Person>("select id, name, moved_in from {me.housemates()} order by id")
}

fn show_kitchen(me: Housemate, edit tx: Tx) -> KitchenView {
  Kitchen { id, name, time_zone } = row.required(tx.one<Kitchen>("select * from {me.kitchens()}"))
  KitchenView { id, name, time_zone, housemates: people(me, edit tx) }
}

// Whoever added a housemate has seen their first token, and this ends it.
fn replace_own_token(me: Housemate, edit tx: Tx) -> http.Response {
  token = auth.new_token()
  tx.must_change("update {me.housemates()} set token_hash = {token.hash} where id = {me.id}")
  http.json_with_token(201, "token", token)
}

fn replace_lost_token(operator: Staff<Bearer>, edit tx: Tx, id: Int) -> http.Response {
  token = auth.new_token()
  tx.must_change(
    "update {access.all_housemates(operator)} set token_hash = {token.hash} where id = {id}"
  )
  http.json_with_token(201, "token", token)
}
