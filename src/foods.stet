// The foods that a kitchen keeps, and what a cup or a piece of each weighs.
import error
import json { Json }
import sql { Row }
import unicode
import server/db { Tx }
import server/http { Created }
import server/row_ids { Id }
import server/verbs { Verbs }
import ./access { Bearer, Foods, Housemate }
import ./names { Name }
import ./quotas
import ./rules/measures { Measures, Quantity, Specks, Unit, Weight }

pub fn add_routes(edit router: http.Router<Bearer>) {
  router.query("GET /kitchens/:kitchen/foods", list_foods)
  router.change("POST /kitchens/:kitchen/foods", add_food)
  router.change("PUT /kitchens/:kitchen/foods/:id", replace_food)
}

data NewFood is Json {
  name: Name,
  grams_per_cup: Weight? = none,
  grams_per_piece: Weight? = none,
  is_restocked: Bool = true,
}

data Food is Json, Row {
  id: Id<Foods>,
  name: Text,
  grams_per_cup: Weight?,
  grams_per_piece: Weight?,
  is_restocked: Bool,
}

// Every kitchen starts with these.
const staples: List<NewFood> = [
  NewFood { name: "milk", grams_per_cup: 248 },
  NewFood { name: "eggs", grams_per_piece: 50 },
  NewFood { name: "rice", grams_per_cup: 185 },
  NewFood { name: "flour", grams_per_cup: 125 },
  NewFood { name: "sugar", grams_per_cup: 200 },
  NewFood { name: "oats", grams_per_cup: 90 },
  NewFood { name: "butter", grams_per_cup: 227 },
  NewFood { name: "oil", grams_per_cup: 220 },
]

pub fn add_staples(edit tx: Tx, foods: sql.Writable<Foods>) {
  for staple in staples { _ = insert(edit tx, foods, staple) }
}

fn insert(edit tx: Tx, foods: sql.Writable<Foods>, new: NewFood) -> Food {
  tx.execute_one<Food>("""
    insert into {foods} (name, name_key, grams_per_cup, grams_per_piece, is_restocked)
    values (
      {new.name}, {unicode.name_key(new.name)}, {new.grams_per_cup}, {new.grams_per_piece},
      {new.is_restocked})
    on conflict (kitchen_id, name_key) do nothing returning *
    """)
    else fail name_taken()
}

fn name_taken() -> error.Error {
  error.conflict("A food has that name already.", code: "name_taken")
}

data FoodList is Json { items: List<Food> }

fn list_foods(me: Housemate, edit tx: Tx) -> FoodList {
  FoodList { items: tx.all<Food>("select * from {me.foods()} order by id") }
}

fn add_food(me: Housemate, edit tx: Tx, new: NewFood) -> Created<Food> {
  quotas.require_room(edit tx, me.foods().read_only(), quotas.foods)
  Created(insert(edit tx, me.foods(), new))
}

// What's been logged keeps the weight that it had.
fn replace_food(me: Housemate, edit tx: Tx, id: Int, new: NewFood) -> Food {
  key = unicode.name_key(new.name)
  namesake = tx.one<Int>("select id from {me.foods()} where name_key = {key} and id <> {id}")
  if namesake is not none { fail name_taken() }
  error.found(tx.execute_one<Food>("""
    update {me.foods()}
    set name = {new.name}, name_key = {key}, grams_per_cup = {new.grams_per_cup},
      grams_per_piece = {new.grams_per_piece}, is_restocked = {new.is_restocked}
    where id = {id} returning *
    """))
}

// Weighs an amount that a request gives. Fails with 400 if that can't be done.
pub fn weigh(me: Housemate, edit tx: Tx, food_id: Int, quantity: Quantity, unit: Unit) -> Specks {
  food = tx.one<Measures>("select * from {me.foods()} where id = {food_id}")
    else fail error.bad_request("The kitchen has no such food.", code: "unknown_food")
  measures.weigh(quantity, unit, food) catch e { fail refusal(e) }
}

pub fn refusal(problem: measures.Unmeasurable) -> error.Error {
  reason: error.Sentence = match problem {
    :no_cup_weight => "The food has no grams_per_cup."
    :no_piece_weight => "The food has no grams_per_piece."
    :under_a_milligram => "That's under a milligram."
    :over_a_tonne => "That's over a tonne."
  }

  error.bad_request(reason, code: "unmeasurable")
}
