// Meals. Logging one takes its ingredients from the shelf, and undoing it puts them back.
import error
import json { Json }
import sql { Row }
import time { Date }
import server/db { Page, Tx }
import server/http { Created }
import server/owned
import server/row
import server/row_ids { Id }
import server/verbs { Verbs }
import ./access { Bearer, Housemate, Meals }
import ./days
import ./dishes { Dish, Eaters }
import ./foods
import ./kitchens
import ./names { Name }
import ./portions { Shortage }
import ./rules/measures { Grams, Quantity, Specks, Unit, shown_grams }

pub fn add_routes(edit router: http.Router<Bearer>) {
  router.change("POST /kitchens/:kitchen/meals", log_meal)
  router.query("GET /kitchens/:kitchen/meals", list_meals)
  router.query("GET /kitchens/:kitchen/meals/:id", show_meal)
  router.change("DELETE /kitchens/:kitchen/meals/:id", undo_meal)
}

data Meal is Json, Row {
  id: Int,
  name: Text?,
  eaten_on: Date,
  logged_by: Int,
  eater_ids: List<Int>,
}

data MealPortion is Row {
  eater_id: Int,
  food_id: Int,
  package_id: Int,
  owner_id: Int,
  specks: Specks,
  cents: Int,
}

data PortionView is Json {
  eater_id: Int,
  food_id: Int,
  package_id: Int,
  owner_id: Int,
  grams: Grams,
  cents: Int,
}

fn MealPortion.view(self) -> PortionView {
  MealPortion { eater_id, food_id, package_id, owner_id, specks, cents } = self
  PortionView { eater_id, food_id, package_id, owner_id, grams: shown_grams(specks), cents }
}

data MealView is Json {
  id: Id<Meals>,
  name: Text?,
  eaten_on: Date,
  logged_by: Int,
  eater_ids: List<Int>,
  portions: List<PortionView>,
}

fn list_meals(me: Housemate, edit tx: Tx, paging: owned.Wanted<100>) -> Page<Meal> {
  tx.page<Meal>(me.meals(), "id desc", paging.page())
}

fn show_meal(me: Housemate, edit tx: Tx, id: Int) -> MealView {
  Meal { id: _, name, eaten_on, logged_by, eater_ids } = error.found(tx.find<Meal>(me.meals(), id))
  rows = tx.all<MealPortion>("""
    select eater_id, food_id, package_id, owner_id, portion.specks, portion.cents
    from {me.portions()} join {me.packages()} on package.id = portion.package_id
    where meal_id = {id} order by food_id, eater_id, package_id
    """)
  portions = rows.map(portion => portion.view())
  MealView { id: Id<Meals>(id), name, eaten_on, logged_by, eater_ids, portions }
}

data Ingredient { food_id: Int, quantity: Quantity, unit: Unit }
type Ingredients = List<Ingredient> where 1 <= it.size <= 100, "must have 1 to 100 items"

data NewMeal is Json {
  name: Name? = none,
  eaten_on: Date? = none,
  eater_ids: Eaters,
  ingredients: Ingredients,
}

fn log_meal(me: Housemate, edit tx: Tx, new: NewMeal) -> Created<MealView> {
  eaten_on = days.not_in_future("eaten_on", new.eaten_on, me.today)
  people = kitchens.people(me, edit tx)
  if not new.eater_ids.all(eater => people.any(person => person.id == eater)) {
    fail error.bad_request("An eater doesn't live here.", code: "unknown_eater")
  }

  id = row.required(tx.execute_one<Int>("""
    insert into {me.meals()} (name, eaten_on, logged_by, eater_ids)
    values ({new.name}, {eaten_on}, {me.id}, {new.eater_ids}::int8[]) returning id
    """))

  dishes = weigh_all(me, edit tx, new.ingredients).map((food_id, amount) => {
    Dish { meal_id: id, food_id, eaten_on, eater_ids: new.eater_ids, amount }
  })

  portions.serve_meal(me, edit tx, dishes) catch Shortage(shortage) {
    fail not_enough(shortage, id)
  }

  Created(show_meal(me, edit tx, id))
}

fn not_enough(shortage: Shortage, new_meal_id: Int) -> error.Error {
  Shortage { meal_id, food_id, missing } = shortage
  grams = shown_grams(missing)
  reason: error.Sentence = if meal_id == new_meal_id {
    "Food {food_id} is {grams} g short. Log its purchase first, or use less."
  } else {
    "Food {food_id} is {grams} g short for meal {meal_id}. Log its purchase first, or use less."
  }

  error.conflict(reason, code: "not_enough")
}

// A recipe may list a food twice, as with butter for the dough and for the pan.
fn weigh_all(me: Housemate, edit tx: Tx, ingredients: [Ingredient]) -> Map<Int, Specks> {
  var amounts = Map<Int, Specks>()
  for ingredient in ingredients {
    Ingredient { food_id, quantity, unit } = ingredient
    total = (amounts.get(food_id) else 0) + foods.weigh(me, edit tx, food_id, quantity, unit)
    amounts[food_id] = Specks.of(total) else fail foods.refusal(:over_a_tonne)
  }

  amounts
}

// Later meals keep the packages that they were given.
fn undo_meal(me: Housemate, edit tx: Tx, id: Int) {
  meal = error.found(tx.find<Meal>(me.meals(), id))
  if meal.logged_by != me.id and not meal.eater_ids.has(me.id) {
    fail error.forbidden("Only its eaters and whoever logged it can undo a meal.")
  }

  portions.take_back_meal(me, edit tx, id)
  tx.must_change("delete from {me.meals()} where id = {id}")
}
