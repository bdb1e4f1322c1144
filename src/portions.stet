// What meals have from packages. Serving a meal takes its food from the shelf, and taking its
// portions back returns that. What's logged late can have later meals served again.
import error
import sql { Row }
import time { Date }
import server/db { Tx }
import ./access { Housemate, Portions }
import ./crumbs
import ./dishes { Dish }
import ./pantry { Pantry }
import ./plans
import ./quotas
import ./rules/measures { Specks }
import ./rules/serving { Package, Portion, Served }

pub data Shortage { meal_id: Int, food_id: Int, missing: Specks }

// A portion is all private food or none, by what its package was when it was served. So
// `private_specks` is `specks` or 0, except in rows that an older build stored, which may be mixed.
data PortionRow is Row {
  meal_id: Int,
  package_id: Int,
  eater_id: Int,
  specks: Int,
  private_specks: Int,
  cents: Int,
}

fn PortionRow.new(dish: Dish, package: Package, portion: Portion) -> PortionRow {
  PortionRow {
    meal_id: dish.meal_id,
    package_id: package.id,
    eater_id: portion.eater_id,
    specks: portion.specks,
    private_specks: if package.is_private { portion.specks } else { 0 },
    cents: portion.cents,
  }
}

// Serves the foods of a new meal from what's left. Any that it's short of are served again, with
// this meal going first.
pub fn serve_meal(me: Housemate, edit tx: Tx, dishes: [Dish]) {
  var unsaved = List<PortionRow>(), short = List<Dish>()
  for dish in dishes {
    unsaved += serve_food(me, edit tx, [dish]) catch Shortage(_) {
      short.push(dish)
      continue
    }
  }

  if short.first() is some(first) {
    later = take_back_after(me, edit tx, first.eaten_on, short.map(dish => dish.food_id))
    for _, queue in (short + later).group_by(dish => dish.food_id) {
      unsaved += serve_food(me, edit tx, queue)
    }
  }

  save_within_quota(me, edit tx, unsaved)
}

pub fn was_eaten_after(me: Housemate, edit tx: Tx, package_id: Int, day: Date) -> Bool {
  tx.one<Int>("""
    select meal.id from {me.portions()} join {me.meals()} on meal.id = meal_id
    where package_id = {package_id} and eaten_on > {day} limit 1
    """)
    is not none
}

// Why a meal, whose id this holds, can't be moved off a package.
pub type Immovable = kept(Int) | short(Int)

// Serves a food again to the meals of later days, once one of its packages has been marked as
// spoiled on this day. That package has to have been eaten after it.
pub fn move_off(me: Housemate, edit tx: Tx, food_id: Int, package_id: Int, day: Date) {
  if kept_meal_after(me, edit tx, day, food_id, package_id) is some(id) { fail Immovable.kept(id) }
  later = take_back_after(me, edit tx, day, [food_id])
  unsaved = serve_food(me, edit tx, later) catch Shortage(shortage) {
    fail Immovable.short(shortage.meal_id)
  }

  save_within_quota(me, edit tx, unsaved)
}

// This ends every request that serves something, so it also counts the portions that were saved on
// the way. Serving again can add some, since one may be split between two packages.
fn save_within_quota(me: Housemate, edit tx: Tx, rows: [PortionRow]) {
  quotas.require_room(edit tx, me.portions().read_only(), quotas.portions, added: rows.size)
  plans.insert_all(edit tx, me.portions(), rows)
}

// Serves one food's dishes, which are in the order of their days. Returns the last one's portions
// unsaved, so that a meal of many foods can save all of its own at once.
fn serve_food(me: Housemate, edit tx: Tx, queue: [Dish]) -> List<PortionRow> {
  var pantry = Pantry.load(me, edit tx, queue), unsaved = List<PortionRow>()
  for dish in queue {
    // If this dish is short, the crumbs of those before it are found by their portions.
    plans.insert_all(edit tx, me.portions(), unsaved)
    unsaved = serve_dish(me, edit tx, edit pantry, dish)
  }

  pantry.save(me, edit tx)
  unsaved
}

// Returns the dish's portions, for the caller to save. A shortage changes nothing.
fn serve_dish(me: Housemate, edit tx: Tx, edit pantry: Pantry, dish: Dish) -> List<PortionRow> {
  shelf = pantry.shelf_for(dish)
  (served, is_forgiven) = serve_or_forgive(me, edit tx, dish, shelf.packages)
  pantry.deduct(shelf, served)
  crumbs.record(me, edit tx, dish, served, is_forgiven)
  served.portions.map(portion => PortionRow(dish, served.shelf[portion.at], portion))
}

// Decides whether a dish goes ahead, and returns whether it had to be forgiven:
// - If there's enough, or it's short by too little to show, it's served.
// - If crumbs excuse its shortage, it's forgiven, and gets all that's in stock.
// - Otherwise it fails with a Shortage.
fn serve_or_forgive(me: Housemate, edit tx: Tx, dish: Dish, shelf: [Package]) -> (Served, Bool) {
  Dish { meal_id, food_id, eater_ids, amount, .. } = dish
  served = serving.serve(shelf, eater_ids, amount) catch e {
    if not crumbs.excuse_shortage(me, edit tx, dish, e.in_stock) {
      fail Shortage { meal_id, food_id, missing: amount - e.in_stock }
    }

    all = serving.serve(shelf, eater_ids, e.in_stock) catch _ { panic("it's in stock") }
    return (all, true)
  }

  (served, false)
}

// ## Taking back

// What a meal has of one food. If any was private food from a package that has since been shared,
// all of it is kept, and is never served again. Going back would make that food communal.
data LaterDish is Row {
  meal_id: Int,
  portion_ids: List<Int>,
  package_ids: List<Int>,
  is_kept: Bool,
}

fn dishes_after(me: Housemate, day: Date, food_ids: List<Int>) -> sql.Rows<LaterDish> {
  """
    select meal_id, array_agg(portion.id) as portion_ids, array_agg(package_id) as package_ids,
      bool_or(private_specks > 0 and not is_private) as is_kept
    from {me.portions()}
      join {me.packages()} on package.id = package_id
      join {me.meals()} on meal.id = meal_id
    where food_id = any ({food_ids}) and eaten_on > {day} group by meal_id, food_id
    """
}

// Returns a meal after this day that used the package, and that serving again would leave on it.
fn kept_meal_after(me: Housemate, edit tx: Tx, day: Date, food_id: Int, package_id: Int) -> Int? {
  tx.one<Int>("""
    select meal_id from {dishes_after(me, day, [food_id])} dish
    where is_kept and {package_id} = any (package_ids) order by meal_id limit 1
    """)
}

// Takes back what meals on later days had of these foods, unless it's kept. Returns what they ate
// of them, earliest day first, and within a day in the order logged.
fn take_back_after(me: Housemate, edit tx: Tx, day: Date, food_ids: List<Int>) -> List<Dish> {
  ids = tx.all<Int>("""
    select unnest(portion_ids) from {dishes_after(me, day, food_ids)} dish
    where not is_kept limit {quotas.taken_back + 1}
    """)
  if ids.size > quotas.taken_back {
    fail error.conflict("Too much has been eaten since that day to serve again.", code: "too_late")
  }

  // A meal was logged with the weight of its portions, less its entry among the crumbs.
  portions = me.portions().where("portion.id = any ({ids})")
  dishes = tx.all<Dish>("""
    select meal.id as meal_id, package.food_id, eaten_on, eater_ids,
      (sum(portion.specks) - coalesce(crumb.specks, 0))::bigint as amount,
      array_agg(package_id) as used_ids
    from {portions}
      join {me.packages()} on package.id = package_id
      join {me.meals()} on meal.id = portion.meal_id
      left join {me.crumbs()} on crumb.meal_id = meal.id and crumb.food_id = package.food_id
    group by 1, 2, 3, 4, crumb.specks order by eaten_on, meal.id
    """)

  take_back(me, edit tx, portions)
  crumbs.forget_dishes(me, edit tx, dishes)
  dishes
}

// Takes back all that a meal had, so that it can be deleted.
pub fn take_back_meal(me: Housemate, edit tx: Tx, meal_id: Int) {
  take_back(me, edit tx, me.portions().where("meal_id = {meal_id}"))
  crumbs.forget_meal(me, edit tx, meal_id)
}

// Returns their food and their cents to the packages that they came from.
fn take_back(me: Housemate, edit tx: Tx, portions: sql.Writable<Portions>) {
  tx.execute("""
    update {me.packages()}
    set specks_left = specks_left
        + (select sum(portion.specks) from {portions} where portion.package_id = package.id),
      cents_left = cents_left
        + (select sum(portion.cents) from {portions} where portion.package_id = package.id)
    where id in (select portion.package_id from {portions})
    """)
  tx.execute("delete from {portions}")
}
