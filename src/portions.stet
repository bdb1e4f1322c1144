// What meals have from packages. Serving a meal takes its food from the shelf, and taking its
// portions back returns that.
import error
import sql { Row }
import time { Date }
import server/db { Tx }
import ./access { Housemate, Portions }
import ./crumbs
import ./quotas
import ./rules/forgiving
import ./rules/measures { Grams, Specks, shown_milligrams }
import ./rules/serving { Package }

pub type Eaters = List<Int>
  where 1 <= it.size <= quotas.housemates and serving.are_distinct(it), "must name each eater once"

// What one meal ate of one food.
pub data Dish { meal_id: Int, food_id: Int, eaten_on: Date, eater_ids: Eaters, amount: Specks }

data PortionRow is Row { meal_id: Int, package_id: Int, eater_id: Int, specks: Int, cents: Int }

// Serves the foods of a new meal.
pub fn serve_meal(me: Housemate, edit tx: Tx, dishes: [Dish]) {
  var rows = List<PortionRow>()
  for dish in dishes { rows += take_from_shelf(me, edit tx, dish) }

  quotas.require_room(edit tx, me.portions().read_only(), quotas.portions, added: rows.size)
  _ = tx.insert_all(me.portions(), rows)
}

fn take_from_shelf(me: Housemate, edit tx: Tx, dish: Dish) -> List<PortionRow> {
  Dish { meal_id, food_id, eaten_on, eater_ids: eaters, amount } = dish
  shelf = tx.all<Package>("""
    select * from {me.packages()}
    where food_id = {food_id} and specks_left > 0
      and bought_on <= {eaten_on} and (spoiled_on is null or spoiled_on > {eaten_on})
    order by bought_on, id
    """)

  var is_forgiven = false
  served = serving.serve(shelf, eaters, amount) catch e {
    missing = amount - e.in_stock
    if e.in_stock == 0
        or not forgiving.forgives(crumbs.history(me, edit tx, food_id, eaters, eaten_on), missing) {
      grams = Grams.units(shown_milligrams(missing))
      fail error.conflict(
        "Food {food_id} is {grams} g short. Log its purchase first, or use less.",
        code: "not_enough",
      )
    }

    is_forgiven = true
    serving.serve(shelf, eaters, e.in_stock) catch _ { panic("what's in stock can be served") }
  }

  taken = served.portions.sum(portion => portion.specks)
  crumbs.record(me, edit tx, meal_id, food_id, taken - amount, is_forgiven)

  for at, package in served.shelf {
    if package != shelf[at] { tx.save(me.packages(), shelf[at], package) }
  }

  served.portions.map(portion => PortionRow {
    meal_id,
    package_id: shelf[portion.at].id,
    eater_id: portion.eater_id,
    specks: portion.specks,
    cents: portion.cents,
  })
}

// Returns their food and their cents to the packages that they came from.
pub fn take_back(me: Housemate, edit tx: Tx, portions: sql.Writable<Portions>) {
  tx.execute("""
    update {me.packages()}
    set specks_left = specks_left
        + (select sum(portion.specks) from {portions} where portion.package_id = package.id),
      cents_left = cents_left
        + (select sum(portion.cents) from {portions} where portion.package_id = package.id)
    where id in (select portion.package_id from {portions})
    """)
  tx.execute("delete from {portions}")
}
