// What meals have from packages. Serving a meal takes its food from the shelf, and taking its
// portions back returns that. What's logged late can have later meals served again.
import error
import sql { Row }
import time { Date }
import server/db { Tx }
import ./access { Housemate, Portions }
import ./crumbs
import ./quotas
import ./rules/forgiving
import ./rules/measures { Specks }
import ./rules/serving { Package }
import ./rules/sharing { Contents }

pub type Eaters = List<Int>
  where 1 <= it.size <= quotas.housemates and serving.are_distinct(it), "must name each eater once"

// What one meal ate of one food. If it's being served again, `used_ids` are the packages that it
// had.
pub data Dish {
  meal_id: Int,
  food_id: Int,
  eaten_on: Date,
  eater_ids: Eaters,
  amount: Specks,
  used_ids: List<Int> = [],
}

Dish is Row

pub data Shortage { meal_id: Int, food_id: Int, missing: Specks }

// `private_specks` is the part of `specks` that was private food when it was served.
data PortionRow is Row {
  meal_id: Int,
  package_id: Int,
  eater_id: Int,
  specks: Int,
  private_specks: Int,
  cents: Int,
}

// Serves the foods of a new meal from what's left. Any that it's short of are served again, with
// this meal going first.
pub fn serve_meal(me: Housemate, edit tx: Tx, dishes: [Dish]) {
  var rows = List<PortionRow>(), short = List<Dish>()
  for dish in dishes {
    var stock = Stock.load(me, edit tx, [dish], Map())
    rows += stock.serve(me, edit tx, dish) catch Shortage(_) {
      short.push(dish)
      continue
    }

    stock.save(me, edit tx)
  }

  if short.first() is some(first) {
    later = take_back_after(me, edit tx, first.eaten_on, short.map(dish => dish.food_id))
    serve_in_turn(me, edit tx, short + later.dishes, later.private_food)
  }

  quotas.require_room(edit tx, me.portions().read_only(), quotas.portions, added: rows.size)
  _ = tx.insert_all(me.portions(), rows)
}

// Serves a food again to the meals of later days.
pub fn serve_again(me: Housemate, edit tx: Tx, food_id: Int, day: Date) {
  later = take_back_after(me, edit tx, day, [food_id])
  serve_in_turn(me, edit tx, later.dishes, later.private_food)
  quotas.require_room(edit tx, me.portions().read_only(), quotas.portions, added: 0)
}

// Each food's dishes have to be in the order of their days.
fn serve_in_turn(me: Housemate, edit tx: Tx, dishes: [Dish], private_food: PrivateFood) {
  for _, queue in dishes.group_by(dish => dish.food_id) {
    var stock = Stock.load(me, edit tx, queue, private_food)

    // Portions are saved one dish at a time, since the next one's crumbs are found by them.
    for dish in queue {
      rows = stock.serve(me, edit tx, dish)
      _ = tx.insert_all(me.portions(), rows)
    }

    stock.save(me, edit tx)
  }
}

// ## One food's packages

// They're loaded and saved once, however many meals are served from them. The oldest is first.
type Stock { loaded: List<Package>, contents: List<Contents> }

// `queue` has one food's dishes, in the order of their days.
fn Stock.load(me: Housemate, edit tx: Tx, queue: [Dish], private_food: PrivateFood) -> Stock {
  (first, last) = (queue[0], queue[queue.size - 1])
  loaded = tx.all<Package>("""
    select * from {me.packages()}
    where food_id = {first.food_id} and specks_left > 0
      and bought_on <= {last.eaten_on} and (spoiled_on is null or spoiled_on >= {first.eaten_on})
    order by bought_on, id
    """)
  contents = loaded.map(package => Contents(package, private_food.get(package.id) else 0))
  Stock { loaded, contents }
}

// A meal that used a package on the day that it spoiled was in time for it.
fn Dish.has_on_shelf(self, package: Package) -> Bool {
  if package.specks_left == 0 or package.bought_on > @eaten_on { return false }
  spoiled_on = package.spoiled_on else return true
  spoiled_on > @eaten_on or (spoiled_on == @eaten_on and @used_ids.has(package.id))
}

// Returns the dish's portions, for the caller to save. A shortage changes nothing.
fn Stock.serve(edit self, me: Housemate, edit tx: Tx, dish: Dish) -> List<PortionRow> {
  Dish { meal_id, food_id, eaten_on, eater_ids: eaters, amount, .. } = dish
  places = serving.shortlist(@contents, amount, contents => {
    package = contents.as_seen_by(eaters)
    if dish.has_on_shelf(package) { package } else { none }
  })

  shelf = places.map(place => @contents[place].as_seen_by(eaters))
  var is_forgiven = false
  served = serving.serve(shelf, eaters, amount) catch e {
    missing = amount - e.in_stock
    if e.in_stock == 0
        or not forgiving.forgives(crumbs.history(me, edit tx, food_id, eaters, eaten_on), missing) {
      fail Shortage { meal_id, food_id, missing }
    }

    is_forgiven = true
    serving.serve(shelf, eaters, e.in_stock) catch _ { panic("what's in stock can be served") }
  }

  taken = served.portions.sum(portion => portion.specks)
  crumbs.record(me, edit tx, meal_id, food_id, taken - amount, is_forgiven)

  served.portions.map(portion => {
    given = @contents[places[portion.at]].give(portion, eaters)
    PortionRow {
      meal_id,
      package_id: shelf[portion.at].id,
      eater_id: portion.eater_id,
      specks: portion.specks,
      private_specks: given.private_specks,
      cents: given.cents,
    }
  })
}

const batch_size = 1000

// A statement for each package would take ten seconds for the largest meal.
fn Stock.save(self, me: Housemate, edit tx: Tx) {
  var used = List<Package>()
  for place, contents in @contents {
    if contents.package != @loaded[place] { used.push(contents.package) }
  }

  for batch in used.chunks(batch_size) {
    ids = batch.map(package => package.id)
    specks = batch.map(package => Int(package.specks_left))
    cents = batch.map(package => Int(package.cents_left))
    tx.execute("""
      update {me.packages()}
      set specks_left = ({specks}::int8[])[array_position({ids}::int8[], id)],
        cents_left = ({cents}::int8[])[array_position({ids}::int8[], id)]
      where id = any ({ids})
      """)
  }
}

// ## Taking back

// How much private food went back into each package, by its id.
type PrivateFood = Map<Int, Specks>

data PrivatePart is Row { package_id: Int, specks: Specks }

// What the meals ate comes earliest day first, and within a day in the order logged.
data TakenBack { dishes: List<Dish>, private_food: PrivateFood }

// Takes back all that meals on later days had of these foods.
fn take_back_after(me: Housemate, edit tx: Tx, day: Date, food_ids: List<Int>) -> TakenBack {
  ids = tx.all<Int>("""
    select portion.id from {me.portions()}
      join {me.packages()} on package.id = package_id
      join {me.meals()} on meal.id = meal_id
    where food_id = any ({food_ids}) and eaten_on > {day} limit {quotas.taken_back + 1}
    """)
  if ids.size > quotas.taken_back {
    fail error.conflict("Too much has been eaten since that day to serve again.", code: "too_late")
  }

  // A meal was logged with the weight of its portions, less its entry among the crumbs.
  portions = me.portions().where("portion.id = any ({ids})")
  dishes = tx.all<Dish>("""
    select meal.id as meal_id, package.food_id, eaten_on, eater_ids,
      (sum(portion.specks) - coalesce(crumb.specks, 0))::bigint as amount,
      array_agg(package_id) as used_ids
    from {portions}
      join {me.packages()} on package.id = package_id
      join {me.meals()} on meal.id = portion.meal_id
      left join {me.crumbs()} on crumb.meal_id = meal.id and crumb.food_id = package.food_id
    group by 1, 2, 3, 4, crumb.specks order by eaten_on, meal.id
    """)
  private_parts = tx.all<PrivatePart>("""
    select package_id, sum(private_specks)::bigint as specks
    from {portions} where private_specks > 0 group by 1
    """)

  take_back(me, edit tx, portions)
  tx.execute("""
    delete from {me.crumbs()}
    where food_id = any ({food_ids}) and meal_id = any ({dishes.map(dish => dish.meal_id)})
    """)
  TakenBack { dishes, private_food: Map.of(private_parts, part => (part.package_id, part.specks)) }
}

// Returns their food and their cents to the packages that they came from.
pub fn take_back(me: Housemate, edit tx: Tx, portions: sql.Writable<Portions>) {
  tx.execute("""
    update {me.packages()}
    set specks_left = specks_left
        + (select sum(portion.specks) from {portions} where portion.package_id = package.id),
      cents_left = cents_left
        + (select sum(portion.cents) from {portions} where portion.package_id = package.id)
    where id in (select portion.package_id from {portions})
    """)
  tx.execute("delete from {portions}")
}
