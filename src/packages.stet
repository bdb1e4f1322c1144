// Purchases. Each one puts a package on the shelf, which is communal unless it's marked private.
// Its owner can share what's left of a private one.
import error
import json { Json }
import sql { Row }
import time { Date }
import server/db { Page, Tx }
import server/http { Created }
import server/owned
import server/row
import server/verbs { Verbs }
import ./access { Bearer, Housemate }
import ./days
import ./foods
import ./quotas
import ./rules/measures { Grams, Quantity, Specks, Unit, shown_grams }
import ./rules/money { Cents }
import ./ticks { Purchase }

pub fn add_routes(edit router: http.Router<Bearer>) {
  router.change("POST /kitchens/:kitchen/packages", log_purchase)
  router.query("GET /kitchens/:kitchen/packages", list_packages)
  router.query("GET /kitchens/:kitchen/packages/:id", show_package)
  router.change("DELETE /kitchens/:kitchen/packages/:id", undo_purchase)
  router.change("POST /kitchens/:kitchen/packages/:id/share", share)
}

// A package's day of sharing, or else of purchase. Its spoiling and its food's past days can't
// reach back before that.
pub const communal_on: Sql = "coalesce(shared_on, bought_on)"

// If a package has spoiled, what's left is what was thrown out.
pub data PackageRow is Row {
  id: Int,
  food_id: Int,
  buyer_id: Int,
  owner_id: Int,
  is_private: Bool,
  bought_on: Date,
  communal_on: Date,
  specks: Specks,
  cents: Cents,
  specks_left: Specks,
  cents_left: Cents,
  spoiled_on: Date?,
}

const columns: Sql = """
  id, food_id, buyer_id, owner_id, is_private, bought_on, specks, cents, specks_left, cents_left,
    spoiled_on, {communal_on} as communal_on
  """

fn rows(me: Housemate) -> sql.Rows<PackageRow> { "select {columns} from {me.packages()}" }

pub fn find(me: Housemate, edit tx: Tx, id: Int) -> PackageRow {
  error.found(tx.find<PackageRow>(rows(me), id))
}

pub fn PackageRow.is_finished(self) -> Bool { @specks_left == 0 }

pub fn all_eaten() -> error.Error { error.conflict("It's all been eaten.", code: "finished") }

data PackageView is Json {
  id: Int,
  food_id: Int,
  buyer_id: Int,
  owner_id: Int,
  is_private: Bool,
  bought_on: Date,
  grams: Grams,
  cents: Int,
  grams_left: Grams,
  cents_left: Int,
  spoiled_on: Date?,
}

fn PackageRow.view(self) -> PackageView {
  PackageView {
    id: @id,
    food_id: @food_id,
    buyer_id: @buyer_id,
    owner_id: @owner_id,
    is_private: @is_private,
    bought_on: @bought_on,
    grams: shown_grams(@specks),
    cents: @cents,
    grams_left: shown_grams(@specks_left),
    cents_left: @cents_left,
    spoiled_on: @spoiled_on,
  }
}

data NewPackage is Json {
  food_id: Int,
  quantity: Quantity,
  unit: Unit,
  cents: Cents,
  is_private: Bool = false,
  bought_on: Date? = none,
}

fn log_purchase(me: Housemate, edit tx: Tx, new: NewPackage) -> Created<PackageView> {
  NewPackage { food_id, quantity, unit, cents, is_private, .. } = new
  bought_on = days.not_in_future("bought_on", new.bought_on, me.today)
  specks = foods.weigh(me, edit tx, food_id, quantity, unit)
  quotas.require_room(edit tx, me.packages().read_only(), quotas.packages)

  purchase = Purchase { food_id, buyer_id: me.id, is_private, bought_on, specks, cents }
  package = ticks.count_purchase(me, edit tx, purchase, (same_tx, owner_id) => {
    insert(me, edit same_tx, purchase, owner_id)
  })

  Created(package.view())
}

fn insert(me: Housemate, edit tx: Tx, purchase: Purchase, owner_id: Int) -> PackageRow {
  Purchase { food_id, buyer_id, is_private, bought_on, specks, cents, .. } = purchase
  row.required(tx.execute_one<PackageRow>("""
    insert into {me.packages()} (
      food_id, buyer_id, owner_id, is_private, bought_on, specks, cents,
      specks_left, cents_left)
    values (
      {food_id}, {buyer_id}, {owner_id}, {is_private}, {bought_on}, {specks}, {cents},
      {specks}, {cents})
    returning {columns}
    """))
}

data Filter is http.Query { food_id: Int? = none, on_shelf: Bool = false }

fn list_packages(
  me: Housemate,
  edit tx: Tx,
  filter: Filter,
  paging: owned.Wanted<100>,
) -> Page<PackageView> {
  var wanted = rows(me)
  if filter.food_id is some(food_id) { wanted = wanted.where("food_id = {food_id}") }
  if filter.on_shelf {
    wanted = wanted.where("specks_left > 0 and spoiled_on is null")
  }

  page = tx.page<PackageRow>(wanted, "id desc", paging.page())
  Page { items: page.items.map(package => package.view()), next: page.next }
}

data Eater is Json { housemate_id: Int, grams: Grams, cents: Int }
data History is Json { package: PackageView, eaters: List<Eater>, finished_by: List<Int> }

fn show_package(me: Housemate, edit tx: Tx, id: Int) -> History {
  package = find(me, edit tx, id)
  History {
    package: package.view(),
    eaters: eaters_of(me, edit tx, id),
    finished_by: if package.is_finished() { last_eaters_of(me, edit tx, id) } else { [] },
  }
}

data EaterTotal is Row { eater_id: Int, specks: Specks, cents: Int }

// Whoever had the most is first, by the weights that are shown.
fn eaters_of(me: Housemate, edit tx: Tx, package_id: Int) -> List<Eater> {
  totals = tx.all<EaterTotal>("""
    select eater_id, sum(specks)::bigint as specks, sum(cents)::bigint as cents
    from {me.portions()} where package_id = {package_id} group by 1
    """)
  totals
    .map(one => Eater {
      housemate_id: one.eater_id,
      grams: shown_grams(one.specks),
      cents: one.cents,
    })
    .sorted_by(eater => (-eater.grams.units, eater.housemate_id))
}

// Returns who had some in the last meal that used the package. That's the one that was eaten on the
// latest day, and of several that day, the one that was logged last.
fn last_eaters_of(me: Housemate, edit tx: Tx, package_id: Int) -> List<Int> {
  portions = me.portions().where("package_id = {package_id}")
  tx.all<Int>("""
    select distinct eater_id from {portions}
    where meal_id = (
      select meal.id from {portions} join {me.meals()} on meal.id = portion.meal_id
      order by meal.eaten_on desc, meal.id desc limit 1)
    order by 1
    """)
}

fn undo_purchase(me: Housemate, edit tx: Tx, id: Int) {
  package = find(me, edit tx, id)
  if package.buyer_id != me.id { fail error.forbidden("Only its buyer can undo a purchase.") }
  if tx.one<Int>("select id from {me.portions()} where package_id = {id} limit 1") is not none {
    fail error.conflict("Some of it has been eaten. Undo those meals first.", code: "in_use")
  }

  ticks.forget_purchase(me, edit tx, package)
  tx.must_change("delete from {me.packages()} where id = {id}")
}

fn share(me: Housemate, edit tx: Tx, id: Int) -> PackageView {
  package = find(me, edit tx, id)
  if package.owner_id != me.id { fail error.forbidden("Only its owner can share a package.") }
  if not package.is_private { return package.view() }
  if package.spoiled_on is not none {
    fail error.conflict("It's been reported spoiled.", code: "spoiled")
  }

  if package.is_finished() { fail all_eaten() }
  shared = row.required(tx.execute_one<PackageRow>("""
    update {me.packages()} set is_private = false, shared_on = {me.today}
    where id = {id} returning {columns}
    """))
  shared.view()
}
