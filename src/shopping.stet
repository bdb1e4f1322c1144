// The shopping list. It's saved when it's drawn up, so that it holds still while people shop.
import json { Json }
import sql { Row }
import time { Date }
import server/db { Tx }
import server/http { Created }
import server/row
import server/verbs { Verbs }
import ./absences
import ./access { Bearer, Housemate }
import ./forecast { Stock }
import ./ledger
import ./plans
import ./rules/errands
import ./rules/measures { Grams, Specks, shown_grams }
import ./rules/money { Cents }
import ./rules/needs { Horizon }

pub fn add_routes(edit router: http.Router<Bearer>) {
  router.with(http.Options { ignores_unknown_names: true }, group => {
    group.change("POST /kitchens/:kitchen/shopping-list", draw_up)
  })

  router.query("GET /kitchens/:kitchen/shopping-list", show_list)
}

// An item of the list. `place` keeps one food's items in the order that they were assigned. It has
// a package once it's been bought, and a day unless an older build stored it.
data ErrandRow is Row {
  food_id: Int,
  place: Int,
  specks: Int,
  cents: Int,
  buyer_id: Int,
  receiver_id: Int,
  drawn_on: Date?,
  package_id: Int? = none,
}

data Item is Json {
  food_id: Int,
  grams: Grams,
  cents: Int,
  buyer_id: Int,
  receiver_id: Int,
  package_id: Int?,
}

fn ErrandRow.view(self) -> Item {
  ErrandRow { food_id, specks, cents, buyer_id, receiver_id, package_id, .. } = self
  Item { food_id, grams: shown_grams(specks), cents, buyer_id, receiver_id, package_id }
}

data ShoppingList is Json { items: List<Item> }

fn show_list(me: Housemate, edit tx: Tx) -> ShoppingList {
  rows = tx.all<ErrandRow>("select * from {me.errands()} order by cents desc, food_id, place")
  ShoppingList { items: rows.map(errand => errand.view()) }
}

data NewList is Json { days: Horizon? = none }

// The new list replaces the last one.
fn draw_up(
  me: Housemate,
  edit tx: Tx,
  body: http.Body,
  new: http.Later<NewList>,
) -> Created<ShoppingList> {
  days = if body.bytes.is_empty() { none } else { new.read().days }
  wanted = to_buy(me, edit tx, days).sorted_by(stock => (-stock.cents, stock.food_id))
  today = absences.between(me.today, me.today)
  at_home = absences.residents(me, edit tx).filter(resident => resident.was_home(today))
  assigned = errands.assign(
    wanted.map(stock => stock.cents),
    ledger.statement(me, edit tx).balances,
    at_home.map(resident => resident.id),
  )

  rows = List.filled_by(wanted.size, at => ErrandRow {
    food_id: wanted[at].food_id,
    place: at,
    specks: wanted[at].specks,
    cents: wanted[at].cents,
    buyer_id: assigned[at].buyer_id,
    receiver_id: assigned[at].receiver_id,
    drawn_on: me.today,
  })

  tx.execute("delete from {me.errands()}")
  plans.insert_all(edit tx, me.errands(), rows)
  Created(show_list(me, edit tx))
}

// Returns a food's stock once for each package that's to be bought of it.
fn to_buy(me: Housemate, edit tx: Tx, days: Horizon?) -> List<Stock> {
  if days is some(horizon) {
    return forecast.for_days(me, edit tx, horizon)
      .flat_map(need => List.filled(need.packages, need.stock))
  }

  forecast.stocks(me, edit tx).filter(stock => errands.is_running_low(stock.in_stock, stock.specks))
}

pub data Purchase is Row { food_id: Int, buyer_id: Int, bought_on: Date, specks: Specks }

pub data OpenItem is Row {
  food_id: Int,
  place: Int,
  buyer_id: Int,
  receiver_id: Int,
  specks: Specks,
}

// Returns the items that a communal purchase ticks off, in the order that it takes them. Whoever
// buys the food, nobody else has to. But what was bought before the list's day wasn't bought for
// it.
pub fn covered_by(me: Housemate, edit tx: Tx, purchase: Purchase) -> List<OpenItem> {
  open = tx.all<OpenItem>("""
    select * from {me.errands()}
    where food_id = {purchase.food_id} and package_id is null
      and (drawn_on is null or drawn_on <= {purchase.bought_on})
    order by place
    """)

  // All of a food's items are the same size.
  first = open.first() else return []
  errands.ticked_off(
    open.map(item => item.buyer_id),
    purchase.buyer_id,
    purchase.specks,
    first.specks,
  ).map(at => open[at])
}

// Returns who is to own a package that the caller bought for these items. That's the caller, unless
// one is their errand and handing it over still squares things up, at the price that they paid.
pub fn receiver(me: Housemate, edit tx: Tx, items: [OpenItem], price: Cents) -> Int {
  own = items.first_where(item => item.buyer_id == me.id) else return me.id
  balances = Map.of(ledger.statement(me, edit tx).balances, one => (one.housemate_id, one.cents))
  if errands.squares_up(balances[me.id], balances[own.receiver_id], price) {
    own.receiver_id
  } else {
    me.id
  }
}

// The items are all of one food.
pub fn tick_off(me: Housemate, edit tx: Tx, items: [OpenItem], package_id: Int) {
  first = items.first() else return
  tx.execute("""
    update {me.errands()} set package_id = {package_id}
    where food_id = {first.food_id} and place = any ({items.map(item => item.place)})
    """)
}

data LaterPackage is Row { id: Int, purchase: Purchase }

// Leaves the ticks as if this package had never been logged. If it ticked nothing off, they already
// are. Otherwise the food's later purchases also came after the list, and they tick it off again.
pub fn untick(me: Housemate, edit tx: Tx, food_id: Int, package_id: Int) {
  items = me.errands().where("food_id = {food_id}")
  ticks = tx.all<Int?>("select package_id from {items}")
  if not ticks.has(package_id) { return }
  tx.execute("update {items} set package_id = null where package_id >= {package_id}")

  // Each of these ticks off at least one item, so any more would find none open.
  drawn_on = row.required(tx.one<Date?>("select drawn_on from {items} limit 1"))
  later = tx.all<LaterPackage>("""
    select * from {me.packages()}
    where food_id = {food_id} and not is_private and shared_on is null and id > {package_id}
      and ({drawn_on}::date is null or {drawn_on} <= bought_on)
    order by id limit {ticks.size}
    """)
  for package in later {
    covered = covered_by(me, edit tx, package.purchase)
    tick_off(me, edit tx, covered, package.id)
  }
}
