// Purchases tick items off the shopping list. One that runs its buyer's own errand may also be
// handed over to the housemate whom it's for.
import error
import sql { Row }
import time { Date }
import server/db { Tx }
import ./access { Housemate }
import ./ledger
import ./packages { PackageRow }
import ./rules/errands
import ./rules/measures { Specks }
import ./rules/money { Cents }

pub data Purchase is Row {
  food_id: Int,
  buyer_id: Int,
  is_private: Bool,
  bought_on: Date,
  shared_on: Date? = none,
  specks: Specks,
  cents: Cents,
}

// The condition on which a purchase may tick its food off a list. Whoever buys the food, nobody
// else has to. But it doesn't count if it was bought as private food, even once it's shared, or if
// it was bought before the list's day. A list that an older build stored has no day.
const may_tick_off: Sql = """
  not is_private and shared_on is null and (drawn_on is null or drawn_on <= bought_on)
  """

// Has `save` store a new purchase for whoever is to own it, and ticks off the items that it covers.
pub fn count_purchase(
  me: Housemate,
  edit tx: Tx,
  purchase: Purchase,
  save: fn(edit Tx, Int) -> PackageRow fails error.Error,
) -> PackageRow {
  items = covered_by(me, edit tx, purchase)
  owner_id = owner_of(me, edit tx, purchase, items)
  package = save(edit tx, owner_id)
  tick_off(me, edit tx, items, package.id)
  package
}

data LaterPurchase is Row { id: Int, purchase: Purchase }

// Leaves the ticks as if this package had never been logged. If it ticked nothing off, they already
// are. Otherwise the food's later purchases also came after the list, and they tick it off again.
// No package changes its owner.
pub fn forget_purchase(me: Housemate, edit tx: Tx, package: PackageRow) {
  items = me.errands().where("food_id = {package.food_id}")
  ticks = tx.all<Int?>("select package_id from {items}")
  if not ticks.has(package.id) { return }
  tx.execute("update {items} set package_id = null where package_id >= {package.id}")

  // Each of these ticks off at least one item, so any more would find none open.
  later = tx.all<LaterPurchase>("""
    select * from {me.packages()}, (select drawn_on from {items} limit 1) list
    where food_id = {package.food_id} and id > {package.id} and {may_tick_off}
    order by id limit {ticks.size}
    """)
  for one in later {
    covered = covered_by(me, edit tx, one.purchase)
    tick_off(me, edit tx, covered, one.id)
  }
}

data OpenItem is Row { food_id: Int, place: Int, buyer_id: Int, receiver_id: Int, specks: Specks }

// Returns the items that a purchase ticks off, in the order that it takes them.
fn covered_by(me: Housemate, edit tx: Tx, purchase: Purchase) -> List<OpenItem> {
  Purchase { food_id, buyer_id, is_private, bought_on, shared_on, specks, .. } = purchase
  open = tx.all<OpenItem>("""
    select errand.* from {me.errands()},
      (values ({is_private}::bool, {bought_on}::date, {shared_on}::date))
        purchase (is_private, bought_on, shared_on)
    where food_id = {food_id} and package_id is null and {may_tick_off}
    order by place
    """)

  // All of a food's items are the same size.
  first = open.first() else return []
  errands.ticked_off(open.map(item => item.buyer_id), buyer_id, specks, first.specks)
    .map(at => open[at])
}

// Returns who is to own a purchase that covers these items. That's its buyer, unless one is their
// errand and handing it over still squares things up, at the price that they paid.
fn owner_of(me: Housemate, edit tx: Tx, purchase: Purchase, items: [OpenItem]) -> Int {
  Purchase { buyer_id, cents, .. } = purchase
  own = items.first_where(item => item.buyer_id == buyer_id) else return buyer_id
  balances = Map.of(ledger.statement(me, edit tx).balances, one => (one.housemate_id, one.cents))
  if errands.squares_up(balances[buyer_id], balances[own.receiver_id], cents) {
    own.receiver_id
  } else {
    buyer_id
  }
}

// The items are all of one food.
fn tick_off(me: Housemate, edit tx: Tx, items: [OpenItem], package_id: Int) {
  first = items.first() else return
  tx.execute("""
    update {me.errands()} set package_id = {package_id}
    where food_id = {first.food_id} and place = any ({items.map(item => item.place)})
    """)
}
