// Purchases tick items off the shopping list. One that runs its buyer's own errand may also be
// handed over to the housemate whom it's for.
import sql { Row }
import server/db { Tx }
import ./access { Housemate }
import ./ledger
import ./packages { PackageRow }
import ./rules/errands
import ./rules/measures { Specks }

// Returns the packages that may tick off a food's items. Whoever buys it, nobody else has to. But a
// package doesn't count if it was bought as private food, even once it's shared, or if it was
// bought before the list's day. A list that an older build stored has no day.
fn may_tick_off(me: Housemate, food_id: Int) -> sql.Rows<PackageRow> {
  packages.rows(me).where("""
    food_id = {food_id} and not is_private and shared_on is null
      and bought_on >= coalesce(
        (select errand.drawn_on from {me.errands()} where errand.food_id = {food_id} limit 1),
        '-infinity')
    """)
}

// Ticks off what a package that has just been saved covers. If that's an errand of its buyer's, and
// handing it over still squares things up at the price that they paid, it becomes the receiver's.
// Returns the package as it then is.
pub fn count_purchase(me: Housemate, edit tx: Tx, package: PackageRow) -> PackageRow {
  ticked = tick_off(me, edit tx, package)
  own = ticked.first_where(item => item.buyer_id == package.buyer_id) else return package
  balances = Map.of(ledger.statement(me, edit tx).balances, one => (one.housemate_id, one.cents))
  if not errands.squares_up(balances[own.buyer_id], balances[own.receiver_id], package.cents) {
    return package
  }

  tx.must_change("update {me.packages()} set owner_id = {own.receiver_id} where id = {package.id}")
  PackageRow { ..package, owner_id: own.receiver_id }
}

// Leaves the ticks as if this package had never been logged. If it ticked nothing off, they already
// are. Otherwise the food's later purchases also came after the list, and they tick it off again.
// No package changes its owner.
pub fn forget_purchase(me: Housemate, edit tx: Tx, package: PackageRow) {
  items = me.errands().where("food_id = {package.food_id}")
  ticks = tx.all<Int?>("select package_id from {items}")
  if not ticks.has(package.id) { return }
  tx.execute("update {items} set package_id = null where package_id >= {package.id}")

  // Each of these ticks off at least one item, so any more would find none open.
  later = tx.all<PackageRow>("""
    select * from {may_tick_off(me, package.food_id)} package
    where id > {package.id} order by id limit {ticks.size}
    """)
  for purchase in later { _ = tick_off(me, edit tx, purchase) }
}

data OpenItem is Row { place: Int, buyer_id: Int, receiver_id: Int, specks: Specks }

// Returns the items that the package has ticked off, in the order that it took them.
fn tick_off(me: Housemate, edit tx: Tx, package: PackageRow) -> List<OpenItem> {
  PackageRow { id, food_id, buyer_id, specks, .. } = package
  open = tx.all<OpenItem>("""
    select * from {me.errands()}
    where food_id = {food_id} and package_id is null
      and exists (select from {may_tick_off(me, food_id)} package where package.id = {id})
    order by place
    """)

  // All of a food's items are the same size.
  first = open.first() else return []
  ticked = errands.ticked_off(open.map(item => item.buyer_id), buyer_id, specks, first.specks)
    .map(at => open[at])
  tx.execute("""
    update {me.errands()} set package_id = {id}
    where food_id = {food_id} and place = any ({ticked.map(item => item.place)})
    """)
  ticked
}
