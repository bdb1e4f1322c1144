// The shopping list. It's saved when it's drawn up, so that it holds still while people shop.
// Ticking it off is in ticks.stet.
import json { Json }
import sql { Row }
import time { Date }
import server/db { Tx }
import server/http { Created }
import server/verbs { Verbs }
import ./absences
import ./access { Bearer, Housemate }
import ./forecast { Supply }
import ./ledger
import ./plans
import ./rules/errands
import ./rules/measures { Grams, shown_grams }
import ./rules/needs { Horizon }

pub fn add_routes(edit router: http.Router<Bearer>) {
  router.with(http.Options { ignores_unknown_names: true }, group => {
    group.change("POST /kitchens/:kitchen/shopping-list", draw_up)
  })

  router.query("GET /kitchens/:kitchen/shopping-list", show_list)
}

// An item of the list. `place` keeps one food's items in the order that they were assigned. It has
// a package once it's been bought, and a day unless an older build stored it.
data ErrandRow is Row {
  food_id: Int,
  place: Int,
  specks: Int,
  cents: Int,
  buyer_id: Int,
  receiver_id: Int,
  drawn_on: Date?,
  package_id: Int? = none,
}

data Item is Json {
  food_id: Int,
  grams: Grams,
  cents: Int,
  buyer_id: Int,
  receiver_id: Int,
  package_id: Int?,
}

fn ErrandRow.view(self) -> Item {
  ErrandRow { food_id, specks, cents, buyer_id, receiver_id, package_id, .. } = self
  Item { food_id, grams: shown_grams(specks), cents, buyer_id, receiver_id, package_id }
}

data ShoppingList is Json { items: List<Item> }

fn show_list(me: Housemate, edit tx: Tx) -> ShoppingList {
  rows = tx.all<ErrandRow>("select * from {me.errands()} order by cents desc, food_id, place")
  ShoppingList { items: rows.map(errand => errand.view()) }
}

data NewList is Json { days: Horizon? = none }

// The new list replaces the last one.
fn draw_up(
  me: Housemate,
  edit tx: Tx,
  body: http.Body,
  new: http.Later<NewList>,
) -> Created<ShoppingList> {
  days = if body.bytes.is_empty() { none } else { new.read().days }
  wanted = to_buy(me, edit tx, days).sorted_by(supply => (-supply.latest_cents, supply.food_id))
  today = absences.between(me.today, me.today)
  at_home = absences.residents(me, edit tx).filter(resident => resident.was_home(today))
  assigned = errands.assign(
    wanted.map(supply => supply.latest_cents),
    ledger.statement(me, edit tx).balances,
    at_home.map(resident => resident.id),
  )

  rows = List.filled_by(wanted.size, at => ErrandRow {
    food_id: wanted[at].food_id,
    place: at,
    specks: wanted[at].latest_specks,
    cents: wanted[at].latest_cents,
    buyer_id: assigned[at].buyer_id,
    receiver_id: assigned[at].receiver_id,
    drawn_on: me.today,
  })

  tx.execute("delete from {me.errands()}")
  plans.insert_all(edit tx, me.errands(), rows)
  Created(show_list(me, edit tx))
}

// Returns a food's supply once for each package that's to be bought of it.
fn to_buy(me: Housemate, edit tx: Tx, days: Horizon?) -> List<Supply> {
  if days is some(horizon) {
    return forecast.for_days(me, edit tx, horizon)
      .flat_map(need => List.filled(need.packages, need.supply))
  }

  forecast.supplies(me, edit tx)
    .filter(supply => errands.is_running_low(supply.in_stock, supply.latest_specks))
}
