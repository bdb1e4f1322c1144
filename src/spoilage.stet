// Food that's thrown out. A package only records the day that it spoiled. Who shares its cost is
// worked out when it's asked, so an absence that's logged afterward still counts.
import error
import json { Json }
import sql { Row }
import time { Date }
import server/db { Tx }
import server/http
import server/verbs { Verbs }
import ./absences
import ./access { Bearer, Housemate }
import ./days
import ./packages { PackageRow }
import ./portions { Immovable }
import ./rules/debts { Debt }
import ./rules/money { Cents }
import ./rules/waste { Spoiled }

pub fn add_routes(edit router: http.Router<Bearer>) {
  router.change("PUT /kitchens/:kitchen/packages/:id/spoilage", throw_out)
  router.query("GET /kitchens/:kitchen/packages/:id/spoilage", show_spoilage)
  router.change("DELETE /kitchens/:kitchen/packages/:id/spoilage", put_back)
}

data Report is Json { spoiled_on: Date? = none }
data Share is Json { housemate_id: Int, cents: Int }
data Spoilage is Json { spoiled_on: Date, cents: Int, shares: List<Share> }

// Reporting it again corrects the day. If meals on later days used it, they get other food.
fn throw_out(me: Housemate, edit tx: Tx, id: Int, report: Report) -> Spoilage {
  package = find_to_handle(me, edit tx, id)
  spoiled_on = day_of_spoiling(package, report, me.today)
  is_eaten_later = portions.was_eaten_after(me, edit tx, id, spoiled_on)
  if package.is_finished() and not is_eaten_later { fail packages.all_eaten() }

  tx.must_change("update {me.packages()} set spoiled_on = {spoiled_on} where id = {id}")
  if is_eaten_later {
    portions.move_off(me, edit tx, package.food_id, id, spoiled_on) catch Immovable(meal) {
      fail eaten_later(meal)
    }
  }

  show_spoilage(me, edit tx, id)
}

// Fails with 400 unless the package could have spoiled on the day that's reported.
fn day_of_spoiling(package: PackageRow, report: Report, today: Date) -> Date {
  day = days.not_in_future("spoiled_on", report.spoiled_on else package.spoiled_on, today)
  if day >= package.communal_on { return day }
  reason: error.Sentence = if day < package.bought_on {
    "That's before it was bought."
  } else {
    "That's before it was shared."
  }

  fail error.with_field(error.bad_request(reason), "spoiled_on")
}

fn eaten_later(meal: Immovable) -> error.Error {
  reason: error.Sentence = match meal {
    :kept(id) => "Meal {id} used it after that day, and can't be served again."
    :short(id) => "Meal {id} came after that day, and would be short without it."
  }

  error.conflict(reason, code: "eaten_later")
}

// Meals that the report moved stay where they are.
fn put_back(me: Housemate, edit tx: Tx, id: Int) {
  _ = error.found(find_to_handle(me, edit tx, id).spoiled_on)
  tx.must_change("update {me.packages()} set spoiled_on = null where id = {id}")
}

fn find_to_handle(me: Housemate, edit tx: Tx, id: Int) -> PackageRow {
  package = packages.find(me, edit tx, id)
  if package.is_private and package.owner_id != me.id {
    fail error.forbidden("That's someone else's private food.")
  }

  package
}

fn show_spoilage(me: Housemate, edit tx: Tx, id: Int) -> Spoilage {
  package = packages.find(me, edit tx, id)
  spoiled_on = error.found(package.spoiled_on)
  owed = shares_of(me, edit tx, me.packages().where("id = {id}").read_only())
  shares = owed.map(debt => Share { housemate_id: debt.debtor_id, cents: debt.cents })
  Spoilage { spoiled_on, cents: package.cents_left, shares }
}

data Loss is Row {
  id: Int,
  buyer_id: Int,
  owner_id: Int,
  cents_left: Cents,
  communal_on: Date,
  spoiled_on: Date,
}

fn Loss.spoiled(self) -> Spoiled {
  on_shelf = absences.between(@communal_on, @spoiled_on)
  Spoiled { buyer_id: @buyer_id, owner_id: @owner_id, cents: @cents_left, on_shelf }
}

const batch_size = 1000

// Returns what each housemate owes each owner for whichever of these packages spoiled. Nobody
// shares the loss of private food.
pub fn shares_of(me: Housemate, edit tx: Tx, rows: sql.Rows<access.Packages>) -> List<Debt> {
  residents = absences.residents(me, edit tx)
  var totals = debts.Totals(), after = 0

  // Other requests get their turn between batches, so a long history doesn't hold them up.
  loop {
    losses = tx.all<Loss>("""
      select *, {packages.communal_on} as communal_on from {rows}
      where spoiled_on is not null and not is_private and id > {after} order by id limit {batch_size}
      """)
    for loss in losses { totals.add(waste.share_out(loss.spoiled(), residents)) }
    if losses.size < batch_size { return totals.list() }
    after = losses[batch_size - 1].id
  }
}
