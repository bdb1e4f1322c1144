// Who is calling, and which rows they may reach. A statement takes each table from one of these
// functions, and the library adds the kitchen's condition, so a handler can't forget it.

import error
import keys
import sql { Row }
import time { Date }
import tzdata
import server/auth
import server/db { Tx }
import server/http { SignedIn, Staff }
import server/owned
import server/row
import server/row_ids
import server/tables
import server/verbs
import ./plans

// ## Signing in

// The operator runs the service, and lives in no kitchen.
pub const operator_role = 1
const housemate_role = 0

// Who sent a request, as of when its headers arrived.
pub type Bearer = operator | housemate(TokenOwner)
pub data TokenOwner is Row { id: Int, kitchen_id: Int, token_hash: [u8; 32] }

fn Bearer.account_id(self) -> Text {
  match self {
    :operator => "0"
    :housemate(owner) => "{owner.id}"
  }
}

// An overloaded server shares itself out among kitchens, however many live in each.
fn Bearer.tenant(self) -> Text {
  match self {
    :operator => "operator"
    :housemate(owner) => "kitchen {owner.kitchen_id}"
  }
}

// The operator's token is a setting. Every other is stored, as its hash.
pub fn sign_in(request: http.SignInRequest, admin_token: keys.Key) -> auth.SignIn<Bearer> {
  proof = auth.verify_key("ADMIN_TOKEN", request.bearer(), admin_token) catch e {
    return auth.key_unavailable(e)
  }

  if proof is not none {
    return auth.by_proof_lookup_with_id(
      proof,
      _ => :found(Bearer.operator, operator_role),
      Bearer.account_id,
    )
  }

  auth.by_hash_with_id(request.bearer(), find_housemate, Bearer.account_id)
    .limit_by_tenant(Bearer.tenant)
}

fn find_housemate(take hash: [u8; 32]) -> auth.LookupResult<Bearer> {
  owner = Housemates.whole().find_by_token<TokenOwner>("token_hash", hash) else return :unknown
  :found(:housemate(owner), housemate_role)
}

// ## Housemates

// Someone who lives in the kitchen that the path names. Anyone else gets 404. In a change, the
// kitchen is locked until the commit, so its writes take turns.
pub check Housemate { pub id: Int, pub today: Date, kitchen: owned.TenantOf<Household> }

data InKitchen { kitchen: Int }

pub Housemate is verbs.Caller<Bearer> {
  checks = ["housemate"]

  fn admit(take by: SignedIn<Bearer>, given: InKitchen, edit tx: Tx) -> Housemate {
    :housemate(sender) = by.id else fail error.not_found()
    (kitchen, _) = Housemates.admit_in(edit tx, by.owner(), "{given.kitchen}")

    // Their token may have been replaced while the request arrived, or waited for the lock. Their
    // row is locked too, so it can't be replaced from here on.
    current = tx.find<TokenOwner>(Housemates.readable(kitchen), sender.id)
    if current != sender { fail error.new(401) }

    plans.fit_each_statement(edit tx)
    time_zone = row.required(tx.one<Text>("select time_zone from {Kitchens.readable(kitchen)}"))
    Housemate { id: sender.id, today: today_in(time_zone), kitchen }
  }
}

pub fn today_in(time_zone: Str) -> Date {
  zone = tzdata.load(time_zone) else panic("a time zone is checked before it's saved")
  zone.to_local(Clock.now()).date
}

// ## Tables

pub type Household {}
pub Household is auth.TenantKind { name = "household" }

pub type Kitchens {}

Kitchens is tables.OfTenant {
  Tenant = Household
  name = "kitchen"
  tenant_column = "id"
}

pub fn Housemate.kitchens(self) -> sql.Rows<Kitchens> { Kitchens.readable(@kitchen) }

pub type Housemates {}

Housemates is tables.OfTenant {
  Tenant = Household
  name = "housemate"
  tenant_column = "kitchen_id"
}

Housemates is tables.Admits { member_column = "id" }

pub fn Housemate.housemates(self) -> sql.Writable<Housemates> { Housemates.writable(@kitchen) }

pub type Foods {}

Foods is tables.OfTenant {
  Tenant = Household
  name = "food"
  tenant_column = "kitchen_id"
}

pub Foods is row_ids.Table {
  Key = Int
  fn column() -> row_ids.Column { Foods.whole().ids_in("id") }
}

pub fn Housemate.foods(self) -> sql.Writable<Foods> { Foods.writable(@kitchen) }

pub type Packages {}

Packages is tables.OfTenant {
  Tenant = Household
  name = "package"
  tenant_column = "kitchen_id"
}

pub fn Housemate.packages(self) -> sql.Writable<Packages> { Packages.writable(@kitchen) }

pub type Meals {}

Meals is tables.OfTenant {
  Tenant = Household
  name = "meal"
  tenant_column = "kitchen_id"
}

pub Meals is row_ids.Table {
  Key = Int
  fn column() -> row_ids.Column { Meals.whole().ids_in("id") }
}

pub fn Housemate.meals(self) -> sql.Writable<Meals> { Meals.writable(@kitchen) }

pub type Portions {}

Portions is tables.OfTenant {
  Tenant = Household
  name = "portion"
  tenant_column = "kitchen_id"
}

pub fn Housemate.portions(self) -> sql.Writable<Portions> { Portions.writable(@kitchen) }

pub type Crumbs {}

Crumbs is tables.OfTenant {
  Tenant = Household
  name = "crumb"
  tenant_column = "kitchen_id"
}

pub fn Housemate.crumbs(self) -> sql.Writable<Crumbs> { Crumbs.writable(@kitchen) }

pub type Absences {}

Absences is tables.OfTenant {
  Tenant = Household
  name = "absence"
  tenant_column = "kitchen_id"
}

pub fn Housemate.absences(self) -> sql.Rows<Absences> { Absences.readable(@kitchen) }

pub fn Housemate.own_absences(self) -> sql.Writable<Absences> {
  Absences.writable(@kitchen).restrict_to("housemate_id = {@id}")
}

pub type Errands {}

Errands is tables.OfTenant {
  Tenant = Household
  name = "errand"
  tenant_column = "kitchen_id"
}

pub fn Housemate.errands(self) -> sql.Writable<Errands> { Errands.writable(@kitchen) }

// ## The operator

pub data EmptyKitchen { id: Int, housemates: sql.Writable<Housemates>, foods: sql.Writable<Foods> }

pub fn add_kitchen(_: Staff<Bearer>, edit tx: Tx, name: Str, time_zone: Str) -> EmptyKitchen {
  kitchen = Kitchens.add_tenant(edit tx, "name = {name}, time_zone = {time_zone}")
  EmptyKitchen {
    id: kitchen.id.to_int() else panic("every id is a bigint"),
    housemates: Housemates.writable(kitchen),
    foods: Foods.writable(kitchen),
  }
}

pub fn all_housemates(operator: Staff<Bearer>) -> sql.Writable<Housemates, sql.Everyone> {
  Housemates.whole().for_staff(operator)
}
