// Who is calling, and which rows they may reach. A statement takes each table from one of these
// functions, and the library adds the kitchen's condition, so a handler can't forget it.

import keys
import server/auth
import server/db { Tx }
import server/http { Staff }
import server/owned
import server/tables

// ## Signing in

// The operator runs the service, and lives in no kitchen.
pub const operator_role = 1
const operator_id: Str = "0"

// The operator's token is a setting.
pub fn sign_in(request: http.SignInRequest, admin_token: keys.Key) -> auth.SignIn<Text> {
  proof = auth.verify_key("ADMIN_TOKEN", request.bearer(), admin_token) catch e {
    return auth.key_unavailable(e)
  }

  auth.by_proof_lookup(proof, _ => :found(copy operator_id, operator_role))
}

// ## Tables

pub type Household {}
pub Household is auth.TenantKind { name = "household" }

pub type Kitchens {}

Kitchens is tables.OfTenant {
  Tenant = Household
  name = "kitchen"
  tenant_column = "id"
}

pub fn add_kitchen(
  _: Staff<Text>,
  edit tx: Tx,
  name: Str,
  time_zone: Str,
) -> owned.TenantOf<Household> {
  Kitchens.add_tenant(edit tx, "name = {name}, time_zone = {time_zone}")
}
