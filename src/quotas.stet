// How much one kitchen may store. Each is many years' worth for a large household.
import error
import sql
import server/db { Tx }
import server/rate
import server/row

pub const housemates = 40
pub const absences_each = 200
pub const foods = 1000
pub const packages = 50_000

// A portion is what one eater had from one package, and every meal has at least one.
pub const portions = 500_000

// One request may take back this many portions, to serve them again.
pub const taken_back = 2000

// A write with an idempotency key has its reply stored for a day, and that may be a megabyte.
pub const keyed_writes = rate.Rate { name: "keyed writes", n: 2000, per: 24h }

// Fails unless `added` more rows fit. The kitchen's lock keeps that true until the commit.
pub fn require_room<T: sql.Named>(edit tx: Tx, rows: sql.Rows<T>, limit: Int, added: Int = 1) {
  used = row.required(tx.one<Int>("select count(*) from {rows}"))
  if used + added > limit {
    fail error.conflict("The kitchen has no room for more of these.", code: "over_quota")
  }
}
