// Who owes whom. Nothing here is stored. It's worked out from what's been logged each time, so an
// entry that's late or undone can't leave a balance wrong.
import server/db { Tx }
import server/http
import server/verbs { Verbs }
import ./access { Bearer, Housemate }
import ./kitchens
import ./rules/debts { Debt, Statement }
import ./spoilage

pub fn add_routes(edit router: http.Router<Bearer>) {
  router.query("GET /kitchens/:kitchen/balances", statement)
}

pub fn statement(me: Housemate, edit tx: Tx) -> Statement {
  housemates = kitchens.people(me, edit tx).map(person => person.id)
  debts.settle(housemates, favors(me, edit tx))
}

// Returns what housemates have had from each other.
fn favors(me: Housemate, edit tx: Tx) -> List<Debt> {
  eaten(me, edit tx)
    + handed_over(me, edit tx)
    + spoilage.shares_of(me, edit tx, me.packages().read_only())
}

fn eaten(me: Housemate, edit tx: Tx) -> List<Debt> {
  tx.all<Debt>("""
    select eater_id as debtor_id, owner_id as creditor_id, sum(portion.cents)::bigint as cents
    from {me.portions()} join {me.packages()} on package.id = portion.package_id
    group by 1, 2
    """)
}

// A replacement that was bought for someone is a favor to them, which cancels what they were owed.
fn handed_over(me: Housemate, edit tx: Tx) -> List<Debt> {
  tx.all<Debt>("""
    select owner_id as debtor_id, buyer_id as creditor_id, sum(cents)::bigint as cents
    from {me.packages()} where owner_id <> buyer_id group by 1, 2
    """)
}
