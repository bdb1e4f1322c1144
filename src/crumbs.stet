// A meal can take a crumb more than was eaten, to finish a package. Those are recorded, so that
// they can't add up to a shortage for a household that eats just what it bought.
import server/db { Tx }
import ./access { Housemate }
import ./rules/forgiving { Entry }
import ./rules/measures { Specks }

pub fn record(me: Housemate, edit tx: Tx, meal_id: Int, food_id: Int, entry: Entry) {
  if entry.specks == 0 { return }
  tx.execute("""
    insert into {me.crumbs()} (meal_id, food_id, specks, is_forgiven)
    values ({meal_id}, {food_id}, {entry.specks}, {entry.is_forgiven})
    """)
}

// Is what's missing just what the crumbs have come to, since some meal?
pub fn explain(me: Housemate, edit tx: Tx, food_id: Int, missing: Specks) -> Bool {
  history =
    tx.all<Entry>("select * from {me.crumbs()} where food_id = {food_id} order by meal_id desc")
  forgiving.forgives(history, missing)
}
