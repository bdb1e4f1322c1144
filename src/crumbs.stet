// A meal can take a crumb more than was eaten, to finish a package. Those are recorded, so that
// they can't add up to a shortage for a household that eats just what it bought.
import server/db { Tx }
import ./access { Housemate }
import ./rules/measures { Specks }

// `specks` is what the meal took of the food, less what was eaten, so it may be negative.
pub fn record(me: Housemate, edit tx: Tx, meal_id: Int, food_id: Int, specks: Int) {
  if specks == 0 { return }
  tx.execute("""
    insert into {me.crumbs()} (meal_id, food_id, specks) values ({meal_id}, {food_id}, {specks})
    """)
}

// Is what's missing just what the crumbs have come to, since some meal?
pub fn explain(me: Housemate, edit tx: Tx, food_id: Int, missing: Specks) -> Bool {
  since = tx.one<Int>("""
    select meal_id from (
      select meal_id, sum(specks) over (order by meal_id desc) as total
      from {me.crumbs()} where food_id = {food_id}) running
    where total = {missing} limit 1
    """)
  since is not none
}
