// Postgres keeps one plan for a statement that it's often sent, and makes that for the average
// kitchen. Among many small ones, it can take a large one a hundred times as long.
import sql
import server/db { Tx }

// Has the rest of the transaction's statements planned for the kitchen that they name. It isn't a
// setting of the connection, since that couldn't go through a pooler.
pub fn fit_each_statement(edit tx: Tx) {
  _ = tx.one<Text>("select set_config('plan_cache_mode', 'force_custom_plan', true)")
}

// A new row's foreign keys are checked by statements too, and one plan suits every row. Planning
// for each would add several seconds to the largest meal.
pub fn insert_all<T: sql.Named, R: sql.Row>(edit tx: Tx, rows: sql.Writable<T>, items: [R]) {
  if items.is_empty() { return }
  tx.execute("set local plan_cache_mode = auto")
  _ = tx.insert_all(rows, items)
  tx.execute("set local plan_cache_mode = force_custom_plan")
}
