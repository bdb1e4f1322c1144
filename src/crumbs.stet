// A meal can take a crumb more than was eaten, to finish a package. Those are recorded, so that
// they can't add up to a shortage for a household that eats just what it bought.
import time { Date }
import server/db { Tx }
import ./access { Housemate }
import ./rules/forgiving { Entry }

// `specks` is what the meal took of the food, less what was eaten, so it may be negative.
pub fn record(
  me: Housemate,
  edit tx: Tx,
  meal_id: Int,
  food_id: Int,
  specks: Int,
  is_forgiven: Bool,
) {
  if specks == 0 { return }
  tx.execute("""
    insert into {me.crumbs()} (meal_id, food_id, specks, is_forgiven)
    values ({meal_id}, {food_id}, {specks}, {is_forgiven})
    """)
}

// Returns the food's entries, newest first, as a meal of these eaters on this day sees them. A meal
// that's served again keeps its id, so it's the portions' ids that say which was served last.
//
// An earlier meal has a keeper if it only used that eater's packages, and this one may use none of
// them. Its crumbs are out of reach until the keeper eats a meal that isn't like that, since they
// may then have made up for them from other food.
pub fn history(
  me: Housemate,
  edit tx: Tx,
  food_id: Int,
  eaters: List<Int>,
  eaten_on: Date,
) -> List<Entry> {
  tx.all<Entry>("""
    with earlier as (
      select meal_id, eater_ids, max(portion.id) as turn,
        case when min(owner_id) = max(owner_id) and min(owner_id) = any (eater_ids)
          and bool_and(bought_on > {eaten_on} or (is_private and owner_id <> all ({eaters}::int8[])))
        then min(owner_id) end as keeper_id
      from {me.portions()}
        join {me.packages()} on package.id = package_id
        join {me.meals()} on meal.id = meal_id
      where food_id = {food_id} group by 1, 2),
    strayed as (
      select eater_id, max(turn) as latest_turn from earlier, unnest(eater_ids) eater_id
      where keeper_id is distinct from eater_id group by 1)
    select specks, is_forgiven,
      keeper_id is null or coalesce(latest_turn, 0) > turn as is_in_reach
    from {me.crumbs()}
      join earlier on earlier.meal_id = crumb.meal_id
      left join strayed on eater_id = keeper_id
    where food_id = {food_id} order by turn desc
    """)
}
