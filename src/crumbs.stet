// A meal can take a crumb more than was eaten, to finish a package. Those are recorded, so that
// they can't add up to a shortage for a household that eats just what it bought.
import server/db { Tx }
import ./access { Housemate }
import ./dishes { Dish }
import ./rules/forgiving { Entry }
import ./rules/measures { Specks }
import ./rules/serving { Served }

// Records what the dish took, less what was eaten. That's negative if it was short.
pub fn record(me: Housemate, edit tx: Tx, dish: Dish, served: Served, is_forgiven: Bool) {
  specks = served.portions.sum(portion => portion.specks) - dish.amount
  if specks == 0 { return }
  tx.execute("""
    insert into {me.crumbs()} (meal_id, food_id, specks, is_forgiven)
    values ({dish.meal_id}, {dish.food_id}, {specks}, {is_forgiven})
    """)
}

pub fn forget_meal(me: Housemate, edit tx: Tx, meal_id: Int) {
  tx.execute("delete from {me.crumbs()} where meal_id = {meal_id}")
}

// Their meals keep the crumbs of any other foods.
pub fn forget_dishes(me: Housemate, edit tx: Tx, dishes: [Dish]) {
  for food_id, same_food in dishes.group_by(dish => dish.food_id) {
    tx.execute("""
      delete from {me.crumbs()}
      where food_id = {food_id} and meal_id = any ({same_food.map(dish => dish.meal_id)})
      """)
  }
}

// Says whether a dish that's short goes ahead with what's in stock. It does if all of these hold:
// - There's some in stock, since finished packages give nothing to a later meal.
// - It's short by just what the crumbs that are in its reach have come to since some meal.
// - All that's been forgiven of the food would still be no more than the crumbs that were taken.
//
// The portions of the food's earlier dishes have to have been saved.
pub fn excuse_shortage(me: Housemate, edit tx: Tx, dish: Dish, in_stock: Specks) -> Bool {
  in_stock > 0 and forgiving.forgives(history(me, edit tx, dish), dish.amount - in_stock)
}

// Returns the food's entries, newest first, as this dish sees them. A meal that's served again
// keeps its id, so it's the portions' ids that say which was served last.
//
// An earlier meal has a keeper if it only used that eater's packages, and this one may use none of
// them. Its crumbs are out of reach until the keeper eats a meal that isn't like that, since they
// may then have made up for them from other food.
fn history(me: Housemate, edit tx: Tx, dish: Dish) -> List<Entry> {
  Dish { food_id, eater_ids: eaters, eaten_on, .. } = dish
  tx.all<Entry>("""
    with earlier as (
      select meal_id, eater_ids, max(portion.id) as turn,
        case when min(owner_id) = max(owner_id) and min(owner_id) = any (eater_ids)
          and bool_and(bought_on > {eaten_on} or (is_private and owner_id <> all ({eaters}::int8[])))
        then min(owner_id) end as keeper_id
      from {me.portions()}
        join {me.packages()} on package.id = package_id
        join {me.meals()} on meal.id = meal_id
      where food_id = {food_id} group by 1, 2),
    strayed as (
      select eater_id, max(turn) as latest_turn from earlier, unnest(eater_ids) eater_id
      where keeper_id is distinct from eater_id group by 1)
    select specks, is_forgiven,
      keeper_id is null or coalesce(latest_turn, 0) > turn as is_in_reach
    from {me.crumbs()}
      join earlier on earlier.meal_id = crumb.meal_id
      left join strayed on eater_id = keeper_id
    where food_id = {food_id} order by turn desc
    """)
}
