// A dish is what one meal ate of one food. Each is served by itself.
import sql { Row }
import time { Date }
import ./quotas
import ./rules/measures { Specks }
import ./rules/serving { Package }

pub type Eaters = List<Int>
  where 1 <= it.size <= quotas.housemates and serving.are_distinct(it), "must name each eater once"

// If it's being served again, `used_ids` are the packages that it had.
pub data Dish {
  meal_id: Int,
  food_id: Int,
  eaten_on: Date,
  eater_ids: Eaters,
  amount: Specks,
  used_ids: List<Int> = [],
}

pub Dish is Row

// A meal that used a package on the day that it spoiled was in time for it.
pub fn Dish.has_on_shelf(self, package: Package) -> Bool {
  if package.specks_left == 0 or package.bought_on > @eaten_on { return false }
  spoiled_on = package.spoiled_on else return true
  spoiled_on > @eaten_on or (spoiled_on == @eaten_on and @used_ids.has(package.id))
}
