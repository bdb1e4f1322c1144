// Forecasts how much of a food the household will eat, and how many packages that takes.
import time { DayNumber }
import ./errands
import ./measures { Specks, TotalSpecks, milligram }
import ./waste { Days, Resident }

// How many days a forecast looks at, beginning with today.
pub type Horizon = Int where 1 <= it <= 31

const days_looked_back = 28
const most_packages = 20

// The days on which a housemate is home, of those before today and those that are forecast.
pub data Calendar { id: Int, past: List<DayNumber>, coming: List<DayNumber> }

pub fn Calendar.new(resident: Resident, today: DayNumber, horizon: Horizon) -> Calendar {
  claim result.id == resident.id
  claim every day: DayNumber {
    result.past.has(day) == (today - 28 <= day < today and resident.is_home(day))
  }

  claim every day: DayNumber {
    result.coming.has(day) == (today <= day < today + horizon and resident.is_home(day))
  }

  claim has_each_once(result.past) and has_each_once(result.coming)

  Calendar {
    id: resident.id,
    past: days_home(resident, Days { first: today - days_looked_back, last: today - 1 }),
    coming: days_home(resident, Days { first: today, last: today + horizon - 1 }),
  }
}

spec fn has_each_once(days: [DayNumber]) -> Bool {
  every i in 0..days.size {
    every j in 0..i { days[j] != days[i] }
  }
}

fn days_home(resident: Resident, days: Days) -> List<DayNumber> {
  claim has_each_once(result)
  claim every day: DayNumber {
    result.has(day) == (days.first <= day <= days.last and resident.is_home(day))
  }

  var home = List<DayNumber>()
  for day in days.first..days.last + 1 {
    if resident.was_home(Days { first: day, last: day }) { home.push(day) }
  }

  home
}

// What a housemate had of a food on its past days at home, and how many days they're home.
pub data Appetite { specks: TotalSpecks, past_days: Size, coming_days: Size }

// A food's past days begin no earlier than the day when it first had a communal package.
pub fn Calendar.appetite(self, specks: TotalSpecks, communal_since: DayNumber) -> Appetite {
  Appetite {
    specks,
    past_days: @past.count(day => day >= communal_since),
    coming_days: @coming.size,
  }
}

pub fn milligrams_needed(household: [Appetite]) -> i128 {
  claim result == household.sum(one => need_of(one, household))

  // Nothing is needed of a food that nobody ate, or for days when nobody is home.
  claim if household.all(one => one.specks == 0) { result == 0 }
  claim if household.all(one => one.coming_days == 0) { result == 0 }

  all_specks = household.sum(one => i128(one.specks))
  all_days = household.sum(one => Int(one.past_days))
  var needed: i128 = 0
  for one in household {
    if one.past_days > 0 {
      needed += one.specks * one.coming_days / one.past_days / milligram
    } else if all_days > 0 {
      needed += all_specks * one.coming_days / all_days / milligram
    }
  }

  needed
}

// Their rate, or the household's if they have none, times their coming days, in whole milligrams.
spec fn need_of(one: Appetite, household: [Appetite]) -> Int {
  is_new = one.past_days == 0
  specks = if is_new { household.sum(other => other.specks) } else { one.specks }
  days = if is_new { household.sum(other => other.past_days) } else { one.past_days }
  if days == 0 { 0 } else { specks * one.coming_days / days / milligram }
}

pub fn packages_to_buy(milligrams: i128, in_stock: TotalSpecks, usual_package: Specks) -> Size {
  require usual_package > 0
  spec needed = milligrams * milligram
  spec is_low = 4 * in_stock <= usual_package
  claim result <= 20 and (result >= 1 or not is_low)

  // They leave enough, unless the limit is in the way.
  claim in_stock + result * usual_package >= needed or result == 20

  // None is to spare, except the one for a food that's running low.
  claim result == 0 or in_stock + (result - 1) * usual_package < needed or (result == 1 and is_low)

  missing = milligrams * milligram - in_stock
  if missing <= 0 {
    return if errands.is_running_low(in_stock, usual_package) { 1 } else { 0 }
  }

  Size(min((missing - 1) / usual_package + 1, most_packages))
}
