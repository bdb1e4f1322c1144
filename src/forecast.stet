// What the household will eat before the next shop. It's worked out from the meals each time.
import json { Json }
import sql { Row }
import time { Date }
import server/db { Tx }
import server/http
import server/verbs { Verbs }
import ./absences
import ./access { Bearer, Housemate }
import ./packages
import ./rules/measures { Grams, Specks, TotalSpecks, shown_grams }
import ./rules/money { Cents }
import ./rules/needs { Calendar, Horizon }

pub fn add_routes(edit router: http.Router<Bearer>) {
  router.query("GET /kitchens/:kitchen/forecast", show_forecast)
}

data Wanted is http.Query { days: Horizon = 7 }
data Item is Json { food_id: Int, grams_needed: Grams, grams_in_stock: Grams, packages: Int }
data Forecast is Json { items: List<Item> }

fn show_forecast(me: Housemate, edit tx: Tx, wanted: Wanted) -> Forecast {
  Forecast {
    items: for_days(me, edit tx, wanted.days).map(need => Item {
      food_id: need.supply.food_id,
      grams_needed: Grams.units(Int(need.milligrams)),
      grams_in_stock: shown_grams(need.supply.in_stock),
      packages: need.packages,
    }),
  }
}

// `communal_since` is the first day on which its food had a communal package, bought or shared.
data CommunalPackage is Row {
  id: Int,
  food_id: Int,
  bought_on: Date,
  spoiled_on: Date?,
  specks: Int,
  cents: Int,
  specks_left: Int,
  communal_since: Date,
}

fn communal_packages(me: Housemate) -> sql.Rows<CommunalPackage> {
  """
    select id, food_id, bought_on, spoiled_on, specks, cents, specks_left,
      min({packages.communal_on}) over (partition by food_id) as communal_since
    from {me.packages()} where not is_private
    """
}

// How much is left in all of a food's communal packages, and the size and price of the latest.
pub data Supply is Row {
  food_id: Int,
  in_stock: TotalSpecks,
  latest_specks: Specks,
  latest_cents: Cents,
  communal_since: Date,
}

// Returns each restocked food that has a communal package, in the order of their ids.
pub fn supplies(me: Housemate, edit tx: Tx) -> List<Supply> {
  tx.all<Supply>("""
    select food_id, in_stock::text, specks as latest_specks, cents as latest_cents, communal_since
    from (
      select distinct on (food_id) food_id, specks, cents, communal_since,
        sum(case when spoiled_on is null then specks_left else 0 end) over same_food as in_stock
      from {communal_packages(me)} package join {me.foods()} on food.id = package.food_id
      where is_restocked
      window same_food as (partition by food_id)
      order by food_id, bought_on desc, package.id desc) latest
    order by food_id
    """)
}

pub data Need { supply: Supply, milligrams: i128, packages: Size }

pub fn for_days(me: Housemate, edit tx: Tx, days: Horizon) -> List<Need> {
  today = me.today.day_number()
  calendars = absences.residents(me, edit tx).map(resident => Calendar(resident, today, days))
  eaten = eaten_at_home(me, edit tx, calendars)
  supplies(me, edit tx).map(supply => {
    communal_since = supply.communal_since.day_number()
    milligrams = needs.milligrams_needed(calendars.map(calendar => {
      calendar.appetite(eaten.get((supply.food_id, calendar.id)) else 0, communal_since)
    }))

    Need {
      supply,
      milligrams,
      packages: needs.packages_to_buy(milligrams, supply.in_stock, supply.latest_specks),
    }
  })
}

data Eaten is Row { food_id: Int, eater_id: Int, specks: TotalSpecks }

// Returns what was had as communal food on each eater's past days at home, by food and eater.
// A late meal may use a shared package before the food's own past days begin, and is left out.
fn eaten_at_home(
  me: Housemate,
  edit tx: Tx,
  calendars: [Calendar],
) -> Map<(Int, Int), TotalSpecks> {
  ids = calendars.flat_map(calendar => calendar.past.map(_ => calendar.id))
  days = calendars.flat_map(calendar => calendar.past.map(day => Date.from_day_number(day)))
  first_day = days.min() else return Map()

  // Without `is true`, Postgres joins the days, and goes through the portions up to 40 times.
  rows = tx.all<Eaten>("""
    select food_id, eater_id, sum(portion.specks - private_specks)::text as specks
    from {me.portions()}
      join {communal_packages(me)} package on package.id = package_id
      join {me.meals()} on meal.id = meal_id
    where eaten_on >= {first_day} and eaten_on >= communal_since
      and ((eater_id, eaten_on) in (select * from unnest({ids}::int8[], {days}::date[]))) is true
    group by 1, 2
    """)
  Map.of(rows, one => ((one.food_id, one.eater_id), one.specks))
}
