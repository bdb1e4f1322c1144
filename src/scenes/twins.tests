// Any sequence of steps goes on the server as it does in the plain kitchen of ../model.tests.
import tasks
import server/scenarios { Reply, move_clock }
import server/test_db
import ../main { with_server }
import ../model
import ../rules/measures
import ./helpers {
  Few, Horizon, Mate, Nth, Seat, SomeGrams, balance_by_receipts, eggs, milk, open_kitchen, seated,
}

with main

type SomeFood = Int where milk <= it <= eggs

// The steps begin on day 5. Their days move on with the clock, so that 5 is always today. Counting
// from -4 to 1 would have three times as many steps drawn for tomorrow, and refused.
type NearDay = Int where 1 <= it <= 6

// A milliliter of either food weighs a whole number of milligrams and a crumb.
type Measure = grams(SomeGrams) | ml(SomeGrams)

// The last two go by the weights that people see, which is how crumbs and shortages come about.
type Helping = measured(Measure) | as_shown(Nth) | all_shown_and(Milligrams)
type Milligrams = Int where 0 <= it <= 2

type Step =
  | buy(Seat, SomeFood, Measure, u8, Bool, NearDay)
  | eat([Seat; 3], SomeFood, Helping, NearDay)
  | spoil(Seat, Nth, NearDay)
  | put_back(Seat, Nth)
  | share(Seat, Nth)
  | leave(Seat, NearDay, NearDay)
  | undo_meal(Seat, Nth)
  | undo_purchase(Seat, Nth)
  | draw_up(Horizon?)
  | next_day

// Every step is checked, so these cover the shorter sequences too.
type Steps = List<Step> where 20 <= it.size <= 30

// Returns what a request says, and what that weighs in specks.
fn Measure.of(self, food: SomeFood) -> (Text, Int) {
  match self {
    :grams(count) => ("{count} g", count * 1000 * model.milligram)
    :ml(count) => ("{count} ml", count * if food == milk { 248_000_000 } else { 220_000_000 })
  }
}

// A kitchen on the server, and a model that has taken the same steps.
data Twins { mates: List<Mate>, plain: model.Kitchen }

fn Twins.new(moved_in: [NearDay; 3]) -> Twins {
  move_clock(24h * model.first_today)
  ann = open_kitchen("Ann", moved_in[0])
  _ = ann.put("/foods/{eggs}", `{"name":"eggs","grams_per_cup":220}`)
  mates: List<Mate> = [ann, ann.add("Bo", moved_in[1]), ann.add("Cy", moved_in[2])]
  people = List.filled_by(3, seat => model.Person { id: mates[seat].id, moved_in: moved_in[seat] })
  Twins { mates, plain: model.Kitchen { people } }
}

// Returns the day that a step means.
fn Twins.day(self, day: NearDay) -> Int { day + @plain.today - model.first_today }

fn Twins.package_id(self, nth: Nth) -> Int {
  @plain.packages.get(nth % max(@plain.packages.size, 1))?.id else 0
}

fn Twins.meal_id(self, nth: Nth) -> Int {
  @plain.meals.get(nth % max(@plain.meals.size, 1))?.id else 0
}

// Returns the size that a request gives, and the meal for the model, which has no id yet.
fn Twins.plan(
  self,
  seats: [Seat; 3],
  food: SomeFood,
  helping: Helping,
  day: NearDay,
) -> (Text, model.Meal) {
  meal = model.Meal {
    id: 0,
    eaters: seated(@mates, seats).map(mate => mate.id),
    food,
    day: @day(day),
    specks: 0,
  }

  shelf = @plain.shelf(meal).map(package => model.shown(@plain.left(package)))
  (size, specks) = match helping {
    :measured(measure) => measure.of(food)
    :as_shown(nth) => by_weight(shelf.get(nth % max(shelf.size, 1)) else 1)
    :all_shown_and(more) => by_weight(max(model.shown(@plain.stock(meal)) + more, 1))
  }

  (size, model.Meal { ..meal, specks })
}

fn by_weight(milligrams: Int) -> (Text, Int) {
  ("{measures.Grams.units(milligrams)} g", milligrams * model.milligram)
}

fn Twins.send(self, step: Step) -> Reply {
  match step {
    :buy(who, food, measure, cents, is_private, day) =>
      @mates[who].try_buy(food, measure.of(food).0, cents, is_private, @day(day))
    :eat(seats, food, helping, day) => {
      eaters = seated(@mates, seats)
      eaters[0].eat(eaters, food, @plan(seats, food, helping, day).0, @day(day))
    }
    :spoil(who, nth, day) => @mates[who].spoil(@package_id(nth), @day(day))
    :put_back(who, nth) => @mates[who].delete("/packages/{@package_id(nth)}/spoilage")
    :share(who, nth) => @mates[who].share(@package_id(nth))
    :leave(who, first, last) => @mates[who].leave(@day(first), @day(last))
    :undo_meal(who, nth) => @mates[who].delete("/meals/{@meal_id(nth)}")
    :undo_purchase(who, nth) => @mates[who].delete("/packages/{@package_id(nth)}")
    :draw_up(none) => @mates[0].post("/shopping-list", "")
    :draw_up(some(days)) => @mates[0].try_draw_up_for("{days}")
    :next_day => {
      move_clock(24h)
      @mates[0].get("")
    }
  }
}

// Takes a step in both, and expects the same outcome.
fn Twins.take_step(edit self, step: Step) {
  reply = @send(step)
  expect reply.status() < 500
  is_done = reply.status() < 300
  is_allowed = match step {
    :buy(who, food, measure, cents, is_private, day) => {
      id = if is_done { reply.int_at("id") } else { 0 }
      (buyer, specks) = (@mates[who].id, measure.of(food).1)
      @plain.buy(model.Package {
        id,
        food,
        buyer,
        owner: buyer,
        is_private,
        bought_on: @day(day),
        specks,
        cents,
      })
    }
    :eat(seats, food, helping, day) => {
      id = if is_done { reply.int_at("id") } else { Int.max_value() }
      @plain.eat(model.Meal { ..@plan(seats, food, helping, day).1, id })
    }
    :spoil(who, nth, day) => @plain.spoil(@mates[who].id, @package_id(nth), @day(day))
    :put_back(who, nth) => @plain.spoil(@mates[who].id, @package_id(nth), none)
    :share(who, nth) => @plain.share(@mates[who].id, @package_id(nth))
    :leave(who, first, last) =>
      @plain.leave(model.Absence { who: @mates[who].id, first: @day(first), last: @day(last) })
    :undo_meal(who, nth) => @plain.undo_meal(@mates[who].id, @meal_id(nth))
    :undo_purchase(who, nth) => @plain.undo_purchase(@mates[who].id, @package_id(nth))
    :draw_up(days) => {
      @compare_forecasts(days else 7)
      @plain.draw_up(days)
      true
    }
    :next_day => {
      @plain.today += 1
      true
    }
  }

  expect is_done == is_allowed
  expect test_db.rows("""
    select portion.id from portion
      join package on package.id = package_id join meal on meal.id = meal_id
    where (eaten_on > spoiled_on or eaten_on < bought_on)
    """)
    .is_empty()
  @compare_portions()
  @compare_lists()
  expect @mates[0].balances() == @mates.map(mate => @plain.balance(mate.id))
}

fn Twins.compare_forecasts(self, days: Int) {
  expected = @plain.forecast(days).map(need => {
    (
      measures.Grams.units(need.milligrams),
      measures.Grams.units(model.shown(need.stock)),
      need.packages,
    )
  })

  expect @mates[0].forecast(days) == expected
}

fn Twins.compare_lists(self) {
  saved = test_db.rows("""
    select concat_ws(' ', food_id, specks, cents, buyer_id, receiver_id, coalesce(package_id, 0))
    from errand order by cents desc, food_id, place
    """)
  expected = @plain.list.map(item => {
    "{item.food} {item.specks} {item.cents} {item.buyer} {item.receiver} {item.package else 0}"
  })

  expect saved.filter_map(row => row[0]) == expected
}

fn Twins.compare_portions(self) {
  saved = test_db.rows(
    "select concat_ws(' ', meal_id, eater_id, package_id, specks, private_specks, cents) from portion"
  )
  expected = @plain.meals.flat_map(meal => {
    meal.portions.map(
      one => "{meal.id} {one.eater} {one.package} {one.specks} {one.private_specks} {one.cents}"
    )
  })

  expect saved.filter_map(row => row[0]).sorted() == expected.sorted()
}

// Both foods have lost crumbs, some of them private, and someone has a replacement to buy.
const first_steps: List<Step> = [
  :buy(0, milk, :ml(8), 200, false, 2),
  :buy(0, eggs, :ml(7), 99, false, 2),
  :buy(2, eggs, :ml(1), 10, true, 1),
  :eat([1, 1, 1], milk, :as_shown(0), 4),
  :eat([2, 2, 2], eggs, :as_shown(0), 3),
  :buy(0, milk, :ml(2), 50, false, 1),
  :buy(2, eggs, :ml(4), 41, true, 1),
  :draw_up(none),
]

fn expect_plain_outcome(moved_in: [NearDay; 3], steps: [Step]) {
  with_server(() => {
    var twins = Twins(moved_in)
    for step in steps { twins.take_step(step) }

    twins.compare_forecasts(days: 7)
    ann = twins.mates[0]
    for package in twins.plain.packages {
      expect ann.finishers(package.id) == twins.plain.finishers(package)
    }

    expect ann.balances() == twins.mates.map(mate => balance_by_receipts(mate.id))
    expect test_db.rows("""
      select portion.id from portion
        join package on package.id = package_id join meal on meal.id = meal_id
      where (is_private or private_specks > 0) and owner_id <> all (eater_ids)
      """)
      .is_empty()
  })
}

test "any steps go as in a plain kitchen, and the balances agree with the receipts" (
  moved_in: [NearDay; 3],
  steps: Steps,
) {
  set_time_limit(20m)
  expect_plain_outcome(moved_in, first_steps + steps)
}

type SomeDay = Int where 1 <= it <= 4

// There's milk from each day, some of it private, and the last days' meals have taken the oldest.
const crowded_shelf: List<Step> = [
  :buy(0, milk, :ml(8), 200, false, 1),
  :buy(1, milk, :ml(5), 99, false, 2),
  :buy(2, milk, :ml(4), 41, true, 3),
  :buy(2, milk, :ml(7), 150, false, 3),
  :buy(1, milk, :grams(9), 77, false, 4),
  :buy(0, milk, :ml(8), 101, false, 4),
  :eat([0, 0, 0], milk, :as_shown(0), 5),
  :eat([1, 2, 2], milk, :measured(:ml(5)), 4),
  :eat([1, 1, 1], milk, :as_shown(0), 3),
]

type LateStep = eat([Seat; 3], Helping, Few) | spoil(Seat, Nth, SomeDay) | other(Step)
type LateSteps = List<LateStep> where 10 <= it.size <= 15

fn LateStep.of_milk(self) -> Step {
  match self {
    :eat(seats, helping, day) => :eat(seats, milk, helping, day)
    :spoil(who, nth, day) => :spoil(who, nth, day)
    :other(other) => other
  }
}

// The steps above are spread over two foods and many kinds, so they seldom serve anything again.
test "late meals and reports go as in a plain kitchen" (steps: LateSteps) {
  set_time_limit(20m)
  expect_plain_outcome([1, 1, 2], crowded_shelf + steps.map(step => step.of_milk()))
}

// Ann and Cy have had private milk on the last days, and Ann has shared the rest of hers.
const shared_shelf: List<Step> = [
  :buy(0, milk, :ml(8), 200, true, 1),
  :buy(2, milk, :ml(7), 99, true, 2),
  :buy(1, milk, :ml(8), 77, false, 4),
  :buy(1, milk, :grams(9), 101, false, 4),
  :eat([0, 1, 1], milk, :measured(:ml(4)), 4),
  :eat([2, 2, 2], milk, :measured(:grams(3)), 4),
  :share(0, 0),
  :eat([1, 1, 1], milk, :as_shown(0), 5),
  :eat([2, 0, 0], milk, :measured(:ml(1)), 5),
]

type Wait = Int where 0 <= it <= 3

// The steps above seldom share a package, and then serve it again.
test "shared packages are served again as in a plain kitchen" (
  is_cys_shared: Bool,
  days_later: Wait,
  steps: LateSteps,
) {
  set_time_limit(20m)
  cys: List<Step> = if is_cys_shared { [:share(2, 1)] } else { [] }
  nights = List.filled(days_later, Step.next_day)
  expect_plain_outcome([1, 1, 2], shared_shelf + cys + nights + steps.map(step => step.of_milk()))
}

// Bo and Cy have had milk of Ann's and of Bo's, and there are several small cartons to buy.
const long_list: List<Step> = [
  :buy(0, milk, :ml(9), 250, false, 1),
  :buy(1, milk, :ml(5), 200, false, 1),
  :eat([1, 2, 2], milk, :measured(:grams(9)), 3),
  :eat([2, 2, 2], milk, :measured(:ml(4)), 4),
  :buy(0, milk, :grams(3), 30, false, 4),
  :draw_up(7),
]

// An undo is of one of the newest packages, by its buyer.
type ShopStep =
  | buy(Seat, Measure, u8, SomeDay)
  | buy_and_share(Seat, Measure)
  | undo(Nth)
  | other(Step)

type ShopSteps = List<ShopStep> where 10 <= it.size <= 15

fn Twins.undo_of_recent(self, nth: Nth) -> Step {
  at = min(max(@plain.packages.size - 1 - nth % 4, 0), 7)
  buyer = @plain.packages.get(at)?.buyer
  :undo_purchase(@mates.find_where(mate => mate.id == buyer) else 0, at)
}

// The steps above seldom undo a purchase that has ticked something off.
test "purchases and undos tick off a long list as in a plain kitchen" (steps: ShopSteps) {
  set_time_limit(20m)
  with_server(() => {
    var twins = Twins([1, 1, 2])

    // Two days on, half of the purchases are dated before the list.
    for step in long_list + [:next_day, :next_day] { twins.take_step(step) }
    expect twins.plain.list.size == 8
    for step in steps {
      twins.take_step(match step {
        :buy(who, measure, cents, day) => :buy(who, milk, measure, cents, false, day)
        :buy_and_share(who, measure) => {
          twins.take_step(:buy(who, milk, measure, 30, true, model.first_today))
          :share(who, min(twins.plain.packages.size - 1, 7))
        }
        :undo(nth) => twins.undo_of_recent(nth)
        :other(other) => other
      })
    }
  })
}

// Ann and Bo end up sharing a milligram, beside Cy's private carton, which isn't in whole ones.
test "the plain kitchen splits a milligram as the server does" {
  steps: List<Step> = [
    :eat([0, 0, 0], milk, :all_shown_and(0), 3),
    :undo_meal(0, 0),
    :eat([0, 0, 0], milk, :all_shown_and(0), 1),
    :spoil(0, 0, 1),
    :eat([1, 0, 0], milk, :as_shown(0), 3),
    :spoil(0, 0, 1),
    :eat([0, 0, 0], milk, :as_shown(0), 1),
    :eat([0, 0, 0], milk, :as_shown(0), 2),
  ]
  expect_plain_outcome([1, 1, 2], crowded_shelf + steps)
}

test "housemates who all act at once leave the books right" {
  with_server(() => {
    var twins = Twins([1, 1, 1])

    // Bo finishes Ann's eggs, and Cy her milk.
    earlier: List<Step> = [
      :buy(0, milk, :ml(9), 120, false, 5),
      :buy(0, eggs, :grams(9), 240, false, 5),
      :eat([1, 1, 1], eggs, :as_shown(0), 5),
      :eat([2, 2, 2], milk, :as_shown(0), 5),
      :buy(0, eggs, :grams(2), 100, false, 1),
      :draw_up(none),
    ]
    for step in earlier { twins.take_step(step) }

    steps: List<Step> = [
      :buy(1, eggs, :grams(9), 250, false, 5),
      :eat([2, 1, 1], eggs, :measured(:grams(1)), 5),
      :spoil(0, 2, 3),
      :undo_meal(1, 0),
      :leave(2, 1, 4),
      :draw_up(none),
    ]
    statuses = tasks.map_index(steps.size, at => twins.send(steps[at]).status())
    expect statuses.all(status => status < 300 or status == 409)
    expect twins.mates[0].balances() == twins.mates.map(mate => balance_by_receipts(mate.id))
  })
}
