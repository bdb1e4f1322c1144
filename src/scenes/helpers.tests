// What the tests of more than one subject share.
import json
import sql
import time
import server/db
import server/scenarios { Reply, TestClient, as_user }
import server/test_db
import ../main { admin_token, with_server }
import ../rules/measures

// ## Days and foods

// The clock starts on day 0, which is 2027-03-01, just after 09:00 UTC. A helper whose day is left
// out sends none, and so gets the kitchen's today.
pub fn date(day: Int) -> Text {
  first = time.Date.of(2027, 3, 1) else panic("that's a date")
  "{first.plus_days(day) else panic("it's a near day")}"
}

// The first kitchen's staples.
pub const milk = 1
pub const eggs = 2
pub const rice = 3
pub const oil = 8

// The first kitchen's first two packages.
pub const carton_a = 1
pub const carton_b = 2

// `text` is a quantity and its unit, such as "2 cup".
pub fn amount(food_id: Int, text: Str) -> json.Writer {
  [quantity, unit] = text.words().list() else panic("an amount has two words")
  json.object().put("food_id", food_id).raw("quantity", quantity).put("unit", unit)
}

// ## Housemates

pub fn with_token(name: Str, token: Str) -> TestClient {
  as_user(name).with_header("authorization", "Bearer {token}")
}

pub fn operator() -> TestClient { with_token("operator", admin_token) }

pub fn reissue(housemate_id: Int) -> Reply {
  operator().post("/housemates/{housemate_id}/token", "")
}

// A signed-in housemate. Their paths start from their kitchen's.
pub data Mate { id: Int, home: Text, client: TestClient }

pub fn Mate.get(self, path: Str) -> Reply { @client.get("{@home}{path}") }
pub fn Mate.post(self, path: Str, body: Str) -> Reply { @client.post("{@home}{path}", body) }
pub fn Mate.put(self, path: Str, body: Str) -> Reply { @client.put("{@home}{path}", body) }
pub fn Mate.delete(self, path: Str) -> Reply { @client.delete("{@home}{path}") }

pub fn Mate.with_key(self, key: Str) -> Mate {
  Mate { ..self, client: @client.with_header("idempotency-key", key) }
}

fn newcomer(name: Str, moved_in: Int) -> json.Writer {
  json.object().put("name", name).put("moved_in", date(moved_in))
}

pub fn open_kitchen(founder: Str, moved_in: Int = -60, time_zone: Str? = none) -> Mate {
  var body =
    json.object().put("name", "{founder}'s flat").object("housemate", newcomer(founder, moved_in))
  if time_zone is some(zone) { body = body.put("time_zone", zone) }
  reply = operator().post("/kitchens", body.finish())
  Mate {
    id: reply.int_at("housemate_id"),
    home: "/kitchens/{reply.int_at("id")}",
    client: with_token(founder, reply.text_at("token")),
  }
}

pub fn Mate.add(self, name: Str, moved_in: Int = -60) -> Mate {
  reply = @post("/housemates", newcomer(name, moved_in).finish())
  Mate { id: reply.int_at("id"), home: @home, client: with_token(name, reply.text_at("token")) }
}

// Adds housemates up to the quota of 40, and returns them all.
pub fn fill_the_house(mates: [Mate]) -> List<Mate> {
  mates + List.filled_by(40 - mates.size, n => mates[0].add("Student {n}"))
}

// Returns those in these seats, once each.
pub fn seated(mates: [Mate], seats: [Seat]) -> List<Mate> { Set.of(seats).map(seat => mates[seat]) }

pub fn Mate.leave(self, first_day: Int, last_day: Int) -> Reply {
  body = json.object().put("first_day", date(first_day)).put("last_day", date(last_day))
  @post("/absences", body.finish())
}

// ## Packages

pub fn Mate.try_buy(
  self,
  food_id: Int,
  size: Str,
  cents: Int,
  is_private: Bool = false,
  day: Int? = none,
) -> Reply {
  body = amount(food_id, size).put("cents", cents).put("is_private", is_private)
  @post("/packages", body.put("bought_on", day.map(date)).finish())
}

// Returns the package's id.
pub fn Mate.buy(
  self,
  food_id: Int,
  size: Str,
  cents: Int,
  is_private: Bool = false,
  day: Int? = none,
) -> Int {
  @try_buy(food_id, size, cents, is_private, day).int_at("id")
}

// Unlike `buy`, these two always send a day.
pub fn Mate.buy_carton(self, day: Int = 0) -> Int { @buy(milk, "1000 g", 100, day: day) }

pub fn Mate.buy_private_carton(self, day: Int = 0) -> Int {
  @buy(milk, "1000 g", 100, is_private: true, day: day)
}

pub fn Mate.share(self, package: Int) -> Reply { @post("/packages/{package}/share", "") }

pub fn Mate.spoil(self, package: Int, day: Int? = none) -> Reply {
  @put("/packages/{package}/spoilage", json.object().put("spoiled_on", day.map(date)).finish())
}

// Returns the packages that are on the shelf, in the order logged.
pub fn Mate.shelf(self) -> List<Int> {
  listed = @get("/packages?on_shelf=true")
  List.filled_by(listed.int_at("items.size"), at => listed.int_at("items.{at}.id")).reversed()
}

pub fn Mate.grams_left(self, food_id: Int) -> List<Text> {
  listed = @get("/packages?food_id={food_id}")
  List
    .filled_by(listed.int_at("items.size"), at => listed.json_at("items.{at}.grams_left"))
    .reversed()
}

pub fn Mate.finishers(self, package: Int) -> List<Int> {
  json.decode<List<Int>>(@get("/packages/{package}").json_at("finished_by"))
}

pub fn Mate.has_finished(self, package: Int) -> Bool {
  shown = @get("/packages/{package}")
  shown.json_at("package.grams_left") == "0.000"
    and shown.int_at("package.cents_left") == 0
    and @finishers(package) == [@id]
    and not @shelf().has(package)
}

// Returns what a spoiled package's loss is, and who bears how much.
pub fn Mate.loss(self, package: Int) -> (Int, List<(Int, Int)>) {
  shown = @get("/packages/{package}/spoilage")
  shares = List.filled_by(
    shown.int_at("shares.size"),
    at => (shown.int_at("shares.{at}.housemate_id"), shown.int_at("shares.{at}.cents")),
  )
  (shown.int_at("cents"), shares)
}

// ## Meals

// Each ingredient is a food and its amount.
pub fn meal_body(eaters: [Mate], ingredients: [(Int, Text)], day: Int? = none) -> json.Writer {
  json.object()
    .put("eater_ids", eaters.map(eater => eater.id))
    .put("eaten_on", day.map(date))
    .raw_list("ingredients", ingredients.map(((food_id, size)) => amount(food_id, size).finish()))
}

pub fn Mate.cook(self, eaters: [Mate], ingredients: [(Int, Text)], day: Int? = none) -> Reply {
  @post("/meals", meal_body(eaters, ingredients, day).finish())
}

pub fn Mate.eat(self, eaters: [Mate], food_id: Int, size: Str, day: Int? = none) -> Reply {
  @cook(eaters, [(food_id, size)], day)
}

pub fn Mate.try_drink(self, grams: Int, day: Int) -> Reply { @eat([self], milk, "{grams} g", day) }

// Returns the meal's id.
pub fn Mate.drink(self, grams: Int, day: Int) -> Int {
  meal = @try_drink(grams, day)
  expect meal.status() == 201
  meal.int_at("id")
}

pub fn packages_in(meal: Reply) -> List<Int> {
  List.filled_by(meal.int_at("portions.size"), at => meal.int_at("portions.{at}.package_id"))
}

// Returns each portion's package, grams and cents.
pub fn Mate.portions(self, meal: Int) -> List<(Int, measures.Grams, Int)> {
  shown = @get("/meals/{meal}")
  List.filled_by(
    shown.int_at("portions.size"),
    at => (
      shown.int_at("portions.{at}.package_id"),
      json.decode<measures.Grams>(shown.json_at("portions.{at}.grams")),
      shown.int_at("portions.{at}.cents"),
    ),
  )
}

// ## Balances, the forecast and the list

// Returns each housemate's balance, in the order that they were added.
pub fn Mate.balances(self) -> List<Int> {
  shown = @get("/balances")
  cents = List.filled_by(shown.int_at("balances.size"), at => shown.int_at("balances.{at}.cents"))
  expect cents.sum() == 0
  cents
}

// Returns each debt's debtor, creditor and cents.
pub fn Mate.debts(self) -> List<(Int, Int, Int)> {
  shown = @get("/balances")
  List.filled_by(
    shown.int_at("debts.size"),
    at => (
      shown.int_at("debts.{at}.debtor_id"),
      shown.int_at("debts.{at}.creditor_id"),
      shown.int_at("debts.{at}.cents"),
    ),
  )
}

// Returns each food's need, stock and packages.
pub fn Mate.forecast(self, days: Int = 7) -> List<(measures.Grams, measures.Grams, Int)> {
  shown = @get("/forecast?days={days}")
  List.filled_by(
    shown.int_at("items.size"),
    at => (
      json.decode<measures.Grams>(shown.json_at("items.{at}.grams_needed")),
      json.decode<measures.Grams>(shown.json_at("items.{at}.grams_in_stock")),
      shown.int_at("items.{at}.packages"),
    ),
  )
}

// Draws up a list, and returns each item's food, buyer and receiver.
pub fn Mate.draw_up(self) -> List<(Int, Int, Int)> { errands_in(@post("/shopping-list", "")) }

pub fn Mate.try_draw_up_for(self, days: Str) -> Reply {
  @post("/shopping-list", json.object().raw("days", days).finish())
}

pub fn Mate.draw_up_for(self, days: Int) -> List<(Int, Int, Int)> {
  errands_in(@try_draw_up_for("{days}"))
}

pub fn errands_in(list: Reply) -> List<(Int, Int, Int)> {
  List.filled_by(
    list.int_at("items.size"),
    at => (
      list.int_at("items.{at}.food_id"),
      list.int_at("items.{at}.buyer_id"),
      list.int_at("items.{at}.receiver_id"),
    ),
  )
}

// Returns the package that ticked off each item, or 0 if it's open.
pub fn Mate.ticks(self) -> List<Int> {
  list = json.parse(@get("/shopping-list").body)
  list.at("items").items().map(item => item.at("package_id").opt_int() else 0)
}

// All that the kitchen shows, as one text.
pub fn Mate.everything(self) -> Text {
  ["", "/foods", "/packages", "/meals", "/absences", "/shopping-list"]
    .map(path => @get(path).body)
    .join("\n")
}

// ## Kitchens to begin with

// Runs a scene in a kitchen that Ann, Bo and Cy share.
pub fn with_kitchen(scene: fn(Mate, Mate, Mate)) {
  with_server(() => {
    ann = open_kitchen("Ann")
    scene(ann, ann.add("Bo"), ann.add("Cy"))
  })
}

// Bo finishes Ann's eggs, and Cy her milk.
pub fn raid_the_fridge(ann: Mate, bo: Mate, cy: Mate) {
  _ = (ann.buy(milk, "1 l", 120), ann.buy(eggs, "12 piece", 360))
  _ = (bo.eat([bo], eggs, "12 piece"), cy.eat([cy], milk, "1 l"))
}

// Bo has finished Ann's carton, and is to buy her another.
pub fn with_an_errand(scene: fn(Mate, Mate, Mate)) {
  with_kitchen((ann, bo, cy) => {
    _ = ann.buy_carton(day: -7)
    _ = bo.drink(1000, day: -1)
    expect ann.draw_up_for(days: 7) == [(milk, bo.id, ann.id)]
    scene(ann, bo, cy)
  })
}

// Ann bought four cartons a week ago, and yesterday Bo and Cy ate all but half of one.
pub fn with_a_week_of_milk(scene: fn(Mate, Mate, Mate)) {
  with_kitchen((ann, bo, cy) => {
    for _ in 0..4 { _ = ann.buy_carton(day: -7) }
    _ = bo.drink(2100, day: -1)
    _ = cy.drink(1400, day: -1)
    expect ann.balances() == [350, -210, -140]
    scene(ann, bo, cy)
  })
}

// Ann bought private carton A on day -7, and Cy bought carton B on day -2. Ann ate 400 g of hers on
// day -2, and has shared the rest.
pub fn with_a_shared_rest(scene: fn(Mate, Mate, Mate)) {
  with_kitchen((ann, bo, cy) => {
    _ = (ann.buy_private_carton(day: -7), cy.buy(milk, "1000 g", 200, day: -2))
    ann.begin_the_week()
    _ = ann.drink(400, day: -2)
    expect ann.share(carton_a).status() == 200
    scene(ann, bo, cy)
  })
}

// Gives milk a week of past days, with a free carton that spoiled at once.
pub fn Mate.begin_the_week(self) {
  expect @spoil(@buy(milk, "1000 g", 0, day: -7), day: -7).status() == 200
}

// Has milk served again after day -8, with nothing but his own private food.
pub fn Mate.report_own_milk(self) {
  bottles = [-9, -8].map(day => @buy(milk, "100 g", 10, is_private: true, day: day))
  _ = @drink(100, day: -5)
  expect @spoil(bottles[0], day: -8).status() == 200
}

// ## The database

// All that meals and reports can change, down to the rows' ids.
pub fn books() -> List<List<Text?>> {
  test_db.rows("""
    select package::text from package union all select meal::text from meal
    union all select portion::text from portion union all select crumb::text from crumb order by 1
    """)
}

// Sends the database one transaction, behind the server's back.
pub fn write_by_hand(statements: [sql.Statement]) {
  with db.Pool = db.new_pool(), db.Db = test_db.of_scene() {
    db.transaction(tx => for statement in statements { tx.execute(statement) })
  }
}

// Works out a balance without any debts: it's what they paid at the till, less what they ate, their
// part of what spoiled, and what they still own.
pub fn balance_by_receipts(who: Int) -> Int {
  rows = test_db.rows("""
    with sharer as (
      select package.id as package_id, housemate.id as housemate_id, cents_left,
        count(*) over (partition by package.id) as sharers,
        row_number() over (partition by package.id order by housemate.id) as place
      from package, housemate
      where spoiled_on is not null and not is_private and exists (
        select from generate_series(coalesce(shared_on, bought_on), spoiled_on, '1 day') day
        where day >= moved_in and not exists (
          select from absence
          where housemate_id = housemate.id and day between first_day and last_day))),
    entry (housemate_id, cents) as (
      select buyer_id, cents from package
      union all select eater_id, -cents from portion
      union all select owner_id, -cents_left from package where (spoiled_on is null or is_private)
      union all select housemate_id, -(cents_left / sharers + (place <= cents_left % sharers)::int)
        from sharer
      union all select buyer_id, -cents_left from package
        where spoiled_on is not null and not is_private and id not in (select package_id from sharer))
    select housemate_id, sum(cents) from entry group by 1
    """)
  found = rows.first_where(row => row[0] == "{who}") else return 0
  found[1]?.to_int() else panic("a sum of cents is a number")
}

// ## What random tests draw

// Ann, Bo or Cy.
pub type Seat = Int where 0 <= it <= 2
pub type Few = Int where 1 <= it <= 3
pub type SomeGrams = Int where 1 <= it <= 9
pub type RecentDay = Int where -4 <= it <= -1
pub type Horizon = Int where 1 <= it <= 31

// A package's or a meal's place among those that there are.
pub type Nth = Int where 0 <= it <= 7
pub data Snack { eater: Seat, grams: SomeGrams, day: RecentDay }
pub type Snacks = List<Snack> where 1 <= it.size <= 5
pub data Sitting { host: Seat, guest: Seat, day: RecentDay }
pub type Sittings = List<Sitting> where 2 <= it.size <= 5
