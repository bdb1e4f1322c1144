// A plain kitchen, written from README.md and NOTES.md, for scenes/twins.tests to compare the
// server with. It calls none of the server's code. Days are small numbers, and weights are in
// specks.

pub const milligram = 240_000
pub const first_today = 5

pub data Package {
  id: Int,
  food: Int,
  buyer: Int,
  owner: Int,
  is_private: Bool,
  bought_on: Int,
  specks: Int,
  cents: Int,
  shared_on: Int? = none,
  spoiled_on: Int? = none,
}

pub data Portion { eater: Int, package: Int, specks: Int, private_specks: Int, cents: Int }

pub data Meal {
  id: Int,
  eaters: List<Int>,
  food: Int,
  day: Int,
  specks: Int,
  portions: List<Portion> = [],
  is_forgiven: Bool = false,
}

pub data Person { id: Int, moved_in: Int }
pub data Absence { who: Int, first: Int, last: Int }

pub data Item {
  food: Int,
  specks: Int,
  cents: Int,
  buyer: Int,
  receiver: Int,
  package: Int? = none,
}

pub data Kitchen {
  today: Int = first_today,
  people: List<Person>,
  absences: List<Absence> = [],
  packages: List<Package> = [],
  meals: List<Meal> = [],  // in the order that they were last served
  list: List<Item> = [],
  drawn_on: Int = 0,
  bought_since_list: List<Package> = [],  // as they were bought
}

pub fn shown(specks: Int) -> Int { max(specks / milligram, min(specks, 1)) }

// ## Packages

fn Package.communal_since(self) -> Int { @shared_on else @bought_on }

fn Kitchen.package(self, id: Int) -> Package {
  @packages.first_where(package => package.id == id) else panic("it's been bought")
}

fn Kitchen.portions_of(self, package: Package) -> List<Portion> {
  @meals.flat_map(meal => meal.portions.filter(portion => portion.package == package.id))
}

pub fn Kitchen.left(self, package: Package) -> Int {
  package.specks - @portions_of(package).sum(portion => portion.specks)
}

fn Kitchen.cents_left(self, package: Package) -> Int {
  package.cents - @portions_of(package).sum(portion => portion.cents)
}

// Each change says whether it's allowed, and is only made if so.
pub fn Kitchen.buy(edit self, package: Package) -> Bool {
  if package.bought_on > @today { return false }
  var owner = package.buyer
  @bought_since_list.push(package)
  @tick_list()
  if @list.first_where(item => item.package == package.id and item.buyer == owner) is some(item) {
    if brings_nearer(@balance(item.buyer), @balance(item.receiver), package.cents) {
      owner = item.receiver
    }
  }

  @packages.push(Package { ..package, owner })
  true
}

pub fn Kitchen.undo_purchase(edit self, who: Int, id: Int) -> Bool {
  at = @packages.find_where(package => package.id == id and package.buyer == who) else return false
  if not @portions_of(@packages[at]).is_empty() { return false }
  _ = @packages.remove(at)
  @bought_since_list.retain(package => package.id != id)
  @tick_list()
  true
}

pub fn Kitchen.share(edit self, who: Int, id: Int) -> Bool {
  at = @packages.find_where(package => package.id == id and package.owner == who) else return false
  package = @packages[at]
  if not package.is_private { return true }
  if package.spoiled_on is not none or @left(package) == 0 { return false }
  @packages[at] = Package { ..package, is_private: false, shared_on: @today }
  true
}

// Without a day, this undoes the report.
pub fn Kitchen.spoil(edit self, who: Int, id: Int, day: Int?) -> Bool {
  at = @packages.find_where(package => package.id == id) else return false
  package = @packages[at]
  if package.is_private and package.owner != who { return false }
  spoiled_on = day else {
    @packages[at].spoiled_on = none
    return package.spoiled_on is not none
  }

  eaten_by_then = @meals
    .filter(meal => meal.day <= spoiled_on)
    .sum(meal => meal.portions.filter(one => one.package == id).sum(one => one.specks))
  if not (package.communal_since() <= spoiled_on <= @today) or eaten_by_then == package.specks {
    return false
  }

  later_users = @meals.filter(meal => meal.day > spoiled_on and meal.has_used(package))
  if later_users.any(meal => @is_kept(meal)) { return false }
  @packages[at].spoiled_on = spoiled_on
  is_possible = later_users.is_empty() or @serve_again(package.food, spoiled_on, first: [])
  if not is_possible { @packages[at] = package }
  is_possible
}

pub fn Kitchen.finishers(self, package: Package) -> List<Int> {
  if @left(package) > 0 { return [] }
  users = @meals.filter(meal => meal.has_used(package))
  last = users.max_by(meal => (meal.day, meal.id)) else panic("someone ate it")
  last.portions.filter(one => one.package == package.id).map(one => one.eater).sorted()
}

// ## Meals

fn Meal.may_use(self, package: Package) -> Bool {
  package.food == @food
    and package.bought_on <= @day
    and (not package.is_private or @eaters.has(package.owner))
}

fn Meal.has_used(self, package: Package) -> Bool {
  @portions.any(portion => portion.package == package.id)
}

fn Meal.is_in_time_for(self, package: Package) -> Bool {
  spoiled_on = package.spoiled_on else return true
  if @has_used(package) { @day <= spoiled_on } else { @day < spoiled_on }
}

// This includes private food that the meal may not use.
fn Kitchen.all_there(self, meal: Meal) -> List<Package> {
  @packages
    .filter(package => package.food == meal.food and package.bought_on <= meal.day)
    .filter(package => @left(package) > 0 and meal.is_in_time_for(package))
}

// Returns the packages that are there for this meal, earliest bought first.
pub fn Kitchen.shelf(self, meal: Meal) -> List<Package> {
  @all_there(meal).filter(package => meal.may_use(package)).sorted_by(package => package.bought_on)
}

pub fn Kitchen.stock(self, meal: Meal) -> Int { @shelf(meal).sum(package => @left(package)) }

pub fn Kitchen.eat(edit self, meal: Meal) -> Bool {
  meal.day <= @today and (@serve(meal) or @serve_again(meal.food, meal.day, first: [meal]))
}

// It had private food from a package that has since been shared.
fn Kitchen.is_kept(self, meal: Meal) -> Bool {
  meal.portions.any(one => one.private_specks > 0 and not @package(one.package).is_private)
}

fn Kitchen.serve_again(edit self, food: Int, day: Int, first: List<Meal>) -> Bool {
  later = @meals.filter(meal => meal.food == food and meal.day > day and not @is_kept(meal))
  var trial = Kitchen { ..self, meals: @meals.filter(meal => not later.has(meal)) }
  for meal in first + later.sorted_by(one => (one.day, one.id)) {
    if not trial.serve(meal) { return false }
  }

  @meals = trial.meals
  true
}

fn Kitchen.serve(edit self, meal: Meal) -> Bool {
  (shelf, stock) = (@shelf(meal), @stock(meal))
  is_short = meal.specks - stock >= milligram or shown(meal.specks) > shown(stock)
  if is_short and (stock == 0 or not @forgives(meal, meal.specks - stock)) { return false }
  @meals.push(Meal { ..meal, portions: [], is_forgiven: is_short })

  due = min(meal.specks, stock)
  is_whole = due % milligram == 0 and @all_there(meal).all(one => @left(one) % milligram == 0)
  step = if is_whole { milligram } else { 1 }
  var wanted =
    List.filled_by(meal.eaters.size, seat => step * share(due / step, seat, meal.eaters.size))
  for source in Source.all {
    for seat, eater in meal.eaters {
      for package in shelf.filter(one => meal.source(one, eater) == source) {
        specks = min(wanted[seat], @left(package))
        wanted[seat] -= specks
        if specks > 0 { @hand_out(eater, package, specks) }
      }
    }
  }

  for package in shelf { @take_crumb(package) }
  true
}

pub fn Kitchen.undo_meal(edit self, who: Int, id: Int) -> Bool {
  at = @meals.find_where(meal => meal.id == id and meal.eaters.has(who)) else return false
  _ = @meals.remove(at)
  true
}

// The first places get what's left over.
fn share(total: Int, place: Int, count: Int) -> Int { (total + count - 1 - place) / count }

// In the order that they're used.
type Source = own_private | own_communal | eaters_communal | eaters_private | others_communal

fn Meal.source(self, package: Package, eater: Int) -> Source {
  if not @eaters.has(package.owner) { return :others_communal }
  if package.is_private {
    return if package.owner == eater { :own_private } else { :eaters_private }
  }

  if package.owner == eater { :own_communal } else { :eaters_communal }
}

// Adds a portion to the latest meal.
fn Kitchen.hand_out(edit self, eater: Int, package: Package, specks: Int) {
  worth_after = package.cents * (@left(package) - specks) / package.specks
  cents = max(@cents_left(package) - worth_after, 0)
  private_specks = if package.is_private { specks } else { 0 }
  @meals[@meals.size - 1].portions.push(Portion {
    eater,
    package: package.id,
    specks,
    private_specks,
    cents,
  })
}

fn Kitchen.take_crumb(edit self, package: Package) {
  if @left(package) >= milligram { return }
  latest = @meals.size - 1
  at = @meals[latest].portions.find_last_where(one => one.package == package.id) else return
  eater = @meals[latest].portions.remove(at).eater
  @hand_out(eater, package, @left(package))
}

// ## Crumbs

fn Meal.excess(self) -> Int { @portions.sum(portion => portion.specks) - @specks }

fn Kitchen.forgives(self, meal: Meal, missing: Int) -> Bool {
  history = @meals.filter(earlier => earlier.food == meal.food)
  unspent = history.filter(one => one.excess() > 0 or one.is_forgiven).sum(one => one.excess())
  in_reach = history.filter(earlier => not @is_kept_from(meal, earlier))
  missing <= unspent
    and any first in 0..in_reach.size { in_reach[first..].sum(one => one.excess()) == missing }
}

// Has one of the earlier meal's eaters kept to packages of their own that this one may not use?
fn Kitchen.is_kept_from(self, meal: Meal, earlier: Meal) -> Bool {
  since = @meals.find(earlier) else panic("it's been served")
  earlier.eaters.any(eater => {
    @meals[since..]
      .filter(one => one.food == meal.food and one.eaters.has(eater))
      .flat_map(one => one.portions.map(portion => @package(portion.package)))
      .all(package => package.owner == eater and not meal.may_use(package))
  })
}

// ## Who's home, and what they owe

pub fn Kitchen.leave(edit self, absence: Absence) -> Bool {
  if absence.last < absence.first { return false }
  @absences.push(absence)
  true
}

// Returns those who were home on any of these days, in the order that they were added.
fn Kitchen.home(self, first: Int, last: Int) -> List<Int> {
  @people
    .filter(person => any day in max(first, person.moved_in)..=last {
      @absences.all(away => away.who != person.id or day < away.first or day > away.last)
    })
    .map(person => person.id)
}

// What they paid at the till, less what they ate, still own, or lost by spoiling.
pub fn Kitchen.balance(self, who: Int) -> Int {
  @packages.sum(package => {
    paid = if package.buyer == who { package.cents } else { 0 }
    eaten = @portions_of(package).filter(one => one.eater == who).sum(one => one.cents)
    bearers = @bearers(package)
    place = bearers.find(who) else return paid - eaten
    paid - eaten - share(@cents_left(package), place, bearers.size)
  })
}

// Returns those who bear the cost of what's left.
fn Kitchen.bearers(self, package: Package) -> List<Int> {
  spoiled_on = package.spoiled_on else return [package.owner]
  if package.is_private { return [package.owner] }
  home = @home(package.communal_since(), spoiled_on)
  if home.is_empty() { [package.buyer] } else { home }
}

// ## The forecast

// `usual` is the food's latest communal package.
pub data Need { usual: Package, milligrams: Int, stock: Int, packages: Int }

pub fn Kitchen.forecast(self, days: Int) -> List<Need> {
  @usual_packages().map(usual => {
    milligrams = @people.sum(person => @need(person.id, usual.food, days))
    stock = @communal_stock(usual.food)
    var packages = if @is_running_low(usual) { 1 } else { 0 }
    while packages < 20 and stock + packages * usual.specks < milligrams * milligram {
      packages += 1
    }

    Need { usual, milligrams, stock, packages }
  })
}

fn Kitchen.need(self, who: Int, food: Int, days: Int) -> Int {
  var had = 0, days_home = 0
  counted = if @past_days(who, food).is_empty() { @people.map(person => person.id) } else { [who] }
  for eater in counted {
    for day in @past_days(eater, food) {
      had += @had_on(day, eater, food)
      days_home += 1
    }
  }

  if days_home == 0 { return 0 }
  had * @days_home(who, @today, @today + days - 1).size / (days_home * milligram)
}

fn Kitchen.past_days(self, who: Int, food: Int) -> List<Int> {
  @days_home(who, @today - 28, @today - 1)
    .filter(day => @communal(food).any(package => package.communal_since() <= day))
}

fn Kitchen.days_home(self, who: Int, first: Int, last: Int) -> List<Int> {
  List.filled_by(last - first + 1, nth => first + nth).filter(day => @home(day, day).has(who))
}

fn Kitchen.had_on(self, day: Int, eater: Int, food: Int) -> Int {
  @meals
    .filter(meal => meal.day == day and meal.food == food)
    .flat_map(meal => meal.portions)
    .filter(portion => portion.eater == eater)
    .sum(portion => portion.specks - portion.private_specks)
}

fn Kitchen.communal(self, food: Int) -> List<Package> {
  @packages.filter(package => package.food == food and not package.is_private)
}

fn Kitchen.communal_stock(self, food: Int) -> Int {
  @communal(food).filter(package => package.spoiled_on is none).sum(package => @left(package))
}

// Returns the latest communal package of each food.
fn Kitchen.usual_packages(self) -> List<Package> {
  @packages
    .filter(usual => @communal(usual.food).max_by(one => (one.bought_on, one.id))?.id == usual.id)
    .sorted_by(usual => usual.food)
}

fn Kitchen.is_running_low(self, usual: Package) -> Bool {
  4 * @communal_stock(usual.food) <= usual.specks
}

// ## The shopping list

pub fn Kitchen.draw_up(edit self, days: Int?) {
  everyone = @people.map(person => person.id)
  home = @home(@today, @today)
  shoppers = if home.is_empty() { everyone } else { home }
  wanted = if days is some(count) {
    @forecast(count).flat_map(need => List.filled(need.packages, need.usual))
  } else {
    @usual_packages().filter(usual => @is_running_low(usual))
  }

  @list = []
  @drawn_on = @today
  @bought_since_list = []
  for usual in wanted.sorted_by(package => (-package.cents, package.food)) {
    buyer = shoppers.sorted_by(who => @balance(who) + @to_buy(who))[0]
    best_off = everyone.sorted_by(who => -@credit(who))[0]
    is_handed_over = brings_nearer(@credit(buyer), @credit(best_off), usual.cents)
    receiver = if is_handed_over { best_off } else { buyer }
    @list.push(Item { food: usual.food, specks: usual.specks, cents: usual.cents, buyer, receiver })
  }
}

// Works out every tick afresh.
fn Kitchen.tick_list(edit self) {
  for edit item in @list { item.package = none }
  for package in @bought_since_list.filter(
    one => not one.is_private and one.bought_on >= @drawn_on
  ) {
    var specks_left = package.specks
    while @next_item(package) is some(at) {
      if specks_left < @list[at].specks and specks_left < package.specks { break }
      @list[at].package = package.id
      specks_left -= @list[at].specks
    }
  }
}

fn Kitchen.next_item(self, package: Package) -> Int? {
  @list.find_where(item => item.is_open_for(package) and item.buyer == package.buyer)
    else @list.find_last_where(item => item.is_open_for(package))
}

fn Item.is_open_for(self, package: Package) -> Bool { @food == package.food and @package is none }

fn Kitchen.to_buy(self, who: Int) -> Int {
  @list.filter(item => item.buyer == who).sum(item => item.cents)
}

// Their balance once the list has been bought.
fn Kitchen.credit(self, who: Int) -> Int {
  @balance(who) + @to_buy(who) - @list.filter(item => item.receiver == who).sum(item => item.cents)
}

fn brings_nearer(buyers: Int, receivers: Int, cents: Int) -> Bool {
  (buyers + cents).abs() + (receivers - cents).abs() < buyers.abs() + receivers.abs()
}
