// Decides whose packages a meal used, and what each eater's part of them cost.
import sql { Row }
import time { Date }
import ./measures { Specks, milligram, shown_milligrams }
import ./money { Cents }

pub type PackageSize = Specks where it > 0

pub data Package {
  id: Int,
  owner_id: Int,
  is_private: Bool,
  bought_on: Date,
  spoiled_on: Date? = none,
  specks: PackageSize,
  cents: Cents,
  specks_left: Specks,
  cents_left: Cents,
}

pub Package is Row

// What one eater had from one package. `at` is the package's position on the shelf. `crumb` is the
// part of `specks` that wasn't eaten, and was only taken to finish the package.
pub data Portion { at: Size, eater_id: Int, specks: Specks, cents: Cents, crumb: Specks = 0 }

pub data NotEnough { in_stock: Specks }

// Returns what the amount cost. What's left is priced from the whole package, so rounding doesn't
// pile up over many spoonfuls, and whoever finishes it pays the last cent.
fn Package.use(edit self, amount: Specks) -> Cents {
  require amount <= @specks_left
  claim self == Package {
    ..old self,
    specks_left: old @specks_left - amount,
    cents_left: old @cents_left - result,
  }

  claim @cents_left == min(old @cents_left, worth_of(@specks_left, self))

  @specks_left -= amount

  // After a meal is undone, what's left can be worth a little less than its weight says.
  worth = Int(min(i128(@cents_left), i128(@cents) * @specks_left / @specks))
  cost = @cents_left - worth
  @cents_left = worth
  cost
}

const off_limits = 5

// An eater takes from packages of a lower rank first.
table rank_of(is_own: Bool, is_an_eaters: Bool, is_private: Bool) -> Int {
  true  | _     | true  => 0
  true  | _     | false => 1
  false | true  | false => 2
  false | true  | true  => 3
  false | false | false => 4
  false | false | true  => off_limits
}

fn Package.rank(self, eater: Int, eaters: [Int]) -> Int {
  rank_of(@owner_id == eater, eaters.has(@owner_id), @is_private)
}

// The shelf as the meal leaves it, and what was taken from it.
pub data Served { shelf: List<Package>, portions: List<Portion> }

// Takes `amount` of one food from the shelf. People see weights in whole milligrams, so less than
// one is neither a shortage nor a remainder.
pub fn serve(shelf: [Package], eaters: [Int], amount: Specks) -> Served {
  require not eaters.is_empty() and are_distinct(eaters)
  require is_oldest_first(shelf)

  // A meal is accepted if there's enough that it may use, and refused if it's a milligram short.
  claim if available(shelf, eaters) >= amount { succeeds }
  claim if available(shelf, eaters) <= amount - milligram { fails }
  claim if fails NotEnough { in_stock } { in_stock == available(shelf, eaters) }

  // A smaller shortage is refused just if people could see it.
  claim if amount - milligram < available(shelf, eaters) < amount {
    fails == looks_less(available(shelf, eaters), amount)
  }

  // Crumbs aside, the portions add up to the amount, or to all that there is if that's less.
  spec due = min(amount, available(shelf, eaters))
  claim if succeeds { all_eaten(result.portions) == due }

  // They go only to the eaters, in helpings that are equal to within a milligram.
  claim if succeeds {
    every portion in result.portions { eaters.has(portion.eater_id) }
  }

  claim if succeeds {
    every eater in eaters {
      0 <= eaten(result.portions, eater) - due / milligram / eaters.size * milligram <= milligram
    }
  }

  // A package gives under a milligram in crumbs, and none unless that finishes it.
  claim if succeeds { has_only_crumbs(result) }

  // Nobody is given a portion of a package that they ate none of.
  claim if succeeds {
    every portion in result.portions { portion.crumb < portion.specks }
  }

  // Each package loses just the food and the cents that are in its portions.
  claim if succeeds { is_accounted_for(shelf, result.shelf, result.portions) }

  // A portion costs its part of the price, rounded up or down. If undone meals have left the
  // package some odd cents over or under, it may be off by those too, but a meal adds none.
  claim if succeeds {
    every portion in result.portions {
      is_fair_price(portion.cents, portion.specks, shelf[portion.at])
    }
  }

  claim if succeeds {
    every at, package in shelf { adds_no_odd_cents(package, result.shelf[at]) }
  }

  // A package that it finishes has no cents left.
  claim if succeeds {
    every portion in result.portions {
      result.shelf[portion.at].specks_left > 0 or result.shelf[portion.at].cents_left == 0
    }
  }

  // No package that it uses is left looking empty, for the next person to finish.
  claim if succeeds {
    every portion in result.portions { not (0 < result.shelf[portion.at].specks_left < milligram) }
  }

  // Nobody's private food is taken for a meal that they aren't eating.
  claim if succeeds {
    every portion in result.portions {
      not shelf[portion.at].is_private or eaters.has(shelf[portion.at].owner_id)
    }
  }

  // An eater has another's food only when they have none left.
  claim if succeeds {
    every portion in result.portions {
      shelf[portion.at].owner_id == portion.eater_id
        or has_none_left(result.shelf, portion.eater_id)
    }
  }

  // The meal has an outsider's food only when no eater has any left.
  claim if succeeds {
    every portion in result.portions {
      eaters.has(shelf[portion.at].owner_id)
        or every eater in eaters { has_none_left(result.shelf, eater) }
    }
  }

  // Nobody has another's food while some of their own goes to someone else.
  claim if succeeds {
    every borrowed in result.portions {
      every lent in result.portions {
        shelf[borrowed.at].owner_id == borrowed.eater_id
          or shelf[lent.at].owner_id != borrowed.eater_id
          or lent.eater_id == borrowed.eater_id
      }
    }
  }

  // A package is used only if all that come before it, for that eater, are finished.
  claim if succeeds {
    every portion in result.portions {
      every at, package in shelf {
        not comes_before(package, shelf[portion.at], portion.eater_id, eaters)
          or result.shelf[at].specks_left == 0
      }
    }
  }

  var served = serve_exactly(shelf, eaters, amount) catch e {
    if amount - e.in_stock >= milligram { fail e }
    if shown_milligrams(e.in_stock) < shown_milligrams(amount) { fail e }
    serve_exactly(shelf, eaters, e.in_stock)
  }

  served.add_crumbs(proof_only(shelf), proof_only(eaters))
  served
}

// A crumb is a remainder of under a milligram. It goes to the last eater who had from its package.
fn Served.add_crumbs(
  edit self,
  first_shelf: ProofOnly<List<Package>>,
  eaters: ProofOnly<List<Int>>,
) {
  proved require is_sound(self, first_shelf, eaters)
  claim is_sound(self, first_shelf, eaters)
  claim every portion in @portions { not (0 < @shelf[portion.at].specks_left < milligram) }

  // A milligram or more stays on the shelf.
  claim keeps_remainders(old @shelf, @shelf)
  claim has_same_helpings(old @portions, @portions)

  for nth in reverse 0..@portions.size {
    invariant is_sound(self, first_shelf, eaters) and keeps_remainders(old @shelf, @shelf)
    invariant has_same_helpings(old @portions, @portions)
    invariant every done in nth..@portions.size {
      not (0 < @shelf[@portions[done].at].specks_left < milligram)
    }

    at = @portions[nth].at
    left = @shelf[at].specks_left
    if 0 < left < milligram {
      cents = @shelf[at].use(left)
      @portions[nth] = Portion {
        ..@portions[nth],
        specks: @portions[nth].specks + left,
        cents: @portions[nth].cents + cents,
        crumb: @portions[nth].crumb + left,
      }
    }
  }
}

// Takes just `amount`, in equal helpings. Of packages that rank the same, the earlier on the shelf
// goes first.
fn serve_exactly(shelf: [Package], eaters: [Int], amount: Specks) -> Served {
  require not eaters.is_empty() and are_distinct(eaters)

  // A meal is refused only if there's too little that it may use.
  claim fails == (available(shelf, eaters) < amount)
  claim if fails NotEnough { in_stock } { in_stock == available(shelf, eaters) }

  // Each package loses just the food and the cents that are in its portions.
  claim if succeeds { is_accounted_for(shelf, result.shelf, result.portions) }

  claim if succeeds { is_priced(shelf, result.shelf, result.portions) }
  claim if succeeds { has_no_swap(result.portions, shelf) }

  // The eaters get the whole amount, in helpings that are equal to within a milligram.
  claim if succeeds {
    all_eaten(result.portions) == amount and has_no_crumbs(result.portions)
  }

  claim if succeeds {
    every portion in result.portions { eaters.has(portion.eater_id) }
  }

  claim if succeeds {
    every eater in eaters {
      0 <= eaten(result.portions, eater) - amount / milligram / eaters.size * milligram <= milligram
    }
  }

  claim if succeeds {
    every portion in result.portions { is_best_choice(portion, result.shelf, eaters) }
  }

  helpings = split_helpings(shelf, amount, eaters.size)
  spec first_helpings = helpings
  var meal = Meal {
    shelf,
    eaters,
    wanted: helpings,
    portions: [],
    first_shelf: proof_only(shelf),
    helpings: proof_only(helpings),
  }

  // Everyone has their turn at one rank before anyone goes on to the next, so that nobody's own
  // food is handed to the others while they still need it.
  for rank in 0..off_limits {
    invariant meal.eaters == eaters
      and meal.first_shelf == shelf
      and meal.helpings == first_helpings

    // Whoever is still hungry has nothing of a lower rank left.
    invariant every seat in 0..eaters.size { is_ready_for(meal, seat, rank) }

    for seat in 0..eaters.size {
      // Those who've had their turn have nothing of this rank left either.
      invariant every other in 0..eaters.size {
        is_ready_for(meal, other, if other < seat { rank + 1 } else { rank })
      }

      meal.take_turn(seat, rank)
    }
  }

  missing = meal.wanted.sum()
  if missing > 0 {
    // Someone is still hungry after every rank, so all that the meal may use is gone.
    proof hunger_means_bare_shelf(meal.shelf, eaters, meal.wanted)
    fail NotEnough { in_stock: amount - missing }
  }

  Served { shelf: meal.shelf, portions: meal.portions }
}

// Food that's all in whole milligrams stays that way, so that the weights that people see add up.
fn split_helpings(shelf: [Package], amount: Specks, count: Size) -> List<Size> {
  require count > 0
  claim result.size == count and result.sum() == amount
  claim every helping in result {
    0 <= helping - amount / milligram / count * milligram <= milligram
  }

  if amount % milligram == 0 and shelf.all(package => package.specks_left % milligram == 0) {
    money.split_evenly(amount / milligram, count).map(share => Size(share * milligram))
  } else {
    money.split_evenly(amount, count)
  }
}

// A meal that's being served. `wanted` is how much more each of `eaters` is to get.
type Meal {
  shelf: List<Package>,
  eaters: List<Int>,
  wanted: List<Size>,
  portions: List<Portion>,
  first_shelf: ProofOnly<List<Package>>,
  helpings: ProofOnly<List<Size>>,
}
  claim are_distinct(@eaters) and @wanted.size == @eaters.size and @helpings.size == @eaters.size
  claim is_accounted_for(@first_shelf, @shelf, @portions)
  claim is_priced(@first_shelf, @shelf, @portions)
  claim every seat in 0..@eaters.size {
    eaten(@portions, @eaters[seat]) + @wanted[seat] == @helpings[seat]
  }
  claim all_eaten(@portions) + @wanted.sum() == @helpings.sum() and has_no_crumbs(@portions)
  claim available(@shelf, @eaters) - @wanted.sum()
    == available(@first_shelf, @eaters) - @helpings.sum()
  claim every portion in @portions { is_best_choice(portion, @shelf, @eaters) }
  claim has_no_swap(@portions, @first_shelf)
  claim every portion in @portions {
    is_spare(@first_shelf[portion.at].owner_id, portion.eater_id, @eaters, @wanted)
  }

// Serves one eater from the packages of one rank.
fn Meal.take_turn(edit self, seat: Size, rank: Int) {
  proved require seat < @eaters.size and rank < off_limits
  proved require every other in 0..@eaters.size { is_ready_for(self, other, rank) }
  claim follows(old self, self)
  claim is_ready_for(self, seat, rank + 1)

  for at in 0..@shelf.size {
    invariant follows(old self, self)
    invariant every done in 0..at {
      @shelf[done].specks_left == 0
        or @shelf[done].rank(@eaters[seat], @eaters) != rank
        or @wanted[seat] == 0
    }

    if @wanted[seat] == 0 { return }
    if @shelf[at].specks_left > 0 and @shelf[at].rank(@eaters[seat], @eaters) == rank {
      @help(seat, at)
    }
  }
}

// Gives an eater as much of a package as they want.
fn Meal.help(edit self, seat: Size, at: Size) {
  proved require seat < @eaters.size and at < @shelf.size
  proved require @wanted[seat] > 0 and @shelf[at].specks_left > 0
  proved require is_best_choice(
    Portion { at, eater_id: @eaters[seat], specks: 0, cents: 0 },
    @shelf,
    @eaters,
  )
  proved require is_spare(@shelf[at].owner_id, @eaters[seat], @eaters, @wanted)
  claim follows(old self, self)
  claim @wanted[seat] == 0 or @shelf[at].specks_left == 0

  specks = min(@wanted[seat], @shelf[at].specks_left)
  cents = @shelf[at].use(specks)
  @portions.push(Portion { at, eater_id: @eaters[seat], specks, cents })
  @wanted[seat] -= specks
  proof worths_add_up(specks, @shelf[at].specks_left, @first_shelf[at])
}

// Returns the places of those packages that are there and could make a difference to a meal, so
// that serving it again and again stays quick on a long shelf. A meal takes an owner's private or
// communal food in order, and at most `amount` of it. Any one fraction decides how `split_helpings`
// goes.
pub fn shortlist(packages: [Package], amount: Specks, is_there: fn(Package) -> Bool) -> List<Size> {
  var places = List<Size>(), listed = Map<(Int, Bool), Int>(), has_fraction = false
  for place, package in packages {
    if not is_there(package) { continue }
    edit specks = listed.get_or_insert((package.owner_id, package.is_private), 0)
    is_fraction = package.specks_left % milligram != 0
    if specks < amount or (is_fraction and not has_fraction) {
      places.push(place)
      specks += package.specks_left
      if is_fraction { has_fraction = true }
    }
  }

  places
}

pub fn are_distinct(eaters: [Int]) -> Bool {
  every seat in 0..eaters.size {
    every other in 0..seat { eaters[other] != eaters[seat] }
  }
}

fn is_oldest_first(shelf: [Package]) -> Bool {
  every at in 1..shelf.size {
    (shelf[at - 1].bought_on.day_number(), shelf[at - 1].id)
      <= (shelf[at].bought_on.day_number(), shelf[at].id)
  }
}

// ## What the claims mean

// The order in README.md. It's written out apart from `rank_of`, so that it checks that table.
spec fn preference(package: Package, eater: Int, eaters: [Int]) -> Int {
  if package.owner_id == eater {
    return if package.is_private { 1 } else { 2 }
  }

  if eaters.has(package.owner_id) {
    return if package.is_private { 4 } else { 3 }
  }

  if package.is_private { 6 } else { 5 }
}

// Of two that were bought on one day, the older is the one that was logged first.
spec fn is_older(a: Package, b: Package) -> Bool {
  a.bought_on.day_number() < b.bought_on.day_number()
    or (a.bought_on.day_number() == b.bought_on.day_number() and a.id < b.id)
}

spec fn comes_before(a: Package, b: Package, eater: Int, eaters: [Int]) -> Bool {
  preference(a, eater, eaters) < preference(b, eater, eaters)
    or (preference(a, eater, eaters) == preference(b, eater, eaters) and is_older(a, b))
}

spec fn available(shelf: [Package], eaters: [Int]) -> Int {
  shelf.sum(package => {
    if package.is_private and not eaters.has(package.owner_id) { 0 } else { package.specks_left }
  })
}

spec fn eaten(portions: [Portion], eater: Int) -> Int {
  portions.sum(portion => if portion.eater_id == eater {
    portion.specks - portion.crumb
  } else {
    0
  })
}

spec fn all_eaten(portions: [Portion]) -> Int {
  portions.sum(portion => portion.specks - portion.crumb)
}

// A weight is shown rounded down to a milligram, but never to nothing.
spec fn looks_less(stock: Int, amount: Int) -> Bool {
  stock == 0 or max(stock / milligram, 1) < amount / milligram
}

spec fn has_only_crumbs(served: Served) -> Bool {
  every at, package in served.shelf {
    served.portions.sum(portion => if portion.at == at { portion.crumb } else { 0 })
      <= if package.specks_left == 0 { milligram - 1 } else { 0 }
  }
}

// A weight's part of a package's price, rounded down.
spec fn worth_of(specks: Int, package: Package) -> Int { package.cents * specks / package.specks }

spec fn worth_rounded_up(specks: Int, package: Package) -> Int {
  (package.cents * specks + package.specks - 1) / package.specks
}

// This is 0 for a new package. An undone meal gives back what it was charged, with its rounding.
spec fn odd_cents(package: Package) -> Int {
  package.cents_left - worth_of(package.specks_left, package)
}

spec fn is_fair_price(cents: Int, specks: Int, package: Package) -> Bool {
  worth_of(specks, package) + min(odd_cents(package), 0)
    <= cents
    <= worth_rounded_up(specks, package) + max(odd_cents(package), 0)
}

spec fn adds_no_odd_cents(before: Package, after: Package) -> Bool {
  min(odd_cents(before), 0) <= odd_cents(after) <= max(odd_cents(before), 0)
}

spec fn has_none_left(shelf: [Package], owner: Int) -> Bool {
  every package in shelf { package.owner_id != owner or package.specks_left == 0 }
}

spec fn is_accounted_for(before: [Package], after: [Package], portions: [Portion]) -> Bool {
  after.size == before.size and every at in 0..before.size {
    is_same_package(before[at], after[at])
      and before[at].specks_left - after[at].specks_left
        == portions.sum(portion => if portion.at == at { portion.specks } else { 0 })
      and before[at].cents_left - after[at].cents_left
        == portions.sum(portion => if portion.at == at { portion.cents } else { 0 })
  }
}

spec fn keeps_remainders(before: [Package], after: [Package]) -> Bool {
  after.size == before.size and every at in 0..before.size {
    before[at].specks_left < milligram or after[at] == before[at]
  }
}

spec fn is_same_package(a: Package, b: Package) -> Bool {
  a == Package { ..b, specks_left: a.specks_left, cents_left: a.cents_left }
}

// ## What the proofs keep track of

spec fn has_nothing_under(rank: Int, shelf: [Package], eater: Int, eaters: [Int]) -> Bool {
  every package in shelf {
    package.specks_left == 0 or package.rank(eater, eaters) >= rank
  }
}

spec fn is_best_choice(portion: Portion, shelf: [Package], eaters: [Int]) -> Bool {
  if portion.at >= shelf.size or not eaters.has(portion.eater_id) { return false }
  rank = shelf[portion.at].rank(portion.eater_id, eaters)
  rank < off_limits
    and has_nothing_under(rank, shelf, portion.eater_id, eaters)
    and every at in 0..portion.at {
      shelf[at].specks_left == 0 or shelf[at].rank(portion.eater_id, eaters) != rank
    }
}

spec fn has_no_swap(portions: [Portion], shelf: [Package]) -> Bool {
  (every portion in portions { portion.at < shelf.size }) and every borrowed in portions {
    every lent in portions {
      shelf[borrowed.at].owner_id == borrowed.eater_id
        or shelf[lent.at].owner_id != borrowed.eater_id
        or lent.eater_id == borrowed.eater_id
    }
  }
}

// An owner's food can go to another eater once the owner wants no more.
spec fn is_spare(owner: Int, eater: Int, eaters: [Int], wanted: [Size]) -> Bool {
  owner == eater or every seat, other in eaters { other != owner or wanted.get(seat) == 0 }
}

proof fn hunger_means_bare_shelf(shelf: [Package], eaters: [Int], wanted: [Size]) {
  require eaters.size <= Size.max_items() and wanted.size == eaters.size and wanted.sum() > 0
  require every seat, eater in eaters {
    wanted[seat] == 0 or has_nothing_under(off_limits, shelf, eater, eaters)
  }

  claim available(shelf, eaters) == 0
}

spec fn is_sound(served: Served, first_shelf: [Package], eaters: [Int]) -> Bool {
  eaters.size <= Size.max_items()
    and is_accounted_for(first_shelf, served.shelf, served.portions)
    and is_priced(first_shelf, served.shelf, served.portions)
    and has_only_crumbs(served)
    and has_no_swap(served.portions, first_shelf)
    and (every portion in served.portions { portion.crumb < portion.specks })
    and every portion in served.portions { is_best_choice(portion, served.shelf, eaters) }
}

// A package's last portion would still be fairly priced if it were given all the rest.
spec fn is_priced(before: [Package], after: [Package], portions: [Portion]) -> Bool {
  after.size == before.size
    and (every at, package in before { adds_no_odd_cents(package, after[at]) })
    and every nth, portion in portions {
      portion.at < before.size
        and odd_cents(after[portion.at]) <= 0
        and is_fair_price(portion.cents, portion.specks, before[portion.at])
        and ((any later in nth + 1..portions.size { portions[later].at == portion.at })
          or is_fair_price(
            portion.cents + after[portion.at].cents_left,
            portion.specks + after[portion.at].specks_left,
            before[portion.at],
          ))
    }
}

proof fn worths_add_up(part: Specks, rest: Specks, package: Package) {
  claim worth_of(part, package)
    <= worth_of(part + rest, package) - worth_of(rest, package)
    <= worth_rounded_up(part, package)
}

spec fn has_no_crumbs(portions: [Portion]) -> Bool {
  every portion in portions { portion.crumb == 0 and portion.specks > 0 }
}

spec fn has_same_helpings(before: [Portion], after: [Portion]) -> Bool {
  all_eaten(after) == all_eaten(before)
    and every eater: Int { eaten(after, eater) == eaten(before, eater) }
}

spec fn is_ready_for(meal: Meal, seat: Int, rank: Int) -> Bool {
  0 <= seat < meal.eaters.size
    and (meal.wanted[seat] == 0
      or has_nothing_under(rank, meal.shelf, meal.eaters[seat], meal.eaters))
}

// It's the same meal, in which nobody has got hungrier and no package fuller.
spec fn follows(before: Meal, after: Meal) -> Bool {
  after.eaters == before.eaters
    and after.first_shelf == before.first_shelf
    and after.helpings == before.helpings
    and (every seat in 0..before.eaters.size { after.wanted[seat] <= before.wanted[seat] })
    and every at in 0..before.shelf.size {
      is_same_package(before.shelf[at], after.shelf[at])
        and after.shelf[at].specks_left <= before.shelf[at].specks_left
    }
}
