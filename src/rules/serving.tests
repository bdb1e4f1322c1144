const ann = 1
const bo = 2
const cy = 3

// A full package, at a cent for each milligram unless it has a price.
fn communal(owner_id: Int, milligrams: Int, price: Cents? = none) -> Package {
  cents = price else milligrams
  Package {
    id: 0,
    owner_id,
    is_private: false,
    bought_on: Date { year: 2027, month: 3, day: 1 },
    specks: milligrams * milligram,
    cents,
    specks_left: milligrams * milligram,
    cents_left: cents,
  }
}

fn private(owner_id: Int, milligrams: Int) -> Package {
  Package { ..communal(owner_id, milligrams), is_private: true }
}

// Returns each portion's eater, package and milligrams.
fn served(shelf: [Package], eaters: [Int], milligrams: Int) -> List<(Int, Int, Int)> {
  serve(shelf, eaters, milligrams * milligram).portions
    .map(p => (p.eater_id, Int(p.at), p.specks / milligram))
}

test "an eater uses their private food, then their communal food, then the oldest of the rest" {
  shelf: List<Package> = [
    communal(cy, 10),
    communal(bo, 10),
    communal(ann, 10),
    private(ann, 10),
    private(bo, 10),
  ]
  expect served(shelf, [ann], 35) == [(ann, 3, 10), (ann, 2, 10), (ann, 0, 10), (ann, 1, 5)]
  expect served(shelf, [ann], 41) fails NotEnough { in_stock: 40 * milligram }
}

test "two eaters who both have food each use their own" {
  expect served([private(bo, 50), private(ann, 50)], [ann, bo], 21) == [(ann, 1, 11), (bo, 0, 10)]
}

test "an eater's food goes to the others only after they've had their helping" {
  shelf: List<Package> = [communal(cy, 50), communal(bo, 12)]
  expect served(shelf, [ann, bo], 20) == [(bo, 1, 10), (ann, 1, 2), (ann, 0, 8)]
}

test "an eater's private food is shared at the table only after their communal food" {
  shelf: List<Package> = [communal(cy, 50), private(ann, 50), communal(ann, 4)]
  expect served(shelf, [ann, bo], 20) == [(ann, 1, 10), (bo, 2, 4), (bo, 1, 6)]
}

test "of packages that rank the same, the earliest bought goes first" {
  kind = each(private(ann, 10), communal(ann, 10), communal(bo, 10))
  shelf = [(3, 1), (1, 2), (2, 2)].map(((id, day)) => {
    Package { ..kind, id, bought_on: kind.bought_on.with_day(day) }
  })

  expect served(shelf, [ann], 15) == [(ann, 0, 10), (ann, 1, 5)]
}

test "a crumb goes to the last eater who had from its package, on top of their helping" {
  size = 10 * milligram + 7
  carton = Package { ..communal(cy, 10), specks: size, specks_left: size }
  portions = serve([carton], [ann, bo], 10 * milligram).portions
  expect portions.map(portion => (portion.specks, portion.crumb))
    == [(5 * milligram, 0), (5 * milligram + 7, 7)]
}

test "the next portion makes up for the rounding of meals that were undone" {
  // It's 2.5 cents a milligram, so meals of one each cost 3 and 2 by turns. Four have been undone.
  (cents_left, cost) = each((12, 7), (10, 5), (8, 3))
  bag = Package { ..communal(cy, 8, 20), specks_left: 4 * milligram, cents_left }
  expect serve([bag], [ann, bo], 4 * milligram).portions.map(portion => portion.cents) == [cost, 5]
}

type Spoonful = Int where 1 <= it <= 40

test "each spoonful costs within a cent of its worth, and they add up to the price" (
  price: Cents,
  spoonfuls: List<Spoonful>,
) {
  size = spoonfuls.sum()
  if size == 0 { return }
  var package = communal(ann, size, price), paid = 0
  for spoonful in spoonfuls {
    cost = package.use(spoonful * milligram)
    expect (cost * size - price * spoonful).abs() < size
    paid += cost
  }

  expect paid == price
}

type Person = Int where ann <= it <= cy
type Small = Int where 1 <= it <= 6
data Carton { owner: Person, is_private: Bool, milligrams: Small, has_fraction: Bool }

// Returns each portion's package, eater, weight and price, or else what's in stock.
fn outcome(shelf: [Package], eaters: [Int], amount: Specks) -> Text {
  result = serve(shelf, eaters, amount) catch e { return "{e.in_stock} in stock" }
  "{result.portions.map(one => (shelf[one.at].id, one.eater_id, one.specks, one.cents))}"
}

test "a meal goes the same from its shortlist as from the whole shelf" (
  cartons: List<Carton>,
  guests: [Person; 3],
) {
  shelf = List.filled_by(cartons.size, id => {
    Carton { owner, is_private, milligrams, has_fraction } = cartons[id]
    specks = milligrams * milligram + if has_fraction { 7 } else { 0 }
    Package { ..communal(owner, milligrams, 100), id, is_private, specks, specks_left: specks }
  })

  eaters = Set.of(guests).map(guest => Int(guest))
  for milligrams in 1..=20 {
    amount = milligrams * milligram
    listed = shortlist(shelf, amount, _ => true).map(place => shelf[place])
    expect outcome(listed, eaters, amount) == outcome(shelf, eaters, amount)
  }
}
