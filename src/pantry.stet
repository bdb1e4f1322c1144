// One food's packages, while it's being served. They're loaded and saved once, however many dishes
// are served from them.
import server/db { Tx }
import ./access { Housemate }
import ./dishes { Dish }
import ./rules/serving { Package, Served }

// The oldest package is first.
pub type Pantry { loaded: List<Package>, packages: List<Package> }

// `queue` has one food's dishes, in the order of their days.
pub fn Pantry.load(me: Housemate, edit tx: Tx, queue: [Dish]) -> Pantry {
  (first, last) = (queue[0], queue[queue.size - 1])
  loaded = tx.all<Package>("""
    select * from {me.packages()}
    where food_id = {first.food_id} and specks_left > 0
      and bought_on <= {last.eaten_on} and (spoiled_on is null or spoiled_on >= {first.eaten_on})
    order by bought_on, id
    """)
  Pantry { loaded, packages: loaded }
}

// The packages that one dish is served from, and where each is in the pantry.
pub type Shelf { pub readonly packages: List<Package>, places: List<Size> }

pub fn Pantry.shelf_for(self, dish: Dish) -> Shelf {
  places = serving.shortlist(@packages, dish.amount, package => dish.has_on_shelf(package))
  Shelf { packages: places.map(place => @packages[place]), places }
}

// Leaves the packages as a dish that was served from this shelf left them.
pub fn Pantry.deduct(edit self, shelf: Shelf, served: Served) {
  for portion in served.portions {
    @packages[shelf.places[portion.at]] = served.shelf[portion.at]
  }
}

const batch_size = 1000

// A statement for each package would take ten seconds for the largest meal.
pub fn Pantry.save(self, me: Housemate, edit tx: Tx) {
  var used = List<Package>()
  for place, package in @packages {
    if package != @loaded[place] { used.push(package) }
  }

  for batch in used.chunks(batch_size) {
    ids = batch.map(package => package.id)
    specks = batch.map(package => Int(package.specks_left))
    cents = batch.map(package => Int(package.cents_left))
    tx.execute("""
      update {me.packages()}
      set specks_left = ({specks}::int8[])[array_position({ids}::int8[], id)],
        cents_left = ({cents}::int8[])[array_position({ids}::int8[], id)]
      where id = any ({ids})
      """)
  }
}
