// Decides whose packages a meal used, and what each eater's part of them cost.
import sql { Row }
import ./measures { Milligrams }
import ./money { Cents }

pub type PackageSize = Milligrams where it > 0

pub data Package {
  id: Int,
  owner_id: Int,
  is_private: Bool,
  milligrams: PackageSize,
  cents: Cents,
  milligrams_left: Milligrams,
  cents_left: Cents,
}

pub Package is Row

// What one eater had from one package. `at` is the package's position on the shelf.
pub data Portion { at: Size, eater_id: Int, milligrams: Milligrams, cents: Cents }

pub data NotEnough { missing: Int }

// Returns what the amount cost. What's left is priced from the whole package, so rounding doesn't
// pile up over many spoonfuls, and whoever finishes it pays the last cent.
fn Package.use(edit self, amount: Milligrams) -> Cents {
  require amount <= @milligrams_left
  claim self == Package {
    ..old self,
    milligrams_left: old @milligrams_left - amount,
    cents_left: old @cents_left - result,
  }

  claim if @milligrams_left == 0 { @cents_left == 0 }

  @milligrams_left -= amount

  // After a meal is undone, what's left can be worth a little less than its weight says.
  worth = min(@cents_left, @cents * @milligrams_left / @milligrams)
  cost = @cents_left - worth
  @cents_left = worth
  cost
}

const off_limits = 5

// An eater takes from packages of a lower rank first.
table rank_of(is_own: Bool, is_an_eaters: Bool, is_private: Bool) -> Int {
  true  | _     | true  => 0
  true  | _     | false => 1
  false | true  | false => 2
  false | true  | true  => 3
  false | false | false => 4
  false | false | true  => off_limits
}

fn Package.rank(self, eater: Int, eaters: [Int]) -> Int {
  rank_of(@owner_id == eater, eaters.has(@owner_id), @is_private)
}

// Takes `amount` of one food from the shelf, in equal helpings. Of packages that rank the same, the
// earlier on the shelf goes first. A shelf that fails to serve a meal has to be thrown away.
pub fn serve(edit shelf: List<Package>, eaters: [Int], amount: Milligrams) -> List<Portion> {
  require not eaters.is_empty()

  var wanted = money.split_evenly(amount, eaters.size), portions = List<Portion>()

  // Everyone has their turn at one rank before anyone goes on to the next, so that nobody's own
  // food is handed to the others while they still need it.
  for rank in 0..off_limits {
    for seat, eater in eaters {
      for at in 0..shelf.size {
        if wanted[seat] == 0 { break }
        if shelf[at].milligrams_left == 0 or shelf[at].rank(eater, eaters) != rank { continue }
        milligrams = min(wanted[seat], shelf[at].milligrams_left)
        cents = shelf[at].use(milligrams)
        portions.push(Portion { at, eater_id: eater, milligrams, cents })
        wanted[seat] -= milligrams
      }
    }
  }

  if wanted.sum() > 0 { fail NotEnough { missing: wanted.sum() } }
  portions
}
