import time { Date }
import ./measures { milligram }

const ann = 1
const bo = 2

// Ann's shared carton of 9 mg cost 20 cents. It's full again, and 4 mg of it are private.
fn carton() -> Contents {
  package = Package {
    id: 1,
    owner_id: ann,
    is_private: false,
    bought_on: Date { year: 2027, month: 3, day: 1 },
    specks: 9 * milligram,
    cents: 20,
    specks_left: 9 * milligram,
    cents_left: 20,
  }

  Contents(package, 4 * milligram)
}

// Returns each portion's cents and private milligrams.
fn Contents.feed(edit self, eaters: [Int], milligrams: Int) -> List<(Int, Int)> {
  served = serving.serve([@as_seen_by(eaters)], eaters, milligrams * milligram)
  served.portions
    .map(portion => @give(portion, eaters))
    .map(given => (Int(given.cents), given.private_specks / milligram))
}

test "others have only the communal part, at the whole package's price" {
  var contents = carton()
  expect contents.feed([bo], 6) fails serving.NotEnough { in_stock: 5 * milligram }
  expect contents.feed([bo], 5) == [(12, 0)] and contents.feed([ann], 4) == [(8, 4)]
}

test "the owner's meal has the private part first, and the owner's helping before the others'" {
  var contents = carton()
  expect contents.feed([bo, ann], 6) == [(7, 3), (7, 1)] and contents.feed([bo], 3) == [(6, 0)]
}
