// Only what's left of a package is shared. So if meals from before that are taken back to be served
// again, the package holds private food beside the communal.
import ./measures { Specks }
import ./money { Cents }
import ./serving { Package, Portion }

// A package, and how much of what's left in it is private food.
pub type Contents { pub readonly package: Package, pub readonly private_specks: Specks }
  claim @private_specks <= @package.specks_left
  claim not @package.is_private or @private_specks == @package.specks_left

// `taken_back` is the private food that meals have just given back to it.
pub fn Contents.new(package: Package, taken_back: Specks) -> Contents {
  require taken_back <= package.specks_left
  claim result.package == package
  claim package.is_private or result.private_specks == taken_back

  Contents {
    package,
    private_specks: if package.is_private { package.specks_left } else { taken_back },
  }
}

// Returns the package to put on the shelf for a meal of these eaters.
pub fn Contents.as_seen_by(self, eaters: [Int]) -> Package {
  claim result
    == Package { ..@package, is_private: result.is_private, specks_left: result.specks_left }

  // Its owner's meals may use all of it, and it's private for as long as any of it is.
  claim if eaters.has(@package.owner_id) {
    result.specks_left == @package.specks_left
      and result.is_private == (@package.is_private or @private_specks > 0)
  }

  // Other meals may use just the communal food.
  claim if not eaters.has(@package.owner_id) {
    @package.specks_left - @private_specks == if result.is_private { 0 } else { result.specks_left }
  }

  if @private_specks == 0 or @package.is_private { return @package }
  if eaters.has(@package.owner_id) { return Package { ..@package, is_private: true } }
  Package { ..@package, specks_left: @package.specks_left - @private_specks }
}

// What a portion cost, and how much of it was private food.
pub data Given { cents: Cents, private_specks: Specks }

// Takes out a portion that was served from the package as these eaters saw it.
// allow(slow-guard): its requirements only go through the eaters, as it does itself
pub fn Contents.give(edit self, portion: Portion, eaters: [Int]) -> Given {
  require portion.specks <= @as_seen_by(eaters).specks_left and portion.cents <= @package.cents_left
  require not @package.is_private or eaters.has(@package.owner_id)
  claim @package == Package {
    ..old @package,
    specks_left: old @package.specks_left - portion.specks,
    cents_left: old @package.cents_left - result.cents,
  }

  // No private food is taken unrecorded, or by a meal that its owner isn't eating.
  claim @private_specks + result.private_specks == old @private_specks
  claim result.private_specks
    == if eaters.has(@package.owner_id) { min(portion.specks, old @private_specks) } else { 0 }

  // It costs what it was served at, unless the meal saw only a part of the package.
  claim result.cents == portion.cents or (old @private_specks > 0 and result.private_specks == 0)

  // Such a portion is priced again, from the whole package.
  if @private_specks > 0 and not eaters.has(@package.owner_id) {
    return Given { cents: @package.use(portion.specks), private_specks: 0 }
  }

  private_specks = min(portion.specks, @private_specks)
  @private_specks -= private_specks
  @package.specks_left -= portion.specks
  @package.cents_left -= portion.cents
  Given { cents: portion.cents, private_specks }
}
