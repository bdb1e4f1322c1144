// Decides whether a shortage is only the crumbs that earlier meals took to finish their packages.
import sql { Row }
import ./measures { Specks, tonne }

type Difference = Int where -tonne <= it <= tonne

// What one meal took of a food, less what was eaten. That's positive for crumbs. It's negative if
// the meal was short, either by too little to show, or by crumbs that it was forgiven. An entry
// is out of reach if it can't have changed what's there for the meal that's short now.
pub data Entry { specks: Difference, is_forgiven: Bool, is_in_reach: Bool }
pub Entry is Row

// `history` has one food's entries, newest first.
pub fn forgives(history: [Entry], missing: Specks) -> Bool {
  // What's forgiven never comes to more than the crumbs that were taken.
  claim if result { forgiven(history) + missing <= crumbs_taken(history) }

  // Within that, it's forgiven just if it's what the entries in reach come to since some meal.
  claim if forgiven(history) + missing <= crumbs_taken(history) {
    result == any count in 1..=history.size { net(history[..count]) == missing }
  }

  // The latest entries alone could count a crumb twice, if its meal was undone and logged again.
  var unspent: i128 = 0
  for done, entry in history {
    invariant unspent == crumbs_taken(history[..done]) - forgiven(history[..done])

    if entry.specks > 0 or entry.is_forgiven { unspent += entry.specks }
  }

  if missing > unspent { return false }

  var since: i128 = 0
  for done, entry in history {
    invariant since == net(history[..done])

    if entry.is_in_reach { since += entry.specks }
    if since == missing { return true }
  }

  false
}

spec fn crumbs_taken(history: [Entry]) -> Int { history.sum(entry => max(entry.specks, 0)) }

spec fn forgiven(history: [Entry]) -> Int {
  history.sum(entry => if entry.is_forgiven { max(-entry.specks, 0) } else { 0 })
}

spec fn net(history: [Entry]) -> Int {
  history.sum(entry => if entry.is_in_reach { entry.specks } else { 0 })
}
