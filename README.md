# Who Finished the Milk

Students who share a kitchen keep using each other's milk, eggs and rice. This service keeps track of that, so that nobody has to do the sums or hand over cash.

Housemates log what they buy and what they eat. The service works out whose packages each meal used, and so who owes whom. It splits the cost of communal food that spoils, and cancels favors that run in a circle. When it's time to shop, it gives the list to those who are furthest behind, and buying the replacements pays off their debts.

It's an HTTP API with no web page, and it keeps its data in Postgres.

## Running it

Build it with `stet release`, which writes the program to out/. It needs Postgres 14 or later, and makes its own tables. Stop the old build before you start a newer one, which may convert them.

| Setting | |
|-|-|
| `DATABASE_URL` | The database |
| `ADMIN_TOKEN` | The operator's token, of at least 16 bytes. The operator opens kitchens and replaces lost tokens |
| `HOST`, `PORT` | Where it listens, which is 127.0.0.1:8080 unless they're set |

To try it on a development database, run these in the project's folder, and wait until it says that it's listening.

    stet build
    export ADMIN_TOKEN=$(openssl rand -hex 16)
    kit/bin/with-database tmp/main &

## An example

These commands go in the same shell, in order, and need an empty database. Each line that begins with `#` is the answer to the command above it, though your dates will differ.

### Bo finishes Ann's milk

The operator opens a kitchen for Ann, and she adds Bo. They're housemates 1 and 2, and each gets a token.

    api() { t=$1 p=$2; shift 2; curl -s -w '\n' -H "Authorization: Bearer $t" "127.0.0.1:8080$p" "$@"; }
    token() { sed 's/.*"token":"\([^"]*\)".*/\1/'; }

    ANN=$(api $ADMIN_TOKEN /kitchens --json '{"name":"Flat 4","housemate":{"name":"Ann","moved_in":"2026-09-01"}}' | token)
    BO=$(api $ANN /kitchens/1/housemates --json '{"name":"Bo","moved_in":"2026-09-01"}' | token)

Ann buys four cups of milk, which is food 1, for 120 cents. Bo drinks it all. He doesn't say whose milk it was, since the service works that out.

    api $ANN /kitchens/1/packages --json '{"food_id":1,"quantity":4,"unit":"cup","cents":120}'
    # {"id":1,"food_id":1,"buyer_id":1,"owner_id":1,"is_private":false,"bought_on":"2027-01-07","grams":992.000,"cents":120,"grams_left":992.000,"cents_left":120}
    api $BO /kitchens/1/meals --json '{"eater_ids":[2],"ingredients":[{"food_id":1,"quantity":4,"unit":"cup"}]}'
    # {"id":1,"eaten_on":"2027-01-07","logged_by":2,"eater_ids":[2],"portions":[{"eater_id":2,"food_id":1,"package_id":1,"owner_id":1,"grams":992.000,"cents":120}]}

Ann asks who finished her milk, and what she's owed. Bo did, and he owes her 120 cents.

    api $ANN /kitchens/1/packages/1
    # {"package":{"id":1,"food_id":1,"buyer_id":1,"owner_id":1,"is_private":false,"bought_on":"2027-01-07","grams":992.000,"cents":120,"grams_left":0.000,"cents_left":0},"eaters":[{"housemate_id":2,"grams":992.000,"cents":120}],"finished_by":[2]}
    api $ANN /kitchens/1/balances
    # {"balances":[{"housemate_id":1,"cents":120},{"housemate_id":2,"cents":-120}],"debts":[{"debtor_id":2,"creditor_id":1,"cents":120}]}

She draws up a shopping list, which has Bo buy milk for her. When he logs that purchase, the new carton becomes hers, and they're square.

    api $ANN /kitchens/1/shopping-list -X POST
    # {"items":[{"food_id":1,"grams":992.000,"cents":120,"buyer_id":2,"receiver_id":1}]}
    api $BO /kitchens/1/packages --json '{"food_id":1,"quantity":4,"unit":"cup","cents":120}'
    # {"id":2,"food_id":1,"buyer_id":2,"owner_id":1,"is_private":false,"bought_on":"2027-01-07","grams":992.000,"cents":120,"grams_left":992.000,"cents_left":120}
    api $ANN /kitchens/1/balances
    # {"balances":[{"housemate_id":1,"cents":0},{"housemate_id":2,"cents":0}],"debts":[]}

### A weekly shop

A list can also cover the days until the next shop. Here Ann bought two bags of rice, which is food 3, a week ago, and Bo ate both yesterday.

    ago() { date -u -d "$1 days ago" +%F; }
    bag='{"food_id":3,"quantity":1,"unit":"kg","cents":200,"bought_on":"'$(ago 7)'"}'
    api $ANN /kitchens/1/packages --json "$bag"
    # {"id":3,"food_id":3,"buyer_id":1,"owner_id":1,"is_private":false,"bought_on":"2026-12-31","grams":1000.000,"cents":200,"grams_left":1000.000,"cents_left":200}
    api $ANN /kitchens/1/packages --json "$bag"
    # {"id":4,"food_id":3,"buyer_id":1,"owner_id":1,"is_private":false,"bought_on":"2026-12-31","grams":1000.000,"cents":200,"grams_left":1000.000,"cents_left":200}
    api $BO /kitchens/1/meals --json '{"eater_ids":[2],"ingredients":[{"food_id":3,"quantity":2,"unit":"kg"}],"eaten_on":"'$(ago 1)'"}'
    # {"id":2,"eaten_on":"2027-01-06","logged_by":2,"eater_ids":[2],"portions":[{"eater_id":2,"food_id":3,"package_id":3,"owner_id":1,"grams":1000.000,"cents":200},{"eater_id":2,"food_id":3,"package_id":4,"owner_id":1,"grams":1000.000,"cents":200}]}

At that rate they'll need two more bags this week, and Bo is to buy both for Ann.

    api $ANN '/kitchens/1/forecast?days=7'
    # {"items":[{"food_id":1,"grams_needed":0.000,"grams_in_stock":992.000,"packages":0},{"food_id":3,"grams_needed":2000.000,"grams_in_stock":0.000,"packages":2}]}
    api $ANN /kitchens/1/shopping-list --json '{"days":7}'
    # {"items":[{"food_id":3,"grams":1000.000,"cents":200,"buyer_id":2,"receiver_id":1},{"food_id":3,"grams":1000.000,"cents":200,"buyer_id":2,"receiver_id":1}]}

He buys one large bag instead. It's package 5, which ticks off both items and squares them again.

    api $BO /kitchens/1/packages --json '{"food_id":3,"quantity":2,"unit":"kg","cents":400}'
    # {"id":5,"food_id":3,"buyer_id":2,"owner_id":1,"is_private":false,"bought_on":"2027-01-07","grams":2000.000,"cents":400,"grams_left":2000.000,"cents_left":400}
    api $ANN /kitchens/1/shopping-list
    # {"items":[{"food_id":3,"grams":1000.000,"cents":200,"buyer_id":2,"receiver_id":1,"package_id":5},{"food_id":3,"grams":1000.000,"cents":200,"buyer_id":2,"receiver_id":1,"package_id":5}]}
    api $ANN /kitchens/1/balances
    # {"balances":[{"housemate_id":1,"cents":0},{"housemate_id":2,"cents":0}],"debts":[]}

The forecast goes by what each housemate had of communal food on their days at home in the last four weeks, so log any trips first. It buys at most 20 packages of one food.

### Going away

Ann has private eggs, which are food 2. Before a trip she shares them, so Bo may have two. He then owes her 60 cents.

    api $ANN /kitchens/1/packages --json '{"food_id":2,"quantity":6,"unit":"piece","cents":180,"is_private":true}'
    # {"id":6,"food_id":2,"buyer_id":1,"owner_id":1,"is_private":true,"bought_on":"2027-01-07","grams":300.000,"cents":180,"grams_left":300.000,"cents_left":180}
    api $ANN /kitchens/1/packages/6/share -X POST
    # {"id":6,"food_id":2,"buyer_id":1,"owner_id":1,"is_private":false,"bought_on":"2027-01-07","grams":300.000,"cents":180,"grams_left":300.000,"cents_left":180}
    api $BO /kitchens/1/meals --json '{"eater_ids":[2],"ingredients":[{"food_id":2,"quantity":2,"unit":"piece"}]}'
    # {"id":3,"eaten_on":"2027-01-07","logged_by":2,"eater_ids":[2],"portions":[{"eater_id":2,"food_id":2,"package_id":6,"owner_id":1,"grams":100.000,"cents":60}]}
    api $ANN /kitchens/1/balances
    # {"balances":[{"housemate_id":1,"cents":60},{"housemate_id":2,"cents":-60}],"debts":[{"debtor_id":2,"creditor_id":1,"cents":60}]}

Only what's left is shared. What was eaten before that stays private, so it doesn't count toward the forecast, and no late meal can have it. If the rest spoils, its loss falls on those who were home on some day since the sharing, and it can't be reported to have spoiled before that.

## Routes

Bodies are JSON, and a field with `?` is optional. Days look like `2027-03-01`, and default to today in the kitchen's time zone. A `unit` is `g`, `kg`, `ml`, `l`, `tsp`, `tbsp`, `cup` or `piece`, and a `quantity` has up to three decimal places. A write may carry an `idempotency-key` header, so that a retry isn't logged twice. A kitchen may send 2,000 of those a day.

| For the operator | |
|-|-|
| `POST /kitchens` | Opens a kitchen: `name`, `time_zone?` (UTC), and its first `housemate`, as below. Returns their token |
| `POST /housemates/:id/token` | Replaces a lost token |

| For housemates, under `/kitchens/:kitchen` | |
|-|-|
| `GET` | The kitchen and its housemates |
| `POST /housemates` | Adds one: `name`, `moved_in?`. Returns their token |
| `POST /token` | Replaces the caller's token. A newcomer should, since whoever added them has seen it |
| `GET /foods`, `POST /foods`, `PUT /foods/:id` | `name`, `grams_per_cup?`, `grams_per_piece?`, `is_restocked?` (true). A kitchen starts with eight staples |
| `POST /packages` | Logs a purchase: `food_id`, `quantity`, `unit`, `cents`, `is_private?` (false), `bought_on?` |
| `GET /packages` | Newest first. Takes `food_id` and `on_shelf=true` |
| `GET /packages/:id`, `DELETE /packages/:id` | Says who ate it and who finished it, or undoes the purchase |
| `POST /packages/:id/share` | Makes what's left of the caller's private package communal, for good. It has no body, and returns the package. One that's `spoiled` or `finished` gets 409 |
| `PUT`, `GET`, `DELETE /packages/:id/spoilage` | Throws out what's left (`spoiled_on?`), shows the shares, or undoes that |
| `POST /meals` | `eater_ids`, `ingredients` (each with `food_id`, `quantity`, `unit`), `name?`, `eaten_on?`. Returns whose packages were used |
| `GET /meals`, `GET /meals/:id`, `DELETE /meals/:id` | Lists, shows or undoes meals |
| `POST /absences`, `GET /absences`, `DELETE /absences/:id` | The caller is away from `first_day` through `last_day`. The list has everyone's |
| `GET /balances` | Each balance, with credits positive, and the debts that are left once circles are canceled |
| `GET /forecast` | Looks at `days` (7), from 1 to 31, beginning with today. Gives each restocked communal food's `grams_needed`, `grams_in_stock`, and the `packages` to buy, which is at most 20 |
| `POST /shopping-list`, `GET /shopping-list` | Draws up the next list, or shows the last. With `days?`, it has an item for each package of that forecast, and otherwise one for each food that's running low. To tick an item off, log its purchase. One that's dated before the list's day doesn't count |

Packages and meals come 100 at a time, or `limit`. Pass a page's `next` as `after`. A refusal has an `error`, and may have a `code` or a `field`. NOTES.md has the finer rules, and the quotas.

### Logging things late

A late meal that finds too little left has that food served again to the meals of later days, which may move them to other packages. So does a report of spoiling, if one of those meals used the package. One request may take back up to 2,000 portions in all for that, where a portion is what one eater had from one package in one meal. Past that, it gets 409 `too_late`, whether or not there would have been enough.

A meal that had private food from a package that has since been shared is *kept*. All of its portions of that food stay as they are, with their crumbs, and don't count toward the 2,000. Its other foods may still be served again. So a late meal that would need any of those portions gets 409 `not_enough`. A report that one of their packages spoiled before that meal's day gets 409 `eaten_later`, even if there's other food or it's also too late. To get past that, undo the meal and log it again. What it gives back to the shared package is then communal.

## Limits

Some things can't be put right afterward:

- **A housemate can't be removed,** and their `moved_in` can't be corrected. One who was added by mistake shares losses and is sent shopping, unless they're logged as away, which takes their own token.
- **Only the operator can let in a newcomer whose token was lost with its reply.** A retry gets 409 `already_done`, or `name_taken` if it has no key. Find their id among the kitchen's housemates, and have the operator replace their token. Adding them under another name leaves a housemate too many.
- **There's no moving out and no cash payment.** Someone who leaves logs an absence that ends far in the future, and keeps their balance and their token. They can't be paid back. A replacement that's bought for them becomes theirs, and whoever eats it owes them again.

The service takes housemates at their word:

- Anyone may log a meal for any housemates, even ones who are marked as away. That meal can use those eaters' private food, for which they're credited, and it's up to them to notice it and undo it.
- Any eater may undo a meal. If it had private food from a package that has since been shared, that food becomes communal without its owner being asked.
- An owner can undo a report of their spoiled private food, share it, and then report that it spoiled today. The others then share the loss.
- A replacement pays off a debt by its price, whatever it weighs. One gram that's logged at 1,000 cents ticks an item off, and pays off 1,000.

Its rules can give an answer that you wouldn't:

- A meal can't name the package that it really used, so a later meal can be refused while private food is left.
- Log the day's meals before you report that their package spoiled that day. A meal that's logged afterward is charged for other food, and the whole package is counted as lost.
- Someone who owes a little can be sent for a dear item, if the one who owes most is away. The one who's away then owes that money to them.
- A list goes by the size of a food's latest communal package, even one that was shared. After a very small one, its 20 items may not cover the need.

## What's proved, and what's only tested

### Proved

These are proved of the functions in src/rules/, for every input on which they return. A crumb is a remainder of under a milligram, which a meal takes to finish a package.

- **Weights.** An amount in any unit is weighed exactly. It's refused just if it's under a milligram or over a tonne, or the food has no weight for that unit.
- **Helpings.** A food is served if there's enough that the meal may use. It's short just if a milligram is missing, or the meal and the stock would show as different weights. Crumbs aside, the portions add up to the amount, or to the stock if that's less. They go only to the eaters, in helpings that are equal to within a milligram. A meal takes a crumb only to finish a package, and leaves none in a package that it uses.
- **Whose food.** A meal takes no private food from anyone who isn't eating. An eater has from a package only if the meal finishes all that come before it: their own private food, their own communal food, the other eaters' communal and then private food, and last everyone else's communal food, with the earliest bought first in each, and of one day's, the first logged. Nobody has another's food while their own goes to someone else.
- **Prices.** Each package loses just the weight and cents that were served from it, and one that a meal finishes has no cents left. A portion costs its part of the price, rounded up or down. If undone meals have left a package some odd cents over or under, a portion may be off by those too, but a meal adds none.
- **Crumbs.** A short meal may be forgiven, and go ahead with what's left, because earlier meals took crumbs. Given that some is left, and which crumbs count, it's forgiven just if two things hold: it's short by exactly what they've taken beyond what they ate, since some meal, and all that's been forgiven would still be no more than the crumbs that were taken. A shortage that's too small to show needs no forgiving, and isn't counted in that limit.
- **Spoiled communal food.** Given the days on which it was communal, its shares add up to the loss, are equal to within a cent, and fall on just those who were home on one of them. If nobody was, the buyer pays.
- **Balances.** Adding favors up drops none and counts none twice. Each balance is what that housemate is owed less what they owe, over all the favors, and they add up to exactly zero. The debts that are listed come to the same balances.
- **Circles.** Canceling them changes no balance, adds to no debt, and leaves no circle.
- **The forecast.** A housemate is counted as home on just the days when they've moved in and aren't away, over the 28 before today and those that are forecast. Given what each had of a food, and their numbers of past and coming days at home, the need is each one's daily rate times their coming days, rounded down to a milligram and added up. Someone with no past days gets the household's rate. The packages to buy bring the stock up to the need, unless that would take more than the limit of 20. A food that's running low gets at least one, and apart from that one, none is to spare.
- **Shopping.** The shoppers are those at home, or everyone if nobody is. Each item goes to the shopper who's furthest behind, counting the items that they already have. So however long the list, nobody is sent while someone at home who owes more has nothing to buy. An item is for whoever has the most credit after the items before it, if that goes from a debtor to a creditor and brings their balances nearer to zero in total. Otherwise it's for its buyer.
- **Ticking off.** Of a food's open items, a purchase takes as many as it holds whole and at least one, or all if there are fewer. It leaves none of its buyer's own for someone else's, and takes its buyer's from the top and other people's from the bottom.

### Checked as it runs

At every commit, the database checks that:

- A package's portions and what's left of it add up to its weight and its price.
- A shared package is communal, is still its buyer's, and didn't spoil before its sharing.
- What was had of a shared package as private food is only taken back with its meal.
- A newly forgiven shortage is covered by crumbs.
- A newly reported day of spoiling isn't before a meal that used the package.

Every meal also checks that its packages were loaded in the order that they were bought.

### Only tested

The proofs stop at the database. So loading the right rows for those functions, and saving their answers, is only tested, and so is everything else here.

- **Meals.** Tests check which packages are on a meal's shelf, and which earlier crumbs count for it. They also check that a forgiven meal gets what's left, who finished a package, and how a reply rounds its weights.
- **Serving again.** Tests check which meals are kept and which are taken back, in what order, and with what weights. Each is then served by the same proved functions as a new one.
- **Sharing.** Tests check who may share a package and when. They also check that sharing changes no balance or meal, and ticks nothing off.
- **Balances.** Tests check how portions, losses and replacements become favors. That includes counting a spoiled package's communal days from its purchase or its sharing, and leaving spoiled private food as its owner's loss.
- **The forecast.** Tests check the numbers that go into it. Those are what each housemate had of communal food on their days at home, a food's past and coming days, its stock and its latest package.
- **Shopping.** Tests check who's at home today, what's running low on a list without `days`, and how a forecast becomes items, with their order and ties. They also check which purchases may tick an item off, who owns a replacement once it's bought, and the ticks after an undo.
- **Requests.** Tests check that things can be undone, that kitchens are kept apart, and that a replaced token stops working. They also send simultaneous and repeated requests, and check that a busy kitchen doesn't hold up the others.

Those tests are in src/scenes/, with a file for each subject, and `stet test` runs them. Some of them run random sequences of steps on both the server and a plain kitchen, which is src/model.tests. The steps have late meals, late reports, late move-ins, private food, sharing, volumes, undos and days that pass. After each step, the two have to agree on whether it's allowed, on every portion, on the shopping list and on the balances. Whenever a list is drawn up, they have to agree on the forecast too.

Other random tests check these rules:

- Communal meals are accepted in any order if the food had been bought, and a late report leaves the same food as one that's on time. A refusal of either changes no row.
- A list that's been bought leaves enough with none to spare, and only purchases from its day on tick it off.
- Private meals leave the forecast as it was, and sharing the rest leaves the need as it was.
- Other people's late meals get no more than was shared. No later meal, purchase or report changes a meal that had a package before it was shared.
- A shared package's loss falls on just those who were home since its sharing.

## How long it takes

test/crowded.py times a kitchen with two years of history, alone and among 5,000 small ones. Either way its balances, a forecast, a list, a short late meal and a late report each take about 0.1 seconds. They take up to 0.3 if Postgres's statistics have missed that it's large.

slow/largest.py fills every quota, and then finds these times.

| Request | Seconds |
|-|-|
| The balances, a forecast, or a list of 20,000 items | About 1 |
| Refusing a meal that's too late | About 1 |
| A short meal after 49,000 crumbs | 1 or 2 |
| A meal that uses 50,000 packages | About 15 |
| Serving 2,000 portions again | 1 to 4 |
| The same, if it uses 48,000 packages | About 15 |
| The same, if a third of those meals have to be forgiven | About 12 |

Each meal that's forgiven reads its food's whole history. After 500,000 portions of one food, a few dozen of them would use up the request's 30 seconds. It then gets 503, and saves nothing.

When a newer build converts an older one's tables, 500,000 portions have taken 5 to 14 seconds.
