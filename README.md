# Who Finished the Milk

An HTTP service for a shared student kitchen, on Postgres. Housemates log purchases and meals. It decides whose packages were used, shares out spoiled communal food, cancels favors that run in a circle, and has those who are furthest behind buy the replacements.

## Running it

Build it with `stet release`, which writes the program to out/. It needs Postgres 14 or later, and makes its own tables. Stop the old build before you start a newer one, which may convert them.

| Setting | |
|-|-|
| `DATABASE_URL` | The database |
| `ADMIN_TOKEN` | The operator's token, of at least 16 bytes. The operator opens kitchens and replaces lost tokens |
| `HOST`, `PORT` | Where it listens, which is 127.0.0.1:8080 unless they're set |

To try it on a development database:

    stet build
    export ADMIN_TOKEN=$(openssl rand -hex 16)
    kit/bin/with-database tmp/main &

Once it's ready, Bo can finish Ann's milk and replace it. On an empty database, milk is food 1, and Ann and Bo are housemates 1 and 2.

    api() { t=$1 p=$2; shift 2; curl -s -H "Authorization: Bearer $t" "127.0.0.1:8080$p" "$@"; }
    token() { sed 's/.*"token":"\([^"]*\)".*/\1/'; }

    ANN=$(api $ADMIN_TOKEN /kitchens --json '{"name":"Flat 4","housemate":{"name":"Ann"}}' | token)
    BO=$(api $ANN /kitchens/1/housemates --json '{"name":"Bo"}' | token)
    api $ANN /kitchens/1/packages --json '{"food_id":1,"quantity":4,"unit":"cup","cents":120}'
    api $BO /kitchens/1/meals --json '{"eater_ids":[2],"ingredients":[{"food_id":1,"quantity":4,"unit":"cup"}]}'
    api $ANN /kitchens/1/packages/1              # "finished_by":[2]
    api $ANN /kitchens/1/shopping-list -X POST   # Bo is to buy milk for Ann
    api $BO /kitchens/1/packages --json '{"food_id":1,"quantity":4,"unit":"cup","cents":120}'
    api $ANN /kitchens/1/balances                # both are back to 0

## Routes

Bodies are JSON, and a field with `?` is optional. Days look like `2027-03-01`, and default to today in the kitchen's time zone. A `unit` is `g`, `kg`, `ml`, `l`, `tsp`, `tbsp`, `cup` or `piece`, and a `quantity` has up to three decimal places. A write may carry an `idempotency-key` header, so that a retry isn't logged twice.

| For the operator | |
|-|-|
| `POST /kitchens` | Opens a kitchen: `name`, `time_zone?` (UTC), and its first `housemate`, as below. Returns their token |
| `POST /housemates/:id/token` | Replaces a lost token |

| For housemates, under `/kitchens/:kitchen` | |
|-|-|
| `GET` | The kitchen and its housemates |
| `POST /housemates` | Adds one: `name`, `moved_in?`. Returns their token |
| `POST /token` | Replaces the caller's token. A newcomer should, since whoever added them has seen it |
| `GET /foods`, `POST /foods`, `PUT /foods/:id` | `name`, `grams_per_cup?`, `grams_per_piece?`, `is_restocked?` (true). A kitchen starts with eight staples |
| `POST /packages` | Logs a purchase: `food_id`, `quantity`, `unit`, `cents`, `is_private?` (false), `bought_on?` |
| `GET /packages` | Newest first. Takes `food_id` and `on_shelf=true` |
| `GET /packages/:id`, `DELETE /packages/:id` | Says who ate it and who finished it, or undoes the purchase |
| `PUT`, `GET`, `DELETE /packages/:id/spoilage` | Throws out what's left (`spoiled_on?`), shows the shares, or undoes that |
| `POST /meals` | `eater_ids`, `ingredients` (each with `food_id`, `quantity`, `unit`), `name?`, `eaten_on?`. Returns whose packages were used |
| `GET /meals`, `GET /meals/:id`, `DELETE /meals/:id` | Lists, shows or undoes meals |
| `POST /absences`, `GET /absences`, `DELETE /absences/:id` | The caller is away from `first_day` through `last_day`. The list has everyone's |
| `GET /balances` | Each balance, with credits positive, and the debts that are left once circles are canceled |
| `POST /shopping-list`, `GET /shopping-list` | Draws up the next list, or shows the last. To tick an item off, log its purchase |

Packages and meals come 100 at a time, or `limit`. Pass a page's `next` as `after`. A refusal has an `error`, and may have a `code` or a `field`. NOTES.md has the finer rules.

## What's proved, and what isn't

These are proved of the functions in src/rules/, for every input on which they return:

- **Meals.** A meal takes no private food from anyone who isn't eating. An eater gets another's food only when they have none of their own left, and the meal gets an outsider's only when no eater has any. Each package loses just the weight and cents that were served from it. A food is served if there's enough that may be used, and found short if a milligram or more is missing. No package that a meal uses is left with a crumb of under a milligram, and adding those crumbs to the portions takes no larger remainder. Before they're added, helpings are equal to within a milligram.
- **Spoiled food.** Its shares add up to the loss, are equal to within a cent, and fall on just those who were home on some day from its purchase to its spoiling. If nobody was, the buyer pays.
- **Balances.** Each is what that housemate is owed less what they owe, and they add up to exactly zero.
- **Circles.** Canceling them changes no balance, adds to no debt, and leaves no circle.
- **Shopping.** Each item goes to the shopper who's furthest behind, counting the items that they already have. So nobody gets an item before every shopper who owes more has one. A handover is allowed just when it goes from a debtor to a creditor and brings their balances nearer to zero in total.

The database checks at every commit that a package's portions and what's left of it add up to its weight and its price.

The rest is only tested. That includes loading the right rows for those functions and saving their answers, adding portions up into debts, converting units, who finished a package, accepting a meal that's short only by earlier meals' crumbs, pricing a part of a package, which of several packages goes first, what's running low, who counts as a shopper, who receives a replacement, keeping kitchens apart, and simultaneous or repeated requests. Random runs compare the balances with a separate count from the receipts. slow/largest.py fills every quota, and then the balances take about a second, and a meal that uses 50,000 packages about 17.
