# Notes

## What must always hold

1. My private food stays mine. Nobody takes it for a meal that I'm not eating, and only I can share it. What was eaten of a package before I shared it stays private, and serving again never changes it or makes it communal.
2. A meal doesn't touch anyone else's food while its eaters have their own.
3. I don't pay for communal food that spoiled if I was away for all the time that it was communal, even if I log the trip afterward. The one exception is that its buyer pays if everyone was away, since the money has been spent.
4. The household's credits and debts add up to exactly zero cents, and a package is never charged for more than it cost. A finished one has been charged for exactly its price.
5. Canceling a circle of favors changes nobody's balance, and leaves no circle.
6. However long the list, I'm not sent shopping while someone at home who owes more has nothing to buy.
7. Nobody outside my kitchen can see or change it. Once my token has been replaced, nothing more is saved with it, even by a request that had already begun. The operator is outside this rule, since they can replace anyone's token. Ids come from sequences that all kitchens share, so their gaps hint at how busy the others are.
8. I'm not said to have finished a package that someone ate from on a later day.
9. If we eat exactly what we bought, in any units, no meal is refused and nothing is left. The exceptions are:
   - A meal of crumbs alone is refused, since finished packages give nothing to a later meal.
   - A meal that's short by only part of the crumbs is refused, so that old crumbs don't hide real shortages. It has to be short by just what they've come to since some meal.
   - A forgiven meal stands if the meal that took its crumbs is undone, or gives them back when it's served again. What was forgiven is then back on the shelf, and nothing more of that food is forgiven until new crumbs have made up for it.
   - A late meal can be refused because it would take back too many portions, or because a kept meal has the food that it needs.
   - A meal can be refused while private food is left. If I have both private and communal food, my guests' helpings come from the communal first, and a later meal that wanted it may not use my private food instead.
   - It needn't hold across a correction of the food's weights.
10. No shortage is forgiven that would bring what's been forgiven of a food to more than the crumbs that were taken of it. An undone meal counts on neither side.
11. If our food was all bought as communal and none has spoiled, meals that would be accepted in the order of their days are accepted in any order, crumbs and the limit on serving again aside.
12. Once a report is accepted, no meal from a later day has anything from that package.
13. A refused request changes nothing, and all of these rules also hold of meals that were served again.
14. Buying the forecast's packages leaves enough of each food for its need, the limit of 20 aside. None is to spare, except the one for a food that's running low.
15. What I eat from private packages never adds to the need, even once I've shared the rest.
16. Sharing a package changes nobody's balance, and no meal that's been logged. It changes no food's need on the day that I share it.

## Other rules

These are the ones that neither SPEC.md nor README.md gives.

**Measures, names and days**
- A teaspoon is 5 ml, a tablespoon 15 and a cup 240.
- Weights are kept exactly, and the rules go by those. They're shown rounded down to 0.001 g, but never to 0, so the ones that are shown may not quite add up.
- Correcting a food's weights doesn't change what's been logged, even a meal that's served again.
- Two housemates, or two foods, can't have names that differ only in case or outer spaces.
- Nothing can be bought, eaten or spoiled on a day that hasn't come.
- The days before someone moved in count as away. Absences that touch or overlap count as one.

**Meals**
- A meal uses what's left, when it's logged, of the packages that were bought by its day and hadn't spoiled by it. If that's enough, it moves nothing. Otherwise each food that it's short of is served again after its day, with this meal going first. If it or any of those meals is then short, the whole meal is refused with 409 `not_enough`.
- Crumbs that I took of my own packages don't count for a meal that may not use them, being private or bought after its day. They do once I've been at a meal that used any other package of that food, since I may have made up for them from it.
- Of the meals that used a finished package, the one eaten on the latest day finished it. If that day has several, it's the one logged last. `finished_by` lists those who had some of the package in that meal.
- A package's `eaters` are listed by the weights that are shown, most first, and then in the order that they were added.

**Undoing**
- A meal can be undone by its eaters, or by whoever logged it. Later meals keep their packages. If a package has spoiled since, the food that goes back spoils with it.
- An undone meal gives back what it was charged. The next portions make up for its rounding, so after several undos one can be several cents off.
- Only its buyer can undo a purchase, and only while none of it has been eaten.
- Undoing a report moves no meals.

**Sharing**
- A request to share is refused with 404 if the package isn't in the kitchen, and then with 403 for anyone but its owner. One that's already communal gets 200, and nothing changes. Otherwise `spoiled` comes before `finished`.
- A shared package keeps its id, buyer, owner, day of purchase, weight and price. So it's used in the order of its purchase, and that's also the day that decides whether it's its food's latest.
- Its day of sharing is the kitchen's today when it's first shared. For its spoiling, and for the forecast's past days, it counts as bought on that day.
- It's when a meal is logged that makes its food private, and not its day. One that's logged after the sharing has communal food, even if it's for an earlier day.

**Serving again**
- To serve a food again after a day, all that meals on later days had of it is taken back, as by an undo, unless it's kept. It's then served to them by the ordinary rules, earliest day first, and within a day in the order logged.
- Each meal keeps its id, name, day, eaters, logger, weight and other foods. Its crumbs count as if it had just been logged.
- A meal may still use a package that it had until then, and that spoiled on the meal's own day.
- Packages, `finished_by`, losses and balances follow the new portions. The shopping list and who owns each package don't.

**Spoiled food**
- Food spoils when someone reports it. Anyone may report communal food, or undo a report. Private food is for its owner alone to report.
- A report for a day before the purchase gets 400. It gets 409 `finished` only if meals up to and including its day emptied the package.
- Reporting a package again corrects its day. If a meal on a later day used it, the food is served again after the reported day, without the package. If any of those meals is then short, the report gets 409 `eaten_later`.
- A meal that's logged after the report, for a day before the spoiling, can use that package, and then less of it was lost, or none.
- Someone who was home on any day from the purchase to the spoiling, both included, pays a full share. Odd cents go to the housemates who were added first.

**The forecast**
- It has each food that `is_restocked` and has a communal package, even a finished or spoiled one.
- A food's past days leave out any before its first communal package was bought. What a late meal had of a shared package before those days isn't counted.
- A housemate's rate is what they had of it as communal food on the past days when they were home, divided by the number of those days. What was thrown out isn't counted, but what was eaten from a package before it spoiled is. What's been eaten today doesn't lessen the need.
- The household's rate is all that was counted, divided by everyone's past days at home, added up. If there are none, it's 0.
- The stock is what's left in the food's unspoiled communal packages. A food is running low if that's at most a quarter of its latest communal package.

**The shopping list**
- It has only the foods that the forecast has. An item has the size and price of the food's latest communal package.
- A `days` of null counts as left out, and the body's other fields are ignored. A body that isn't a JSON object gets 400.
- Whoever has the lowest balance has "eaten the most of others' food". A tie goes to whoever was added first.
- Items are assigned and shown dearest first, then by `food_id`, and one food's are shown in the order assigned. They go one by one to those who are home on the day that the list is drawn up, so a food may be split among several buyers.
- A package that was bought as private food ticks nothing off, even once it's shared.
- If a purchase ticks off any of its buyer's own items, the whole package becomes the communal food of the first one's receiver, and its price counts as a favor to them. That it brings the two nearer to square is tested again, with the real price and the balances of that moment, and otherwise the buyer keeps it. No other package is handed over.
- After a purchase is undone, the ticks are as if only the remaining purchases had been logged since the list was drawn up, in the order logged. No package changes its owner. A list doesn't otherwise change until the next one replaces it.

**What older builds stored**
- A package that one of them shared counts as shared on its day of purchase.
- A list of theirs has no day, so a purchase of any day ticks it off.
- A meal of theirs may have from a package that spoiled before its day, until it's served again. Reporting that package again mends it, unless the meal is kept.

**Quotas**
- A kitchen may have 40 housemates with 200 absences each, 1,000 foods, 50,000 packages and 500,000 portions. Past that, a write gets 409 `over_quota`.
- The limit on writes with an `idempotency-key` is for any 24 hours, and counts retries and refusals. More get 429, and writes without a key aren't limited. Each copy of the server counts for itself, since it started.
- A server runs two of a kitchen's reads at once, and two of its writes. The rest wait, and after 25 seconds get 429 `busy`.
- A meal has up to 100 ingredients. A package costs up to 10,000,000 cents.
