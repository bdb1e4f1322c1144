# Notes

## Open questions about the spec

None.

## What must always hold

1. Nobody takes my private food for a meal that I'm not eating. That includes what was eaten of a package before I shared it.
2. A meal doesn't touch anyone else's food while its eaters have their own.
3. I don't pay for communal food that was bought and spoiled while I was away, even if I log the trip afterward. Nor do I pay for a shared package if I was away for all the time that it was communal.
4. The household's credits and debts add up to exactly zero cents, and a package is never charged for more than it cost. A finished one has been charged for exactly its price.
5. Canceling a circle of favors changes nobody's balance, and leaves no circle.
6. However long the list, I'm not sent shopping while someone at home who owes more has nothing to buy.
7. Nobody outside my kitchen can see or change it. Once my token has been replaced, nothing more is saved with it, even by a request that had already begun. The operator is outside this rule, since they can replace anyone's token. Ids come from sequences that all kitchens share, so their gaps hint at how busy the others are.
8. I'm not said to have finished a package that someone ate from on a later day.
9. If we eat exactly what we bought, in any units, no meal is refused and nothing is left. The exceptions are:
   - A meal of crumbs alone is refused, since finished packages give nothing to a later meal.
   - A meal that's short by only part of the crumbs is refused, so that old crumbs don't hide real shortages. It has to be short by just what they've come to since some meal.
   - A forgiven meal stands if the meal that took its crumbs is undone, or gives them back when it's served again. What was forgiven is then back on the shelf, and nothing more of that food is forgiven until new crumbs have made up for it.
   - A meal is refused if it would take back too many portions to serve again.
   - A meal can be refused while private food is left. If I share a meal of my private food and have communal food too, the others' helpings come from that first, and a later meal that wanted it may not use my private food instead.
   - A late meal can be refused because a kept meal has the food that it needs (see Serving again).
   - It needn't hold across a correction of the food's weights.
10. No shortage is forgiven that would bring what's been forgiven of a food to more than the crumbs that were taken of it. An undone meal counts on neither side.
11. If our food was all bought as communal and none has spoiled, meals that would be accepted in the order of their days are accepted in any order, crumbs and the limit on serving again aside.
12. Once a report is accepted, no meal from a later day has anything from that package.
13. A refused request changes nothing, and all of these rules also hold of meals that were served again.
14. Buying the forecast's packages leaves enough of each food for its need, the limit of 20 aside. None is to spare, except the one for a food that's running low.
15. What I eat from private packages never adds to the need, even once I've shared the rest.
16. Only I can share my private food.
17. Sharing a package changes nobody's balance, and no meal that's been logged. It changes no food's need on the day that I share it.
18. Serving again never makes my private food communal, and never changes what I had of a package before I shared it.

## Other rules

**Housemates**
- There's no moving out and no cash payment. Someone who leaves logs an absence that ends far in the future, and keeps their balance and their token.

**Measures**
- A teaspoon is 5 ml, a tablespoon 15 and a cup 240.
- Weights are kept exactly. They're shown rounded down to 0.001 g, but never to 0, so the ones that are shown may not quite add up.
- Correcting a food's weights doesn't change what's been logged.
- Two housemates, or two foods, can't have names that differ only in case or outer spaces.

**Meals**
- Each food is split equally among the eaters. Anyone may log a meal for any housemates, even ones who are marked as away.
- An eater's helping comes from their own private food, their own communal food, the other eaters' communal food, the other eaters' private food, and last everyone else's communal food. Within each, the earliest bought goes first, and of one day's, the first logged.
- So an eater's private food may feed the others at that meal, and its owner is credited for it.
- A meal uses what's left, when it's logged, of the packages that were bought by its day and hadn't spoiled by it. If that's enough, it moves nothing. Otherwise each food that it's short of is served again after its day, with this meal going first. If it or any of those meals is then short, the whole meal is refused with 409 `not_enough`.
- A shortage of 0.001 g is too little. A smaller one is, only if the meal and the stock would show as different weights.
- A meal that would leave under 0.001 g in a package takes that crumb too, and finishes it. A later meal that's short by just what such crumbs came to is accepted, and finishes what's there.
- Crumbs that I took of my own packages don't count for a meal that may not use them, being private or bought after its day. They do once I've been at a meal that used any other package of that food, since I may have made up for them from it.
- A portion costs its part of the package's price, rounded up or down to a cent. An undone meal gives back what it was charged, and the next portions make up for its rounding, so after several undos one can be several cents off.
- Of the meals that used a finished package, the one eaten on the latest day finished it. If that day has several, it's the one logged last. `finished_by` lists those who had some of the package in that meal.
- A meal can be undone by its eaters, or by whoever logged it. Later meals keep their packages. If a package has spoiled since, the food that goes back spoils with it.
- Only its buyer can undo a purchase, and only while none of it has been eaten.
- Nothing can be bought, eaten or spoiled on a day that hasn't come.

**Sharing**
- A request to share is refused with 404 if the package isn't in the kitchen, and then with 403 for anyone but its owner. One that's already communal gets 200, and nothing changes. Otherwise it's 409 `spoiled` if it's been reported spoiled, and then 409 `finished` if it's finished.
- A shared package is a communal one from then on, for good, with the same id, buyer, owner, day of purchase, weight and price. So it may be its food's latest communal package, and it's used in the order of its purchase, even by a meal that's logged afterward for a day before the sharing.
- Its day of sharing is the kitchen's today when it's first shared. For its spoiling, and for the forecast's past days, it counts as bought on that day. So a report for an earlier day gets 400.
- A package that an older build shared counts as shared on its day of purchase.
- Sharing isn't a purchase. A shared package is never handed over, and never ticks an item off, even after an undo.
- It's when a meal is logged that counts, and not its day. What it had before the sharing was private food, and one that's logged afterward has communal food.
- Food that an undone meal gives back to a shared package is communal.

**Serving again**
- To serve a food again after a day, all that meals on later days had of it is taken back, as by an undo, unless it's kept. It's then served to them by the ordinary rules, earliest day first, and within a day in the order logged.
- Each meal keeps its id, name, day, eaters, logger, other foods, and the weight that it was logged with, even if the food's weights have been corrected since.
- A meal may still use a package that it had until then, and that spoiled on the meal's own day.
- Its crumbs count as if it had just been logged.
- A meal that had private food from a package that has since been shared is *kept*. All of its portions of that food stay as they are, even those from other packages, and so do its crumbs. Its other foods may be served again.
- Packages, `finished_by`, losses and balances follow the new portions. The shopping list and who owns each package don't change.
- A request that would take back more than 2,000 portions in all gets 409 `too_late`, whether or not there would have been enough. Kept portions don't count.
- Stored meals and reports stay as they are until a request serves them again. So a meal that an older build stored may still have from a package that spoiled before its day. Reporting that again mends it, unless the meal is kept.

**Spoiled food**
- Food spoils when someone reports it. Anyone may report communal food, or undo a report. Private food is for its owner alone to report, and is their loss.
- If a meal on a later day used the package, a report or a correction of its day has that food served again after the reported day, without the package. If any of those meals is then short, the report gets 409 `eaten_later`. So it does if one that used the package is kept, however many portions there are to take back.
- A report gets 409 `finished` only if meals up to and including its day emptied the package. Undoing a report moves no meals.
- A meal that's logged after the report, for a day before the spoiling, can use that package, and then less of it was lost, or none. A meal on the day itself can't, unless the report is undone first.
- "Away" means on every day from the purchase, or the sharing, to the spoiling, both included. Someone who was home on any one of those days pays a full share.
- The days before someone moved in count as away. Absences that touch or overlap count as one.
- Odd cents go to the housemates who were added first.
- If everyone was away the whole time, the buyer bears the loss. That's the one exception to rule 3, since the money has been spent.

**The forecast**
- It looks at 1 to 31 days, beginning with today, and has each food that `is_restocked` and has a communal package, even a finished or spoiled one.
- A food's past days are the 28 before today, less any before it first had a communal package, whether bought or shared. What a late meal had of a shared package before those days isn't counted.
- A housemate's rate is what they had of it as communal food on the past days when they were home, divided by the number of those days. What was thrown out isn't counted, but what was eaten from a package before it spoiled is.
- Someone who was home on no past day gets the household's rate: all that was counted, divided by everyone's past days at home, added up. If there are none, it's 0.
- Each needs their rate times the coming days on which they'll be home, rounded down to 0.001 g, and the need is the sum. Days before moving in count as away. What's been eaten today doesn't lessen it.
- The stock is what's left in the food's unspoiled communal packages. A food is running low if that's at most a quarter of its latest communal package.
- `packages` is the fewest, each the size of that package, that bring the stock up to the need. It's at least 1 if the food is running low, and at most 20. It goes by exact weights, and not the ones that are shown.

**The shopping list**
- A list for some `days` has an item for each package of that forecast. Without `days`, it has one for each restocked food that's running low. An item has the size and price of the food's latest communal package. Private food is never listed.
- A `days` of null counts as left out, and the body's other fields are ignored. A body that isn't a JSON object gets 400.
- Whoever has the lowest balance has "eaten the most of others' food".
- Items are assigned and shown dearest first, then by `food_id`, and one food's are shown in the order assigned. They go one by one to those who are home on the day that the list is drawn up, or to anyone if nobody is, so a food may be split among several buyers. A tie goes to whoever was added first.
- An item's receiver is whoever has the most credit, counting the items before it. If handing it over wouldn't bring the two nearer to square, the buyer is its receiver.
- A communal purchase ticks off as many of that food's open items as its exact weight holds whole, and at least one. It takes its buyer's own items first, from the top of the list, and then other people's, from the bottom.
- A purchase that's dated before the day on which the list was drawn up ticks nothing off, even after an undo, and is never handed over. A list that an older build stored has no such day.
- If it ticks off any of the buyer's own, the whole package becomes the communal food of the first one's receiver, and its price counts as a favor to them. That's tested again with the real price and the balances of that moment, and otherwise the buyer keeps it.
- After a purchase is undone, the ticks are as if only the remaining purchases had been logged since the list was drawn up, in the order logged. No package changes its owner. A list doesn't otherwise change until the next one replaces it.

**Quotas**
- A kitchen may have 40 housemates with 200 absences each, 1,000 foods, 50,000 packages and 500,000 portions, where a portion is what one eater had from one package in one meal. Past that, a write gets 409 `over_quota`.
- A kitchen may send 2,000 writes with an `idempotency-key` in any 24 hours, counting retries and refusals. More get 429, and writes without a key aren't limited. Each copy of the server counts for itself, since it started.
- A server runs two of a kitchen's reads at once, and two of its writes, so that a busy kitchen doesn't hold up the others. The rest wait, and after 25 seconds get 429 `busy`.
- A meal has up to 100 ingredients. A package weighs up to a tonne, and costs up to 10,000,000 cents.
