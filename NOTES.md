# Notes

## Open questions about the spec

1. **May a meal use one eater's private food for another eater?** The spec says that *a meal* uses its eaters' own food first and never takes anyone else's private items, so "anyone else" is taken to mean someone who isn't eating. An eater's private food feeds the others at the table only when their own food and the table's communal food have run out, and its owner is credited for it. The stricter reading would never share it at all.
2. **Who has "eaten the most of others' food"?** It's taken to be whoever has the lowest balance: what they ate of others' food, and their shares of spoiled food, less what others had of theirs and the replacements that they've bought. The gross amount would keep sending someone shopping who gives as much as they take.
3. **What does "bought and spoiled while they were away" cover?** Being away on every day from the purchase to the spoiling, both included. Someone who was home on any one of those days pays a full share.
4. **How does someone move out?** The spec doesn't say, and has no cash payments. For now they log an absence that ends far in the future. They keep their balance and their token.

## What must always hold

1. Nobody takes my private food for a meal that I'm not eating.
2. A meal doesn't touch anyone else's food while its eaters have their own.
3. I don't pay for communal food that was bought and spoiled while I was away, even if I log the trip afterward.
4. The household's credits and debts add up to exactly zero cents, and a package is never charged for more than it cost.
5. Canceling a circle of favors changes nobody's balance, and leaves no circle.
6. I'm not sent shopping while someone at home who owes more has nothing to buy.
7. Nobody outside my kitchen can see or change it.
