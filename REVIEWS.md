# Reviews

## 2027-01-07, of 1be11d3

I ran the server on Postgres, and found three bugs. Each needs a package that was partly eaten, then shared, and then served again.

**What I tried.** Sharing together with late meals, reports, undos, absences and the forecast. Odd numbers, dates, names, bodies and paging. Strangers, 40 retries of one key, 2,100 keys at once, reads during writes, and a restart. A list of 20,000 items, and a package with 400,000 portions. And 21,000 random requests in 300 kitchens, checking after each that the balances agreed with the receipts, that no meal had a package that it may not use, that sharing changed no meal or balance, and that a refusal changed nothing. None of that found anything else.

Each case starts in a new kitchen, where Ann, Bo and Cy moved in 60 days ago. Today is day 0, the food is milk, and a carton is 1,000 g. Balances are Ann's, Bo's and Cy's.

### Bugs, worst first

**1. Bo can turn Ann's private food into communal food, and eat it.**

- Input: Ann buys private carton A on day -5 for 100 cents, and private carton B on day -4 for 300. She eats 900 g on day -2, which comes from A, and shares A's last 100 g. Bo's meal of 1,000 g today gets 409, rightly. Bo reports that A spoiled on day -3, undoes the report, and logs the same meal again.
- Right answer: the meal is still refused. Ann shared 100 g, and never shared B. The ticket says "Only I can share my private food", as does rule 16. Rule 1 says that others can't take "what was eaten of a package before I shared it".
- What it did: 201, with all 1,000 g from A. Ann's meal has moved to B, which is down from 1,000 g to 100, so her own meal of 1,000 g gets 409 `not_enough`. She has lost 900 g that cost her 270 cents, and is credited 90 for them. She sent no request after the sharing, and a report that's simply a mistake does the same.
- If the report stands, the balances are 66, -33 and -33. Bo and Cy share the loss of the whole carton, though 10 cents' worth was shared.
- A late meal of Bo's does it with no report, if Ann has since logged an older private carton.
- NOTES.md's "Any that no meal has again is communal afterward" describes this, but it contradicts rules 1 and 16 and the ticket.

**2. A little private food puts a whole shared package out of order, and the wrong housemate is paid.**

- Input: Ann buys private carton A on day -5 for 100 cents, and Cy communal carton C on day -4 for 500. Ann eats 10 g today, and shares A. Then a meal of 900 g for all three is logged for day -1. Bo's 300 g come from A, and the balances are 30, -30 and 0. Now Cy has milk served again, using only his own food: he buys 100 g of private milk on day -9 and again on day -8, for 10 cents each, eats 100 g on day -5, and reports that the first spoiled on day -8.
- Right answer: the balances stay at 30, -30 and 0, as they do if Ann's 10 g are left out. The ticket has what's shared used "in the usual order", and A is older than C. NOTES.md has A count as private only "until it's gone", and Ann's own helping uses up the 10 g.
- What it did: it moved Bo's 300 g to C, with 690 g still in A. The balances are 0, -150 and 150.
- The owner's own helping goes out of order too. With 10 g of private food taken back, all 900 g of a meal of Ann's moved from her older communal carton to the shared one.

**3. Serving again changes which meals were private, so a private meal adds to the need.**

- Input: Ann buys a private carton on day -7, and was away on day -6. She eats 500 g on day -1, and shares it. Then she logs 200 g for day -6. The forecast for 7 days needs 0 g, rightly. Cy now buys, eats and reports his private milk as in bug 2.
- Right answer: still 0 g. Rule 15 says that what I eat from private packages never adds to the need, "even once I've shared the rest". Her only meal at home was eaten before the sharing.
- What it did: it needs 233.333 g, though both of her meals show the same portions as before.
- It also goes the other way. With no absence, Ann eats 500 g today, shares, and logs 400 g for day -1. The need is 400 g, and after Cy's report it's 0.
- NOTES.md's "Meals that its owner is eating have that first" describes this, but it contradicts rule 15.

### For the owner to decide

These do what README.md or NOTES.md says, but could hurt someone. I saw each happen.

1. **Paying for food that I could never have had** (open question 1). Ann buys a private carton for 300 cents on day -5, and Bo is away from day -4. She shares it today, and it spoils. Bo pays 100 cents, though he was away for all the time that it was communal.
2. **Passing on a private loss.** Ann's private carton is reported to have spoiled on day -2, so sharing it gets 409 `spoiled`. She undoes the report, shares it, and reports day -2 again. Bo and Cy each pay a third.
3. **Sharing a scrap upsets the shopping.** Sharing 10 g that were bought 28 days ago cut a week's need from 2,800 g to 200, and 3 packages to 1 (open question 1). Sharing 50 g that were bought today turned a list of one 2,000 g bottle into twenty of 50 g, which don't cover the need. The ticket asks for that size.
4. **Anyone may say that I was eating.** Bo logs a meal for himself and Ann while she's away, and it empties her private carton. She's credited for half, and has to notice it to undo it.
5. **A meal is refused though the food is there** (rule 9). Ann has 500 g of private milk and Bo 500 g of communal. They have 500 g together, which is taken from both, and Bo's next 500 g are refused. If they really drank Ann's, there's no way to say so but to log the meal as hers.
6. **Someone who has left can't be paid back.** Ann is owed 900 cents, and is away for good. Bo is sent to buy milk for her. It becomes hers, he drinks it, and he owes her 900 again.
7. **The buyer pays if everyone was away,** even though the buyer was too. The spec has no such exception.
8. **A late report can time out.** After 490,000 portions of one food, a report that served 180 meals again, in amounts that make every third need forgiving, got 503 after 30 seconds, and saved nothing. A real kitchen is unlikely to get there.

## 2027-01-07, a second review, of e566614

I looked where the review above didn't, and found one bug, which is about time. I found no new wrong answer. The code hasn't changed since that review, so its three bugs stand.

**What I tried.** None of these found anything, apart from the last:

- Upgrades from four older builds (707297d, 83bd2dc, bfb7d3f and 7e6ed43), each with 15 kitchens of random history, and then more requests. Nothing that's shown changed, except the first build's `finished_by`, which a ticket has corrected since. Upgrading 500,000 portions took 5 to 14 seconds.
- 30,000 random steps, spread over two copies of the server, against a model that I wrote from NOTES.md. They agreed on refusals, balances, the list, its ticks, the forecast and who finished each package. The model used grams, and only shared unopened packages.
- 1,500 kitchens that bought by volume and then ate just that by weight, logged in any order, and 24,000 random steps with amounts of a few milligrams.
- Killing either of two copies 55 times while 12 clients retried with keys. No write was lost or doubled. Also the operator replacing tokens during writes, odd and reused keys, and time zones, including one that's already in tomorrow.
- slow/largest.py, which passes.
- A kitchen with two years of history, alone and among thousands of others.

Cases are set up as in the review above, unless they say otherwise.

### Bugs

**1. Among thousands of small kitchens, a large one is 100 times slower, and can time out.**

- Input, all through the API, on one server and Postgres 15: a kitchen of ten logs two years. Each day it buys 1,000 g of each of the eight staples, and has 12 meals of 200 g of each of three, for 1, 1, 2, 4 or 10 eaters at random. That came to 5,848 packages and 97,954 portions, a fifth of the quota. Then 5,000 kitchens of three each log one carton and five meals, four of them for two eaters. Wait a minute, for Postgres to update its statistics by itself. Ninety of the small kitchens each ask for their balances, a forecast, a list, and a late meal that's short. Then the large one makes its requests.
- Right answer: about as quick as when it's alone, which is 0.1 seconds for its balances, a forecast, a list, or refusing a late meal that's short. README.md gives the first three about a second with every quota full.
- What it did: the balances took 9 to 11 seconds, the forecast 12, and a list about 20. A report that an old package spoiled yesterday, which served today's meals again, took 29. In a run where 30 small kitchens went first, three times over, a short meal for day -5 got 503 after 30 seconds, and not 409.
- It comes and goes, and the same request is sometimes quick. Just after a restart, the balances, the forecast and the list took 0.1 seconds on the same data.
- It takes many kitchens that are nearly empty. I didn't see it with 5,000 that had one meal each, 1,000 with two packages each, or 300 with twenty. I did with 3,000 like those above, filled by SQL, and it went away once 1,000 more had 100 packages each.

### For the owner to decide

These do what README.md or NOTES.md says, or aren't covered there, but could hurt someone. I saw each happen.

1. **Logging an old purchase ticks off today's list.** Bo is to buy milk for Ann. His meal for day -9 is refused with "Log its purchase first", so Cy logs a forgotten carton for day -10, and the meal finishes it. The item shows as bought, with no milk in the kitchen. If Bo logs the old carton, it's also handed over to Ann.
2. **A housemate who's added by mistake is there for good.** No route removes one, or corrects `moved_in`. With Di added twice, each Di bore 100 cents of a 500-cent loss, and a later list sent the first one shopping. Only that housemate's token can log them as away.
3. **A lost reply strands a newcomer.** Retrying `POST /housemates` with its key gets 409 `already_done` and no token, and without the key `name_taken`. Only the operator can let them in, and adding them under another name leads to the case above. README.md doesn't warn of it.
4. **Breakfast is charged to the wrong carton if the spoiling is logged first.** Ann reports that her 100-cent carton spoiled today, and then logs the 250 g that she had from it this morning. She pays 125 cents for Cy's dearer milk, and everyone shares the loss of her whole carton.
5. **Another eater can free private food by an undo.** Ann and Bo have 900 g of her private carton, and she shares the last 100 g. Bo undoes their meal, and his own meal of 1,000 g, which was refused before, is accepted. That's bug 1 of the review above by another way, though here Ann's meal is gone too.
6. **Any amount pays off a debt.** Bo owes Ann 1,000 cents, and is to buy her a carton. He logs 1 g for 1,000 cents. It's handed over and ticks the item off, and both are at 0.
7. **A small debtor can be made to pay a large one's debt.** Ann is owed 10 cents by Bo, and 990 by Cy, who's away today. Bo is sent for a 1,000-cent carton for her, and pays 999. The balances are then 1, 989 and -990.
