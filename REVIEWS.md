# Reviews
Each review is as it was written. Both of their bugs have since been fixed. So have the points on keys, a count's age and a manager's tokens, and the owner has let the rest stand.

## 2027-01-08, second review, of fea600c
One new bug, in the plan with limits. The bug in the first review, below, is still open.

### Bug: with limits, today's order goes short so that the same order tomorrow is filled
**Input.** Both cages are counted and sampled today. A has 2,700 fish, with a sample of 700 g. B has 2,900, with a sample of 350, 500, 500 and 700 g. The standing limits are `{"smallest_haul": 500}`. Today and each of the next six days has two orders: 1,000 in 400-600 and 500 in 600-800. Read `GET /plan`.

**The right answer** fills today first. NOTES.md says "Of two plans with the same shortage and surplus, the one that serves earlier days wins." Exchanging today's haul with tomorrow's keeps every limit, and gives the same 5,625 short and 725 surplus. The program shows this itself once 2,000 from B are recorded for today.

**What it did.** It proposes 500 from A today, and 2,000 from B tomorrow. Today's order for 1,000 is wholly short and is in `orders_at_risk`, while tomorrow's is filled. So the sales office lets down the buyer whom it has no time to warn.

README.md allows that the search may miss the very best, but it measures that in sales and unsold fish, and the rule on earlier days has no exception. It isn't rare where a farm has the same orders every day. Of 264 drawn farms of 24 cages and 14 such days, 11 did it by 50 fish or more with a smallest haul of 500 and two cages a day. So did 9 with only the two cages a day, and none with no limits.

It needs no smallest haul. A has 2,900 fish, with a sample of 500, 500, 500 and 700 g, and B has 2,200, with 350 and 500 g. The limits are `{"most_cages": 1}`, and each of the same seven days has 200 in 300-400 and 1,000 in 400-600. It proposes 600 from B today, which is 700 short, and 1,333 from A on each of the next two days, which are 200 short.

### Another input for the first review's bug
One cage has 945 fish, with a sample of 350, 350, 350 and 500 g. The smallest haul is 500, but 1,500 on the day after tomorrow. The orders are 200 in 400-600 tomorrow, and 200 in 300-400 and 1,000 in 400-600 the day after. With `unsold_per_sold=3` it proposes 676 tomorrow, which sells 169, and nothing the day after. The last 269 would sell all but two on that day.

### For the owner to decide
Each was tried, and could hurt someone.
- **An `Idempotency-Key` lasts only a day,** which is the server library's rule. README.md says that a repeat is done once, and gives no time. With the stored key aged by 25 hours, a repeated harvest of 100 was saved twice. That could happen to a boat's tablet that resends after a weekend.
- **A morning's count that's entered after that day's harvest puts the fish back.** Yesterday's harvest of 900 and then yesterday's morning count of 1,000 left a stock of 1,000, and the plan promised them all from a cage that has 100. README.md gives the rule, but warns only of the opposite slip.
- **A count never goes out of date.** One of 40,000 from 700 days ago, with a fresh sample, had the plan promise all 40,000. Neither the plan nor `GET /cages` shows a count's age.
- **Revoking a manager's token doesn't shut that manager out.** One had made a token for a sales account, and another for a new manager's account. After the revoking, those still read the buyers and set the limits. The records don't say who made a token, so every token but the vets' has to be replaced when a manager leaves.

### What was tried
All of it was on the built server, with Postgres.
- About 11,000 drawn farms with the same orders every day, checked for whether a later day is served before an earlier one.
- 5,200 farms of one cage, with days' own limits, holds and recorded harvests, against the very best plan in whole fish. Only one missed it by more than 5% and rounding, and it's the further input above. `GET /plan/:day` always agreed with `GET /plan`.
- 800 farms of 3 to 24 cages, replanned with each limit loosened and with a limit that doesn't bind. None got worse by more than 2% or 300 unsold fish.
- About 440 farms of 24 to 200 cages over 15 or 61 days, with nearly identical samples of 2,000 and very rare sizes. Each was planned within 12 s, and none left an unused cage that would plainly help.
- Two copies of the server on one database, with 24 workers at once, a race for the 200th cage, and four changes at once to one order. Nothing was lost or wrongly refused.
- 2,000 harvests retried by key while the database's connections were being cut. Each was saved once, and no plan was wrong.
- Misspelled, repeated and null fields, numbers such as `40.000`, odd dates and ids, a key that's reused on another route or account, and full pages of the largest samples and holds.

## 2027-01-08, of fed8ddc
One bug, in the plan with a smallest haul. None was found in `orders_at_risk`.

### Bug: an order is shown as wholly short, while the fish for it stay in the cage
**Input.** There is one cage, counted today at 4,800. Today's sample is ten fish of 500 g and one of 700 g. The standing limits are `{"smallest_haul": 500}`. One order is for 500 in 600-800 today, and another for 400 in 400-600 tomorrow. Read `GET /plan`, with the usual `unsold_per_sold`.

**The right answer** fills tomorrow's order, by rule 6 of NOTES.md. After the 4,356 that the plan proposes for today, the cage has 444 fish, of which 404 are in 400-600. They're its last, so they may be a small haul, and they sell 400 for 44 unsold. No limit stands in the way, and today's haul needn't change.

**What it did.** It proposes 4,356 today and nothing tomorrow. Tomorrow is 400 short, and that order is in `orders_at_risk`, so the sales office would ring a buyer who could have had every fish. The program itself fills the order with `unsold_per_sold=9` or `11`, and it proposes those 444 as soon as today's 4,356 are recorded.

README.md allows that the search may miss the very best, and reports no miss of 9% on small farms. This one has one cage and two orders, and by README.md's measure the plan is worth 0 where 3,956 can be had. It's rare: about 1 in 2,000 small drawn farms with a smallest haul could plainly be bettered by changing one haul. Two more inputs, each counted and sampled today:
- Cage A has 3,100 fish, with a sample of five at 500 g and five at 700 g. Cage B has 4,500, with eight at 500 g, eleven at 700 g, two at 900 g and one at 1,200 g. The smallest haul is 2,000. The orders are 1,800 in 800-1000 today, and 500 in 600-800 tomorrow. It proposes 3,498 from B today, and shows tomorrow 500 short. Either B's last 1,002 or 2,000 from A would fill that order.
- One cage has 1,001 fish, with a sample of 380 and 420 g. The smallest haul is 500. The orders are 1,000 in 400-600 today, and 150 in each of 300-400 and 400-600 tomorrow. With `unsold_per_sold=1` it proposes 700 today, and shows both of tomorrow's orders wholly short, though the last 301 would fill them. With a count of 1,000 it fills them.

### For the owner to decide
README.md or NOTES.md gives each of these as a rule, so they aren't bugs. Each was tried, and could hurt someone.
- **A restocked cage keeps its old sample if a few fish were left on paper.** A cage of 1,000 had 997 harvested, and four days later was counted at 40,000. The plan promised 5,000 in 400-600 from it on the old fish's sample, with no warning. Only a harvest of exactly 1,000, or a count of 0, ends the sample. Should a large rise in the count end it too?
- **Lifting a hold releases the fish that were landed under it earlier that day.** A harvest of 400 from a held cage was withheld, and filled an order once the vet lifted the hold. Does a vet who lifts a hold mean that?
- **Fish landed from a held cage can't be recorded if its sample is outdated.** The harvest gets 409, so those fish aren't shown as withheld.
- **A harvest that's entered after the evening's count is taken off twice.** A count of 600 and then that day's harvest of 400 left a stock of 200, with no warning.
- **A sample of one fish replaces one of 200.** A single 5000 in place of 500 had the plan promise 5,000 fish in 1500+.
- **`orders_at_risk` also lists orders that only need a fresh sample.** A cage had 40,000 fish of the right size, sampled ten days ago, and an order for 100 in five days was listed. The ticket asks for this, but the sales office should read `excluded` before ringing a buyer.

The open question in NOTES.md still stands. Workers and vets get the entries without `buyer`, which the ticket doesn't ask for, but rule 7 does.

### What was tried
All of it was on the built server, with Postgres.
- About 28,000 drawn farms of 1 to 24 cages, with and without limits, and `unsold_per_sold` from 0 to 1,000. Each plan was checked for its stock, holds, samples and orders at risk, and for whether changing one haul or swapping one cage would better it. None failed to be planned.
- 200 farms of 24 or 200 cages over 15 or 61 days, with identical cages, tiny samples and scarce stock. The slowest took 9 s. A full fortnight at 24 cages with limits took about 1.5 s here, where README.md has half a second.
- 3,000 reads of the plan and changes of orders from 16 callers at once. Every short band's entries added up to its `ordered`, and were in order. A list of 200,000 took under a second.
- Racing harvests from one cage, one `Idempotency-Key` sent 16 times at once, 40 plans at once, five years of records, and a restart.
- The plan as a stranger, with a revoked token and in each role, a manager trying to lift a hold or make a vet's token, paging, odd names, and dates at the calendar's ends.
