# Reviews

## 2027-01-08, of fed8ddc
One bug, in the plan with a smallest haul. None was found in `orders_at_risk`.

### Bug: an order is shown as wholly short, while the fish for it stay in the cage
**Input.** There is one cage, counted today at 4,800. Today's sample is ten fish of 500 g and one of 700 g. The standing limits are `{"smallest_haul": 500}`. One order is for 500 in 600-800 today, and another for 400 in 400-600 tomorrow. Read `GET /plan`, with the usual `unsold_per_sold`.

**The right answer** fills tomorrow's order, by rule 6 of NOTES.md. After the 4,356 that the plan proposes for today, the cage has 444 fish, of which 404 are in 400-600. They're its last, so they may be a small haul, and they sell 400 for 44 unsold. No limit stands in the way, and today's haul needn't change.

**What it did.** It proposes 4,356 today and nothing tomorrow. Tomorrow is 400 short, and that order is in `orders_at_risk`, so the sales office would ring a buyer who could have had every fish. The program itself fills the order with `unsold_per_sold=9` or `11`, and it proposes those 444 as soon as today's 4,356 are recorded.

README.md allows that the search may miss the very best, and reports no miss of 9% on small farms. This one has one cage and two orders, and by README.md's measure the plan is worth 0 where 3,956 can be had. It's rare: about 1 in 2,000 small drawn farms with a smallest haul could plainly be bettered by changing one haul. Two more inputs, each counted and sampled today:
- Cage A has 3,100 fish, with a sample of five at 500 g and five at 700 g. Cage B has 4,500, with eight at 500 g, eleven at 700 g, two at 900 g and one at 1,200 g. The smallest haul is 2,000. The orders are 1,800 in 800-1000 today, and 500 in 600-800 tomorrow. It proposes 3,498 from B today, and shows tomorrow 500 short. Either B's last 1,002 or 2,000 from A would fill that order.
- One cage has 1,001 fish, with a sample of 380 and 420 g. The smallest haul is 500. The orders are 1,000 in 400-600 today, and 150 in each of 300-400 and 400-600 tomorrow. With `unsold_per_sold=1` it proposes 700 today, and shows both of tomorrow's orders wholly short, though the last 301 would fill them. With a count of 1,000 it fills them.

### For the owner to decide
README.md or NOTES.md gives each of these as a rule, so they aren't bugs. Each was tried, and could hurt someone.
- **A restocked cage keeps its old sample if a few fish were left on paper.** A cage of 1,000 had 997 harvested, and four days later was counted at 40,000. The plan promised 5,000 in 400-600 from it on the old fish's sample, with no warning. Only a harvest of exactly 1,000, or a count of 0, ends the sample. Should a large rise in the count end it too?
- **Lifting a hold releases the fish that were landed under it earlier that day.** A harvest of 400 from a held cage was withheld, and filled an order once the vet lifted the hold. Does a vet who lifts a hold mean that?
- **Fish landed from a held cage can't be recorded if its sample is outdated.** The harvest gets 409, so those fish aren't shown as withheld.
- **A harvest that's entered after the evening's count is taken off twice.** A count of 600 and then that day's harvest of 400 left a stock of 200, with no warning.
- **A sample of one fish replaces one of 200.** A single 5000 in place of 500 had the plan promise 5,000 fish in 1500+.
- **`orders_at_risk` also lists orders that only need a fresh sample.** A cage had 40,000 fish of the right size, sampled ten days ago, and an order for 100 in five days was listed. The ticket asks for this, but the sales office should read `excluded` before ringing a buyer.

The open question in NOTES.md still stands. Workers and vets get the entries without `buyer`, which the ticket doesn't ask for, but rule 7 does.

### What was tried
All of it was on the built server, with Postgres.
- About 28,000 drawn farms of 1 to 24 cages, with and without limits, and `unsold_per_sold` from 0 to 1,000. Each plan was checked for its stock, holds, samples and orders at risk, and for whether changing one haul or swapping one cage would better it. None failed to be planned.
- 200 farms of 24 or 200 cages over 15 or 61 days, with identical cages, tiny samples and scarce stock. The slowest took 9 s. A full fortnight at 24 cages with limits took about 1.5 s here, where README.md has half a second.
- 3,000 reads of the plan and changes of orders from 16 callers at once. Every short band's entries added up to its `ordered`, and were in order. A list of 200,000 took under a second.
- Racing harvests from one cage, one `Idempotency-Key` sent 16 times at once, 40 plans at once, five years of records, and a restart.
- The plan as a stranger, with a revoked token and in each role, a manager trying to lift a hold or make a vet's token, paging, odd names, and dates at the calendar's ends.
