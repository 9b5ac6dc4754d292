# Which Cage to Harvest

This is an HTTP service for a sea bass farm. It matches the spread of fish sizes in each cage to buyers' orders, so that few fish are landed unsold. It keeps its data in Postgres.

Workers record counts and sample weights, vets place holds, and the sales office enters orders. Managers say what the crew can land. The plan says how many fish to take from which cages on each day, which orders will be short, and which sizes still need a buyer.

## Running it
Postgres 14 or later has to be installed. These commands build the server, start it in the background on a development database, and wait until it answers:

    export ADMIN_TOKEN=$(openssl rand -hex 16)
    stet run > server.log 2>&1 &
    until curl -sf 127.0.0.1:8080/healthz; do sleep 1; done

If it never answers, server.log says why. To stop it afterward, run `kill $!`.

## An example
These commands, in the same shell, add a cage with a count and a sample, enter two orders, and ask for today's plan. They expect a database with no cages or orders yet.

    api() { route=$1; shift; curl -s "127.0.0.1:8080$route" -H "Authorization: Bearer $ADMIN_TOKEN" "$@"; echo; }
    today=$(TZ=Europe/Athens date +%F)
    api /cages --json '{"name": "A1"}'
    api /cages/1/counts --json '{"fish": 40000}'
    api /cages/1/samples --json '{"grams": [380, 420, 455, 510]}'
    api /orders --json '{"buyer": "Agora", "day": "'$today'", "band": "400-600", "fish": 600}'
    api /orders --json '{"buyer": "Taverna", "day": "'$today'", "band": "800-1000", "fish": 40}'
    api /plan/$today

The last reply, apart from its `day`, is:

```json
{
  "proposals": [{"cage_id": 1, "cage": "A1", "fish": 800, "estimate": {"300-400": 200, "400-600": 600}}],
  "shortages": {"800-1000": 40},
  "orders_at_risk": [{"id": 2, "buyer": "Taverna", "band": "800-1000", "fish": 40}],
  "surplus": {"300-400": 200},
  "withheld": {},
  "bands": {
    "300-400": {"ordered": 0, "landed": 0, "proposed": 200, "shortage": 0, "surplus": 200},
    "400-600": {"ordered": 600, "landed": 0, "proposed": 600, "shortage": 0, "surplus": 0},
    "800-1000": {"ordered": 40, "landed": 0, "proposed": 0, "shortage": 40, "surplus": 0}
  },
  "excluded": [],
  "limits": {"smallest_haul": null, "most_cages": null, "most_fish": null},
  "work": {"cages": 1, "fish": 800}
}
```

The plan takes 800 fish from A1, which fills Agora's order and leaves 200 smaller fish that need a buyer. No cage has Taverna's size, so that order is short.

`landed` is what has already been harvested that day and may be sold. `excluded` lists the cages that can't be harvested, each with its `obstacles`: `veterinary_hold`, `no_sample`, `outdated_sample`, `not_counted` or `empty`. `limits` has the crew's limits that are in force that day, and `work` its cages and fish, recorded and proposed together.

## Routes
Every request needs a bearer token, apart from `GET /healthz`. An account's role is `worker`, `sales`, `vet` or `manager`. A manager may do everything but lift a hold, or make a token for a vet's or a manager's account. The admin is the first manager, whose token is `ADMIN_TOKEN`.

| Route | Who | Sends (`?` is optional) |
|-|-|-|
| `GET /plan`, `/plan/:day` | all | `unsold_per_sold?`, in the query |
| `GET /limits`, `/limits/:day` | all | |
| `PUT /limits`, `/limits/:day` | manager | `smallest_haul?`, `most_cages?`, `most_fish?` |
| `GET /cages`, `/cages/:id` | all | |
| `GET /cages/:id/counts`, `…/samples`, `…/harvests`, `…/holds` | all | |
| `POST /cages`, `PATCH /cages/:id` | manager | `name` |
| `POST /cages/:id/counts` | worker | `fish`, `counted_on?` |
| `POST /cages/:id/samples` | worker | `grams` (each fish's weight), `taken_on?` |
| `POST /cages/:id/harvests` | worker | `fish`, `day?` |
| `DELETE /samples/:id` | worker | |
| `DELETE /harvests/:id` | worker, or while it's withheld a manager | |
| `POST /cages/:id/holds` | vet | `reason`, `starts_on?`, `ends_on?` |
| `POST /holds/:id/lift` | vet | |
| `POST /orders`, `PATCH /orders/:id` | sales | `buyer`, `day`, `band`, `fish`, or for a PATCH any of them |
| `GET /orders` | sales | `day?`, in the query. Otherwise it lists from today on |
| `DELETE /orders/:id` | sales | |
| `POST /accounts` | manager | `name`, `role` |
| `GET /accounts`, `DELETE /accounts/:id/token` | manager | |
| `POST /accounts/:id/token` | manager, or for a vet's or a manager's account the admin | |

- An order is for a number of fish in one band. The bands, in grams, are `0-200`, `200-300`, `300-400`, `400-600`, `600-800`, `800-1000`, `1000-1500` and `1500+`.
- Days are Greek days, written as 2027-03-01. A record's day is today if it's left out, and a hold with no `ends_on` lasts until it's lifted.
- Lists other than the cages and the plan come 100 at a time. Pass a reply's `next` as `?after=`.
- There can be 200 cages, 2,000 fish in a sample, and 10 million in a count, an order or a harvest.

## Counts and samples
**A harvest can only be recorded for a day on which the cage had fish and a current sample,** whether or not it was held.

**A count means the fish that are in the cage when it's entered.** One day's counts and harvests go by their order of entry, so enter a harvest before the count that follows it. To correct a count after that day's harvest, enter what's left in the cage.

If a harvest comes in after the evening's count, it would be taken off twice. Put that right as follows, dating each record on the day of the harvest:
- Enter the harvest, and then enter the evening's count again.
- If the harvest is refused because that count is 0 or too low, first enter a count of the evening's fish plus the harvest's. Then enter the harvest.

**Counts don't expire, and deaths come off only by a new count.** A cage's stock is its latest count, however old, less the harvests since. To record a harvest of more than that, correct the count first. Each cage in `GET /cages` and `GET /cages/:id` shows `counted_on`, which is the day of the count that its stock comes from, or `null` if it has none.

**Take a new sample after grading a cage, topping it up, or emptying and refilling it in one day.** The service can't tell that those have happened, and goes on using the old sample.

**A sample of any size is believed,** even one of a single fish, so weigh enough to show the cage's spread.

## Orders at risk
Each day's `orders_at_risk` has every order for that day in a band that has a shortage in the same reply, so `unsold_per_sold` can change it. `fish` is the whole order, since the sales office decides who goes short. The lightest band comes first, then the largest order, and then the lowest id.

**Read `excluded` before ringing a buyer.** An order is listed as at risk even if its cage only needs a fresh sample.

**Only the sales office and managers see `buyer`.** Workers and vets get the same entries without it.

The list isn't paged. On our test machine, every 10,000 orders on the days that are shown add 10 to 40 ms. A request may use 1 GiB of memory, which was enough for a million orders with names of 100 Greek letters.

## Withheld fish
A harvest is withheld whenever a hold on its cage covers its day, even one that was placed afterward. A hold doesn't stop a harvest from being recorded, and the hour doesn't matter. Those fish have left the cage's stock, but they fill no order, and are in neither `landed` nor `surplus`. The plan shows them by band in that day's `withheld`, and fills the orders from other cages or shows the shortage.

Every harvest that's shown has `withheld`, true or false. The reply to placing a hold has `withheld_fish`, which is the fish in the recorded harvests that it covers, even if another hold covers them too.

## How cages are chosen
The coming days are planned together, until even a sample taken today would be outdated. `GET /plan` shows those that have orders or harvests, even withheld ones. The plan fills as many ordered fish as it can within the crew's limits and the limit on unsold fish below, and then lands as few unsold as it can. If the crew has no limits, it solves that as a linear program and adjusts the answer to whole fish, so it can miss the very best plan by what rounding costs.

An order for a size that's rare in every cage can bring up a great many other fish. So the plan shows a shortage wherever selling one more fish would land more than about 10 unsold. To change that limit, pass one from 0 to 1,000, as in `?unsold_per_sold=3`.

No fish are kept for orders beyond a sample's life, and `GET /plan` doesn't list those orders. So today's haul may take the only fish that would fill an order three weeks away.

A plan reserves nothing. Record each harvest, and the plan takes it into account.

## The crew's limits
| Limit | Range | Meaning |
|-|-|-|
| `smallest_haul` | 1 to 10,000,000 | A proposal has at least this many fish, unless it takes the last that the plan's earlier days leave in its cage |
| `most_cages` | 1 to 200 | The different cages that are harvested or proposed on one day |
| `most_fish` | 0 to 10,000,000 | The fish that are harvested and proposed on one day, so 0 closes it |

`PUT /limits` replaces the three standing limits, where `null` means no limit. `PUT /limits/:day` replaces one day's own, where `null` means that the standing limit applies. So a day can't be freed of a standing limit, but can be given a looser one. A limit that's left out is `null`. A day that has passed gets 400, even for a `GET`.

    api /limits -X PUT --json '{"smallest_haul": 500, "most_cages": 2}'
    api /limits/$today -X PUT --json '{"most_fish": 0}'

Recorded harvests use up their day's cages and fish, even withheld ones, and the limits never stop one from being recorded. A cage that's been harvested that day takes no second place, but more from it still has to be a smallest haul. Fish that are taken only to reach the smallest haul are surplus, and the plan shows a shortage in place of any haul that adds more than `unsold_per_sold` unsold fish for each sale.

**With limits, neither of these changes would better a plan** and keep every rule:
- Exchanging two days' proposals, so that the earlier day is less short and the total shortage and surplus are no greater.
- One more haul, of all that the plan leaves in a cage, that lands fewer than `unsold_per_sold` unsold fish for each sale that it adds.

**A cage's last fish have no floor.** They may be proposed however few they are, even one.

**With limits, the plan may miss the very best,** since it's otherwise found by a search. It was compared with every choice of cages on 20,000 drawn farms of 2 to 5 cages and 1 to 3 days, with a sale worth 10 unsold fish. On 99.8% of them it was the best, to within a sale for each haul. On 6 it missed over 1% of the best plan's worth, and it never missed 9%. Larger farms have too many choices to try, and the search covers fewer of them, so expect it to miss more often there.

The same records always give the same plan, but a small change to them may give quite different cages. On our test machine, a fortnight at 24 cages takes about half a second, and the largest farm about five.

## Sending a write again
A write that an account repeats with the same `Idempotency-Key` header is done once, for as long as the key lasts. **That's 30 days for adding a count, a sample, a harvest, a hold or an order,** and a day for any other write. After that it's done again. Asking for a token ignores the key, and makes a new one each time.

A repeat gets the first reply, or 409 `already_done` if that showed an order which has since been cancelled. A different request under a key that still lasts gets 409 `key_reused`.

## Accounts and tokens
Only the admin makes a vet's or a manager's token. Any other manager gets 403, even for their own account, and the old token goes on working. The admin is trusted with this, since whoever has a vet's token can lift holds in the vet's name, and whoever has a manager's can make more tokens.

**When a manager leaves, revoke their token.** That also ends every token that their account has made, even if it has none itself by then, so those workers and sales staff need new ones. Replacing a manager's token ends only that one. Each account shows `token_made_by`, which is an account's id, or `null` if it has no token or the maker isn't known.

The admin is account 1, and no route can replace or revoke its token. Any manager who asks gets 409 `admin_token`.

## Deploying it
`stet release` builds a server in out/, for a database of your own. It reads these settings from its environment:

| Setting | Meaning |
|-|-|
| `ADMIN_TOKEN` | The first manager's token, of at least 16 bytes. It's account 1's only token |
| `DATABASE_URL` | The Postgres that a release uses. It creates its own tables |
| `HOST`, `PORT` | Where it listens, by default 127.0.0.1:8080 |
| `HOSTS` | The names that it answers to, once it's deployed |
| `SAMPLE_LIFE_DAYS` | For how many days after it's taken a sample may be used: 1 to 60, by default 14 |

## Upgrading
The server brings the tables up to date when it starts. Two things need care if the earlier version didn't yet show `token_made_by`.

**The admin should replace every token from before makers were recorded,** once no earlier version is still serving. Those go on working, with a `token_made_by` of `null`, and a manager who has left may have kept any of them.

**A key that was first sent to such a version lasts only a day,** even for a record. That version doesn't know the 30-day keys either, so stop it before you start this one.

## What's proved, and what's tested
A proof covers every possible input, and a test only those that it tries. `stet prove` checks the proofs, and `stet test --scripts` runs the tests.

**These are proved of the plan that's sent,** whatever records it's made from:
- No cage is proposed for a day on which it's held, has no current sample, is uncounted or is empty.
- `excluded` has every such cage and no other, each with exactly the obstacles that apply.
- A proposal's estimate adds up exactly to the fish harvested. Each band is less than one fish from its share of the sample, and moving a fish to another band wouldn't bring it nearer.
- All of a plan's days together take no more fish from a cage than it holds.
- No proposal is below its day's smallest haul, unless it takes all that the earlier days leave in its cage.
- Proposals never take a day past its most cages or most fish, counting the cages and fish that are already recorded, withheld or not. They add nothing to a figure that's already past its limit. `limits` and `work` give those same limits and figures.
- In each band, `shortages` or `surplus` is exactly the difference between the fish ordered and those landed or in the proposals shown. `bands` gives those same figures, for every band with orders or a surplus.
- `orders_at_risk` has each of the day's orders whose band is in `shortages`, once and unchanged, and no other. They're sorted as described above. That they add up to the band's `ordered` is only tested.
- `landed` has just the fish from that day's harvests whose cage no hold covers on that day, and `withheld` has all the rest. So each harvested fish has a buyer, is surplus or is withheld, and is only one of these.

**One rule is proved of a harvest that's being recorded.** It's given an estimate just when its cage had fish and a current sample that day, held or not, and that estimate keeps the same rule as a proposal's.

**The proofs have these limits:**
- They don't show that a shortage is needed. A plan that overlooked a cage, or proposed nothing at all, would meet them. Nor do they show that planning finishes, or never panics.
- They begin once the records have been read, and assume that no two cages have the same id. They end before the reply is written as JSON, or the harvest is saved.
- They cover the days that are planned. It's only tested that every coming day with orders or harvests is among those, in order of date, and that `GET /plan/:day` agrees with `GET /plan`.
- One proof covers which of a day's harvested fish are withheld, and which cages they came from. Another covers the plan. That the plan is given the first one's answer is only tested.

**The database checks these at each commit:**
- The harvests after a count never come to more than the count.
- A saved harvest's estimate adds up to its fish, and the harvest can be deleted but not changed.

**The quality of the plan is only tested:**
- Orders are filled, with little left over. Small farms are compared with every possible plan in whole lots. Randomly drawn farms of up to 15 cages and 7 days, some with fish already landed, are compared with the best plan in fractions of fish, which a second solver finds. So are farms with very rare sizes and millions of fish.
- A sale is worth 10 unsold fish if no limit is given. The drawn farms are planned at several limits, including 10 and 1,000.
- The plan is near the best within the crew's limits. The tests compare it with every choice of cages on about 100 small farms. On drawn farms of up to 15 cages, they check that each haul is worth its unsold fish.
- No exchange of two days, and no haul of a cage's last fish, would better a plan with limits. A slow model tries every one on drawn farms of up to 15 cages and 7 days, many with the same orders each day.

**Keeping and reading the records is only tested.** The main test draws histories of 80 steps, with late entries, deletions, lifts and days passing, and compares the server with a plain ledger after each step.
- The server reads the right holds, samples, stock, `counted_on`, orders and harvests, for the right day and `SAMPLE_LIFE_DAYS`, and writes them in its reply. It also finds that a cage was emptied and restocked.
- It saves the crew's limits, and finds those in force from a day's own and the standing ones.
- A harvest's `withheld` and a hold's `withheld_fish` agree with the ledger.
- An order can't be changed once its day has passed.
- A short band's `orders_at_risk` add up to its `ordered`, even while an order is being entered, changed or cancelled. The orders and their totals are read separately, from one snapshot of the database.
- A count, a sample, a harvest, a hold or an order that's resent with its key is saved once. The tests resend each at drawn times in the 30 days.
- The records stay right when a request is retried, when workers write at once, and when a hold is placed as a harvest is recorded or deleted.

**The rules on who may do what are only tested:**
- Each route admits just the roles that it's for, and only a manager can delete a withheld harvest.
- No manager but the admin can get a vet's or a manager's token.
- Nothing that a worker or a vet is sent depends on who a buyer is.
- A token stops working when it's replaced or revoked, or when its maker's is revoked, even for a request that had begun. Drawn histories of tokens are compared with a plain model.

**Two scripts test the built server at full size:**
- test/largest_farm.py plans the largest farm, with and without limits. It checks the plan against the rules, but not against the best plan.
- test/long_list.py asks for a list of 400,000 orders at risk. It needs `psql`.
