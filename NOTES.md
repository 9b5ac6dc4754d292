# Notes

## Open questions
- **Does a count come before or after that day's harvests?** We go by the order of entry. So if a count of 1,000 is corrected to 1,100 after that day's harvest of 300, the stock is 1,100 and not 800. A harvest that's entered after the evening's count is taken off twice, or refused if the count was 0. The alternative is to ask for each record's time.
- **Should the plan keep fish for orders beyond a sample's life?** It doesn't, and `GET /plan` doesn't list them. So today's haul may take the only fish that would fill an order three weeks away.
- **Are orders in fish or in kilograms?** The spec speaks of whole fish, so they are in fish.
- **Which weight bands does the farm sell?** We use the usual grades of sea bass, in src/planning/bands.stet. Orders and harvests store their labels, so changing them needs a migration.
- **When is a sample outdated?** We say when it is more than 14 days old on the day of the harvest, and that is a setting. It's also outdated once the cage has been emptied and restocked. The records don't show a cage that was graded, topped up, or emptied and refilled in one day, so that needs a new sample at once. A sample of any size is believed, and fish are taken not to grow while it lasts.
- **Is there a smallest haul worth netting, or a most cages in a day?** The spec gives neither, so a plan may blend several cages, and take only a few fish from one.
- **May an order be tidied up once its day has passed?** We say no, not even to cancel it, since it's then the record of what was asked for. What a buyer is still owed goes in a new order.

## Rules that must always hold
1. A cage is never proposed for a day on which it is under a veterinary hold.
2. A cage is never proposed for a day on which its sample is outdated, or if it has none.
3. The estimated fish in the bands add up exactly to the number harvested, in the sample's proportions as nearly as whole fish allow.
4. A plan never takes more fish from a cage than it holds, however many days it covers.
5. Every ordered fish is either supplied or shown as a shortage, and every landed fish has a buyer, is shown as surplus or is shown as withheld, and is only one of these.
6. Orders are filled when the cages can fill them within `unsold_per_sold`, with few fish landed unsold.
7. Only the sales office and managers can learn who a buyer is.
8. A token that has been replaced or revoked can save nothing more, even by a request that it had begun to send.
9. Fish landed on a day that a hold on their cage covers never fill an order or show as surplus.
10. No manager but the admin can get a token that lifts holds.

## Other rules
- A fish on the edge between two bands is in the heavier one, so 400 g is in 400-600.
- When two bands have an equal claim to an estimate's last fish, the lighter gets it.
- An order is filled only from its own band, by fish landed on its own day. Neither a surplus nor a shortage carries over.
- The fish that completes an order may land up to twice `unsold_per_sold`, and one more, so that rounding alone seldom leaves an order short.
- Of two plans with the same shortage and surplus, the one that serves earlier days wins.
- Shortages are by band. Which buyer goes short is left to the sales office.
- An order can't be entered for or moved to a day that has passed, and such a day has no plan. Once an order's own day has passed, it can't be changed, moved or cancelled.
- A count, a sample or a harvest can be dated in the past, but not in the future.
- A cage goes by its latest count and its latest sample. Records of one day are in the order that they were entered.
- If a day's records leave a cage empty, and fish are counted in it on a later day, they are new fish. They need a sample from after the day that it was emptied.
- A cage's stock is its latest count, less the harvests since. To record a harvest of more than that, correct the count first.
- A harvest can only be recorded for a day on which the cage could have been proposed. Fish removed at other times go in a new count.
- A recorded harvest keeps its estimate, whatever samples are later added or deleted.
- A hold covers its first and last days. A lifted hold stops covering on the day that it's lifted. So lifting releases that day's harvests, unless another hold covers them, and earlier days stay withheld.
