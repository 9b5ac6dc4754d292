# Notes

## Open questions
None.

## Rules that must always hold
1. A cage is never proposed for a day on which it's under a veterinary hold, or has no sample or an outdated one.
2. The estimated fish in the bands add up exactly to the number harvested, in the sample's proportions as nearly as whole fish allow.
3. A plan never takes more fish from a cage than it holds, however many days it covers.
4. Every ordered fish is either supplied or shown as a shortage. A fish that's landed on a day that a hold on its cage covers is shown as withheld, and any other has a buyer or is shown as surplus. No fish is more than one of these.
5. Orders are filled when the cages can fill them within `unsold_per_sold` and the crew's limits, with few fish landed unsold.
6. No proposal is below its day's smallest haul, unless it takes the last fish that the plan's earlier days leave in its cage.
7. Proposals never take a day past its most cages or most fish, counting what's already recorded, and never add to a figure that is already past its limit. The limits never stop a harvest from being recorded.
8. With limits, no exchange of two days' proposals would keep every rule, add nothing to the total shortage or surplus, and lessen the earlier day's shortage.
9. With limits, no further haul of all that the plan leaves in a cage would keep every rule and land fewer than `unsold_per_sold` unsold fish for each sale that it adds.
10. An order is in `orders_at_risk` just when its band is short on its day, and only once. A short band's listed orders add up to its `ordered` in the same reply, even while orders are being changed.
11. Only the sales office and managers can learn who a buyer is.
12. Only a manager may set the limits, or delete a harvest while it's withheld.
13. No manager but the admin can get a token that lifts holds, or a manager's token.
14. A token ends when it's replaced or revoked, or when the token of the manager who is recorded as making it is revoked. It then reads and saves nothing more, even by a request that it had begun to send.
15. A count, sample, harvest, hold or order that's resent with its key within 30 days is saved once.

## Other rules
- A fish on the edge between two bands is in the heavier one, so 400 g is in 400-600.
- When two bands have an equal claim to an estimate's last fish, the lighter gets it.
- An order is filled only from its own band, by fish landed on its own day. Neither a surplus nor a shortage carries over.
- The fish that completes an order may land up to twice `unsold_per_sold`, and one more, so that rounding alone seldom leaves an order short.
- Once any planned day has a limit, every haul as a whole has to be worth its unsold fish at `unsold_per_sold`. That's so even if it would complete an order, or let a later day take the cage's last few.
- If a cage's last fish are proposed for a day that nets the cage already, they're added to that proposal.
- Of two plans with the same shortage and surplus, the one that serves earlier days wins. With limits, the search may miss that plan, unless it's an exchange of two days.
- An order can't be entered for or moved to a day that has passed, and such a day has no plan. Once an order's own day has passed, it can't be changed, moved or cancelled. What a buyer is still owed goes in a new order.
- A count, a sample or a harvest can be dated in the past, but not in the future.
- A cage goes by its latest sample, and of two from one day by the one that was entered last.
- A sample's age is judged on the day of the harvest, and until it's outdated the fish are taken not to grow.
- If a day's records leave a cage empty, and fish are counted in it on a later day, they are new fish. They need a sample from after the day that it was emptied.
- Fish that are removed when a harvest can't be recorded, as when the sample is outdated, go in a new count.
- A recorded harvest keeps its estimate, whatever samples are later added or deleted.
- A hold covers its first and last days. A lifted hold stops covering on the day that it's lifted. So lifting releases that day's harvests, unless another hold covers them, and earlier days stay withheld.
- A repeated write shows `withheld` and `withheld_fish` as they were in its first reply. It doesn't bring back a sample or a harvest that has since been deleted.
