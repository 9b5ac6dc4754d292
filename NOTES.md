# Notes

## Open questions
None.

## Rules that must always hold
1. A cage is never proposed for a day on which it is under a veterinary hold.
2. A cage is never proposed for a day on which its sample is outdated, or if it has none.
3. The estimated fish in the bands add up exactly to the number harvested, in the sample's proportions as nearly as whole fish allow.
4. A plan never takes more fish from a cage than it holds, however many days it covers.
5. Every ordered fish is either supplied or shown as a shortage, and every landed fish has a buyer, is shown as surplus or is shown as withheld, and is only one of these.
6. Orders are filled when the cages can fill them within `unsold_per_sold` and the crew's limits, with few fish landed unsold.
7. Only the sales office and managers can learn who a buyer is.
8. A token that has been replaced or revoked can read or save nothing more, even by a request that it had begun to send.
9. Fish landed on a day that a hold on their cage covers never fill an order or show as surplus.
10. No manager but the admin can get a token that lifts holds, or a manager's token.
11. No proposal is below its day's smallest haul, unless it takes the last fish that the plan's earlier days leave in its cage.
12. Proposals never take a day past its most cages or most fish, counting what's already recorded, and never add to a figure that is already past its limit.
13. The limits never stop a harvest from being recorded.
14. Only a manager may set the limits, or delete a harvest while it's withheld.
15. An order is in `orders_at_risk` just when its band is short on its day, and only once.
16. A short band's listed orders add up to its `ordered` in the same reply, even while orders are being changed.
17. With limits, no exchange of two days' proposals would keep every rule, add nothing to the total shortage or surplus, and lessen the earlier day's shortage.
18. With limits, no further haul of all that the plan leaves in a cage would keep every rule and land fewer than `unsold_per_sold` unsold fish for each sale that it adds.
19. Once a manager's token is revoked, no token that's recorded as made by that manager reads or saves anything more.
20. A count, sample, harvest, hold or order that's resent with its key within 30 days is saved once.

## Other rules
- A fish on the edge between two bands is in the heavier one, so 400 g is in 400-600.
- When two bands have an equal claim to an estimate's last fish, the lighter gets it.
- Orders are in fish, and in the eight bands of src/planning/bands.stet.
- An order is filled only from its own band, by fish landed on its own day. Neither a surplus nor a shortage carries over.
- The fish that completes an order may land up to twice `unsold_per_sold`, and one more, so that rounding alone seldom leaves an order short.
- No fish are kept for orders beyond a sample's life, and `GET /plan` doesn't list those orders.
- Once any planned day has a limit, no haul as a whole adds more than `unsold_per_sold` unsold fish for each sale that it adds, even to complete an order, or to let a later day take the cage's last few.
- With limits, a cage's last fish are proposed however few they are, even one. On a day that nets the cage already, they're added to that proposal.
- A day can't be freed of a standing limit, but can be given a looser one of its own.
- Of two plans with the same shortage and surplus, the one that serves earlier days wins. With limits, the search may miss that plan, unless it's an exchange of two days.
- Shortages are by band, and aren't shared out among the orders at risk. Which buyer goes short is left to the sales office.
- An order can't be entered for or moved to a day that has passed, and such a day has no plan. Once an order's own day has passed, it can't be changed, moved or cancelled. What a buyer is still owed goes in a new order.
- A count, a sample or a harvest can be dated in the past, but not in the future.
- A cage goes by its latest count and its latest sample. Records of one day, including its counts and harvests, are in the order that they were entered.
- A sample is outdated once it's more than `SAMPLE_LIFE_DAYS` old on the day of the harvest. Until then it's believed, whatever its size, and fish are taken not to grow.
- Grading, topping up or a same-day refill needs a new sample, and the service can't tell.
- If a day's records leave a cage empty, and fish are counted in it on a later day, they are new fish. They need a sample from after the day that it was emptied.
- A cage's stock is its latest count, less the harvests since. To record a harvest of more than that, correct the count first.
- A harvest can only be recorded for a day on which the cage had fish and a current sample, whether or not it was held. Fish removed at other times go in a new count.
- A recorded harvest keeps its estimate, whatever samples are later added or deleted.
- A hold covers its first and last days. A lifted hold stops covering on the day that it's lifted. So lifting releases that day's harvests, unless another hold covers them, and earlier days stay withheld.
- Asking for account 1's token gets 409, whichever manager asks, since not even the admin can make one.
- A write that's repeated with the same `Idempotency-Key` gets its first reply, so `withheld` and `withheld_fish` there are as they were then. A sample or a harvest that has since been deleted isn't brought back.
