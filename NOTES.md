# Notes

## Open questions
- **Are orders in fish or in kilograms?** The spec speaks of whole fish, so they are in fish.
- **Which weight bands does the farm sell?** We use the usual grades of sea bass, in src/planning/bands.stet.
- **When is a sample outdated?** We say when it is more than 14 days old on the day of the harvest.

## Rules that must always hold
1. A cage is never proposed for a day on which it is under a veterinary hold.
2. A cage is never proposed for a day on which its sample is outdated, or if it has none.
3. The estimated fish in the bands add up exactly to the number harvested, in the sample's proportions as nearly as whole fish allow.
4. A plan never takes more fish from a cage than it holds, however many days it covers.
5. Every ordered fish is either supplied or shown as a shortage, and every landed fish either has a buyer or is shown as surplus.
6. Orders are filled when the cages can fill them, with few fish landed unsold.
