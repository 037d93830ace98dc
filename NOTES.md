# Notes

## Open questions

- **May a band be published when a pollutant with too few hours is plainly worse?** Fifteen hours
  of PM2.5 at 400 are too few to count, but they make a Severe day even if the other nine were
  spotless. The completeness rules alone would publish whatever the other pollutants say. That
  would count missing hours as clean air, so the band is withheld and the day is unknown.
- **Which rolling average stands for a day?** The spec doesn't say, so each pollutant chooses: the
  one that ends at midnight, or the highest that ends during the day.
- **What is "the limit"?** It's taken to be a band, which the volunteers name. A day in that band or
  a cleaner one is within the limit.
- **Is a monitor that sits at the top of its range stuck?** It's taken to be, though the air may
  really be that bad. Its hours are discarded, and the bulletin says how many.

## What must always hold

1. A missing hour never counts as clean air.
2. A stuck or impossible reading never reaches an average, and no other reading is thrown away.
3. No band is published without the required number of valid hours and pollutants.
4. The worst pollutant sets the band, and the bulletin names it.
5. Making all the reductions in a bulletin reaches the next cleaner band, and none is larger than
   it has to be.
6. Every day is counted exactly once, as within the limit, over it or unknown.
