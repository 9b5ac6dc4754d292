// Plans that differ from a given one by a single plain change, and would be better. It's a slow
// check on the planner, written from NOTES.md, and judges each rival from scratch.
import ./bands { ByBand, band_count }
import ./farm { Farm }

// The fish for each day and cage.
pub type Hauls = List<List<Int>>

// Each pair of days whose proposals should have been exchanged.
pub fn better_exchanges(farm: Farm, hauls: Hauls) -> List<(Int, Int)> {
  var found = List<(Int, Int)>()
  before = outcome(farm, hauls)
  for late in 0..hauls.size {
    for early in 0..late {
      var rival = copy hauls
      rival.swap(early, late)
      after = outcome(farm, rival)
      is_better = after.shortages[early] < before.shortages[early]
        and after.shortages.sum() <= before.shortages.sum()
        and after.surplus <= before.surplus
      if is_better and keeps_every_rule(farm, rival) { found.push((early, late)) }
    }
  }

  found
}

// Each day and cage that should have had a haul of all that the plan leaves in the cage. If the day
// nets that cage already, its haul grows.
pub fn better_last_hauls(farm: Farm, hauls: Hauls) -> List<(Int, Int)> {
  var found = List<(Int, Int)>()
  before = outcome(farm, hauls)
  for at, cage in farm.cages {
    for day in 0..hauls.size {
      var rival = copy hauls
      rival[day][at] += (cage.fish else 0) - hauls.sum(by_cage => by_cage[at])
      after = outcome(farm, rival)
      sales = before.shortages.sum() - after.shortages.sum()
      is_better = after.surplus - before.surplus < farm.unsold_per_sold * sales
      if is_better and keeps_every_rule(farm, rival) { found.push((day, at)) }
    }
  }

  found
}

data Outcome { shortages: List<Int>, surplus: Int }

fn outcome(farm: Farm, hauls: Hauls) -> Outcome {
  by_day = List.filled_by(hauls.size, day => gaps(farm, day, hauls[day]))
  Outcome {
    shortages: by_day.map(day => day.sum(gap => max(gap, 0))),
    surplus: by_day.sum(day => day.sum(gap => max(-gap, 0))),
  }
}

// The day's orders less its fish, so a surplus is negative.
fn gaps(farm: Farm, day: Int, by_cage: [Int]) -> ByBand {
  var missing = bands.subtract(farm.days[day].ordered, farm.days[day].landed)
  for cage, fish in by_cage {
    missing = bands.subtract(missing, estimate(farm, cage, fish))
  }

  missing
}

fn estimate(farm: Farm, cage: Int, fish: Int) -> ByBand {
  farm.cages[cage].sample?.mix.estimate(fish) else [0; band_count]
}

fn keeps_every_rule(farm: Farm, hauls: Hauls) -> Bool {
  var left = farm.cages.map(cage => Int(cage.fish else 0))
  for day, demand in farm.days {
    (recorded, missing) = (demand.landed.sum() + demand.withheld.sum(), gaps(farm, day, hauls[day]))
    var netted = copy demand.netted
    for cage, fish in hauls[day] {
      if fish == 0 { continue }
      netted.add(farm.cages[cage].id)
      left[cage] -= fish

      var unsold = 0
      for band, in_band in estimate(farm, cage, fish) {
        unsold += min(in_band, max(-missing[band], 0))
      }

      is_allowed = farm.cages[cage].obstacles(demand.day, farm.sample_life).is_empty()
        and left[cage] >= 0
        and (fish >= (demand.limits.smallest_haul else 1) or left[cage] == 0)
        and unsold <= farm.unsold_per_sold * (fish - unsold)
      if not is_allowed { return false }
    }

    if demand.limits.most_cages is some(most) and netted.size > max(most, demand.netted.size) {
      return false
    }

    if demand.limits.most_fish is some(most) and hauls[day].sum() > max(most - recorded, 0) {
      return false
    }
  }

  true
}
