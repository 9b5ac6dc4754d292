// The plan that the manager sees: what to take from each cage, and how that meets the orders.
import time { Date }
import ./bands { ByBand, Fish, band_count }
import ./cage { Cage, Obstacle, SampleLife }
import ./farm { Demand, Farm }
import ./planner
import ./schedule { Schedule }

// `cages` has an entry for each of the Farm's, in the same order, and `balances` for each band.
pub data DayPlan { day: Date, cages: List<CagePlan>, balances: List<Balance> }

// A cage is proposed if `fish` is above 0.
pub data CagePlan { fish: Fish, estimate: ByBand, obstacles: List<Obstacle> }

pub data Balance { ordered: Int, landed: Int, proposed: Int, shortage: Int, surplus: Int }

// Returns a plan for each of the farm's days.
pub fn make(farm: Farm) -> List<DayPlan> {
  claim result.size == farm.days.size
  claim every at, plan in result { is_sound(plan, farm, farm.days[at]) }

  // All the days together take no more than a cage holds.
  claim every at, cage in farm.cages {
    result.sum(plan => plan.cages.get(at)?.fish else 0) <= (cage.fish else 0)
  }

  // A haul is below the smallest only if it takes all that the earlier days leave.
  claim every at, cage in farm.cages {
    every day, demand in farm.days {
      left = (cage.fish else 0) - result[..day].sum(plan => plan.cages.get(at)?.fish else 0)
      demand.is_large_enough(result[day].cages[at].fish, left)
    }
  }

  schedule = planner.choose(farm)
  plans = List.filled_by(farm.days.size, day => plan_day(farm, schedule, day))

  // The earlier days' plans take what the schedule has for those days.
  prove every at in 0..farm.cages.size {
    every day in 0..farm.days.size {
      plans[..day].sum(plan => plan.cages.get(at)?.fish else 0) == schedule.by_cage[at][..day].sum()
    }
  }

  plans
}

fn plan_day(farm: Farm, schedule: Schedule, day: Int) -> DayPlan {
  proved require identical(schedule.farm, farm)
  claim is_sound(result, farm, farm.days[day])
  claim every at, planned in result.cages { planned.fish == schedule.by_cage[at][day] }

  demand = farm.days[day]
  cages = List.filled_by(farm.cages.size, at => {
    plan_cage(farm.cages[at], demand.day, farm.sample_life, schedule.taken(at, day))
  })

  balances = List.filled_by(band_count, band => {
    proposed = cages.sum(planned => planned.estimate[band])
    balance(demand.ordered[band], demand.landed[band], proposed)
  })

  DayPlan { day: demand.day, cages, balances }
}

fn plan_cage(cage: Cage, day: Date, life: SampleLife, fish: Fish) -> CagePlan {
  proved require fish == 0 or cage.may_harvest(day, life)
  claim never panics
  claim suits(result, cage, day, life) and result.fish == fish

  obstacles = cage.obstacles(day, life)
  if fish == 0 {
    return CagePlan { fish, estimate: [0; band_count], obstacles }
  }

  // The claims above prove that this can't happen. It stays for builds that skip the proofs.
  if not obstacles.is_empty() { panic("the search chose a cage that can't be harvested") }

  sample = cage.sample else panic("a cage with no obstacles has a sample")
  CagePlan { fish, estimate: sample.mix.estimate(fish), obstacles }
}

fn balance(ordered: Int, landed: Int, proposed: Int) -> Balance {
  missing = ordered - landed - proposed
  Balance { ordered, landed, proposed, shortage: max(missing, 0), surplus: max(-missing, 0) }
}

// ## What's claimed of every plan

pub spec fn is_sound(plan: DayPlan, farm: Farm, demand: Demand) -> Bool {
  plan.day == demand.day
    and suits_cages(plan, farm)
    and demand.has_room_for(farm.added_cages(demand, plan.hauls()), plan.hauls().sum())
    and plan.balances.size == band_count
    and every band in 0..band_count { adds_up(plan.balances[band], plan.cages, demand, band) }
}

pub spec fn DayPlan.hauls(self) -> [Int] { @cages.map(planned => Int(planned.fish)) }

pub spec fn suits_cages(plan: DayPlan, farm: Farm) -> Bool {
  plan.cages.size == farm.cages.size
    and every at, cage in farm.cages { suits(plan.cages[at], cage, plan.day, farm.sample_life) }
}

spec fn suits(planned: CagePlan, cage: Cage, day: Date, life: Int) -> Bool {
  if not cage.has_obstacles(planned.obstacles, day, life) { return false }
  if planned.fish == 0 {
    return every in_band in planned.estimate { in_band == 0 }
  }

  cage.may_harvest(day, life)
    and cage.sample is some(sample)
    and sample.mix.is_nearest_split(planned.fish, planned.estimate)
}

// The same number of fish are sold, whether they're counted from the orders or from the nets.
spec fn adds_up(balance: Balance, cages: [CagePlan], demand: Demand, band: Int) -> Bool {
  0 <= band < band_count
    and balance.ordered == demand.ordered[band]
    and balance.landed == demand.landed[band]
    and balance.proposed == cages.sum(planned => planned.estimate[band])
    and balance.ordered - balance.shortage == balance.landed + balance.proposed - balance.surplus
    and min(balance.shortage, balance.surplus) == 0
}
