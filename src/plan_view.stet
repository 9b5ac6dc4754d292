// The plan as it's sent. The rules are claimed again here, of what the manager will read.
import json { Json }
import time { Date }
import ./planning/at_risk { Order }
import ./planning/bands { Band, fish_in }
import ./planning/cage { Cage, Obstacle }
import ./planning/farm { Demand, Farm }
import ./planning/limits { Limits }
import ./planning/plan { Balance, DayPlan }

pub data DayView is Json {
  day: Date,
  proposals: List<Proposal>,
  shortages: Map<Band, Int> = Map(),
  orders_at_risk: List<Order> = [],
  surplus: Map<Band, Int> = Map(),
  withheld: Map<Band, Int>,
  bands: Map<Band, Balance> = Map(),
  excluded: List<Exclusion>,
  limits: Limits,
  work: Work,
}

pub data Proposal { cage_id: Int, cage: Text, fish: Int, estimate: Map<Band, Int> }
pub data Exclusion { cage_id: Int, cage: Text, obstacles: List<Obstacle> }

// What's recorded and what's proposed, together.
pub data Work { cages: Int, fish: Int }

// Plans each of the farm's days. The plan goes by the farm's totals, and `orders` are only listed.
pub fn show(farm: Farm, orders: Map<Date, List<Order>>) -> List<DayView> {
  claim result.size == farm.days.size
  claim every at, shown in result { is_sound(shown, farm, farm.days[at]) }
  claim every shown in result {
    at_risk.is_sound(shown.orders_at_risk, orders.get(shown.day) else [], shown.shortages)
  }

  // All the days together take no more than a cage holds.
  claim if has_distinct_ids(farm.cages) {
    every cage in farm.cages {
      result.sum(shown => taken(shown.proposals, cage.id)) <= (cage.fish else 0)
    }
  }

  // A proposal is below the smallest haul only if it takes all that the earlier days leave.
  claim if has_distinct_ids(farm.cages) {
    every cage in farm.cages {
      every day, demand in farm.days {
        left = (cage.fish else 0) - result[..day].sum(shown => taken(shown.proposals, cage.id))
        demand.is_large_enough(taken(result[day].proposals, cage.id), left)
      }
    }
  }

  plans = plan.make(farm)
  List.filled_by(
    plans.size,
    at => show_day(plans[at], farm, farm.days[at], orders_on(orders, farm.days[at].day)),
  )
}

fn orders_on(orders: Map<Date, List<Order>>, day: Date) -> [Order] { orders.get(day) else [] }

fn show_day(day_plan: DayPlan, farm: Farm, demand: Demand, orders: [Order]) -> DayView {
  proved require plan.is_sound(day_plan, farm, demand)
  claim is_sound(result, farm, demand)
  claim at_risk.is_sound(result.orders_at_risk, orders, result.shortages)
  claim if has_distinct_ids(farm.cages) {
    every at, cage in farm.cages { taken(result.proposals, cage.id) == day_plan.cages[at].fish }
  }

  hauls = proposals(day_plan, farm, proof_only(demand))
  var shown = DayView {
    day: day_plan.day,
    limits: demand.limits,
    work: work(hauls, demand),
    proposals: hauls,
    withheld: bands.labeled(demand.withheld),
    excluded: exclusions(day_plan, farm),
  }

  for at, band in Band.all {
    invariant every other: Band {
      balance = day_plan.balances[Int(other)]
      fish_in(shown.shortages, other) == (if Int(other) < at { balance.shortage } else { 0 })
        and fish_in(shown.surplus, other) == if Int(other) < at { balance.surplus } else { 0 }
    }

    invariant every other: Band {
      balance = day_plan.balances[Int(other)]
      match shown.bands.get(other) {
        some(listed) => listed == balance
        none => Int(other) >= at or (balance.ordered <= 0 and balance.surplus <= 0)
      }
    }

    balance = day_plan.balances[Int(band)]
    if balance.ordered > 0 or balance.surplus > 0 { shown.bands[band] = balance }
    if balance.shortage > 0 { shown.shortages[band] = balance.shortage }
    if balance.surplus > 0 { shown.surplus[band] = balance.surplus }
  }

  shown.orders_at_risk = at_risk.list(orders, shown.shortages)
  prove fits_the_day(shown, demand)
  shown
}

fn proposals(day_plan: DayPlan, farm: Farm, demand: ProofOnly<Demand>) -> List<Proposal> {
  proved require plan.suits_cages(day_plan, farm)
  claim every proposal in result { is_allowed(proposal, farm, day_plan.day) }
  claim every band: Band {
    proposed(result, band) == day_plan.cages.sum(planned => planned.estimate[Int(band)])
  }

  claim if has_distinct_ids(farm.cages) {
    every at, cage in farm.cages { taken(result, cage.id) == day_plan.cages[at].fish }
  }

  claim result.sum(proposal => proposal.fish) == day_plan.hauls().sum()
  claim added_cages(result, demand) == farm.added_cages(demand, day_plan.hauls())

  var shown = List<Proposal>()
  for at, planned in day_plan.cages {
    invariant shown.sum(proposal => proposal.fish) == day_plan.hauls()[..at].sum()
    invariant added_cages(shown, demand)
      == range_list(0, at).count(done => farm.adds_cage(demand, day_plan.hauls(), done))

    invariant every band: Band {
      proposed(shown, band) == day_plan.cages[..at].sum(done => done.estimate[Int(band)])
    }

    invariant if has_distinct_ids(farm.cages) {
      every other, cage in farm.cages {
        taken(shown, cage.id) == if other < at { day_plan.cages[other].fish } else { 0 }
      }
    }

    if planned.fish == 0 { continue }
    (cage, estimate) = (farm.cages[at], bands.labeled(planned.estimate))
    shown.push(Proposal { cage_id: cage.id, cage: cage.name, fish: planned.fish, estimate })
  }

  shown
}

fn work(hauls: [Proposal], demand: Demand) -> Work {
  Work {
    cages: demand.netted.size + hauls.count(haul => not demand.netted.has(haul.cage_id)),
    fish: demand.harvested() + hauls.sum(haul => haul.fish),
  }
}

fn exclusions(day_plan: DayPlan, farm: Farm) -> List<Exclusion> {
  proved require plan.suits_cages(day_plan, farm)
  claim every exclusion in result { is_explained(exclusion, farm, day_plan.day) }
  claim every cage in farm.cages {
    cage.may_harvest(day_plan.day, farm.sample_life) or lists(result, cage)
  }

  var shown = List<Exclusion>()
  for at, planned in day_plan.cages {
    if planned.obstacles.is_empty() { continue }
    cage = farm.cages[at]
    shown.push(Exclusion { cage_id: cage.id, cage: cage.name, obstacles: planned.obstacles })
  }

  shown
}

// ## What's claimed of every reply

spec fn is_sound(shown: DayView, farm: Farm, demand: Demand) -> Bool {
  shown.day == demand.day
    and (every proposal in shown.proposals { is_allowed(proposal, farm, shown.day) })
    and (every exclusion in shown.excluded { is_explained(exclusion, farm, shown.day) })
    and (every cage in farm.cages {
      cage.may_harvest(shown.day, farm.sample_life) or lists(shown.excluded, cage)
    })
    and fits_the_day(shown, demand)
    and every band: Band { adds_up(shown, demand, band) }
}

spec fn fits_the_day(shown: DayView, demand: Demand) -> Bool {
  cages = added_cages(shown.proposals, demand)
  fish = shown.proposals.sum(proposal => proposal.fish)
  demand.has_room_for(cages, fish)
    and shown.limits == demand.limits
    and shown.work.cages == demand.netted.size + cages
    and shown.work.fish == demand.landed.sum() + demand.withheld.sum() + fish
}

spec fn is_allowed(proposal: Proposal, farm: Farm, day: Date) -> Bool {
  proposal.fish > 0 and any cage in farm.cages {
    proposal.cage_id == cage.id
      and proposal.cage == cage.name
      and cage.may_harvest(day, farm.sample_life)
      and cage.sample is some(sample)
      and sample.mix.is_nearest_split(proposal.fish, bands.unlabeled(proposal.estimate))
  }
}

spec fn is_explained(exclusion: Exclusion, farm: Farm, day: Date) -> Bool {
  any cage in farm.cages {
    exclusion.cage_id == cage.id
      and exclusion.cage == cage.name
      and not cage.may_harvest(day, farm.sample_life)
      and cage.has_obstacles(exclusion.obstacles, day, farm.sample_life)
  }
}

spec fn lists(excluded: [Exclusion], cage: Cage) -> Bool {
  any exclusion in excluded { exclusion.cage_id == cage.id }
}

// This goes by the proposals that are shown, so one that was left out would break it.
spec fn adds_up(shown: DayView, demand: Demand, band: Band) -> Bool {
  missing = demand.ordered[Int(band)] - demand.landed[Int(band)] - proposed(shown.proposals, band)
  fish_in(shown.shortages, band) == max(missing, 0)
    and fish_in(shown.surplus, band) == max(-missing, 0)
    and fish_in(shown.withheld, band) == demand.withheld[Int(band)]
    and match shown.bands.get(band) {
      some(balance) => balance == Balance {
        ordered: demand.ordered[Int(band)],
        landed: demand.landed[Int(band)],
        proposed: proposed(shown.proposals, band),
        shortage: max(missing, 0),
        surplus: max(-missing, 0),
      }
      none => demand.ordered[Int(band)] <= 0 and missing >= 0
    }
}

spec fn proposed(shown: [Proposal], band: Band) -> Int {
  shown.sum(proposal => fish_in(proposal.estimate, band))
}

spec fn added_cages(shown: [Proposal], demand: Demand) -> Int {
  shown.count(proposal => not demand.netted.has(proposal.cage_id))
}

spec fn taken(shown: [Proposal], cage_id: Int) -> Int {
  shown.sum(proposal => if proposal.cage_id == cage_id { proposal.fish } else { 0 })
}

// A cage's id is its table's primary key.
spec fn has_distinct_ids(cages: [Cage]) -> Bool {
  every at, cage in cages {
    every before in 0..at { cages[before].id != cage.id }
  }
}
