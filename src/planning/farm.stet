// All that a plan is made from.
import time { Date }
import ./bands { ByBand, Fish, band_count }
import ./cage { Cage, SampleLife }
import ./limits { Limits }

// One day's orders, and the fish that have already been harvested that day. Those in `landed` may
// be sold, and those in `withheld` may not.
pub data Demand {
  day: Date,
  ordered: ByBand,
  landed: ByBand = [0; band_count],
  withheld: ByBand = [0; band_count],
  netted: Set<Int> = Set(),  // The ids of the cages that those fish came from.
  limits: Limits = Limits {},
}

// A harvest that has been recorded.
pub data Landing { cage_id: Int, estimate: ByBand }

// `landings` are that day's.
pub fn Demand.of(
  day: Date,
  ordered: ByBand,
  limits: Limits,
  landings: [Landing],
  cages: [Cage],
) -> Demand {
  claim result.day == day and result.ordered == ordered and result.limits == limits

  // Only fish from cages that aren't held may be sold.
  claim every band in 0..band_count {
    result.landed[band] == landings.sum(landing => {
      if landing.is_held(cages, day) { 0 } else { landing.estimate[band] }
    })
  }

  // No fish is lost, or counted twice.
  claim every band in 0..band_count {
    result.landed[band] + result.withheld[band] == landings.sum(landing => landing.estimate[band])
  }

  // A cage counts as netted whether or not its fish are withheld.
  claim every id: Int {
    result.netted.has(id) == any landing in landings { landing.cage_id == id }
  }

  netted = Set.of(landings.map(landing => landing.cage_id))
  var demand = Demand { day, ordered, netted, limits }
  for landing in landings {
    if cages.any(cage => cage.id == landing.cage_id and cage.is_under_hold(day)) {
      demand.withheld = bands.add(demand.withheld, landing.estimate)
    } else {
      demand.landed = bands.add(demand.landed, landing.estimate)
    }
  }

  demand
}

spec fn Landing.is_held(self, cages: [Cage], day: Date) -> Bool {
  any cage in cages { cage.id == @cage_id and cage.is_held(day) }
}

// A band that already has a surplus is negative.
pub fn Demand.wanted(self) -> ByBand { bands.subtract(@ordered, @landed) }

// A day with no orders or harvests has no part in the plan, whatever its limits.
pub fn Demand.is_idle(self) -> Bool { @ordered.sum() == 0 and @netted.is_empty() }

pub fn Demand.harvested(self) -> Int { @landed.sum() + @withheld.sum() }

// This is 0 if there's no limit.
pub fn Demand.smallest_haul(self) -> Fish { @limits.smallest_haul else 0 }

// What the limits leave for proposals. These are none if there's no limit.
pub fn Demand.spare_fish(self) -> Int? {
  @limits.most_fish.map(most => max(most - @harvested(), 0))
}

pub fn Demand.spare_cages(self) -> Int? {
  @limits.most_cages.map(most => max(most - @netted.size, 0))
}

// Whether proposals may add this many cages and fish to what's recorded. Adding none is always
// allowed.
pub spec fn Demand.has_room_for(self, cages: Int, fish: Int) -> Bool {
  (cages == 0 or not (@limits.most_cages is some(most) and @netted.size + cages > most))
    and (fish == 0
      or not (@limits.most_fish is some(most) and @landed.sum() + @withheld.sum() + fish > most))
}

// Whether a cage may give this many fish, when earlier days have left it with `left`.
pub spec fn Demand.is_large_enough(self, fish: Int, left: Int) -> Bool {
  fish == 0 or fish == left or not (@limits.smallest_haul is some(smallest) and fish < smallest)
}

// The most unsold fish that one more sold fish is worth. There's always a limit, since the last
// possible sale can cost whole cages.
pub type UnsoldLimit = Int where 0 <= it <= max_unsold_limit
pub const max_unsold_limit = 1000

// `days` is in order of date.
pub data Farm {
  cages: List<Cage>,
  days: List<Demand>,
  sample_life: SampleLife,
  unsold_per_sold: UnsoldLimit,
}

pub fn Farm.has_limits(self) -> Bool { @days.any(demand => demand.limits != Limits {}) }

// The cage and the day go by their positions in the lists.
pub spec fn Farm.may_harvest(self, cage: Int, day: Int) -> Bool {
  0 <= cage < @cages.size
    and 0 <= day < @days.size
    and @cages[cage].may_harvest(@days[day].day, @sample_life)
}

// How many cages `hauls` adds to those that were netted already. It has the fish for each cage.
pub spec fn Farm.added_cages(self, demand: Demand, hauls: [Int]) -> Int {
  range_list(0, @cages.size).count(at => @adds_cage(demand, hauls, at))
}

pub spec fn Farm.adds_cage(self, demand: Demand, hauls: [Int], at: Int) -> Bool {
  (hauls.get(at) else 0) > 0 and not demand.netted.has(@cages.get(at)?.id else 0)
}
