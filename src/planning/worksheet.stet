// A plan in whole fish while it's being worked on, with what it leaves of each day's orders. It
// goes by the estimates that the plan will show.
import ./bands { ByBand, Fish }
import ./blend { Source }
import ./farm { Farm }
import ./schedule { Schedule }

pub type Worksheet {
  pub readonly schedule: Schedule,
  // Every source, in order of day. It's frozen, so that copies of a worksheet share it.
  pub readonly sources: Frozen<List<Source>>,
  // Each day's orders less its estimates, so a surplus is negative.
  pub readonly unfilled: List<ByBand>,
}
  claim are_harvestable(@sources, @schedule.farm)

pub spec fn are_harvestable(sources: [Source], farm: Farm) -> Bool {
  every source in sources { farm.may_harvest(source.cage, source.day) }
}

// It starts with no hauls.
pub fn Worksheet.new(farm: Farm, sources: Frozen<List<Source>>) -> Worksheet {
  proved require are_harvestable(sources, farm)

  Worksheet {
    schedule: Schedule(farm),
    sources,
    unfilled: farm.days.map(demand => demand.wanted()),
  }
}

pub fn Worksheet.taken(self, source: Source) -> Fish { @schedule.taken(source.cage, source.day) }

pub fn Worksheet.allows(self, source: Source, fish: Fish) -> Bool {
  @schedule.allows(source.cage, source.day, fish)
}

pub fn Worksheet.set(edit self, source: Source, fish: Fish) {
  proved require @schedule.farm.may_harvest(source.cage, source.day)
  proved require @schedule.allows(source.cage, source.day, fish)

  @unfilled[source.day] = bands.subtract(@unfilled_without(source), source.mix.estimate(fish))
  @schedule.set(source.cage, source.day, fish)
}

pub fn Worksheet.unfilled_without(self, source: Source) -> ByBand {
  bands.add(@unfilled[source.day], source.mix.estimate(@taken(source)))
}

// What a day's unfilled orders and its surplus cost together, in unsold fish.
pub fn Worksheet.lost_worth(self, gaps: ByBand) -> Int {
  @schedule.farm.unsold_per_sold * shortage(gaps) + surplus(gaps)
}

pub fn shortage(gaps: ByBand) -> Int { gaps.sum(gap => max(gap, 0)) }
pub fn surplus(gaps: ByBand) -> Int { gaps.sum(gap => max(-gap, 0)) }
