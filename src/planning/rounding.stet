// Turns hauls in fractions of fish into whole fish. That can leave a band a fish short, or land one
// that isn't needed, so each quantity is then adjusted.
import ./bands { ByBand, Fish, band_count }
import ./blend { Haul, Source }
import ./farm { Farm }
import ./mix { max_sample_size }
import ./worksheet { Worksheet, are_harvestable, shortage, surplus }

// `hauls` has one for every source, in order of day.
pub fn to_whole_fish(farm: Farm, hauls: [Haul]) -> Worksheet {
  proved require every haul in hauls { farm.may_harvest(haul.source.cage, haul.source.day) }
  claim identical(result.schedule.farm, farm)

  var rounding = Rounding {
    sheet: Worksheet(farm, Frozen.of(hauls.map(haul => haul.source))),
    fillable: filled_bands(farm, hauls),
  }

  // A day's largest haul comes last, since it can best spare a fish.
  for haul in hauls.sorted_by(haul => (haul.source.day, haul.fish)) { rounding.set_nearest(haul) }

  // Netting another cage for the last few fish is a last resort.
  rounding.adjust(used_sources(hauls))
  rounding.adjust(sources_by_use(hauls))
  rounding.sheet
}

// Every source, beginning with those that `hauls` takes fish from.
pub fn sources_by_use(hauls: [Haul]) -> List<Source> {
  used_sources(hauls) + hauls.filter(haul => not is_used(haul)).map(haul => haul.source)
}

fn used_sources(hauls: [Haul]) -> List<Source> {
  hauls.filter(haul => is_used(haul)).map(haul => haul.source)
}

fn is_used(haul: Haul) -> Bool { haul.fish > 1e-6 }

// For each day, the bands whose orders the blend fills.
fn filled_bands(farm: Farm, hauls: [Haul]) -> List<List<Int>> {
  var missing = farm.days.map(demand => demand.wanted().map(fish => F64(fish)))
  for Haul { source, fish } in hauls {
    for band in 0..band_count { missing[source.day][band] -= fish * source.mix.share(band) }
  }

  missing.map(
    by_band => List.filled_by(band_count, band => band).filter(band => by_band[band] < 0.5)
  )
}

// `fillable` has each day's bands that only rounding could leave short.
type Rounding { sheet: Worksheet, fillable: List<List<Int>> }

fn Rounding.set_nearest(edit self, haul: Haul) {
  proved require @sheet.schedule.farm.may_harvest(haul.source.cage, haul.source.day)

  source = haul.source
  rounded = haul.fish.round().to_int() else panic("the blend has an amount that isn't a number")
  if rounded <= 0 { return }

  // Amounts that empty a cage or fill a day may not add up once they're rounded.
  room = @sheet.schedule.room(source.cage, source.day)
  is_small = rounded < @sheet.schedule.farm.days[source.day].smallest_haul()
  fish = if is_small { room } else { min(rounded, room) }
  if @sheet.allows(source, fish) { @sheet.set(source, fish) }
}

// Small changes come first, so that a missing fish is taken from a cage that has many of its size.
// The last reach is a whole sample's worth, which is sure to bring one of each size in the sample.
const reaches = [1, 2, 4, 8, 16, 64, 256, max_sample_size]

// With limits, a quantity may be far from its best, and could take millions of passes to get there.
const max_passes_with_limits = 10

fn Rounding.adjust(edit self, sources: [Source]) {
  proved require are_harvestable(sources, @sheet.schedule.farm)

  has_limits = @sheet.schedule.farm.has_limits()
  for reach in reaches {
    var has_improved = true, passes = 0
    while has_improved and (passes < max_passes_with_limits or not has_limits) {
      has_improved = false
      passes += 1
      for source in sources {
        if @better_quantity(source, min(reach, source.mix.sampled)) is some(fish) {
          @sheet.set(source, fish)
          has_improved = true
        }
      }
    }
  }
}

// The best quantity within `reach` of the source's current one, or none if that's as good as any.
fn Rounding.better_quantity(self, source: Source, reach: Int) -> Fish? {
  claim if result is some(fish) { @sheet.schedule.allows(source.cage, source.day, fish) }

  // Without this, a real shortage would draw hauls of a fish or two from nearly empty cages.
  current = @sheet.taken(source)
  if current == 0 and not @could_complete_order(source) { return none }

  wanted = @sheet.unfilled_without(source)
  most = min(current + reach, @sheet.schedule.room(source.cage, source.day))
  var best: Fish? = none, least_cost = @cost(source, wanted, current)
  for fish in max(current - reach, 0)..=most {
    fish_cost = @cost(source, wanted, fish)
    if fish_cost < least_cost and @sheet.allows(source, fish) {
      best = fish
      least_cost = fish_cost
    }
  }

  best
}

fn Rounding.could_complete_order(self, source: Source) -> Bool {
  unfilled = @sheet.unfilled[source.day]
  @fillable[source.day].any(band => unfilled[band] > 0 and source.mix.counts[band] > 0)
}

// Less is better. The parts follow the blend's goals, but favor an order that can be filled. Its
// last fish is worth twice the usual haul, which is what rounding can make one cost, and isn't
// given up for a lucky rounding in a band that goes short anyway.
fn Rounding.cost(self, source: Source, wanted: ByBand, fish: Fish) -> (Int, Int, Int, Int) {
  gaps = bands.subtract(wanted, source.mix.estimate(fish))
  needless_shortage = @fillable[source.day].sum(band => max(gaps[band], 0))
  favor = (@sheet.schedule.farm.unsold_per_sold + 1) * needless_shortage
  (@sheet.lost_worth(gaps) + favor, needless_shortage, shortage(gaps), surplus(gaps))
}
