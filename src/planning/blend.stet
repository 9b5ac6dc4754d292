// The best amount to take from each cage on each day, if fish could be cut into fractions. All the
// days are solved together, so that one doesn't use up a cage that a later one needs more.
import ./bands { band_count }
import ./farm { Demand, Farm }
import ./mix { Mix }
import ./simplex { Variable }

// A cage that may be harvested on a day. Both are positions in the Farm's lists.
pub data Source { cage: Int, day: Int, mix: Mix }

// What to take from a source, in fractions of fish.
pub data Haul { source: Source, fish: F64 }

// Returns a haul for each source, in order of day, even if it takes nothing. Of the crew's limits,
// this keeps only to the most fish.
pub fn best(farm: Farm) -> List<Haul> {
  claim every haul in result { farm.may_harvest(haul.source.cage, haul.source.day) }
  claim every day in 0..farm.days.size {
    every cage in 0..farm.cages.size {
      if farm.may_harvest(cage, day) {
        any haul in result { haul.source.cage == cage and haul.source.day == day }
      }
    }
  }

  sources = sources_of(farm)
  picks = sources.map(source => Pick { source })
  amounts = best_for(farm, picks, cage => F64(farm.cages[cage].fish else 0))
    else panic("these picks allow taking nothing")
  List.filled_by(sources.size, at => Haul { source: sources[at], fish: amounts[at] })
}

// A source that has to give at least `least` fish. If it `empties` its cage, then it and the cage's
// other picks have to take the whole stock between them.
pub data Pick { source: Source, least: F64 = 0.0, empties: Bool = false }

// Less of a fish than this is an error of the solver's arithmetic.
pub const speck = 1e-3

// The amount for each pick, or none if they can't all be met. `picks` is in order of day.
//
// There's a limit for each cage, which is its stock, one for each band that's wanted on a day, and
// one for a day's most fish. A source uses up all three kinds. A band's surplus is a variable too,
// which makes room under its limit. The least amounts are taken off first.
pub fn best_for(farm: Farm, picks: [Pick], stock_of: fn(Int) -> F64) -> List<F64>? {
  var cages = picks.map(pick => pick.source.cage).sorted()
  cages.dedup()
  var limits = cages.map(cage => stock_of(cage))
  emptied = picks.filter(pick => pick.empties).map(pick => pick.source.cage)

  var harvests = List<Variable>(), surpluses = List<Variable>()
  for same_day in picks.chunks_by(pick => pick.source.day) {
    day = same_day[0].source.day
    day_limits = add_day_limits(edit limits, farm.days[day], same_day)
    for pick in same_day {
      stock = cages.partition_point(cage => cage < pick.source.cage)
      limits[stock] -= pick.least
      is_emptied = emptied.has(pick.source.cage)
      harvests.push(harvest_variable(farm, pick.source, stock, day_limits, is_emptied))
    }

    for band_limit in day_limits.bands {
      limit = band_limit else continue
      surpluses.push(Variable {
        usage: [(limit, -1.0)],
        gains: gains(farm, day, sold: -1.0, unsold: 1.0),
      })
    }
  }

  if limits.any(limit => limit < -speck) { return none }
  extra = simplex.maximize(harvests + surpluses, limits.map(limit => max(limit, 0.0)), goal_count)

  amounts = List.filled_by(picks.size, at => picks[at].least + extra[at])
  for cage in emptied {
    var left = stock_of(cage)
    for at, pick in picks {
      if pick.source.cage == cage { left -= amounts[at] }
    }

    if left > speck { return none }
  }

  amounts
}

// The positions of one day's limits, among all of them.
data DayLimits { bands: [Int?; band_count] = [none; band_count], most_fish: Int? = none }

fn add_day_limits(edit limits: List<F64>, demand: Demand, picks: [Pick]) -> DayLimits {
  var added = DayLimits {}
  for band, fish in demand.wanted() {
    wanted = F64(fish) - picks.sum(pick => pick.least * pick.source.mix.share(band))
    if wanted <= 0.0 { continue }
    added.bands[band] = limits.size
    limits.push(wanted)
  }

  if demand.spare_fish() is some(spare) {
    added.most_fish = limits.size
    limits.push(F64(spare) - picks.sum(pick => pick.least))
  }

  added
}

fn sources_of(farm: Farm) -> List<Source> {
  claim every source in result { farm.may_harvest(source.cage, source.day) }

  // No cage that could help is overlooked.
  claim every day in 0..farm.days.size { covers(result, farm, day, farm.cages.size) }

  var sources = List<Source>()
  for day, demand in farm.days {
    invariant every done in 0..day { covers(sources, farm, done, farm.cages.size) }

    for at, cage in farm.cages {
      // The cages before this one have been offered for this day.
      invariant covers(sources, farm, day, at)

      if cage.sample is some(sample) and cage.obstacles(demand.day, farm.sample_life).is_empty() {
        sources.push(Source { cage: at, day, mix: sample.mix })
      }
    }
  }

  sources
}

// Of the first `cage_count` cages, each that may be harvested on `day` is a source for it.
spec fn covers(sources: [Source], farm: Farm, day: Int, cage_count: Int) -> Bool {
  every cage in 0..cage_count {
    if farm.may_harvest(cage, day) {
      any source in sources { source.cage == cage and source.day == day }
    }
  }
}

// One fish from a source. It counts as sold in every band that's wanted, and that band's surplus
// variable takes back what's beyond the orders.
fn harvest_variable(
  farm: Farm,
  source: Source,
  stock: Int,
  day_limits: DayLimits,
  is_emptied: Bool,
) -> Variable {
  var usage: List<(Int, F64)> = [(stock, 1.0)], sold = 0.0
  for band, count in source.mix.counts {
    if count > 0 and day_limits.bands[band] is some(limit) {
      share = source.mix.share(band)
      usage.push((limit, share))
      sold += share
    }
  }

  if day_limits.most_fish is some(limit) { usage.push((limit, 1.0)) }

  emptying = if is_emptied { 1.0 } else { 0.0 }
  Variable { usage, gains: gains(farm, source.day, sold, unsold: 1.0 - sold, emptying: emptying) }
}

const goal_count = 5

// The goals, from the most important: empty the cages that have to be, land no more unsold fish
// than the sales are worth, fill the orders, land few fish unsold, and serve earlier days first,
// since there's more time to mend a later shortage.
fn gains(farm: Farm, day: Int, sold: F64, unsold: F64, emptying: F64 = 0.0) -> List<F64> {
  worth = F64(farm.unsold_per_sold) * sold - unsold
  [emptying, worth, sold, -unsold, sold * F64(farm.days.size - day)]
}
