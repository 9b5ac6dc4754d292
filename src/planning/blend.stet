// The best amount to take from each cage on each day, if fish could be cut into fractions. All the
// days are solved together, so that one doesn't use up a cage that a later one needs more.
import ./farm { Farm }
import ./mix { Mix }
import ./simplex { Variable }

// A cage that may be harvested on a day. Both are positions in the Farm's lists.
pub data Source { cage: Int, day: Int, mix: Mix }

// Returns each source, with the amount to take from it.
//
// There's a limit for each cage, which is its fish, and one for each band that's wanted on a day.
// A source uses up both. A band's surplus is a variable too, which makes room under its limit.
pub fn best(farm: Farm) -> List<(Source, F64)> {
  claim every pair in result { farm.may_harvest(pair.0.cage, pair.0.day) }
  claim every day in 0..farm.days.size {
    every cage in 0..farm.cages.size {
      if farm.may_harvest(cage, day) {
        any pair in result { pair.0.cage == cage and pair.0.day == day }
      }
    }
  }

  var limits = farm.cages.map(cage => F64(cage.fish else 0))
  var band_limits = Map<(Int, Int), Int>()  // A limit's position, by day and band.
  for day, demand in farm.days {
    for band, wanted in demand.wanted() {
      if wanted <= 0 { continue }
      band_limits[(day, band)] = limits.size
      limits.push(F64(wanted))
    }
  }

  sources = sources_of(farm)
  var variables = sources.map(source => harvest_variable(farm, source, band_limits))
  for (day, _), limit in band_limits {
    variables.push(Variable {
      usage: [(limit, -1.0)],
      gains: gains(farm, day, sold: -1.0, unsold: 1.0),
    })
  }

  amounts = simplex.maximize(variables, limits, goal_count)
  List.filled_by(sources.size, at => (sources[at], amounts[at]))
}

fn sources_of(farm: Farm) -> List<Source> {
  claim every source in result { farm.may_harvest(source.cage, source.day) }

  // No cage that could help is overlooked.
  claim every day in 0..farm.days.size { covers(result, farm, day, farm.cages.size) }

  var sources = List<Source>()
  for day, demand in farm.days {
    invariant every done in 0..day { covers(sources, farm, done, farm.cages.size) }

    for at, cage in farm.cages {
      // The cages before this one have been offered for this day.
      invariant covers(sources, farm, day, at)

      if cage.sample is some(sample) and cage.obstacles(demand.day, farm.sample_life).is_empty() {
        sources.push(Source { cage: at, day, mix: sample.mix })
      }
    }
  }

  sources
}

// Of the first `cage_count` cages, each that may be harvested on `day` is a source for it.
spec fn covers(sources: [Source], farm: Farm, day: Int, cage_count: Int) -> Bool {
  every cage in 0..cage_count {
    if farm.may_harvest(cage, day) {
      any source in sources { source.cage == cage and source.day == day }
    }
  }
}

// One fish from a source. It counts as sold in every band that's wanted, and that band's surplus
// variable takes back what's beyond the orders.
fn harvest_variable(farm: Farm, source: Source, band_limits: Map<(Int, Int), Int>) -> Variable {
  var usage: List<(Int, F64)> = [(source.cage, 1.0)], sold = 0.0
  for band, count in source.mix.counts {
    if count > 0 and band_limits.get((source.day, band)) is some(limit) {
      share = source.mix.share(band)
      usage.push((limit, share))
      sold += share
    }
  }

  Variable { usage, gains: gains(farm, source.day, sold, unsold: 1.0 - sold) }
}

const goal_count = 4

// The goals, from the most important: land no more unsold fish than the sales are worth, fill the
// orders, land few fish unsold, and serve earlier days first, since there's more time to mend a
// later shortage.
fn gains(farm: Farm, day: Int, sold: F64, unsold: F64) -> List<F64> {
  worth = F64(farm.unsold_per_sold) * sold - unsold
  [worth, sold, -unsold, sold * F64(farm.days.size - day)]
}
