// The best amount to take from each cage on each day, if fish could be cut into fractions. All the
// days are solved together, so that one doesn't use up a cage that a later one needs more.
import ./farm { Farm, UnsoldLimit, max_unsold_limit }
import ./mix { Mix }
import ./simplex { Solver, Variable }

// A cage that may be harvested on a day. Both are positions in the Farm's lists.
pub data Source { cage: Int, day: Int, mix: Mix }

// The best amounts under one limit on unsold fish, or under none.
pub data Blend { amounts: List<(Source, F64)>, unsold_per_sold: UnsoldLimit? }

// Returns the blends that are worth rounding to whole fish, from the best. If the manager has set
// no limit, the best may land thousands of fish to sell a fraction of one, which rounding then
// loses. So the best under the highest limit comes after it, if that's another.
//
// There's a limit for each cage, which is its fish, and one for each band that's wanted on a day.
// A source uses up both. A band's surplus is a variable too, which makes room under its limit.
pub fn candidates(farm: Farm) -> List<Blend> {
  claim not result.is_empty()
  claim every found in result {
    every pair in found.amounts { farm.may_harvest(pair.0.cage, pair.0.day) }
  }

  var limits = farm.cages.map(cage => F64(cage.fish else 0))
  var band_limits = Map<(Int, Int), Int>()  // A limit's position, by day and band.
  for day, demand in farm.days {
    for band, wanted in demand.wanted() {
      if wanted <= 0 { continue }
      band_limits[(day, band)] = limits.size
      limits.push(F64(wanted))
    }
  }

  sources = sources_of(farm)
  var variables = sources.map(source => harvest_variable(farm, source, band_limits))
  for (day, _), limit in band_limits {
    variables.push(Variable {
      usage: [(limit, -1.0)],
      gains: gains(farm, day, sold: -1.0, unsold: 1.0),
    })
  }

  var solver = Solver(variables, limits, goal_count)
  if farm.unsold_per_sold is some(limit) {
    return [Blend(sources, solver.maximize(all_goals), limit)]
  }

  (fullest, thrifty) = (solver.maximize(goals_without_limit), solver.maximize(all_goals))
  if is_same_answer(fullest, thrifty) { return [Blend(sources, fullest, none)] }

  [Blend(sources, fullest, none), Blend(sources, thrifty, max_unsold_limit)]
}

fn is_same_answer(a: [F64], b: [F64]) -> Bool {
  List.filled_by(a.size, at => a[at] - b[at]).all(difference => difference.abs() < 1e-6)
}

fn Blend.new(sources: [Source], amounts: [F64], unsold_per_sold: UnsoldLimit?) -> Blend {
  Blend { amounts: List.filled_by(sources.size, at => (sources[at], amounts[at])), unsold_per_sold }
}

fn sources_of(farm: Farm) -> List<Source> {
  claim every source in result { farm.may_harvest(source.cage, source.day) }

  // No cage that could help is overlooked.
  claim every day in 0..farm.days.size { covers(result, farm, day, farm.cages.size) }

  var sources = List<Source>()
  for day, demand in farm.days {
    invariant every done in 0..day { covers(sources, farm, done, farm.cages.size) }

    for at, cage in farm.cages {
      invariant covers(sources, farm, day, at)

      if cage.sample is some(sample) and cage.obstacles(demand.day, farm.sample_life).is_empty() {
        sources.push(Source { cage: at, day, mix: sample.mix })
      }
    }
  }

  sources
}

// Of the first `cage_count` cages, each that may be harvested on `day` is a source for it.
spec fn covers(sources: [Source], farm: Farm, day: Int, cage_count: Int) -> Bool {
  every cage in 0..cage_count {
    if farm.may_harvest(cage, day) {
      any source in sources { source.cage == cage and source.day == day }
    }
  }
}

// One fish from a source. It counts as sold in every band that's wanted, and that band's surplus
// variable takes back what's beyond the orders.
fn harvest_variable(farm: Farm, source: Source, band_limits: Map<(Int, Int), Int>) -> Variable {
  var usage: List<(Int, F64)> = [(source.cage, 1.0)], sold = 0.0
  for band, count in source.mix.counts {
    if count > 0 and band_limits.get((source.day, band)) is some(limit) {
      share = source.mix.share(band)
      usage.push((limit, share))
      sold += share
    }
  }

  Variable { usage, gains: gains(farm, source.day, sold, unsold: 1.0 - sold) }
}

const goal_count = 4
const all_goals = [0, 1, 2, 3]
const goals_without_limit = [1, 2, 3]

// The goals, from the most important: land no more unsold fish than the sales are worth, fill the
// orders, land few fish unsold, and serve earlier days first, since there's more time to mend a
// later shortage.
fn gains(farm: Farm, day: Int, sold: F64, unsold: F64) -> List<F64> {
  worth = F64(farm.unsold_per_sold else max_unsold_limit) * sold - unsold
  [worth, sold, -unsold, sold * F64(farm.days.size - day)]
}
