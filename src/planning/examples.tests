// Short ways to write the values that the planning tests need.
import time { Date }
import ./bands { Band, ByBand, Fish, Grams }
import ./cage { Cage, Sample }
import ./farm { Demand, Farm, max_unsold_limit }
import ./limits { Limits }
import ./mix { Mix }

pub fn march(day: Int) -> Date { Date.of(2027, 3, day) else panic("March has no such day") }

// The mix of a sample that has this many fish in each band.
pub fn mix_of(counts: ByBand) -> Mix {
  var weights = List<Grams>()
  for band in Band.all { weights.grow_by(counts[Int(band)], band.from_grams + 50) }
  Mix.of(weights)
}

// A cage that was sampled on the first of March.
pub fn stocked(id: Int, fish: Fish, counts: ByBand) -> Cage {
  Cage { id, name: "C{id}", fish, sample: Sample { taken_on: march(1), mix: mix_of(counts) } }
}

// A farm with these orders for 1 March, 2 March and so on.
pub fn farm_with(cages: List<Cage>, orders: [ByBand]) -> Farm {
  days = List.filled_by(orders.size, at => Demand { day: march(1 + at), ordered: orders[at] })
  Farm { cages, days, sample_life: 14, unsold_per_sold: max_unsold_limit }
}

// The same farm, with these limits on every day.
pub fn limited(farm: Farm, crew: Limits) -> Farm {
  Farm { ..farm, days: farm.days.map(demand => Demand { ..demand, limits: crew }) }
}

// Fish in the bands 300-400, 400-600 and 600-800.
pub fn sizes(small: Int, medium: Int, large: Int) -> ByBand {
  [0, 0, small, medium, large, 0, 0, 0]
}
