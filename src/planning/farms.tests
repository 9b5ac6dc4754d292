// Makers of drawn farms, for the plan's tests. Some tests pin a seed that once found a fault, so
// don't change what a maker draws, or in what order. Add another maker instead.
import random
import ./bands { ByBand, band_count }
import ./cage { Cage, Hold, Sample }
import ./examples { farm_with, march, mix_of, sizes, stocked }
import ./farm { Demand, Farm, max_unsold_limit }
import ./limits { Limits }
import ./mix

// ## Farms with no limits for the crew
// Each has the highest `unsold_per_sold`, which is 1,000.

// A small farm's samples have four fish, so a lot splits exactly.
pub const lot = 4000

// Three cages and two days, with whole lots of fish.
pub fn small_farm(seed: u32) -> Farm {
  var rng = random.new(seed)
  cages = List.filled_by(3, id => {
    small = rng.below(5)
    medium = rng.below(5 - small)
    held_on = march(1 + rng.below(6))
    Cage {
      ..stocked(id, rng.below(5) * lot, sizes(small, medium, 4 - small - medium)),
      holds: [Hold { starts_on: held_on, ends_on: held_on }],
    }
  })

  farm_with(
    cages,
    List.filled_by(2, _ => sizes(rng.below(6) * 1000, rng.below(6) * 1000, rng.below(3) * 1000)),
  )
}

// Up to 15 cages and 7 days, with samples and orders like a real farm's.
pub fn likely_farm(seed: u32) -> Farm {
  var rng = random.new(seed)
  cages = List.filled_by(rng.between(1, 15), id => {
    mean = rng.between(250, 1200)
    weights = List.filled_by(
      rng.between(20, 150),
      _ => bands.Grams(mean * (60 + rng.below(41) + rng.below(41)) / 100),
    )
    sample = Sample { taken_on: march(1 + rng.below(10)), mix: mix.Mix.of(weights) }
    holds: List<Hold> = [
      Hold { starts_on: march(1 + rng.below(31)), ends_on: march(1 + rng.below(31)) },
    ]
    Cage { id, name: "C{id}", fish: rng.below(60_000), sample, holds }
  })

  days = List.filled_by(rng.between(1, 7), at => {
    var ordered: ByBand = [0; band_count]
    for edit fish in ordered { fish = rng.below(2) * rng.below(5000) }
    Demand { day: march(14 + at), ordered }
  })

  Farm { cages, days, sample_life: 14, unsold_per_sold: max_unsold_limit }
}

// On about half of the days, some fish have been landed. They may be more than was ordered.
pub fn farm_with_landings(seed: u32) -> Farm {
  var farm = likely_farm(seed), rng = random.stream(seed, 1)
  for edit demand in farm.days {
    if rng.chance(0.5) { continue }
    for edit fish in demand.landed { fish = rng.below(2) * rng.below(4000) }
  }

  farm
}

// Shares run from one in 2,000 to all, and amounts from one fish to ten million. Some cages have
// the same mix, so that they tie.
pub fn odd_farm(seed: u32) -> Farm {
  var rng = random.new(seed)
  mixes = List.filled_by(rng.between(1, 12), _ => {
    var counts: ByBand = [0; band_count]
    for edit count in counts { count = [0, 0, 0, 1, 2, 30][rng.below(6)] }
    counts[rng.below(band_count)] = [1, 100, 1790][rng.below(3)]
    mix_of(counts)
  })

  cages = List.filled_by(rng.between(1, 15), id => {
    sample = Sample { taken_on: march(1 + rng.below(3)), mix: mixes[rng.below(mixes.size)] }
    Cage { id, name: "C{id}", fish: rng.below(10.pow(rng.below(8)) + 1), sample }
  })

  days = List.filled_by(rng.between(1, 7), at => {
    var demand = Demand { day: march(12 + at), ordered: [0; band_count] }
    for edit fish in demand.ordered { fish = rng.below(10.pow(rng.below(8)) + 1) * rng.below(2) }
    demand.landed[rng.below(band_count)] = rng.below(10.pow(rng.below(6)))
    demand
  })

  Farm { cages, days, sample_life: 14, unsold_per_sold: max_unsold_limit }
}

// A few small cages have just enough large fish for the order, so rounding may leave it short. The
// only others are rare in their cage.
pub fn scarce_farm(seed: u32) -> Farm {
  var rng = random.new(seed), cages = List<Cage>(), large = 0.0
  for id in 0..rng.between(2, 8) {
    (fish, counts) = (rng.below(200), sizes(rng.below(3), rng.below(3), rng.between(1, 3)))
    cages.push(stocked(id, fish, counts))
    large += F64(fish) * mix_of(counts).share(Int(bands.Band.from_600))
  }

  cages.push(stocked(cages.size, 9000, sizes(rng.between(50, 1999), 0, 1)))
  farm_with(cages, [sizes(0, 0, large.round().to_int() else panic("not a number"))])
}

// Two days compete for one cage, and what either gives up has to come from a much poorer one.
pub fn contested_farm(seed: u32) -> Farm {
  var rng = random.new(seed)
  stock = rng.between(100, 5000)
  cages = [
    stocked(1, stock, sizes(0, rng.between(5, 200), 1)),
    stocked(2, 1_000_000, sizes(rng.between(5, 500), 1, 0)),
  ]
  farm_with(cages, [sizes(0, stock, 0), sizes(0, 0, rng.between(1, 50))])
}

// A few cages with small samples, which can't fill a week of the same orders. A cage may be held
// for a day, and an order may be a little off the usual.
pub fn routine_farm(seed: u32) -> Farm {
  var rng = random.new(seed)
  cages = List.filled_by(rng.between(1, 5), id => {
    counts = sizes(rng.below(2) * rng.below(4), rng.between(1, 10), rng.below(2) * rng.below(4))
    held_on = march(rng.between(1, 25))
    Cage {
      ..stocked(id, rng.between(300, 5000), counts),
      holds: [Hold { starts_on: held_on, ends_on: held_on }],
    }
  })

  usual = sizes(100 * rng.below(6), 100 * rng.between(1, 15), 100 * rng.below(6))
  orders = List.filled_by(rng.between(2, 7), _ => {
    bands.add(usual, sizes(0, if rng.chance(0.2) { rng.below(300) } else { 0 }, 0))
  })

  farm_with(cages, orders)
}

// ## Farms with limits for the crew

// Each limit is about as often absent as not, and is of a size to matter. Some days have their own,
// and on some, cages have been netted and their fish withheld.
pub fn with_drawn_limits(farm: Farm, seed: u32) -> Farm {
  var drawn = farm, rng = random.stream(seed, 2)
  var crew = Limits {}
  for at, demand in farm.days {
    if at == 0 or rng.chance(0.3) {
      scale = demand.ordered.sum().clamp(2, 5_000_000)
      crew = Limits {}
      if rng.chance(0.6) { crew.smallest_haul = rng.between(1, scale / 2) }
      if rng.chance(0.6) { crew.most_cages = rng.between(1, 3) }
      if rng.chance(0.4) { crew.most_fish = rng.below(2 * scale) }
    }

    edit day = drawn.days[at]
    day.limits = crew
    for _ in 0..max(rng.between(-5, 2), 0) {
      day.netted.add(farm.cages[rng.below(farm.cages.size)].id)
      day.withheld[rng.below(band_count)] += rng.between(1, 500)
    }
  }

  drawn
}

// Two to five cages and one to three days, with few enough fish that the days often compete.
pub fn small_limited_farm(seed: u32) -> Farm {
  var rng = random.new(seed)
  stock = [4000, 12_000][rng.below(2)]
  cages = List.filled_by(rng.between(2, 5), id => {
    counts = sizes(rng.below(2) * rng.below(40), rng.between(1, 40), rng.below(2) * rng.below(40))
    var shifted: ByBand = [0; band_count]
    shift = rng.below(3)
    for band in 1..6 { shifted[band + shift - 1] = counts[band] }
    stocked(id, rng.between(100, stock), shifted)
  })

  orders = List.filled_by(rng.between(1, 3), _ => {
    var ordered: ByBand = [0; band_count]
    for band in 1..6 { ordered[band] = min(rng.below(3), 1) * rng.below(3000) }
    ordered
  })

  with_drawn_limits(Farm { ..farm_with(cages, orders), unsold_per_sold: 10 }, seed)
}
