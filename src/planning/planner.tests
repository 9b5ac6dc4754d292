import ./examples { farm_with, limited, sizes, stocked }
import ./limits { Limits }

test "it lands no more than the estimate needs" {
  // The exact share needs 300, but the 100th small fish is already in an estimate of 298.
  expect choose(farm_with([stocked(1, 900, sizes(1, 1, 1))], [sizes(100, 0, 0)])).by_cage == [[298]]
}

test "a fish that's lost to rounding comes from a cage that's netted anyway" {
  // The first cage has a share of 33 1/3 large fish, and an estimate of 33.
  cages = [
    stocked(1, 100, sizes(1, 1, 1)),
    stocked(2, 100, sizes(1, 1, 1)),
    stocked(3, 900, sizes(9, 0, 1)),
    stocked(4, 900, sizes(3, 0, 1)),
  ]
  chosen = choose(farm_with(cages, [sizes(0, 0, 100)]))
  expect chosen.by_cage == [[99], [99], [0], [135]]
}

test "another cage is netted if rounding leaves an order short" {
  thirds = sizes(1, 1, 1)
  cages = [
    stocked(1, 100, thirds),
    stocked(2, 100, thirds),
    stocked(3, 100, thirds),
    stocked(4, 900, sizes(3, 0, 1)),
  ]
  expect choose(farm_with(cages, [sizes(0, 0, 100)])).by_cage == [[99], [99], [99], [3]]
}

test "the manager's limit holds for an order's last fish too" {
  thirds = sizes(1, 1, 1)
  cages = [
    stocked(1, 100, thirds),
    stocked(2, 100, thirds),
    stocked(3, 100, thirds),
    stocked(4, 9000, sizes(1999, 0, 1)),
  ]
  limited = Farm { ..farm_with(cages, [sizes(0, 0, 100)]), unsold_per_sold: 3 }
  expect choose(limited).by_cage == [[99], [99], [99], [0]]
}

test "days that share a cage don't round up past its last fish" {
  // The blend takes 1.5 fish on each day.
  chosen = choose(farm_with([stocked(1, 3, sizes(1, 2, 0))], [sizes(0, 1, 0), sizes(0, 1, 0)]))
  expect chosen.by_cage == [[1, 1]]
}

test "no net is cast for a fish or two on a day that goes short anyway" {
  orders = [sizes(100, 0, 0), sizes(100, 0, 0)]
  expect choose(farm_with([stocked(1, 300, sizes(1, 1, 1))], orders)).by_cage == [[298, 0]]
}

test "a small haul takes the last fish that rounding leaves" {
  // The blend takes 502.5 fish, and then the last 397.5.
  farm = farm_with([stocked(1, 900, sizes(1, 2, 0))], [sizes(0, 335, 0), sizes(0, 335, 0)])
  expect choose(limited(farm, Limits { smallest_haul: 500 })).by_cage == [[503, 397]]
}

test "with limits, no cage is netted for an order's last fish at over the manager's limit" {
  thirds = sizes(1, 1, 1)
  cages = List.filled_by(3, id => stocked(id, 100, thirds)) + [stocked(4, 900, sizes(9, 0, 1))]
  farm = Farm { ..farm_with(cages, [sizes(0, 0, 100)]), unsold_per_sold: 3 }
  expect choose(farm).by_cage == [[99], [99], [99], [6]]
  expect choose(limited(farm, Limits { most_cages: 4 })).by_cage == [[99], [99], [99], [0]]
}

test "a haul that rounding tips over the manager's limit goes, and a small last haul with it" {
  // Of 502 fish, 167 1/3 are large, which would just be worth the rest. The estimate has 167.
  var farm = farm_with([stocked(1, 900, sizes(2, 0, 1))], [sizes(0, 0, 200), sizes(300, 0, 150)])
  farm = limited(farm, Limits { smallest_haul: 502, most_fish: 502 })
  farm.days[1].limits.most_fish = 400
  expect choose(Farm { ..farm, unsold_per_sold: 3 }).by_cage == [[502, 398]]
  expect choose(Farm { ..farm, unsold_per_sold: 2 }).by_cage == [[0, 0]]
}
