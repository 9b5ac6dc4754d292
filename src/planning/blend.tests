import ./cage { Cage, Hold }
import ./examples { farm_with, limited, march, sizes, stocked }
import ./limits { Limits }

// Each source that's used, as its day's position, its cage's id and the fish to take.
fn taken(farm: Farm) -> List<(Int, Int, Int)> {
  best(farm).filter_map(haul => {
    fish = haul.fish.round().to_int() else panic("the amount isn't a number")
    if fish == 0 {
      none
    } else {
      some((haul.source.day, farm.cages[haul.source.cage].id, fish))
    }
  })
}

test "it takes the cage with the largest share of the ordered band" {
  cages = [stocked(1, 9000, sizes(5, 5, 0)), stocked(2, 9000, sizes(1, 8, 1))]
  expect taken(farm_with(cages, [sizes(0, 800, 0)])) == [(0, 2, 1000)]
}

test "it goes on to the next best cage when the best runs out" {
  cages = [stocked(1, 9000, sizes(5, 5, 0)), stocked(2, 500, sizes(1, 8, 1))]
  expect taken(farm_with(cages, [sizes(0, 800, 0)])) == [(0, 1, 800), (0, 2, 500)]
}

test "it blends two cages that leave nothing over, though a third is the best alone" {
  cages = [
    stocked(1, 9000, sizes(8, 2, 0)),
    stocked(2, 9000, sizes(0, 2, 8)),
    stocked(3, 9000, sizes(7, 6, 7)),
  ]
  expect taken(farm_with(cages, [sizes(800, 400, 800)])) == [(0, 1, 1000), (0, 2, 1000)]
}

test "it saves the only large fish for the day that needs them" {
  cages = [stocked(1, 1000, sizes(0, 6, 4)), stocked(2, 9000, sizes(5, 5, 0))]
  orders = [sizes(0, 600, 0), sizes(0, 0, 400)]
  expect taken(farm_with(cages, orders)) == [(0, 2, 1200), (1, 1, 1000)]
}

test "it uses a cage before its hold begins" {
  soon_held = Cage { ..stocked(2, 1000, sizes(5, 5, 0)), holds: [Hold { starts_on: march(2) }] }
  cages = [stocked(1, 500, sizes(0, 1, 0)), soon_held]
  orders = [sizes(0, 500, 0), sizes(0, 500, 0)]
  expect taken(farm_with(cages, orders)) == [(0, 2, 1000), (1, 1, 500)]
}

test "when there aren't fish for two days that are alike, the earlier is served first" {
  orders = [sizes(0, 400, 0), sizes(0, 400, 0)]
  expect taken(farm_with([stocked(1, 1000, sizes(5, 5, 0))], orders)) == [(0, 1, 800), (1, 1, 200)]
}

test "it takes nothing if nothing that's ordered is in the cages" {
  cages = [stocked(1, 1000, sizes(5, 5, 0))]
  expect taken(farm_with(cages, [sizes(0, 0, 400), sizes(0, 0, 0)])) == []
  expect taken(farm_with(cages, [])) == [] and taken(farm_with([], [sizes(1, 1, 1)])) == []
}

test "a day's most fish go to the cage that sells the most of them" {
  cages = [stocked(1, 9000, sizes(5, 5, 0)), stocked(2, 500, sizes(1, 8, 1))]
  farm = limited(farm_with(cages, [sizes(0, 800, 0)]), Limits { most_fish: 600 })
  expect taken(farm) == [(0, 1, 100), (0, 2, 500)]
}

// One cage of 900 fish is picked on two days, whose orders are for 450 and 100.
fn amounts_for(least: [F64; 2], empties: Bool, crew: Limits = Limits {}) -> List<F64>? {
  orders = [sizes(0, 450, 0), sizes(0, 100, 0)]
  farm = limited(farm_with([stocked(1, 900, sizes(0, 1, 0))], orders), crew)
  picks = sources_of(farm).map(source => Pick { source, least: least[source.day], empties })
  best_for(farm, picks, _ => 900.0)
}

test "a pick gives its least amount, if the cage and the day have room for it" {
  expect amounts_for([300.0, 300.0], empties: false) == [450.0, 300.0]
  expect amounts_for([500.0, 500.0], empties: false) is none
  expect amounts_for([300.0, 300.0], empties: false, crew: Limits { most_fish: 299 }) is none
}

test "a cage that has to be emptied is, if the days have room for it" {
  expect amounts_for([500.0, 0.0], empties: true, crew: Limits { most_fish: 500 }) == [500.0, 400.0]
  expect amounts_for([0.0, 0.0], empties: true, crew: Limits { most_fish: 449 }) is none
}
