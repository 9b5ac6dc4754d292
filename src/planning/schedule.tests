import ./examples { farm_with, limited, sizes, stocked }
import ./limits { Limits }

// Cages 1 to 3, of 900 fish each, and two days.
fn small_farm(crew: Limits) -> Farm {
  cages = List.filled_by(3, at => stocked(at + 1, 900, sizes(0, 1, 0)))
  limited(farm_with(cages, [sizes(0, 450, 0); 2]), crew)
}

test "a haul is below the smallest only if it takes what earlier days leave" {
  var schedule = Schedule(small_farm(Limits { smallest_haul: 500 }))
  expect schedule.allows(0, 0, 500) and not schedule.allows(0, 0, 499)

  schedule.set(0, 0, 500)
  expect schedule.allows(0, 1, 400) and not schedule.allows(0, 1, 399)
  schedule.set(1, 1, 500)
  expect not schedule.allows(1, 0, 400)

  schedule.set(0, 1, 400)
  expect not schedule.allows(0, 0, 0) and schedule.allows(0, 1, 0)
}

test "a cage that was netted already takes no second place, even past the most cages" {
  var farm = small_farm(Limits { most_cages: 1 })
  farm.days[0].netted = Set.of([1, 2])
  var schedule = Schedule(farm)
  expect schedule.allows(0, 0, 10) and schedule.allows(1, 0, 10) and not schedule.allows(2, 0, 10)

  schedule.set(2, 1, 10)
  expect schedule.allows(2, 1, 20) and not schedule.allows(0, 1, 10)
}

test "landed, withheld and proposed fish all use up a day's most fish" {
  var farm = small_farm(Limits { most_fish: 100 })
  farm.days[0].landed = sizes(10, 0, 0)
  farm.days[0].withheld = sizes(0, 20, 0)
  farm.days[1].withheld = sizes(0, 101, 0)
  var schedule = Schedule(farm)
  schedule.set(0, 0, 30)
  expect schedule.allows(1, 0, 40) and not schedule.allows(1, 0, 41)
  expect schedule.allows(0, 0, 70) and not schedule.allows(0, 1, 1)
}
