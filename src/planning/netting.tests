import ./bands { Fish }
import ./cage { Cage }
import ./examples { farm_with, limited, sizes, stocked }
import ./limits { Limits }

// The fish for each cage and day.
fn taken(farm: Farm, crew: Limits) -> List<List<F64>> {
  var by_cage = List.filled(farm.cages.size, List.filled(farm.days.size, 0.0))
  for haul in choose(limited(farm, crew), blend.best(limited(farm, crew))) {
    by_cage[haul.source.cage][haul.source.day] = haul.fish.round()
  }

  by_cage
}

fn medium_cage(fish: Fish) -> Cage { stocked(1, fish, sizes(0, 1, 0)) }

test "the best single cage may be one that the blend doesn't use" {
  cages = [
    stocked(1, 9000, sizes(1, 0, 0)),
    stocked(2, 9000, sizes(0, 1, 0)),
    stocked(3, 9000, sizes(2, 2, 1)),
  ]
  farm = farm_with(cages, [sizes(1000, 1000, 0)])
  expect taken(farm, Limits { most_cages: 2 }) == [[1000.0], [1000.0], [0.0]]
  expect taken(farm, Limits { most_cages: 1 }) == [[0.0], [0.0], [2500.0]]
}

test "a haul is raised to the smallest only if its sales are worth that" {
  (ordered, fish) = each((49, 0.0), (50, 550.0), (551, 551.0))
  farm = Farm { ..farm_with([medium_cage(9000)], [sizes(0, ordered, 0)]), unsold_per_sold: 10 }
  expect taken(farm, Limits { smallest_haul: 550 }) == [[fish]]
}

test "a small haul takes all that's left, or nothing" {
  farm = farm_with([medium_cage(300)], [sizes(0, 40, 0)])
  expect taken(farm, Limits { smallest_haul: 500 }) == [[300.0]]
  expect taken(farm, Limits { smallest_haul: 500, most_fish: 299 }) == [[0.0]]
}

test "a cage's last fish go to a later day, however few they are" {
  farm = farm_with([medium_cage(900)], [sizes(0, 450, 0); 2])
  expect taken(farm, Limits { smallest_haul: 500 }) == [[500.0, 400.0]]
}

test "a day gives up its best cage to one that needs it more" {
  cages = [
    stocked(1, 1000, sizes(1, 1, 0)),
    stocked(2, 9000, sizes(2, 0, 0)),
    stocked(3, 9000, sizes(0, 1, 1)),
    stocked(4, 9000, sizes(0, 0, 1)),
  ]
  farm = farm_with(cages, [sizes(500, 100, 0), sizes(500, 500, 0)])
  expect taken(farm, Limits { most_cages: 1 }).map(days => days[1]) == [1000.0, 0.0, 0.0, 0.0]
}

test "a haul isn't proposed just so that a later one can be the cage's last" {
  farm = Farm { ..farm_with([medium_cage(600)], [sizes(0, 30, 0); 2]), unsold_per_sold: 10 }
  expect taken(farm, Limits { smallest_haul: 500 }) == [[0.0, 0.0]]
}

test "once a day has its most cages, only those are netted again" {
  cages = [stocked(1, 9000, sizes(1, 1, 0)), stocked(2, 9000, sizes(0, 1, 0))]
  var farm = farm_with(cages, [sizes(0, 100, 0)])
  farm.days[0].netted.add(1)
  expect taken(farm, Limits { most_cages: 1 }) == [[200.0], [0.0]]
}

test "an earlier day nets a cage so that a day with little room can take its last few fish" {
  cages = [stocked(1, 1500, sizes(0, 0, 1)), stocked(2, 3400, sizes(0, 1, 1))]
  var farm = farm_with(cages, [sizes(0, 0, 1200), sizes(0, 1800, 1000)])
  farm = limited(farm, Limits { smallest_haul: 2000, most_fish: 3100 })
  farm.days[1].limits.most_fish = 600
  expect choose(farm, blend.best(farm)).map(haul => haul.fish.round()) == [0.0, 2800.0, 0.0, 600.0]
}
