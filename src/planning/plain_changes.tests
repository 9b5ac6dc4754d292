import ./examples { farm_with, limited, sizes, stocked }
import ./farm { Farm }
import ./limits { Limits }

// The plan that the plain changes make of one that takes nothing.
fn from_nothing(farm: Farm) -> List<List<Fish>> {
  var sheet = Worksheet(farm, Frozen.of(blend.best(farm).map(haul => haul.source)))
  make_all(edit sheet)
  copy sheet.schedule.by_cage
}

test "a cage's last fish go to the day that sells most of them, or the first of those" {
  orders = [sizes(0, 100, 0), sizes(0, 400, 0), sizes(0, 400, 0)]
  farm = farm_with([stocked(1, 444, sizes(0, 1, 0))], orders)
  expect from_nothing(limited(farm, Limits { smallest_haul: 500 })) == [[0, 444, 0]]
}

test "a cage that would be worth emptying only gives what the order needs, or a smallest haul" {
  (ordered, fish) = each((1000, 2000), (100, 500))
  farm = farm_with([stocked(1, 9000, sizes(1, 1, 0))], [sizes(0, ordered, 0)])
  expect from_nothing(limited(farm, Limits { smallest_haul: 500 })) == [[fish]]
}
