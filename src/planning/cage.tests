import ./examples { march, stocked }

fn ready() -> Cage { stocked(1, 500, [0, 0, 1, 1, 0, 0, 0, 0]) }

// The days from 1 to 9 March on which a cage with these holds can't be harvested.
fn held_days(holds: List<Hold>) -> List<Int> {
  held = Cage { ..ready(), holds }
  [1, 2, 3, 4, 5, 6, 7, 8, 9].filter(day => held.obstacles(march(day), 14) == [:veterinary_hold])
}

test "a hold covers its first and its last day" {
  expect held_days([Hold { starts_on: march(3), ends_on: march(5) }]) == [3, 4, 5]
  expect held_days([Hold { starts_on: march(3), ends_on: march(3) }]) == [3]
}

test "a hold with no end lasts until the day that it's lifted" {
  expect held_days([Hold { starts_on: march(7) }]) == [7, 8, 9]
  expect held_days([Hold { starts_on: march(3), lifted_on: march(5) }]) == [3, 4]
  expect held_days([Hold { starts_on: march(3), lifted_on: march(1) }]) == []
}

test "lifting one hold leaves the others" {
  lifted = Hold { starts_on: march(3), lifted_on: march(4) }
  expect held_days([lifted, Hold { starts_on: march(2), ends_on: march(5) }]) == [2, 3, 4, 5]
}

test "a sample is good from its own day to the end of its life" {
  expect ready().obstacles(march(1), 14) == [] and ready().obstacles(march(15), 14) == []
  expect ready().obstacles(march(16), 14) == [:outdated_sample]
  expect ready().obstacles(Date { year: 9999, month: 12, day: 31 }, 14) == [:outdated_sample]
  expect ready().obstacles(Date { year: 2027, month: 2, day: 28 }, 14) == [:outdated_sample]
}

test "every obstacle is listed" {
  unknown = Cage { ..ready(), fish: none, sample: none, holds: [Hold { starts_on: march(1) }] }
  expect unknown.obstacles(march(1), 14) == [:veterinary_hold, :no_sample, :not_counted]
  expect Cage { ..ready(), fish: 0 }.obstacles(march(20), 14) == [:outdated_sample, :empty]
}
