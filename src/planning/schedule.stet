// How many fish to take from each cage on each day. A search may try anything that this allows.
import ./bands { Fish }
import ./farm { Farm }

// Cages and days go by their positions in the Farm's lists.
pub type Schedule {
  pub readonly stocks: List<Fish>,
  pub readonly by_cage: List<List<Fish>>,
  pub readonly farm: Farm,
}
  claim @by_cage.size == @stocks.size
  // No fish is taken twice.
  claim @stocks == @farm.cages.map(cage => cage.fish else 0)
  claim every cage in 0..@stocks.size { @by_cage[cage].sum() <= @stocks[cage] }
  // No fish is taken from a cage on a day when it may not be harvested.
  claim every cage, days in @by_cage {
    every day, fish in days { fish == 0 or @farm.may_harvest(cage, day) }
  }
  claim @stocks.size == @farm.cages.size and every days in @by_cage { days.size == @farm.days.size }
  // The crew's limits are kept.
  claim every cage, days in @by_cage { are_large_enough(@farm, days, @stocks[cage]) }
  claim every day, demand in @farm.days {
    demand.has_room_for(
      @farm.added_cages(demand, on_day(@by_cage, day)),
      on_day(@by_cage, day).sum(),
    )
  }

spec fn on_day(by_cage: [List<Fish>], day: Int) -> [Int] {
  by_cage.map(days => Int(days.get(day) else 0))
}

spec fn are_large_enough(farm: Farm, days: [Fish], stock: Int) -> Bool {
  every day, demand in farm.days {
    day < days.size and demand.is_large_enough(days[day], stock - days[..day].sum())
  }
}

pub fn Schedule.new(farm: Farm) -> Schedule {
  Schedule {
    stocks: farm.cages.map(cage => cage.fish else 0),
    by_cage: List.filled(farm.cages.size, List.filled(farm.days.size, Fish(0))),
    farm,
  }
}

pub fn Schedule.taken(self, cage: Int, day: Int) -> Fish { @by_cage[cage][day] }

// The fish that the other days leave for this one.
pub fn Schedule.available(self, cage: Int, day: Int) -> Fish {
  @stocks[cage] - @by_cage[cage].sum() + @taken(cage, day)
}

// Those of the available fish that the day's other hauls leave room for.
pub fn Schedule.room(self, cage: Int, day: Int) -> Fish {
  spare = @farm.days[day].spare_fish() else return @available(cage, day)
  others = @by_cage.sum(days => days[day]) - @taken(cage, day)
  min(spare - others, @available(cage, day))
}

// Whether the cage's stock and the crew's limits would still be kept, if this haul were changed.
pub fn Schedule.allows(self, cage: Int, day: Int, fish: Fish) -> Bool {
  fish <= @room(cage, day)
    and (fish == 0 or @has_place(cage, day))
    and @keeps_smallest_hauls(cage, day, fish)
}

fn Schedule.has_place(self, cage: Int, day: Int) -> Bool {
  claim if result and @farm.days[day].limits.most_cages is some(most) {
    @taken(cage, day) > 0
      or @farm.days[day].netted.has(@farm.cages[cage].id)
      or @farm.days[day].netted.size + @farm.added_cages(@farm.days[day], on_day(@by_cage, day))
        < most
  }

  demand = @farm.days[day]
  spare = demand.spare_cages() else return true
  if @taken(cage, day) > 0 or demand.netted.has(@farm.cages[cage].id) { return true }

  var added = 0
  for other, days in @by_cage {
    invariant added
      == range_list(0, other).count(at => @farm.adds_cage(demand, on_day(@by_cage, day), at))

    if days[day] > 0 and not demand.netted.has(@farm.cages[other].id) { added += 1 }
  }

  added < spare
}

// Taking fewer fish on one day can stop a later day's small haul from being the cage's last.
fn Schedule.keeps_smallest_hauls(self, cage: Int, day: Int, fish: Fish) -> Bool {
  claim if result {
    are_large_enough(@farm, @by_cage[cage].with_item_at(day, fish), @stocks[cage])
  }

  var days = copy @by_cage[cage], left: Int = @stocks[cage]
  days[day] = fish
  for at, haul in days {
    invariant left == @stocks[cage] - days[..at].sum()

    left -= haul
    if 0 < haul < @farm.days[at].smallest_haul() and left != 0 { return false }
  }

  true
}

pub fn Schedule.set(edit self, cage: Int, day: Int, fish: Fish) {
  proved require @farm.may_harvest(cage, day) and @allows(cage, day, fish)

  spec before = @by_cage
  @by_cage[cage][day] = fish
  prove every other in 0..@farm.days.size {
    other == day or on_day(@by_cage, other) == on_day(before, other)
  }

  prove on_day(before, day).sum() == before.sum(days => days[day])
  prove on_day(@by_cage, day) == on_day(before, day).with_item_at(cage, fish)
  prove on_day(@by_cage, day).sum() == on_day(before, day).sum() - before[cage][day] + fish
  proof count_differs_at(
    range_list(0, @farm.cages.size),
    cage,
    at => @farm.adds_cage(@farm.days[day], on_day(before, day), at),
    at => @farm.adds_cage(@farm.days[day], on_day(@by_cage, day), at),
  )
}
