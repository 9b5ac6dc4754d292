// How many fish to take from each cage on each day. A search may try anything that this allows.
import ./bands { Fish }
import ./farm { Farm }

// Cages and days go by their positions in the Farm's lists.
pub type Schedule {
  pub readonly stocks: List<Fish>,
  pub readonly by_cage: List<List<Fish>>,
  pub readonly farm: ProofOnly<Farm>,
}
  claim @by_cage.size == @stocks.size
  // No fish is taken twice.
  claim every cage in 0..@stocks.size { @by_cage[cage].sum() <= @stocks[cage] }
  // No fish is taken from a cage on a day when it may not be harvested.
  claim every cage, days in @by_cage {
    every day, fish in days { fish == 0 or @farm.may_harvest(cage, day) }
  }

pub fn Schedule.new(farm: Farm) -> Schedule {
  Schedule {
    stocks: farm.cages.map(cage => cage.fish else 0),
    by_cage: List.filled(farm.cages.size, List.filled(farm.days.size, Fish(0))),
    farm: proof_only(farm),
  }
}

pub fn Schedule.taken(self, cage: Int, day: Int) -> Fish { @by_cage[cage][day] }

// The fish that the other days leave for this one.
pub fn Schedule.available(self, cage: Int, day: Int) -> Fish {
  @stocks[cage] - @by_cage[cage].sum() + @taken(cage, day)
}

pub fn Schedule.set(edit self, cage: Int, day: Int, fish: Fish) {
  proved require @farm.may_harvest(cage, day) and fish <= @available(cage, day)

  @by_cage[cage][day] = fish
}
