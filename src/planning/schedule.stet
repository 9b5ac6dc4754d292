// How many fish to take from each cage on each day. A search may try anything that this allows.
import ./bands { Fish }

// Cages and days go by their positions in the Farm's lists.
pub type Schedule { pub readonly stocks: List<Fish>, pub readonly by_cage: List<List<Fish>> }
  claim @by_cage.size == @stocks.size
  // No fish is taken twice.
  claim every cage in 0..@stocks.size { @by_cage[cage].sum() <= @stocks[cage] }

pub fn Schedule.new(stocks: List<Fish>, day_count: Size) -> Schedule {
  Schedule { stocks, by_cage: List.filled(stocks.size, List.filled(day_count, Fish(0))) }
}

pub fn Schedule.taken(self, cage: Int, day: Int) -> Fish { @by_cage[cage][day] }

// The fish that the other days leave for this one.
pub fn Schedule.available(self, cage: Int, day: Int) -> Fish {
  @stocks[cage] - @by_cage[cage].sum() + @taken(cage, day)
}

pub fn Schedule.set(edit self, cage: Int, day: Int, fish: Fish) {
  proved require fish <= @available(cage, day)

  @by_cage[cage][day] = fish
}
