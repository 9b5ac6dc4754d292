// All that a plan is made from.
import time { Date }
import ./bands { ByBand, band_count }
import ./cage { Cage, SampleLife }

// One day's orders, and the fish that have already been landed that day.
pub data Demand { day: Date, ordered: ByBand, landed: ByBand = [0; band_count] }

// A band that already has a surplus is negative.
pub fn Demand.wanted(self) -> ByBand { bands.subtract(@ordered, @landed) }

// The most unsold fish that one more sold fish is worth. There's always a limit, since the last
// possible sale can cost whole cages.
pub type UnsoldLimit = Int where 0 <= it <= max_unsold_limit
pub const max_unsold_limit = 1000

// `days` is in order of date.
pub data Farm {
  cages: List<Cage>,
  days: List<Demand>,
  sample_life: SampleLife,
  unsold_per_sold: UnsoldLimit = max_unsold_limit,
}

// The cage and the day go by their positions in the lists.
pub spec fn Farm.may_harvest(self, cage: Int, day: Int) -> Bool {
  0 <= cage < @cages.size
    and 0 <= day < @days.size
    and @cages[cage].may_harvest(@days[day].day, @sample_life)
}
