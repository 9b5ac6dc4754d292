// What the crew can land in a day.
import json { Json }
import sql { Row }
import ./bands { Fish }

pub type SmallestHaul = Fish where it >= 1
pub type MostCages = Int where 1 <= it <= 200

pub data Limits is Row {
  smallest_haul: SmallestHaul? = none,
  most_cages: MostCages? = none,
  most_fish: Fish? = none,
}

pub Limits is Json { writes_null = true }

// The limits in force on a day that has these as its own.
pub fn Limits.over(self, standing: Limits) -> Limits {
  Limits {
    smallest_haul: @smallest_haul else standing.smallest_haul,
    most_cages: @most_cages else standing.most_cages,
    most_fish: @most_fish else standing.most_fish,
  }
}
