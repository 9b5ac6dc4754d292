// What the crew can land in a day.
import json { Json }
import sql { Row }
import ./bands { Fish }

pub type SmallestHaul = Fish where it >= 1
pub type MostCages = Int where 1 <= it <= 200

pub data Limits is Row {
  smallest_haul: SmallestHaul? = none,
  most_cages: MostCages? = none,
  most_fish: Fish? = none,
}

pub Limits is Json { writes_null = true }
