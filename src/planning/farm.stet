// All that a plan is made from.
import time { Date }
import ./bands { ByBand }
import ./cage { Cage, SampleLife }

// One day's orders, added up.
pub data Demand { day: Date, ordered: ByBand }

// `days` is in order of date.
pub data Farm { cages: List<Cage>, days: List<Demand>, sample_life: SampleLife }
