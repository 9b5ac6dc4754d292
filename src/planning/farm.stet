// All that a plan is made from.
import time { Date }
import ./bands { ByBand, band_count }
import ./cage { Cage, SampleLife }

// One day's orders, and the fish that have already been landed that day.
pub data Demand { day: Date, ordered: ByBand, landed: ByBand = [0; band_count] }

// A band that already has a surplus is negative.
pub fn Demand.wanted(self) -> ByBand { bands.subtract(@ordered, @landed) }

// `days` is in order of date.
pub data Farm { cages: List<Cage>, days: List<Demand>, sample_life: SampleLife }
