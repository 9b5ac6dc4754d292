// The spread of sizes in a sample, and what it says about a net full of fish from the same cage.
import ./bands { Band, ByBand, Fish, Grams, band_count }

pub const max_sample_size = 2_000

pub type Weights = List<Grams> where 1 <= it.size <= max_sample_size

// How many of the sampled fish were in each band.
pub type Mix { pub readonly counts: ByBand, pub readonly sampled: Int }
  claim 1 <= @sampled <= max_sample_size and @sampled == @counts.sum()
  claim every count in @counts { count >= 0 }

pub fn Mix.of(weights: Weights) -> Mix {
  claim result.sampled == weights.size
  claim every band: Band {
    result.counts[Int(band)] == weights.count(weight => Band.of_weight(weight) == band)
  }

  var counts: ByBand = [0; band_count]
  for weight in weights { counts[Int(Band.of_weight(weight))] += 1 }

  Mix { counts, sampled: weights.size }
}

pub fn Mix.share(self, band: Int) -> F64 { F64(@counts[band]) / F64(@sampled) }

// How far `in_band` falls short of a band's exact share of `fish`. One whole fish is `@sampled`.
spec fn Mix.owed(self, fish: Int, band: Int, in_band: Int) -> Int {
  fish * (@counts.get(band) else 0) - in_band * @sampled
}

// The bands add up to `fish`, each is less than one fish from its exact share, and moving a fish
// from one band to another wouldn't bring them nearer to their shares.
pub spec fn Mix.is_nearest_split(self, fish: Int, split: ByBand) -> Bool {
  split.sum() == fish and every band, in_band in split {
    owed = @owed(fish, band, in_band)
    in_band >= 0
      and -@sampled < owed < @sampled
      and every other, in_other in split { owed - @owed(fish, other, in_other) <= @sampled }
  }
}

// Splits `fish` among the bands by the largest remainder method. A tie goes to the lighter band.
// decimal.split_by_weights gives the same answer, but doesn't promise that it's the nearest.
pub fn Mix.estimate(self, fish: Fish) -> ByBand {
  claim @is_nearest_split(fish, result)

  // Nobody is promised a size that wasn't in the sample.
  claim every band in 0..band_count {
    if @counts[band] == 0 { result[band] == 0 }
  }

  var shares: ByBand = [0; band_count], owed: ByBand = [0; band_count]
  for band, count in @counts {
    invariant every at in 0..band { owed[at] == @owed(fish, at, shares[at]) }
    invariant every at in 0..band { shares[at] >= 0 and 0 <= owed[at] < @sampled }
    invariant every at in band..band_count { shares[at] == 0 and owed[at] == 0 }
    invariant shares.sum() * @sampled + owed.sum() == fish * @counts[..band].sum()

    shares[band] = fish * count / @sampled
    owed[band] = fish * count % @sampled
  }

  while shares.sum() < fish {
    invariant every at in 0..band_count { owed[at] == @owed(fish, at, shares[at]) }
    invariant every at in 0..band_count { shares[at] >= 0 and -@sampled < owed[at] < @sampled }
    invariant every most in owed {
      every least in owed { most - least <= @sampled }
    }

    invariant shares.sum() <= fish and owed.sum() == (fish - shares.sum()) * @sampled

    band = owed.find_max_by(amount => amount) else panic("there are bands")
    shares[band] += 1
    owed[band] -= @sampled
  }

  shares
}
