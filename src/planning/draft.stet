// A plan in fractions of fish that keeps the crew's limits. Some of its days can be replanned with
// other cages, while the rest stay as they are.
import ./blend { Haul, Pick, Source, speck }
import ./farm { Farm }

// `by_cage` has the fish for each cage and day, by their positions in the Farm's lists.
pub type Draft { pub readonly by_cage: List<List<F64>> }

pub fn Draft.empty(farm: Farm) -> Draft {
  Draft { by_cage: List.filled(farm.cages.size, List.filled(farm.days.size, 0.0)) }
}

// The largest of the blend's hauls that fit. They're already within the stocks and the most fish.
pub fn Draft.trimmed(farm: Farm, blended: [Haul]) -> Draft {
  var draft = Draft.empty(farm), kept = List<Source>()
  for haul in blended.filter(haul => haul.fish >= speck).sorted_by(haul => -haul.fish) {
    source = haul.source
    if has_place(farm, source, kept) and not is_small(farm, source.day, haul.fish) {
      kept.push(source)
      draft.by_cage[source.cage][source.day] = haul.fish
    }
  }

  draft
}

pub fn Draft.taken(self, source: Source) -> F64 { @by_cage[source.cage][source.day] }

pub fn Draft.hauls_on(self, farm: Farm, day: Int) -> List<Haul> {
  var hauls = List<Haul>()
  for cage, days in @by_cage {
    if days[day] == 0.0 { continue }
    sample = farm.cages[cage].sample else panic("only a cage with a sample is a source")
    hauls.push(Haul { source: Source { cage, day, mix: sample.mix }, fish: days[day] })
  }

  hauls
}

// The cage's fish that the other days leave for `days`.
pub fn Draft.available(self, farm: Farm, cage: Int, days: [Int]) -> F64 {
  F64(farm.cages[cage].fish else 0) - @by_cage[cage].sum() + days.sum(day => @by_cage[cage][day])
}

// Only a cage's last haul can be below the smallest.
pub fn Draft.day_of_small_haul(self, farm: Farm, cage: Int) -> Int? {
  last = try @by_cage[cage].find_last_where(fish => fish > 0.0)
  if is_small(farm, last, @by_cage[cage][last]) { last } else { none }
}

// ## The limits

// Whether `source` can be netted as well as `others`, within its day's most cages.
pub fn has_place(farm: Farm, source: Source, others: [Source]) -> Bool {
  demand = farm.days[source.day]
  spare = demand.spare_cages() else return true
  if demand.netted.has(farm.cages[source.cage].id) { return true }

  others.count(
    other => other.day == source.day and not demand.netted.has(farm.cages[other.cage].id)
  ) < spare
}

// Whether the day's most fish leave no room for a smallest haul.
pub fn is_cramped(farm: Farm, day: Int) -> Bool {
  demand = farm.days[day]
  demand.spare_fish() is some(spare) and spare < demand.smallest_haul()
}

fn is_small(farm: Farm, day: Int, fish: F64) -> Bool {
  0.0 < fish < F64(farm.days[day].smallest_haul()) - speck
}

// ## Replanning

// The sources to net on some days, in order of day. Each has a place. A cage in `finished` is to be
// emptied, so that its last haul may be small.
pub data Choice { days: List<Int>, sources: List<Source>, finished: List<Int> = [] }

// The best hauls for the choice's days, or none if its sources can't all be netted.
pub fn Draft.best_hauls(self, farm: Farm, choice: Choice) -> List<Haul>? {
  picks = choice.sources.map(source => @pick(farm, choice, source))
  amounts = try blend.best_for(farm, picks, cage => @available(farm, cage, choice.days))
  hauls = List.filled_by(picks.size, at => Haul { source: picks[at].source, fish: amounts[at] })
  hauls.filter(haul => haul.fish >= speck)
}

fn Draft.pick(self, farm: Farm, choice: Choice, source: Source) -> Pick {
  least = F64(farm.days[source.day].smallest_haul())

  // A small haul on another day has to go on taking the cage's last fish.
  if @day_of_small_haul(farm, source.cage) is some(day) and not choice.days.has(day) {
    return Pick { source, least, empties: true }
  }

  days =
    choice.sources.filter_map(other => if other.cage == source.cage { other.day } else { none })
  if least == 0.0 or days.last() != source.day { return Pick { source, least } }

  needed = F64(days.sum(day => Int(farm.days[day].smallest_haul())))
  must_finish = choice.finished.has(source.cage)
    or needed > @available(farm, source.cage, choice.days) + speck
    or is_cramped(farm, source.day)
  if must_finish { Pick { source, empties: true } } else { Pick { source, least } }
}

// This draft with `hauls` in place of `replaced`, or none if that breaks a rule about small hauls.
pub fn Draft.replacing(self, farm: Farm, replaced: [Haul], hauls: [Haul]) -> Draft? {
  var changed = copy self
  for haul in replaced { changed.by_cage[haul.source.cage][haul.source.day] = 0.0 }
  for haul in hauls {
    changed.by_cage[haul.source.cage][haul.source.day] = haul.fish
  }

  is_sound = (replaced + hauls).all(haul => changed.is_sound_for(farm, haul.source.cage))
  if is_sound { changed } else { none }
}

// A small haul has to take the cage's last fish. Each haul before it has to be worth its own unsold
// fish, and not be there just to leave so few.
fn Draft.is_sound_for(self, farm: Farm, cage: Int) -> Bool {
  var left = F64(farm.cages[cage].fish else 0)
  for day, fish in @by_cage[cage] {
    left -= fish
    if left > speck and is_small(farm, day, fish) { return false }
  }

  for day in 0..(@day_of_small_haul(farm, cage) else 0) {
    if @by_cage[cage][day] == 0.0 { continue }
    hauls = @hauls_on(farm, day)
    others = hauls.filter(haul => haul.source.cage != cage)
    if merit(farm, others).worth > merit(farm, hauls).worth + speck { return false }
  }

  true
}

// ## Comparing

// How well some hauls meet the blend's goals. Their surplus follows from `worth` and `sold`.
pub data Merit { worth: F64 = 0.0, sold: F64 = 0.0, earliness: F64 = 0.0 }

// `hauls` is in order of day.
pub fn merit(farm: Farm, hauls: [Haul]) -> Merit {
  var total = Merit {}
  for same_day in hauls.chunks_by(haul => haul.source.day) {
    day = same_day[0].source.day
    var sold = 0.0
    for band, wanted in farm.days[day].wanted() {
      supplied = same_day.sum(haul => haul.fish * haul.source.mix.share(band))
      sold += min(supplied, F64(max(wanted, 0)))
    }

    unsold = same_day.sum(haul => haul.fish) - sold
    total.worth += F64(farm.unsold_per_sold) * sold - unsold
    total.sold += sold
    total.earliness += sold * F64(farm.days.size - day)
  }

  total
}

pub fn Merit.beats(self, other: Merit) -> Bool {
  leads = [@worth - other.worth, @sold - other.sold, @earliness - other.earliness]
  leads.first_where(lead => lead.abs() > speck) is some(lead) and lead > 0.0
}
