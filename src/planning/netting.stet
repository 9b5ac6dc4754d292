// Chooses which cages to net on each day, when the crew has limits. There are far too many choices
// to try them all, so this starts from the blend's largest hauls, and keeps any change that helps.
import ./blend { Source, speck }
import ./draft { Choice, Draft, Haul, has_place, merit }
import ./farm { Farm }
import ./bands

// Returns the same sources, with amounts that keep the limits.
pub fn choose(farm: Farm, blended: [(Source, F64)]) -> List<(Source, F64)> {
  hauls = blended.map(((source, fish)) => Haul { source, fish })
  var search = Search(farm, hauls)
  search.settle()
  blended.map(((source, _)) => (source, search.draft.taken(source)))
}

type Search {
  farm: read Farm,
  days: List<Int>,              // The position of each of the farm's days.
  offered: List<List<Source>>,  // Each day's sources that are worth trying.
  draft: Draft,
  effort_left: Int,
}

// The search counts its effort, and doesn't time it, so that the same records give the same plan.
// A million takes about 30 ms.
fn effort_for(source_count: Int) -> Int { min(1_000_000 + 60_000 * source_count, 250_000_000) }

fn effort_to_solve(choice: Choice) -> Int {
  rows = choice.sources.size + bands.band_count * choice.days.size
  rows * rows * (100 + rows) / 100
}

fn Search.new(farm: Farm, blended: [Haul]) -> Search {
  useful = blended.filter(haul => haul.fish > 0.0 or could_pay(farm, haul.source))
  var offered = List.filled(farm.days.size, List<Source>())
  for haul in useful { offered[haul.source.day].push(haul.source) }

  Search {
    farm,
    days: List.filled_by(farm.days.size, day => day),
    offered,
    draft: Draft.trimmed(farm, blended),
    effort_left: effort_for(useful.size),
  }
}

// Whether the source would be worth netting, if it were its day's only one.
fn could_pay(farm: Farm, source: Source) -> Bool {
  demand = farm.days[source.day]
  var wanted = 0
  for band, fish in demand.wanted() {
    if fish > 0 { wanted += source.mix.counts[band] }
  }

  wanted * farm.unsold_per_sold >= source.mix.sampled - wanted
    and demand.spare_fish() != 0
    and has_place(farm, source, [])
}

fn Search.hauls_on(self, days: [Int]) -> List<Haul> {
  netted = days.sorted().flat_map(day => @offered[day].filter(source => @draft.taken(source) > 0.0))
  netted.map(source => Haul { source, fish: @draft.taken(source) })
}

// The sources that the draft has on `days`.
fn Search.choice_on(self, days: [Int]) -> Choice {
  sources = @hauls_on(days).map(haul => haul.source)
  cages = sources.map(source => source.cage)
  finished = cages.filter(cage => @draft.day_of_small_haul(@farm, cage) is not none)
  Choice { days, sources, finished }
}

fn Search.best_hauls(edit self, choice: Choice) -> List<Haul>? {
  if @effort_left <= 0 { return none }
  @effort_left -= effort_to_solve(choice)
  @draft.best_hauls(@farm, choice)
}

// ## Changes that help at once

fn Search.settle(edit self) {
  loop {
    before = merit(@farm, @hauls_on(@days))
    @improve(@days)
    if not merit(@farm, @hauls_on(@days)).beats(before) { return }
  }
}

// Changes each day's cages by itself, and then shares out the stocks afresh.
fn Search.improve(edit self, days: [Int]) {
  for day in days { @improve_day(day) }
  if days.size > 1 { _ = @adopt_if_better(@choice_on(days), @hauls_on(days)) }
}

fn Search.improve_day(edit self, day: Int) {
  _ = @adopt_if_better(@choice_on([day]), @hauls_on([day]))

  var current = @hauls_on([day])
  for source in copy @offered[day] {
    if @draft.available(@farm, source.cage, [day]) < speck { continue }
    for sources in @changes(current, source) {
      if @adopt_if_better(Choice { days: [day], sources }, current) { current = @hauls_on([day]) }
    }
  }
}

// A source is only tried in place of this many of a day's hauls, which are its smallest.
const max_swaps = 4

// The ways to drop `source` from a day's hauls, add it, or swap it for one that's in its way.
fn Search.changes(self, current: [Haul], source: Source) -> List<List<Source>> {
  others = sources_without(current, source.cage)
  if others.size < current.size { return [others] }

  is_full = not has_place(@farm, source, others)
  var found = List<List<Source>>()
  if not is_full { found.push(others + [source]) }

  for haul in current.sorted_by(haul => haul.fish).first_items(max_swaps) {
    is_in_the_way = is_full or haul.fish < draft.smallest_haul(@farm, source.day) + speck
    kept = sources_without(current, haul.source.cage)
    if is_in_the_way and has_place(@farm, source, kept) { found.push(kept + [source]) }
  }

  found
}

fn sources_without(hauls: [Haul], cage: Int) -> List<Source> {
  hauls.filter_map(haul => if haul.source.cage == cage { none } else { haul.source })
}

// `current` is the draft's hauls on the choice's days.
fn Search.adopt_if_better(edit self, choice: Choice, current: [Haul]) -> Bool {
  hauls = @best_hauls(choice) else return false
  if not merit(@farm, hauls).beats(merit(@farm, current)) { return false }
  @draft = @draft.replacing(@farm, current, hauls) else return false
  true
}
