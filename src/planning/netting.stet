// Chooses which cages to net on each day, when the crew has limits. There are far too many choices
// to try them all, so this starts from the blend's largest hauls, and keeps any change that helps.
// When none does, it forces one and repairs the days around it, and now and then it starts afresh.
import random { Rng }
import ./bands { band_count }
import ./blend { Haul, Source, speck }
import ./draft { Choice, Draft, Merit, has_place, merit }
import ./farm { Farm }

// Returns hauls from the same sources, with amounts that keep the limits.
pub fn choose(farm: Farm, blended: [Haul]) -> List<Haul> {
  claim result.size == blended.size
    and every at, haul in result { haul.source == blended[at].source }

  var search = Search(farm, blended)
  best = search.best_draft(ceiling: merit(farm, blended))
  blended.map(haul => Haul { ..haul, fish: best.taken(haul.source) })
}

type Search {
  farm: read Farm,
  days: List<Int>,              // The position of each of the farm's days.
  offered: List<List<Source>>,  // Each day's sources that are worth trying.
  draft: Draft,
  effort_left: Int,
  rng: Rng,
}

// The search counts its effort, and doesn't time it, so that the same records give the same plan.
// A million takes about 20 ms.
fn effort_for(source_count: Int) -> Int { min(1_000_000 + 60_000 * source_count, 80_000_000) }

fn effort_to_solve(choice: Choice) -> Int {
  rows = choice.sources.size + band_count * choice.days.size
  rows * rows * (100 + rows) / 100
}

fn Search.new(farm: Farm, blended: [Haul]) -> Search {
  useful = blended.filter(haul => could_pay(farm, haul.source))
  var offered = List.filled(farm.days.size, List<Source>())
  for haul in useful { offered[haul.source.day].push(haul.source) }

  Search {
    farm,
    days: List.filled_by(farm.days.size, day => day),
    offered,
    draft: Draft.trimmed(farm, blended),
    effort_left: effort_for(useful.size),
    rng: random.new(0),
  }
}

// Whether the source would be worth netting, if it were its day's only one.
fn could_pay(farm: Farm, source: Source) -> Bool {
  demand = farm.days[source.day]
  var wanted = 0
  for band, fish in demand.wanted() {
    if fish > 0 { wanted += source.mix.counts[band] }
  }

  wanted * farm.unsold_per_sold >= source.mix.sampled - wanted
    and demand.spare_fish() != 0
    and has_place(farm, source, [])
}

// Only a small farm has effort left for a second start.
const max_starts = 16

// No draft can beat `ceiling`.
fn Search.best_draft(edit self, ceiling: Merit) -> Draft {
  // This much is kept for settling what the last shakes changed.
  reserve = @effort_left / 10

  var best = copy @draft, best_merit = @merit()
  for start in 0..max_starts {
    if @effort_left <= reserve or not ceiling.beats(best_merit) { break }
    if start == 0 { @settle() } else { @draft = Draft.empty(@farm) }

    loop {
      before = @merit()
      @shake_each(reserve)
      @settle()
      if not @merit().beats(before) { break }
    }

    if @merit().beats(best_merit) {
      best = @draft
      best_merit = @merit()
    }
  }

  best
}

fn Search.merit(self) -> Merit { merit(@farm, @hauls_on(@days)) }

fn Search.hauls_on(self, days: [Int]) -> List<Haul> {
  days.sorted().flat_map(day => @draft.hauls_on(@farm, day))
}

// The sources that the draft has on `days`.
fn Search.choice_on(self, days: [Int]) -> Choice {
  sources = @hauls_on(days).map(haul => haul.source)
  cages = sources.map(source => source.cage)
  finished = cages.filter(cage => @draft.day_of_small_haul(@farm, cage) is not none)
  Choice { days, sources, finished }
}

fn Search.best_hauls(edit self, choice: Choice) -> List<Haul>? {
  if @effort_left <= 0 { return none }
  @effort_left -= effort_to_solve(choice)
  @draft.best_hauls(@farm, choice)
}

// ## Changes that help at once

fn Search.settle(edit self) {
  loop {
    before = @merit()
    @improve(@days)
    if not @merit().beats(before) { return }
  }
}

// Changes each day's cages by itself, and then shares out the stocks afresh.
fn Search.improve(edit self, days: [Int]) {
  for day in days { @improve_day(day) }
  if days.size > 1 { _ = @adopt_if_better(@choice_on(days), @hauls_on(days)) }
}

fn Search.improve_day(edit self, day: Int) {
  _ = @adopt_if_better(@choice_on([day]), @hauls_on([day]))

  // In a fixed order, the same swap could undo every shake before it's had time to pay.
  var current = @hauls_on([day]), offered = copy @offered[day]
  @rng.shuffle(edit offered)
  for source in offered {
    if @draft.available(@farm, source.cage, [day]) < speck { continue }
    for sources in @changes(current, source) {
      if @adopt_if_better(Choice { days: [day], sources }, current) { current = @hauls_on([day]) }
    }
  }
}

// A source is only tried in place of this many of a day's hauls, which are its smallest.
const max_swaps = 4

// The ways to drop `source` from a day's hauls, add it, or swap it for one of them.
fn Search.changes(self, current: [Haul], source: Source) -> List<List<Source>> {
  others = sources_without(current, source.cage)
  if others.size < current.size { return [others] }

  var kept: List<List<Source>> = [others]
  for haul in current.sorted_by(haul => haul.fish).first_items(max_swaps) {
    kept.push(sources_without(current, haul.source.cage))
  }

  kept.filter(sources => has_place(@farm, source, sources)).map(sources => sources + [source])
}

fn sources_without(hauls: [Haul], cage: Int) -> List<Source> {
  hauls.filter_map(haul => if haul.source.cage == cage { none } else { haul.source })
}

// `current` is the draft's hauls on the choice's days.
fn Search.adopt_if_better(edit self, choice: Choice, current: [Haul]) -> Bool {
  hauls = @best_hauls(choice) else return false
  if not merit(@farm, hauls).beats(merit(@farm, current)) { return false }
  @draft = @draft.replacing(@farm, current, hauls) else return false
  true
}

// ## Changes that only help together

fn Search.shake_each(edit self, reserve: Int) {
  var sources = @offered.join([])
  @rng.shuffle(edit sources)
  for source in sources {
    if @effort_left <= reserve { return }
    @shake(source)
  }
}

// Nets `forced` whatever it costs, and repairs the days that this affects. That's how one day can
// give up a cage that another needs more. It's all undone if those days end up worse.
fn Search.shake(edit self, forced: Source) {
  partners = @partners(forced)
  var days = @rival_days(forced)
  for source in partners + [forced] { days.push_unique(source.day) }

  current = @hauls_on(days)
  hauls = @best_hauls(@shaken(@choice_on(days), forced, partners)) else return
  before = replace(edit @draft, @draft.replacing(@farm, current, hauls) else return)

  @improve(days)
  if merit(@farm, current).beats(merit(@farm, @hauls_on(days))) { @draft = before }
}

// A cramped day can only take a cage's last few fish, so it may need an earlier day to take the
// rest.
fn Search.partners(edit self, forced: Source) -> List<Source> {
  if not draft.is_cramped(@farm, forced.day) or @rng.chance(0.5) { return [] }

  earlier = @offered[..forced.day].flat_map(day => day.filter(source => source.cage == forced.cage))
  @rng.sample(earlier, min(earlier.size, 1))
}

// Up to three other days that net a cage which is short, and which `forced` or its day uses.
fn Search.rival_days(edit self, forced: Source) -> List<Int> {
  demand = @farm.days[forced.day]
  plenty = F64(demand.wanted().sum(fish => max(fish, 0)) + demand.smallest_haul())
  var cages = @hauls_on([forced.day]).map(haul => haul.source.cage), days = copy @days
  @rng.shuffle(edit cages)
  @rng.shuffle(edit days)

  var rivals = List<Int>()
  for cage in [forced.cage] + cages {
    if @draft.available(@farm, cage, []) > plenty { continue }
    for day in days {
      if day != forced.day and @draft.by_cage[cage][day] > 0.0 { rivals.push_unique(day) }
    }
  }

  rivals.truncate(@rng.between(1, 3))
  rivals
}

// `choice` with `forced` and its partners in it, and some of its other sources left out at random.
fn Search.shaken(edit self, take choice: Choice, forced: Source, partners: [Source]) -> Choice {
  @rng.shuffle(edit choice.sources)
  var kept = partners + [forced]
  for source in choice.sources {
    chance_to_leave = if source.cage == forced.cage { 0.5 } else { 0.3 }
    if kept.has(source) or @rng.chance(chance_to_leave) { continue }
    if has_place(@farm, source, kept) { kept.push(source) }
  }

  // If days share the cage, its last haul is sometimes tried as a small one.
  var finished = choice.finished.filter(cage => cage != forced.cage)
  is_shared = kept.count(source => source.cage == forced.cage) > 1
  if is_shared and @rng.chance(0.3) { finished.push(forced.cage) }

  Choice { days: choice.days, sources: kept.sorted_by(source => source.day), finished }
}
