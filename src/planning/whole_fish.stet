// Turns the best blend into whole fish. Rounding can leave a band a fish short, or land one that
// isn't needed, so each quantity is then adjusted, going by the estimates that the plan will show.
import ./bands { ByBand, Fish, band_count }
import ./blend { Haul, Source }
import ./farm { Farm, UnsoldLimit }
import ./mix { max_sample_size }
import ./netting
import ./schedule { Schedule }

pub fn choose(farm: Farm) -> Schedule {
  claim result.stocks == farm.cages.map(cage => cage.fish else 0)
  claim every days in result.by_cage { days.size == farm.days.size }
  claim identical(result.farm, farm)

  blended = blend.best(farm)
  hauls = if farm.has_limits() { netting.choose(farm, blended) } else { blended }
  var search = Search {
    schedule: Schedule(farm),
    unfilled: farm.days.map(demand => demand.wanted()),
    fillable: filled_bands(farm, hauls),
    unsold_per_sold: farm.unsold_per_sold,
  }

  // A day's largest haul comes last, since it can best spare a fish.
  for haul in hauls.sorted_by(haul => (haul.source.day, haul.fish)) { search.set_nearest(haul) }

  var used = List<Source>(), unused = List<Source>()
  for haul in hauls {
    if haul.fish > 1e-6 { used.push(haul.source) } else { unused.push(haul.source) }
  }

  // Netting another cage for the last few fish is a last resort.
  search.improve(used)
  search.improve(used + unused)
  if farm.has_limits() {
    search.cut_costly_hauls(used + unused)
    search.make_plain_changes(hauls.map(haul => haul.source))
  }

  search.schedule
}

// For each day, the bands whose orders the blend fills.
fn filled_bands(farm: Farm, hauls: [Haul]) -> List<List<Int>> {
  var missing = farm.days.map(demand => demand.wanted().map(fish => F64(fish)))
  for Haul { source, fish } in hauls {
    for band in 0..band_count { missing[source.day][band] -= fish * source.mix.share(band) }
  }

  missing.map(
    by_band => List.filled_by(band_count, band => band).filter(band => by_band[band] < 0.5)
  )
}

type Search {
  schedule: Schedule,
  unfilled: List<ByBand>,     // Each day's orders less its estimates, so a surplus is negative.
  fillable: List<List<Int>>,  // Each day's bands that only rounding could leave short.
  unsold_per_sold: UnsoldLimit,
}

fn Search.set(edit self, source: Source, fish: Fish) {
  proved require @schedule.farm.may_harvest(source.cage, source.day)
  proved require @schedule.allows(source.cage, source.day, fish)

  @unfilled[source.day] = bands.subtract(@unfilled_without(source), source.mix.estimate(fish))
  @schedule.set(source.cage, source.day, fish)
}

fn Search.set_nearest(edit self, haul: Haul) {
  proved require @schedule.farm.may_harvest(haul.source.cage, haul.source.day)

  source = haul.source
  rounded = haul.fish.round().to_int() else panic("the blend has an amount that isn't a number")
  if rounded <= 0 { return }

  // Amounts that empty a cage or fill a day may not add up once they're rounded.
  room = @schedule.room(source.cage, source.day)
  is_small = rounded < @schedule.farm.days[source.day].smallest_haul()
  fish = if is_small { room } else { min(rounded, room) }
  if @schedule.allows(source.cage, source.day, fish) { @set(source, fish) }
}

fn Search.unfilled_without(self, source: Source) -> ByBand {
  bands.add(@unfilled[source.day], source.mix.estimate(@schedule.taken(source.cage, source.day)))
}

// Small changes come first, so that a missing fish is taken from a cage that has many of its size.
// The last reach is a whole sample's worth, which is sure to bring one of each size in the sample.
const reaches = [1, 2, 4, 8, 16, 64, 256, max_sample_size]

// With limits, a quantity may be far from its best, and could take millions of passes to get there.
const max_passes_with_limits = 10

fn Search.improve(edit self, sources: [Source]) {
  proved require every source in sources { @schedule.farm.may_harvest(source.cage, source.day) }

  for reach in reaches {
    var has_improved = true, passes = 0
    while has_improved and (passes < max_passes_with_limits or not @schedule.farm.has_limits()) {
      has_improved = false
      passes += 1
      for source in sources {
        if @better_quantity(source, min(reach, source.mix.sampled)) is some(fish) {
          @set(source, fish)
          has_improved = true
        }
      }
    }
  }
}

// The best quantity within `reach` of the source's current one, or none if that's as good as any.
fn Search.better_quantity(self, source: Source, reach: Int) -> Fish? {
  claim if result is some(fish) { @schedule.allows(source.cage, source.day, fish) }

  // Without this, a real shortage would draw hauls of a fish or two from nearly empty cages.
  current = @schedule.taken(source.cage, source.day)
  if current == 0 and not @could_complete_order(source) { return none }

  wanted = @unfilled_without(source)
  most = min(current + reach, @schedule.room(source.cage, source.day))
  var best: Fish? = none, least_cost = @cost(source, wanted, current)
  for fish in max(current - reach, 0)..=most {
    fish_cost = @cost(source, wanted, fish)
    if fish_cost < least_cost and @schedule.allows(source.cage, source.day, fish) {
      best = fish
      least_cost = fish_cost
    }
  }

  best
}

fn Search.could_complete_order(self, source: Source) -> Bool {
  @fillable[source.day].any(band => @unfilled[source.day][band] > 0 and source.mix.counts[band] > 0)
}

// Less is better. The parts follow the blend's goals, but favor an order that can be filled. Its
// last fish is worth twice the usual haul, which is what rounding can make one cost, and isn't
// given up for a lucky rounding in a band that goes short anyway.
fn Search.cost(self, source: Source, wanted: ByBand, fish: Fish) -> (Int, Int, Int, Int) {
  gaps = bands.subtract(wanted, source.mix.estimate(fish))
  needless_shortage = @fillable[source.day].sum(band => max(gaps[band], 0))
  lost_worth = @lost_worth(gaps) + (@unsold_per_sold + 1) * needless_shortage
  (lost_worth, needless_shortage, shortage(gaps), surplus(gaps))
}

fn Search.lost_worth(self, gaps: ByBand) -> Int {
  @unsold_per_sold * shortage(gaps) + surplus(gaps)
}

fn shortage(gaps: ByBand) -> Int { gaps.sum(gap => max(gap, 0)) }
fn surplus(gaps: ByBand) -> Int { gaps.sum(gap => max(-gap, 0)) }

// ## Hauls that aren't worth their unsold fish
// Rounding, or the favor that's shown to an order's last fish, can tip a whole haul over.

fn Search.cut_costly_hauls(edit self, sources: [Source]) {
  proved require every source in sources { @schedule.farm.may_harvest(source.cage, source.day) }

  var has_cut = true
  while has_cut {
    has_cut = false
    for source in sources {
      current = @schedule.taken(source.cage, source.day)
      if current == 0 or @is_worthwhile(source, current) { continue }
      has_cut = true
      @cut(source, sources)
    }
  }
}

// Takes a few fish fewer if that's enough, and otherwise none.
fn Search.cut(edit self, source: Source, sources: [Source]) {
  proved require @schedule.farm.may_harvest(source.cage, source.day)
  proved require every other in sources { @schedule.farm.may_harvest(other.cage, other.day) }

  current = @schedule.taken(source.cage, source.day)
  for fish in reverse max(current - source.mix.sampled, 0)..current {
    if @is_worthwhile(source, fish) and @schedule.allows(source.cage, source.day, fish) {
      return @set(source, fish)
    }
  }

  // If the cage's last haul is a small one, it can't stay without this one.
  last = sources
      .filter(other => other.cage == source.cage and @schedule.taken(other.cage, other.day) > 0)
      .max_by(other => other.day)
    else panic("this source has a haul")
  dropped = if @schedule.allows(source.cage, source.day, 0) { source } else { last }
  if not @schedule.allows(dropped.cage, dropped.day, 0) {
    panic("a last haul can always be dropped")
  }

  @set(dropped, 0)
}

fn Search.is_worthwhile(self, source: Source, fish: Fish) -> Bool {
  wanted = @unfilled_without(source)
  var sold = 0
  for band, in_band in source.mix.estimate(fish) { sold += min(in_band, max(wanted[band], 0)) }
  fish - sold <= @unsold_per_sold * sold
}

// ## Plain changes that would better the plan
// The search for cages can miss one, and rounding or a cut can make room for one. So these come
// last, and go on until none is left.

// `sources` has every source, in order of day.
fn Search.make_plain_changes(edit self, sources: [Source]) {
  proved require every source in sources { @schedule.farm.may_harvest(source.cage, source.day) }
  claim identical(@schedule.farm, old @schedule.farm)

  loop {
    before = @rank()
    @sell_last_fish(sources)
    @serve_earlier_days(sources)
    if @rank() == before { return }
  }
}

// Less is better. A change has to lower this, so that no two can undo each other for ever.
fn Search.rank(self) -> (Int, Int, List<Int>) {
  shortages = @unfilled.map(gaps => shortage(gaps))
  (@unfilled.sum(gaps => @lost_worth(gaps)), shortages.sum(), shortages)
}

// A change can leave another haul no longer worth its unsold fish.
fn Search.adopt_if_better(edit self, take changed: Search, sources: [Source]) {
  proved require identical(changed.schedule.farm, @schedule.farm)
  proved require every source in sources { @schedule.farm.may_harvest(source.cage, source.day) }
  claim identical(@schedule.farm, old @schedule.farm)

  changed.cut_costly_hauls(sources)
  if changed.rank() < @rank() { self = changed }
}

// A cage's last fish go to the day that gains most from them, or the earliest of those.
fn Search.sell_last_fish(edit self, sources: [Source]) {
  proved require every source in sources { @schedule.farm.may_harvest(source.cage, source.day) }
  claim identical(@schedule.farm, old @schedule.farm)

  paying = sources.filter(source => @gain_from_emptying(source) > 0)
  for source in paying.sorted_by(source => -@gain_from_emptying(source)) {
    if @gain_from_emptying(source) <= 0 { continue }
    for fish in @filling_quantities(source).sorted_by(fish => -@gain(source, fish)) {
      if not @schedule.allows(source.cage, source.day, fish) { continue }
      var changed = copy self
      changed.set(source, fish)
      @adopt_if_better(changed, sources)
    }
  }
}

// What the plan would gain if the source took `fish`. It's 0 if that's no better, or isn't allowed.
fn Search.gain(self, source: Source, fish: Fish) -> Int {
  gaps = bands.subtract(@unfilled_without(source), source.mix.estimate(fish))
  gained = @lost_worth(@unfilled[source.day]) - @lost_worth(gaps)
  if gained > 0 and @schedule.allows(source.cage, source.day, fish) { gained } else { 0 }
}

fn Search.gain_from_emptying(self, source: Source) -> Int {
  @gain(source, @schedule.available(source.cage, source.day))
}

// All that's available, and each smaller haul that would fill a band. A cage isn't emptied if one
// of those does better.
fn Search.filling_quantities(self, source: Source) -> List<Fish> {
  available = @schedule.available(source.cage, source.day)
  smallest = @schedule.farm.days[source.day].smallest_haul()
  var quantities: List<Fish> = [available]
  for band, wanted in @unfilled_without(source) {
    if wanted <= 0 or source.mix.counts[band] == 0 { continue }
    fish = max((wanted * source.mix.sampled).ceil_div(source.mix.counts[band]), smallest)
    if fish < available { quantities.push(fish) }
  }

  quantities
}

fn Search.serve_earlier_days(edit self, sources: [Source]) {
  proved require every source in sources { @schedule.farm.may_harvest(source.cage, source.day) }
  claim identical(@schedule.farm, old @schedule.farm)

  for early in 0..@unfilled.size {
    for late in early + 1..@unfilled.size {
      // The same fish are landed either way, so the surplus rises and falls with the shortage.
      gained = shortage(@unfilled[early]) - @shortage_with(early, hauls_of: late)
      lost = @shortage_with(late, hauls_of: early) - shortage(@unfilled[late])
      if gained > 0 and gained >= lost {
        @adopt_if_better(@exchanged(early, late, sources), sources)
      }
    }
  }
}

fn Search.shortage_with(self, day: Int, hauls_of: Int) -> Int {
  proposed = bands.subtract(@schedule.farm.days[hauls_of].wanted(), @unfilled[hauls_of])
  shortage(bands.subtract(@schedule.farm.days[day].wanted(), proposed))
}

// Each of the two days gets the other's hauls. Any haul that would then break a rule is left out.
// They're all set afresh, since whether one may be small depends on the days before it.
fn Search.exchanged(self, early: Int, late: Int, sources: [Source]) -> Search {
  proved require every source in sources { @schedule.farm.may_harvest(source.cage, source.day) }
  claim identical(result.schedule.farm, @schedule.farm)

  var changed = Search {
    ..self,
    schedule: Schedule(@schedule.farm),
    unfilled: @schedule.farm.days.map(demand => demand.wanted()),
  }

  for source in sources {
    old_day = if source.day == early {
      late
    } else if source.day == late {
      early
    } else {
      source.day
    }

    fish = @schedule.taken(source.cage, old_day)
    if fish > 0 and changed.schedule.allows(source.cage, source.day, fish) {
      changed.set(source, fish)
    }
  }

  changed
}
