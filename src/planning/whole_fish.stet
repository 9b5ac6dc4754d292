// Turns the best blend into whole fish. Rounding can leave a band a fish short, or land one that
// isn't needed, so each quantity is then adjusted, going by the estimates that the plan will show.
import ./bands { ByBand, Fish, band_count }
import ./blend { Haul, Source }
import ./farm { Farm }
import ./mix { max_sample_size }
import ./netting
import ./schedule { Schedule }
import ./worksheet { Worksheet, are_harvestable, shortage, surplus }

pub fn choose(farm: Farm) -> Schedule {
  claim result.stocks == farm.cages.map(cage => cage.fish else 0)
  claim every days in result.by_cage { days.size == farm.days.size }
  claim identical(result.farm, farm)

  blended = blend.best(farm)
  hauls = if farm.has_limits() { netting.choose(farm, blended) } else { blended }
  var sheet = round(farm, hauls)
  if farm.has_limits() {
    cut_costly_hauls(edit sheet, used_sources(hauls) + unused_sources(hauls))
    make_plain_changes(edit sheet)
  }

  sheet.schedule
}

// ## Rounding

// `hauls` has one for every source, in order of day.
fn round(farm: Farm, hauls: [Haul]) -> Worksheet {
  proved require every haul in hauls { farm.may_harvest(haul.source.cage, haul.source.day) }
  claim identical(result.schedule.farm, farm)

  var rounding = Rounding {
    sheet: Worksheet(farm, Frozen.of(hauls.map(haul => haul.source))),
    fillable: filled_bands(farm, hauls),
  }

  // A day's largest haul comes last, since it can best spare a fish.
  for haul in hauls.sorted_by(haul => (haul.source.day, haul.fish)) { rounding.set_nearest(haul) }

  // Netting another cage for the last few fish is a last resort.
  rounding.adjust(used_sources(hauls))
  rounding.adjust(used_sources(hauls) + unused_sources(hauls))
  rounding.sheet
}

fn is_used(haul: Haul) -> Bool { haul.fish > 1e-6 }

fn used_sources(hauls: [Haul]) -> List<Source> {
  hauls.filter(haul => is_used(haul)).map(haul => haul.source)
}

fn unused_sources(hauls: [Haul]) -> List<Source> {
  hauls.filter(haul => not is_used(haul)).map(haul => haul.source)
}

// For each day, the bands whose orders the blend fills.
fn filled_bands(farm: Farm, hauls: [Haul]) -> List<List<Int>> {
  var missing = farm.days.map(demand => demand.wanted().map(fish => F64(fish)))
  for Haul { source, fish } in hauls {
    for band in 0..band_count { missing[source.day][band] -= fish * source.mix.share(band) }
  }

  missing.map(
    by_band => List.filled_by(band_count, band => band).filter(band => by_band[band] < 0.5)
  )
}

// `fillable` has each day's bands that only rounding could leave short.
type Rounding { sheet: Worksheet, fillable: List<List<Int>> }

fn Rounding.set_nearest(edit self, haul: Haul) {
  proved require @sheet.schedule.farm.may_harvest(haul.source.cage, haul.source.day)

  source = haul.source
  rounded = haul.fish.round().to_int() else panic("the blend has an amount that isn't a number")
  if rounded <= 0 { return }

  // Amounts that empty a cage or fill a day may not add up once they're rounded.
  room = @sheet.schedule.room(source.cage, source.day)
  is_small = rounded < @sheet.schedule.farm.days[source.day].smallest_haul()
  fish = if is_small { room } else { min(rounded, room) }
  if @sheet.allows(source, fish) { @sheet.set(source, fish) }
}

// Small changes come first, so that a missing fish is taken from a cage that has many of its size.
// The last reach is a whole sample's worth, which is sure to bring one of each size in the sample.
const reaches = [1, 2, 4, 8, 16, 64, 256, max_sample_size]

// With limits, a quantity may be far from its best, and could take millions of passes to get there.
const max_passes_with_limits = 10

fn Rounding.adjust(edit self, sources: [Source]) {
  proved require are_harvestable(sources, @sheet.schedule.farm)

  has_limits = @sheet.schedule.farm.has_limits()
  for reach in reaches {
    var has_improved = true, passes = 0
    while has_improved and (passes < max_passes_with_limits or not has_limits) {
      has_improved = false
      passes += 1
      for source in sources {
        if @better_quantity(source, min(reach, source.mix.sampled)) is some(fish) {
          @sheet.set(source, fish)
          has_improved = true
        }
      }
    }
  }
}

// The best quantity within `reach` of the source's current one, or none if that's as good as any.
fn Rounding.better_quantity(self, source: Source, reach: Int) -> Fish? {
  claim if result is some(fish) { @sheet.schedule.allows(source.cage, source.day, fish) }

  // Without this, a real shortage would draw hauls of a fish or two from nearly empty cages.
  current = @sheet.taken(source)
  if current == 0 and not @could_complete_order(source) { return none }

  wanted = @sheet.unfilled_without(source)
  most = min(current + reach, @sheet.schedule.room(source.cage, source.day))
  var best: Fish? = none, least_cost = @cost(source, wanted, current)
  for fish in max(current - reach, 0)..=most {
    fish_cost = @cost(source, wanted, fish)
    if fish_cost < least_cost and @sheet.allows(source, fish) {
      best = fish
      least_cost = fish_cost
    }
  }

  best
}

fn Rounding.could_complete_order(self, source: Source) -> Bool {
  unfilled = @sheet.unfilled[source.day]
  @fillable[source.day].any(band => unfilled[band] > 0 and source.mix.counts[band] > 0)
}

// Less is better. The parts follow the blend's goals, but favor an order that can be filled. Its
// last fish is worth twice the usual haul, which is what rounding can make one cost, and isn't
// given up for a lucky rounding in a band that goes short anyway.
fn Rounding.cost(self, source: Source, wanted: ByBand, fish: Fish) -> (Int, Int, Int, Int) {
  gaps = bands.subtract(wanted, source.mix.estimate(fish))
  needless_shortage = @fillable[source.day].sum(band => max(gaps[band], 0))
  favor = (@sheet.schedule.farm.unsold_per_sold + 1) * needless_shortage
  (@sheet.lost_worth(gaps) + favor, needless_shortage, shortage(gaps), surplus(gaps))
}

// ## Hauls that aren't worth their unsold fish
// Rounding, or the favor that's shown to an order's last fish, can tip a whole haul over.

// `sources` has every source, in the order that their hauls are judged.
fn cut_costly_hauls(edit sheet: Worksheet, sources: [Source]) {
  var has_cut = true
  while has_cut {
    has_cut = false
    for source in sources {
      current = sheet.taken(source)
      if current == 0 or is_worthwhile(sheet, source, current) { continue }
      has_cut = true
      cut(edit sheet, source)
    }
  }
}

// Takes a few fish fewer if that's enough, and otherwise none.
fn cut(edit sheet: Worksheet, source: Source) {
  proved require sheet.schedule.farm.may_harvest(source.cage, source.day)

  current = sheet.taken(source)
  for fish in reverse max(current - source.mix.sampled, 0)..current {
    if is_worthwhile(sheet, source, fish) and sheet.allows(source, fish) {
      return sheet.set(source, fish)
    }
  }

  // If the cage's last haul is a small one, it can't stay without this one.
  last = sheet.sources.last_where(other => other.cage == source.cage and sheet.taken(other) > 0)
    else panic("this source has a haul")
  dropped = if sheet.allows(source, 0) { source } else { last }
  if not sheet.allows(dropped, 0) { panic("a last haul can always be dropped") }

  sheet.set(dropped, 0)
}

fn is_worthwhile(sheet: Worksheet, source: Source, fish: Fish) -> Bool {
  wanted = sheet.unfilled_without(source)
  var sold = 0
  for band, in_band in source.mix.estimate(fish) { sold += min(in_band, max(wanted[band], 0)) }
  fish - sold <= sheet.schedule.farm.unsold_per_sold * sold
}

// ## Plain changes that would better the plan
// The search for cages can miss one, and rounding or a cut can make room for one. So these come
// last, and go on until none is left.

fn make_plain_changes(edit sheet: Worksheet) {
  claim identical(sheet.schedule.farm, old sheet.schedule.farm)

  loop {
    before = rank(sheet)
    net_cages_worth_emptying(edit sheet)
    serve_earlier_days(edit sheet)
    if rank(sheet) == before { return }
  }
}

// Less is better. A change has to lower this, so that no two can undo each other for ever.
fn rank(sheet: Worksheet) -> (Int, Int, List<Int>) {
  shortages = sheet.unfilled.map(gaps => shortage(gaps))
  (sheet.unfilled.sum(gaps => sheet.lost_worth(gaps)), shortages.sum(), shortages)
}

// A change can leave another haul no longer worth its unsold fish. So such hauls are cut, and the
// change is kept only if it's still the better plan.
fn try_change(edit sheet: Worksheet, take changed: Worksheet) {
  proved require identical(changed.schedule.farm, sheet.schedule.farm)
  claim identical(sheet.schedule.farm, old sheet.schedule.farm)

  cut_costly_hauls(edit changed, sheet.sources)
  if rank(changed) < rank(sheet) { sheet = changed }
}

// If taking a cage's last fish would better the plan, it's netted on the day that gains most from
// them, or the earliest of those. Some fish stay behind if a smaller haul does better.
fn net_cages_worth_emptying(edit sheet: Worksheet) {
  claim identical(sheet.schedule.farm, old sheet.schedule.farm)

  paying = sheet.sources.filter(source => gain_from_emptying(sheet, source) > 0)
  for source in paying.sorted_by(source => -gain_from_emptying(sheet, source)) {
    prove (old sheet.sources).has(source)
    prove (old sheet.schedule.farm).may_harvest(source.cage, source.day)
    if gain_from_emptying(sheet, source) <= 0 { continue }
    for fish in filling_quantities(sheet, source).sorted_by(fish => -gain(sheet, source, fish)) {
      if not sheet.allows(source, fish) { continue }
      var changed = copy sheet
      changed.set(source, fish)
      try_change(edit sheet, changed)
    }
  }
}

// What the plan would gain if the source took `fish`. It's 0 if that's no better, or isn't allowed.
fn gain(sheet: Worksheet, source: Source, fish: Fish) -> Int {
  gaps = bands.subtract(sheet.unfilled_without(source), source.mix.estimate(fish))
  gained = sheet.lost_worth(sheet.unfilled[source.day]) - sheet.lost_worth(gaps)
  if gained > 0 and sheet.allows(source, fish) { gained } else { 0 }
}

fn gain_from_emptying(sheet: Worksheet, source: Source) -> Int {
  gain(sheet, source, sheet.schedule.available(source.cage, source.day))
}

// All that's available, and each smaller haul that would fill a band.
fn filling_quantities(sheet: Worksheet, source: Source) -> List<Fish> {
  available = sheet.schedule.available(source.cage, source.day)
  smallest = sheet.schedule.farm.days[source.day].smallest_haul()
  var quantities: List<Fish> = [available]
  for band, wanted in sheet.unfilled_without(source) {
    if wanted <= 0 or source.mix.counts[band] == 0 { continue }
    fish = max((wanted * source.mix.sampled).ceil_div(source.mix.counts[band]), smallest)
    if fish < available { quantities.push(fish) }
  }

  quantities
}

fn serve_earlier_days(edit sheet: Worksheet) {
  claim identical(sheet.schedule.farm, old sheet.schedule.farm)

  for early in 0..sheet.unfilled.size {
    for late in early + 1..sheet.unfilled.size {
      // The same fish are landed either way, so the surplus rises and falls with the shortage.
      gained = shortage(sheet.unfilled[early]) - shortage_with(sheet, early, hauls_of: late)
      lost = shortage_with(sheet, late, hauls_of: early) - shortage(sheet.unfilled[late])
      if gained > 0 and gained >= lost { try_change(edit sheet, exchanged(sheet, early, late)) }
    }
  }
}

fn shortage_with(sheet: Worksheet, day: Int, hauls_of: Int) -> Int {
  days = sheet.schedule.farm.days
  proposed = bands.subtract(days[hauls_of].wanted(), sheet.unfilled[hauls_of])
  shortage(bands.subtract(days[day].wanted(), proposed))
}

// Each of the two days gets the other's hauls. Any haul that would then break a rule is left out.
// They're all set afresh, since whether one may be small depends on the days before it.
fn exchanged(sheet: Worksheet, early: Int, late: Int) -> Worksheet {
  claim identical(result.schedule.farm, sheet.schedule.farm)

  var changed = Worksheet(sheet.schedule.farm, sheet.sources)
  for source in sheet.sources {
    old_day = if source.day == early {
      late
    } else if source.day == late {
      early
    } else {
      source.day
    }

    fish = sheet.schedule.taken(source.cage, old_day)
    if fish > 0 and changed.allows(source, fish) { changed.set(source, fish) }
  }

  changed
}
