// Two plain changes that can better a plan with limits: netting a cage that's worth emptying, and
// exchanging two days' hauls. The search for cages can miss one, and rounding or a cut can make
// room for one. So these come last, and go on until none is left.
import ./bands { Fish }
import ./blend { Source }
import ./costly_hauls
import ./worksheet { Worksheet, shortage }

pub fn make_all(edit sheet: Worksheet) {
  claim identical(sheet.schedule.farm, old sheet.schedule.farm)

  loop {
    before = rank(sheet)
    net_cages_worth_emptying(edit sheet)
    serve_earlier_days(edit sheet)
    if rank(sheet) == before { return }
  }
}

// Less is better. A change has to lower this, so that no two can undo each other for ever.
fn rank(sheet: Worksheet) -> (Int, Int, List<Int>) {
  shortages = sheet.unfilled.map(gaps => shortage(gaps))
  (sheet.unfilled.sum(gaps => sheet.lost_worth(gaps)), shortages.sum(), shortages)
}

// A change can leave another haul no longer worth its unsold fish. So such hauls are cut, and the
// change is kept only if it's still the better plan.
fn try_change(edit sheet: Worksheet, take changed: Worksheet) {
  proved require identical(changed.schedule.farm, sheet.schedule.farm)
  claim identical(sheet.schedule.farm, old sheet.schedule.farm)

  costly_hauls.cut_all(edit changed, sheet.sources)
  if rank(changed) < rank(sheet) { sheet = changed }
}

// ## Cages that are worth emptying

// If taking a cage's last fish would better the plan, it's netted on the day that gains most from
// them, or the earliest of those. Some fish stay behind if a smaller haul does better.
fn net_cages_worth_emptying(edit sheet: Worksheet) {
  claim identical(sheet.schedule.farm, old sheet.schedule.farm)

  paying = sheet.sources.filter(source => gain_from_emptying(sheet, source) > 0)
  for source in paying.sorted_by(source => -gain_from_emptying(sheet, source)) {
    prove (old sheet.schedule.farm).may_harvest(source.cage, source.day)
    if gain_from_emptying(sheet, source) <= 0 { continue }
    for fish in filling_quantities(sheet, source).sorted_by(fish => -gain(sheet, source, fish)) {
      if not sheet.allows(source, fish) { continue }
      var changed = copy sheet
      changed.set(source, fish)
      try_change(edit sheet, changed)
    }
  }
}

// What the plan would gain if the source took `fish`. It's 0 if that's no better, or isn't allowed.
fn gain(sheet: Worksheet, source: Source, fish: Fish) -> Int {
  gaps = bands.subtract(sheet.unfilled_without(source), source.mix.estimate(fish))
  gained = sheet.lost_worth(sheet.unfilled[source.day]) - sheet.lost_worth(gaps)
  if gained > 0 and sheet.allows(source, fish) { gained } else { 0 }
}

fn gain_from_emptying(sheet: Worksheet, source: Source) -> Int {
  gain(sheet, source, sheet.schedule.available(source.cage, source.day))
}

// All that's available, and each smaller haul that would fill a band.
fn filling_quantities(sheet: Worksheet, source: Source) -> List<Fish> {
  available = sheet.schedule.available(source.cage, source.day)
  smallest = sheet.schedule.farm.days[source.day].smallest_haul()
  var quantities: List<Fish> = [available]
  for band, wanted in sheet.unfilled_without(source) {
    if wanted <= 0 or source.mix.counts[band] == 0 { continue }
    fish = max((wanted * source.mix.sampled).ceil_div(source.mix.counts[band]), smallest)
    if fish < available { quantities.push(fish) }
  }

  quantities
}

// ## Exchanging two days

fn serve_earlier_days(edit sheet: Worksheet) {
  claim identical(sheet.schedule.farm, old sheet.schedule.farm)

  for early in 0..sheet.unfilled.size {
    for late in early + 1..sheet.unfilled.size {
      // The same fish are landed either way, so the surplus rises and falls with the shortage.
      gained = shortage(sheet.unfilled[early]) - shortage_with(sheet, early, hauls_of: late)
      lost = shortage_with(sheet, late, hauls_of: early) - shortage(sheet.unfilled[late])
      if gained > 0 and gained >= lost { try_change(edit sheet, exchanged(sheet, early, late)) }
    }
  }
}

fn shortage_with(sheet: Worksheet, day: Int, hauls_of: Int) -> Int {
  days = sheet.schedule.farm.days
  proposed = bands.subtract(days[hauls_of].wanted(), sheet.unfilled[hauls_of])
  shortage(bands.subtract(days[day].wanted(), proposed))
}

// Each of the two days gets the other's hauls. Any haul that would then break a rule is left out.
// They're all set afresh, since whether one may be small depends on the days before it.
fn exchanged(sheet: Worksheet, early: Int, late: Int) -> Worksheet {
  claim identical(result.schedule.farm, sheet.schedule.farm)

  var changed = Worksheet(sheet.schedule.farm, sheet.sources)
  for source in sheet.sources {
    old_day = if source.day == early {
      late
    } else if source.day == late {
      early
    } else {
      source.day
    }

    fish = sheet.schedule.taken(source.cage, old_day)
    if fish > 0 and changed.allows(source, fish) { changed.set(source, fish) }
  }

  changed
}
