// Cuts the hauls that aren't worth their unsold fish. Rounding, or the favor that it shows to an
// order's last fish, can tip a whole haul over.
import ./bands { Fish }
import ./blend { Source }
import ./worksheet { Worksheet }

// `sources` has every source, in the order that their hauls are judged.
pub fn cut_all(edit sheet: Worksheet, sources: [Source]) {
  var has_cut = true
  while has_cut {
    has_cut = false
    for source in sources {
      current = sheet.taken(source)
      if current == 0 or is_worthwhile(sheet, source, current) { continue }
      has_cut = true
      cut(edit sheet, source)
    }
  }
}

// Takes a few fish fewer if that's enough, and otherwise none.
fn cut(edit sheet: Worksheet, source: Source) {
  proved require sheet.schedule.farm.may_harvest(source.cage, source.day)

  current = sheet.taken(source)
  for fish in reverse max(current - source.mix.sampled, 0)..current {
    if is_worthwhile(sheet, source, fish) and sheet.allows(source, fish) {
      return sheet.set(source, fish)
    }
  }

  // If the cage's last haul is a small one, it can't stay without this one.
  last = sheet.sources.last_where(other => other.cage == source.cage and sheet.taken(other) > 0)
    else panic("this source has a haul")
  dropped = if sheet.allows(source, 0) { source } else { last }
  if not sheet.allows(dropped, 0) { panic("a last haul can always be dropped") }

  sheet.set(dropped, 0)
}

fn is_worthwhile(sheet: Worksheet, source: Source, fish: Fish) -> Bool {
  wanted = sheet.unfilled_without(source)
  var sold = 0
  for band, in_band in source.mix.estimate(fish) { sold += min(in_band, max(wanted[band], 0)) }
  fish - sold <= sheet.schedule.farm.unsold_per_sold * sold
}
