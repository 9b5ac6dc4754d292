// The steps that choose a plan's hauls, in order. Each has a module of its own.
import ./blend
import ./costly_hauls
import ./farm { Farm }
import ./netting
import ./plain_changes
import ./rounding
import ./schedule { Schedule }

pub fn choose(farm: Farm) -> Schedule {
  claim result.stocks == farm.cages.map(cage => cage.fish else 0)
  claim every days in result.by_cage { days.size == farm.days.size }
  claim identical(result.farm, farm)

  blended = blend.best(farm)
  if not farm.has_limits() { return rounding.to_whole_fish(farm, blended).schedule }

  hauls = netting.choose(farm, blended)
  var sheet = rounding.to_whole_fish(farm, hauls)
  costly_hauls.cut_all(edit sheet, rounding.sources_by_use(hauls))

  // This has to come last, since any later change could make room for another of these.
  plain_changes.make_all(edit sheet)
  sheet.schedule
}
