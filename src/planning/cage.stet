// What's known about a cage, and whether it may be harvested on a given day.
import json { Json }
import time { Date }
import ./bands { Fish }
import ./mix { Mix }

// A hold covers `starts_on` and `ends_on`, but not `lifted_on`. With no end, it lasts until lifted.
pub data Hold { starts_on: Date, ends_on: Date? = none, lifted_on: Date? = none }

// If the cage has been restocked since, `emptied_on` is when the last of the sampled stock left it.
pub data Sample { taken_on: Date, mix: Mix, emptied_on: Date? = none }

// For how many days after it was taken a sample may be used.
pub type SampleLife = Int where 1 <= it <= max_sample_life
pub const max_sample_life = 60

// `fish` is what's left of the latest count.
pub data Cage { id: Int, name: Text, fish: Fish?, sample: Sample?, holds: List<Hold> = [] }

pub type Obstacle = veterinary_hold | no_sample | outdated_sample | not_counted | empty
pub Obstacle is Json

pub fn Hold.covers(self, day: Date) -> Bool {
  if day.is_before(@starts_on) { return false }
  if @ends_on is some(last) and day.is_after(last) { return false }
  if @lifted_on is some(lifted) { day.is_before(lifted) } else { true }
}

pub fn Cage.is_under_hold(self, day: Date) -> Bool {
  claim result == @is_held(day)

  @holds.any(hold => hold.covers(day))
}

fn Sample.is_current(self, day: Date, life: SampleLife) -> Bool {
  0 <= time.days_between(@taken_on, day) <= @lasts(life)
}

// For how many days after it was taken this sample may be used.
pub fn Sample.lasts(self, life: SampleLife) -> Int {
  if @emptied_on is some(emptied) { min(time.days_between(@taken_on, emptied), life) } else { life }
}

// Every reason why the cage can't be harvested on `day`.
pub fn Cage.obstacles(self, day: Date, life: SampleLife) -> List<Obstacle> {
  claim result.is_empty() == @may_harvest(day, life)
  claim @has_obstacles(result, day, life)

  var found = List<Obstacle>()
  if @is_under_hold(day) { found.push(:veterinary_hold) }

  match @sample {
    some(sample) => if not sample.is_current(day, life) { found.push(:outdated_sample) }
    none => found.push(:no_sample)
  }

  match @fish {
    some(fish) => if fish == 0 { found.push(:empty) }
    none => found.push(:not_counted)
  }

  found
}

// ## The same rules, for claims
// These call none of the code above, so that a slip there can't change them too.

pub spec fn Cage.may_harvest(self, day: Date, life: Int) -> Bool {
  not @is_held(day) and @has_current_sample(day, life) and (@fish else 0) > 0
}

// `listed` has each obstacle that applies, and no other.
pub spec fn Cage.has_obstacles(self, listed: [Obstacle], day: Date, life: Int) -> Bool {
  every obstacle: Obstacle { listed.has(obstacle) == @faces(obstacle, day, life) }
}

pub spec fn Cage.faces(self, obstacle: Obstacle, day: Date, life: Int) -> Bool {
  match obstacle {
    :veterinary_hold => @is_held(day)
    :no_sample => @sample is none
    :outdated_sample => @sample is not none and not @has_current_sample(day, life)
    :not_counted => @fish is none
    :empty => @fish is some(fish) and fish == 0
  }
}

pub spec fn Cage.is_held(self, day: Date) -> Bool {
  any hold in @holds {
    hold.starts_on.day_number() <= day.day_number()
      and not (hold.ends_on is some(last) and last.day_number() < day.day_number())
      and not (hold.lifted_on is some(lifted) and lifted.day_number() <= day.day_number())
  }
}

pub spec fn Cage.has_current_sample(self, day: Date, life: Int) -> Bool {
  @sample is some(sample)
    and sample.taken_on.day_number() <= day.day_number() <= sample.taken_on.day_number() + life
    and not (sample.emptied_on is some(emptied) and emptied.day_number() < day.day_number())
}
