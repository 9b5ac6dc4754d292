// A plain model of the farm's records, written from NOTES.md. It keeps lists in the order that
// things were entered, and shares no code with the server. A day is a number, and a band a label.

pub type Sizes = Map<Text, Int>

// The bands that the model uses, from the lightest, each with a weight on its edge.
pub const grades: List<(Text, Int)> = [("300-400", 399), ("400-600", 400), ("600-800", 600)]

// A harvest has an estimate, and a count has none.
pub data Tally { id: Int, cage: Int, day: Int, fish: Int, estimate: Sizes? = none }
pub data Weighing { id: Int, cage: Int, day: Int, grams: List<Int> }
pub data Hold { id: Int, cage: Int, first: Int, last: Int?, lifted: Int? = none }
pub data Order { id: Int, buyer: Text, day: Int, band: Text, fish: Int }

// A limit that's null is left out.
pub type Caps = Map<Text, Int>

pub data Ledger {
  sample_life: Int,
  today: Int = 0,
  tallies: List<Tally> = [],
  samples: List<Weighing> = [],
  holds: List<Hold> = [],
  orders: List<Order> = [],
  standing_limits: Caps = Map(),
  day_limits: Map<Int, Caps> = Map(),
}

pub fn Ledger.harvests(self) -> List<Tally> { @tallies.filter(tally => tally.estimate is not none) }

// Replays the cage's counts and harvests up to the end of `day`. The sort is stable, so those of
// one day stay in the order that they were entered.
fn Ledger.stock_levels(self, cage: Int, day: Int) -> List<Int> {
  var levels = List<Int>()
  for tally in @tallies
      .filter(tally => tally.cage == cage and tally.day <= day)
      .sorted_by(tally => tally.day) {
    before = levels.last() else 0
    levels.push(if tally.estimate is none { tally.fish } else { before - tally.fish })
  }

  levels
}

pub fn Ledger.stock(self, cage: Int, day: Int) -> Int? { @stock_levels(cage, day).last() }

pub fn Ledger.last_counted(self, cage: Int) -> Int? {
  @tallies
    .filter(tally => tally.cage == cage and tally.estimate is none)
    .map(tally => tally.day)
    .max()
}

// Whether the cage would ever have held fewer than no fish, if this were added.
pub fn Ledger.is_overdrawn_by(self, tally: Tally) -> Bool {
  after = Ledger { ..self, tallies: @tallies + [tally] }
  after.stock_levels(tally.cage, @today).any(fish => fish < 0)
}

pub fn Ledger.sample(self, cage: Int, day: Int) -> Weighing? {
  @samples
    .filter(sample => sample.cage == cage and sample.day <= day)
    .sorted_by(sample => sample.day)
    .pop()
}

// A sample tells of the fish that were weighed. So it ends early if a day's records leave the cage
// empty, and fish are counted in it on a later day, up to `day`.
pub fn Ledger.good_through(self, sample: Weighing, day: Int) -> Int {
  tallies = @tallies.filter(tally => tally.cage == sample.cage and tally.day <= day)
  for last in sample.day..sample.day + @sample_life {
    is_emptied = tallies.any(tally => tally.day == last) and @stock(sample.cage, last) == 0
    if is_emptied and tallies.any(tally => tally.day > last and tally.fish > 0) { return last }
  }

  sample.day + @sample_life
}

pub fn Hold.covers(self, cage: Int, day: Int) -> Bool {
  @cage == cage and @first <= day <= (@last else day) and day < (@lifted else day + 1)
}

pub fn Ledger.is_held(self, cage: Int, day: Int) -> Bool {
  @holds.any(hold => hold.covers(cage, day))
}

pub fn Ledger.obstacles(self, cage: Int, day: Int) -> List<Text> {
  (sample, stock) = (@sample(cage, day), @stock(cage, day))
  var found = List<Text>()
  if @is_held(cage, day) { found.push("veterinary_hold") }
  if sample is none { found.push("no_sample") }
  if sample is some(taken) and day > @good_through(taken, day) { found.push("outdated_sample") }
  if stock is none { found.push("not_counted") }
  if stock == 0 { found.push("empty") }
  found
}

pub fn Ledger.ordered(self, day: Int, band: Str) -> Int {
  @orders.filter(order => order.day == day and order.band == band).sum(order => order.fish)
}

// The sort is stable, so a band's orders of one size stay in the order that they were entered.
pub fn Ledger.at_risk(self, day: Int, shortages: Sizes) -> List<Order> {
  grades.filter(((band, _)) => shortages.has(band)).flat_map(((band, _)) => {
    @orders.filter(order => order.day == day and order.band == band).sorted_by(order => -order.fish)
  })
}

// All that came out of the water, whether or not it may be sold.
pub fn Ledger.harvested(self, day: Int, band: Str) -> Int {
  @tallies.filter(tally => tally.day == day).sum(tally => tally.estimate?.get(band) else 0)
}

pub fn Ledger.withheld(self, day: Int, band: Str) -> Int {
  @tallies
    .filter(tally => tally.day == day and @is_held(tally.cage, day))
    .sum(tally => tally.estimate?.get(band) else 0)
}

pub fn Ledger.limit(self, day: Int, name: Str) -> Int? {
  @day_limits.get(day)?.get(name) else @standing_limits.get(name)
}

// Each band gets the whole fish in its share. The rest go to the largest fractions, lightest first.
pub fn Weighing.split(self, fish: Int) -> Sizes {
  shares = grades.map(((band, weight)) => (band, fish * @grams.count(grams => grams == weight)))
  var split = Map.of(shares, ((band, share)) => (band, share / @grams.size))
  left_over = fish - split.values().sum()
  for (band, _) in shares.sorted_by(((_, share)) => -(share % @grams.size)).first_items(left_over) {
    split.increment(band)
  }

  split.retain((_, in_band) => in_band > 0)
  split
}
