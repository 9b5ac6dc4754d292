// Draws a few weeks of the farm's history, with late entries, several records on one day, changed
// orders and limits, deletions and lifted holds. Each step is taken on the server and in a Ledger,
// and their answers must agree.
import json { Json }
import keys
import random { Rng }
import time { Date }
import server/scenarios { Reply, TestClient }
import ./ledger { Caps, Hold, Ledger, Order, Sizes, Tally, Weighing, grades }
import ./scenes { hire, manager, new_cage }

with scenarios
with Keys, keys.KeyChecks = scenes.test_keys()

const cage_ids: List<Int> = [1, 2]

table Step       | weight: F64 {
  count          | 3.0
  sample         | 4.0
  delete_sample  | 1.0
  harvest        | 6.0
  delete_harvest | 1.0
  place_hold     | 1.0
  hold_harvest   | 1.0
  lift_hold      | 1.5
  order          | 5.0
  repeat_order   | 1.5
  move_order     | 1.5
  cancel_order   | 1.0
  set_limits     | 1.5
  next_day       | 2.0
}

type History { ledger: Ledger, rng: Rng, vet: TestClient, worker: TestClient }

test "the server agrees with a plain ledger after each step of a history" (seed: u32) {
  set_time_limit(5m)
  var rng = random.new(seed)
  sample_life = rng.between(1, 5)
  scenes.with_settings(["SAMPLE_LIFE_DAYS={sample_life}"], () => {
    for id in cage_ids { expect new_cage("C{id}") == "/cages/{id}" }
    (vet, worker) = (hire(:vet), hire(:worker))
    var history = History { ledger: Ledger { sample_life }, rng, vet, worker }
    for _ in 0..80 {
      history.take_step()
      expect_cages(history.ledger)
      for cage in cage_ids { expect_harvests(history.ledger, cage) }
      single_day = history.some_day()
      for query in ["", "?unsold_per_sold=1000"] { expect_plan(history.ledger, single_day, query) }
    }
  })
}

// Day 0 is the one on which a scene begins.
fn date(day: Int) -> Text {
  "{Date { year: 2027, month: 3, day: 1 }.plus_days(day) else panic("the calendar has ended")}"
}

// ## Steps

fn History.take_step(edit self) {
  step = Step.all[@rng.weighted(Step.all.map(step => step.weight)) else panic("steps have weights")]
  cage = @rng.choice(cage_ids) else panic("there are cages")
  day = @ledger.today - max(@rng.between(-3, 3), 0)
  match step {
    :count => @count(cage, day)
    :sample => @sample(cage, day)
    :delete_sample => @delete_sample()
    :harvest => @harvest(cage, day)
    :delete_harvest => @delete_harvest()
    :place_hold => @place_hold(cage, @ledger.today + @rng.between(-3, 3))
    :hold_harvest => @hold_harvest()
    :lift_hold => @lift_hold()
    :order => @order(@some_day(), grades[@rng.below(grades.size)].0, @rng.between(1, 90))
    :repeat_order => @repeat_order()
    :move_order => @move_order()
    :cancel_order => @cancel_order()
    :set_limits => @set_limits()
    :next_day => {
      scenes.skip_days(1)
      @ledger.today += 1
    }
  }
}

// A record for today may leave out its day.
fn History.post_record(edit self, path: Str, body: json.Writer, field: Str, day: Int) -> Reply {
  is_left_out = day == @ledger.today and @rng.chance(0.5)
  manager()
    .post(path, if is_left_out { body.finish() } else { body.put(field, date(day)).finish() })
}

fn History.count(edit self, cage: Int, day: Int) {
  fish = 50 * @rng.below(9)
  reply = @post_record("/cages/{cage}/counts", json.object().put("fish", fish), "counted_on", day)
  tally = Tally { id: 0, cage, day, fish }
  if @ledger.is_overdrawn_by(tally) {
    expect reply.status() == 409
  } else {
    @ledger.tallies.push(Tally { ..tally, id: reply.int_at("id") })
  }
}

fn History.sample(edit self, cage: Int, day: Int) {
  grams = List.filled_by(@rng.between(1, 7), _ => grades[@rng.below(grades.size)].1)
  reply = @post_record("/cages/{cage}/samples", json.object().put("grams", grams), "taken_on", day)
  @ledger.samples.push(Weighing { id: reply.int_at("id"), cage, day, grams })
}

fn History.delete_sample(edit self) {
  doomed = @rng.choice(@ledger.samples.last_items(3)) else return
  expect manager().delete("/samples/{doomed.id}").status() == 204
  @ledger.samples.retain(sample => sample.id != doomed.id)
}

// Some take all that the cage holds, or one fish more.
fn History.harvest(edit self, cage: Int, day: Int) {
  stock = @ledger.stock(cage, day) else 0
  fish = if @rng.chance(0.3) { max(stock + @rng.below(2), 1) } else { @rng.between(1, 120) }
  reply = @post_record("/cages/{cage}/harvests", json.object().put("fish", fish), "day", day)
  if @ledger.obstacles(cage, day).first_where(found => found != "veterinary_hold")
      is some(obstacle) {
    expect reply.status() == 409 and reply.text_at("code") == obstacle
    return
  }

  estimate = (@ledger.sample(cage, day) else panic("that would be an obstacle")).split(fish)
  tally = Tally { id: 0, cage, day, fish, estimate }
  if @ledger.is_overdrawn_by(tally) {
    expect reply.status() == 409
  } else {
    expect json.decode<Sizes>(reply.json_at("estimate")) == estimate
    expect reply.json_at("withheld") == "{@ledger.is_held(cage, day)}"
    @ledger.tallies.push(Tally { ..tally, id: reply.int_at("id") })
  }
}

fn History.delete_harvest(edit self) {
  doomed = @rng.choice(@ledger.harvests()) else return
  path = "/harvests/{doomed.id}"
  if @ledger.is_held(doomed.cage, doomed.day) {
    expect @worker.delete(path).status() == 403 and manager().delete(path).status() == 204
  } else {
    expect @worker.delete(path).status() == 204
  }

  @ledger.tallies.retain(tally => tally.id != doomed.id)
}

fn History.place_hold(edit self, cage: Int, first: Int) {
  last = if @rng.chance(0.7) { some(first + @rng.below(3)) } else { none }
  var body = json.object().put("reason", "Bath").put("starts_on", date(first))
  if last is some(day) { body = body.put("ends_on", date(day)) }
  reply = @vet.post("/cages/{cage}/holds", body.finish())
  hold = Hold { id: reply.int_at("id"), cage, first, last }
  covered = @ledger.harvests().filter(harvest => hold.covers(harvest.cage, harvest.day))
  expect reply.int_at("withheld_fish") == covered.sum(harvest => harvest.fish)
  @ledger.holds.push(hold)
}

// Places a hold that covers the latest harvest, or just misses it.
fn History.hold_harvest(edit self) {
  latest = @ledger.harvests().max_by(harvest => harvest.day) else return
  @place_hold(latest.cage, latest.day + @rng.between(-2, 1))
}

// It may have been lifted already, have ended, or not have begun.
fn History.lift_hold(edit self) {
  if @ledger.holds.is_empty() { return }
  at = @rng.below(@ledger.holds.size)
  expect @vet.post("/holds/{@ledger.holds[at].id}/lift", "").status() == 200
  if @ledger.holds[at].lifted is none { @ledger.holds[at].lifted = @ledger.today }
}

// From yesterday to the first day beyond the plan.
fn History.some_day(edit self) -> Int { @ledger.today + @rng.between(-1, @ledger.sample_life + 1) }

fn History.order(edit self, day: Int, band: Str, fish: Int) {
  buyer = "Buyer {@rng.below(3)}"
  reply = scenes.order(manager(), date(day), band, fish, buyer)
  if day < @ledger.today {
    expect reply.text_at("code") == "past_day"
  } else {
    @ledger.orders.push(Order { id: reply.int_at("id"), buyer, day, band, fish })
  }
}

// Adds to the latest order's day and band, with the same number of fish or one more.
fn History.repeat_order(edit self) {
  latest = @ledger.orders.last() else return
  @order(latest.day, latest.band, latest.fish + @rng.below(2))
}

fn History.move_order(edit self) {
  if @ledger.orders.is_empty() { return }
  (at, day) = (@rng.below(@ledger.orders.size), @some_day())
  edit moved = @ledger.orders[at]
  reply = manager().patch("/orders/{moved.id}", json.object().put("day", date(day)).finish())
  if min(moved.day, day) < @ledger.today {
    expect reply.text_at("code") == "past_day"
  } else {
    expect reply.status() == 200
    moved.day = day
  }
}

fn History.cancel_order(edit self) {
  doomed = @rng.choice(@ledger.orders) else return
  reply = manager().delete("/orders/{doomed.id}")
  if doomed.day < @ledger.today {
    expect reply.text_at("code") == "past_day"
  } else {
    expect reply.status() == 204
    @ledger.orders.retain(order => order.id != doomed.id)
  }
}

fn History.set_limits(edit self) {
  var caps: Caps = Map()
  if @rng.chance(0.4) { caps["smallest_haul"] = @rng.between(1, 200) }
  if @rng.chance(0.4) { caps["most_cages"] = @rng.between(1, 2) }
  if @rng.chance(0.4) { caps["most_fish"] = 30 * @rng.below(6) }

  if @rng.chance(0.3) {
    expect manager().put("/limits", json.encode(caps)).status() == 200
    @ledger.standing_limits = caps
    return
  }

  day = @some_day()
  reply = manager().put("/limits/{date(day)}", json.encode(caps))
  if day < @ledger.today {
    expect reply.text_at("code") == "past_day"
  } else {
    expect reply.status() == 200
    @ledger.day_limits[day] = caps
  }
}

// ## What the server should show

data ShownSample { taken_on: Text, good_through: Text, bands: Sizes }

data ShownCage is Json {
  id: Int,
  fish: Int?,
  counted_on: Text?,
  sample: ShownSample?,
  estimate: Sizes?,
  obstacles: List<Text>,
}

fn expect_cages(books: Ledger) {
  expected = cage_ids.map(id => {
    (fish, sample) = (books.stock(id, books.today), books.sample(id, books.today))
    ShownCage {
      id,
      fish,
      counted_on: books.last_counted(id).map(day => date(day)),
      sample: sample.map(taken => ShownSample {
        taken_on: date(taken.day),
        good_through: date(books.good_through(taken, books.today)),
        bands: taken.split(taken.grams.size),
      }),
      estimate: if (fish, sample) is (some(stock), some(taken)) {
        some(taken.split(stock))
      } else {
        none
      },
      obstacles: books.obstacles(id, books.today),
    }
  })

  expect json.decode<List<ShownCage>>(manager().get("/cages").json_at("items")) == expected
}

data ShownHarvest is Json { id: Int, fish: Int, withheld: Bool }

fn expect_harvests(books: Ledger, cage: Int) {
  expected = books.harvests().filter(harvest => harvest.cage == cage).map(harvest => {
    ShownHarvest { id: harvest.id, fish: harvest.fish, withheld: books.is_held(cage, harvest.day) }
  })

  shown = json.decode<List<ShownHarvest>>(manager().get("/cages/{cage}/harvests").json_at("items"))
  expect shown.sorted_by(harvest => harvest.id) == expected
}

data ShownPlan is Json { through: Text, days: List<ShownDay> }

data ShownDay is Json {
  day: Text,
  proposals: List<ShownProposal>,
  shortages: Sizes,
  orders_at_risk: List<ShownOrder>,
  surplus: Sizes,
  withheld: Sizes,
  bands: Map<Text, ShownBalance>,
  excluded: List<ShownExclusion>,
  limits: ShownLimits,
  work: ShownWork,
}

data ShownLimits { smallest_haul: Int?, most_cages: Int?, most_fish: Int? }
data ShownWork { cages: Int, fish: Int }
data ShownProposal { cage_id: Int, cage: Text, fish: Int, estimate: Sizes }
data ShownOrder { id: Int, buyer: Text, band: Text, fish: Int }
data ShownExclusion { cage_id: Int, cage: Text, obstacles: List<Text> }
data ShownBalance { ordered: Int, landed: Int, proposed: Int, shortage: Int, surplus: Int }

fn ShownDay.taken_from(self, cage: Int) -> Int {
  @proposals.filter(proposal => proposal.cage_id == cage).sum(proposal => proposal.fish)
}

// Checks the whole plan, and the reply for one day by itself.
fn expect_plan(books: Ledger, single_day: Int, query: Str) {
  plan = json.decode<ShownPlan>(manager().get("/plan{query}").body)
  expect plan.through == date(books.today + books.sample_life)

  busy_days = List.filled_by(books.sample_life + 1, ahead => books.today + ahead).filter(day => {
    grades.any(((band, _)) => books.ordered(day, band) + books.harvested(day, band) > 0)
  })

  expect plan.days.size == busy_days.size
  for at, day in busy_days {
    expect plan.days[at] == expected_day(books, day, plan.days[at])
  }

  for cage in cage_ids { expect_stock_is_used(books, cage, busy_days, plan.days) }

  reply = manager().get("/plan/{date(single_day)}{query}")
  if single_day < books.today {
    expect reply.text_at("code") == "past_day"
    return
  }

  alone = json.decode<ShownDay>(reply.body)
  expect alone == expected_day(books, single_day, alone)
  expect alone.proposals
    == (plan.days.first_where(shown => shown.day == alone.day)?.proposals else [])
}

// The server chooses how many fish to take from each cage that may be harvested. All the rest of
// the reply follows from that and the ledger.
fn expected_day(books: Ledger, day: Int, shown: ShownDay) -> ShownDay {
  var proposals = List<ShownProposal>(), excluded = List<ShownExclusion>()
  for id in cage_ids {
    (obstacles, fish) = (books.obstacles(id, day), shown.taken_from(id))
    if not obstacles.is_empty() {
      excluded.push(ShownExclusion { cage_id: id, cage: "C{id}", obstacles })
    } else if fish > 0 and books.sample(id, day) is some(sample) {
      proposals.push(ShownProposal {
        cage_id: id,
        cage: "C{id}",
        fish,
        estimate: sample.split(fish),
      })
    }
  }

  var shortages: Sizes = Map(), surplus: Sizes = Map(), withheld: Sizes = Map()
  var bands = Map<Text, ShownBalance>()
  for (band, _) in grades {
    held = books.withheld(day, band)
    (ordered, landed) = (books.ordered(day, band), books.harvested(day, band) - held)
    proposed = proposals.sum(proposal => proposal.estimate.get(band) else 0)
    (short, extra) = (max(ordered - landed - proposed, 0), max(landed + proposed - ordered, 0))
    if short > 0 { shortages[band] = short }
    if extra > 0 { surplus[band] = extra }
    if held > 0 { withheld[band] = held }
    if ordered + landed + proposed > 0 {
      bands[band] = ShownBalance { ordered, landed, proposed, shortage: short, surplus: extra }
    }
  }

  limits = ShownLimits {
    smallest_haul: books.limit(day, "smallest_haul"),
    most_cages: books.limit(day, "most_cages"),
    most_fish: books.limit(day, "most_fish"),
  }

  (recorded, work) = (work_on(books, day, []), work_on(books, day, proposals))
  if limits.most_cages is some(most) { expect work.cages <= max(most, recorded.cages) }
  if limits.most_fish is some(most) { expect work.fish <= max(most, recorded.fish) }

  ShownDay {
    day: date(day),
    proposals,
    shortages,
    orders_at_risk: books.at_risk(day, shortages).map(order => {
      ShownOrder { id: order.id, buyer: order.buyer, band: order.band, fish: order.fish }
    }),
    surplus,
    withheld,
    bands,
    excluded,
    limits,
    work,
  }
}

fn work_on(books: Ledger, day: Int, proposals: [ShownProposal]) -> ShownWork {
  recorded = books.harvests().filter(harvest => harvest.day == day)
  hauls = recorded.map(harvest => (harvest.cage, harvest.fish))
    + proposals.map(proposal => (proposal.cage_id, proposal.fish))
  ShownWork { cages: Set.of(hauls.map(haul => haul.0)).size, fish: hauls.sum(haul => haul.1) }
}

// The plan takes no more than the cage holds, and only its last fish in a small haul. On a day with
// no limits, nobody goes short of a size that it has to spare.
fn expect_stock_is_used(books: Ledger, cage: Int, days: [Int], shown: [ShownDay]) {
  var left = books.stock(cage, books.today) else 0
  for day in shown {
    fish = day.taken_from(cage)
    expect fish == 0 or fish == left or fish >= (day.limits.smallest_haul else 0)
    left -= fish
  }

  expect left >= 0

  // Rounding may spare a fish from each haul, and hide one more.
  remnant = shown.count(day => day.taken_from(cage) > 0) + 1
  sample = books.sample(cage, books.today) else return
  for at, day in days {
    is_free = shown[at].limits
      == ShownLimits { smallest_haul: none, most_cages: none, most_fish: none }
    if not is_free or not books.obstacles(cage, day).is_empty() { continue }
    for band, spare in sample.split(left) {
      expect spare <= remnant or not shown[at].shortages.has(band)
    }
  }
}
