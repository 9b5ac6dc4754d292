// The plan's tests, by what they check. farms.tests makes the drawn farms.
import ./cage { Hold }
import ./examples { farm_with, march, sizes, stocked }
import ./farm { UnsoldLimit, max_unsold_limit }
import ./farms {
  contested_farm, farm_with_landings, likely_farm, lot, odd_farm, routine_farm, scarce_farm,
  small_farm, small_limited_farm, with_drawn_limits,
}
import ./ideal
import ./limits { Limits }
import ./mix
import ./rivals

// The shortage and the surplus, over all the days.
fn totals(plans: [DayPlan]) -> (Int, Int) {
  balances = plans.flat_map(plan => plan.balances)
  (balances.sum(balance => balance.shortage), balances.sum(balance => balance.surplus))
}

// ## Plans that can be worked out by hand

test "it shows the surplus that comes up with an order, and the size that no cage has" {
  [plan] =
    make(farm_with([stocked(1, 5000, sizes(1, 3, 0))], [sizes(50, 600, 70)])) else panic("one day")
  expect plan.cages == [CagePlan { fish: 800, estimate: sizes(200, 600, 0), obstacles: [] }]
  expect plan.balances.map(balance => balance.surplus) == sizes(150, 0, 0)
  expect plan.balances.map(balance => balance.shortage) == sizes(0, 0, 70)
}

test "an order goes short sooner than be filled from a held cage or by an outdated sample" {
  held = Cage { ..stocked(1, 5000, sizes(0, 1, 0)), holds: [Hold { starts_on: march(1) }] }
  farm = farm_with([held, stocked(2, 5000, sizes(0, 1, 0))], [sizes(0, 10, 0); 3])
  plans = make(Farm { ..farm, sample_life: 1 })
  expect plans.map(plan => (plan.cages[0].fish, plan.cages[1].fish)) == [(0, 10), (0, 10), (0, 0)]
  expect plans[2].cages[1].obstacles == [:outdated_sample] and totals(plans) == (10, 0)
}

// ## Orders are filled

fn expect_no_needless_shortage(farm: Farm) {
  plans = make(farm)
  for at, cage in farm.cages {
    (some(stock), some(sample)) = (cage.fish, cage.sample) else panic("each cage has both")
    left = stock - plans.sum(plan => plan.cages[at].fish)
    hauls = plans.count(plan => plan.cages[at].fish > 0)
    expect left >= 0
    for plan in plans.filter(plan => plan.cages[at].obstacles.is_empty()) {
      for band, count in sample.mix.counts {
        (spare, shortage) = (left * count / sample.mix.sampled, plan.balances[band].shortage)

        // Rounding may spare a fish from each haul. Those are only netted to complete an order.
        is_remnant = plan.cages[at].fish == 0 and spare <= hauls and spare < shortage

        // Two fish are more than rounding can hide.
        if spare >= 2 and not is_remnant and shortage > 0 {
          expect shortage == 1 and would_only_move_shortage(plan, at, sample.mix, left)
        }
      }
    }
  }
}

// A slightly larger haul's estimate can have one fish fewer in a rare band. So a cage's last few
// fish may only complete one order by leaving another short.
fn would_only_move_shortage(plan: DayPlan, cage: Int, sampled: mix.Mix, left: Int) -> Bool {
  (planned, shortage) = (plan.cages[cage], plan.balances.sum(balance => balance.shortage))
  for more in 1..=left {
    extra = bands.subtract(sampled.estimate(planned.fish + more), planned.estimate)
    gaps = List.filled_by(
      band_count,
      band => plan.balances[band].shortage - plan.balances[band].surplus - extra[band],
    )
    if gaps.sum(gap => max(gap, 0)) < shortage { return false }
  }

  true
}

test "nobody goes short while a cage that may be harvested has their size to spare" (seed: u32) {
  expect_no_needless_shortage(likely_farm(seed))
  expect_no_needless_shortage(farm_with_landings(seed))
}

test "a shortage of thousands leaves no more than a remnant in a cage" {
  expect_no_needless_shortage(likely_farm(1_948_320_565))
}

test "a cage's last few fish are left if they would only move a shortage to another band" {
  expect_no_needless_shortage(farm_with_landings(4858))
}

// An estimate of 3,015 fish has one more small fish than one of 3,016, and one large fish fewer.
test "an order isn't left a fish short for a lucky rounding in another band" {
  large = make(likely_farm(1_888_607_386))[0].balances[4]
  expect large.ordered == 1610 and large.shortage == 0
}

// ## A small farm, against every plan in whole lots

// The totals of taking `lots[cage * 2 + day]`, or none if that isn't allowed.
fn totals_of_lots(farm: Farm, lots: [Int]) -> (Int, Int)? {
  var gaps = [farm.days[0].ordered, farm.days[1].ordered]
  for at, cage in farm.cages {
    if (lots[at * 2] + lots[at * 2 + 1]) * lot > (try cage.fish) { return none }
    for day in 0..2 {
      fish = lots[at * 2 + day] * lot
      if fish > 0 and cage.holds[0].starts_on == farm.days[day].day { return none }
      for band, count in (try cage.sample).mix.counts { gaps[day][band] -= fish * count / 4 }
    }
  }

  (gaps.sum(day => day.sum(gap => max(gap, 0))), gaps.sum(day => day.sum(gap => max(-gap, 0))))
}

fn totals_of_every_plan(farm: Farm) -> List<(Int, Int)> {
  var found = List<(Int, Int)>()
  for choice in 0..5.pow(6) {
    lots = List.filled_by(6, digit => choice / 5.pow(digit) % 5)
    if totals_of_lots(farm, lots) is some(outcome) { found.push(outcome) }
  }

  found
}

// Rounding may cost a fish for each cage and day, out of orders for thousands. Making up for one
// lands up to three more.
const rounding_shortage = 6
const rounding_surplus = 3 * rounding_shortage

test "no plan in whole lots fills more orders, or fills as many with less surplus" (seed: u32) {
  farm = small_farm(seed)
  (shortage, surplus) = totals(make(farm))
  for (other_shortage, other_surplus) in totals_of_every_plan(farm) {
    expect shortage <= other_shortage + rounding_shortage
    if other_shortage <= shortage { expect surplus <= other_surplus + rounding_surplus }
  }
}

test "at a low unsold limit, no plan in whole lots trades shortage for surplus better" (seed: u32) {
  limit = each(0, 1, 3, 10)
  farm = Farm { ..small_farm(seed), unsold_per_sold: limit }
  (shortage, surplus) = totals(make(farm))
  for (other_shortage, other_surplus) in totals_of_every_plan(farm) {
    expect limit * shortage + surplus
      <= limit * (other_shortage + rounding_shortage) + other_surplus + rounding_surplus
  }
}

// ## A larger farm, against the best plan in fractions of fish
// These farms' shortages and surpluses run to tens of thousands. Rounding may cost a fish for each
// haul, and making up for one may land a whole sample's worth.

const largest_sample = 150.0

fn expect_nearly_ideal(farm: Farm) {
  (plans, best) = (make(farm), ideal.totals(farm))
  (shortage, surplus) = totals(plans)
  (extra_shortage, extra_surplus) = (F64(shortage) - best.shortage, F64(surplus) - best.surplus)
  hauls = F64(plans.sum(plan => plan.cages.count(planned => planned.fish > 0)))
  limit = farm.unsold_per_sold
  if limit < max_unsold_limit {
    expect F64(limit) * extra_shortage + extra_surplus <= F64(limit) * hauls + largest_sample
  } else {
    expect extra_shortage < hauls + 1.0 and extra_surplus <= largest_sample
  }
}

test "a plan is within rounding of the best one's shortage, and of its surplus" (seed: u32) {
  expect_nearly_ideal(farm_with_landings(seed))
}

test "at a low unsold limit, a plan trades shortage for surplus about as well as the best" (
  seed: u32,
) {
  expect_nearly_ideal(Farm { ..farm_with_landings(seed), unsold_per_sold: each(0, 1, 3, 10) })
}

fn expect_no_wasted_surplus(farm: Farm) {
  expect F64(totals(make(farm)).1) - ideal.totals(farm).surplus <= largest_sample
}

// In fractions of fish, each of these sells a little more by landing over 10,000 more unsold.
test "thousands of fish aren't landed for a sale that's lost in rounding" {
  expect_no_wasted_surplus(farm_with_landings(each(15_215, 19_184, 45_838)))
}

test "an unlucky rounding doesn't land half a million fish" {
  expect_no_wasted_surplus(odd_farm(8147))
}

// On an odd farm, one fish of a rare size can take 2,000 others to catch, so that's what rounding
// may cost.
fn expect_sound_arithmetic(farm: Farm) {
  allowance = F64(mix.max_sample_size)
  expect F64(totals(make(farm)).0) <= ideal.totals(farm).shortage + allowance

  limited = Farm { ..farm, unsold_per_sold: 1 }
  ((shortage, surplus), best) = (totals(make(limited)), ideal.totals(limited))
  expect F64(shortage + surplus) <= best.shortage + best.surplus + allowance
}

test "rare sizes, ties and millions of fish cost a plan no more than rounding does" (seed: u32) {
  expect_sound_arithmetic(odd_farm(seed))
}

// These once took seconds each in an optimized build, to move millions of fish one at a time.
test "a farm with rare sizes and millions of fish is rounded quickly" {
  set_time_limit(10s)
  for seed in [846, 917, 1179, 2733] { expect_sound_arithmetic(odd_farm(u32(seed))) }
}

// ## What a sale may cost

// Leaving some of a haul in the cage never saves many more unsold fish than the limit, for each
// sale that it loses. In an estimate, one fish of a size can take twice its share of others.
fn expect_hauls_are_worth_it(farm: Farm, limit: UnsoldLimit) {
  for plan in make(Farm { ..farm, unsold_per_sold: limit }) {
    for at, planned in plan.cages {
      sample = farm.cages[at].sample else panic("each cage has one")
      for fewer in 1..=min(planned.fish, sample.mix.sampled) {
        var saved = 0, lost = 0
        for band, left in bands.subtract(
          planned.estimate,
          sample.mix.estimate(planned.fish - fewer),
        ) {
          balance = plan.balances[band]
          gap = balance.shortage - balance.surplus + left
          saved += balance.surplus - max(-gap, 0)
          lost += max(gap - balance.shortage, 0)
        }

        expect saved <= (2 * limit + 1) * lost
      }
    }
  }
}

test "no haul's last fish cost much more than the manager's limit" (seed: u32) {
  limit = each(0, 1, 3, 10, 30)
  for farm in [scarce_farm(seed), farm_with_landings(seed), odd_farm(seed)] {
    expect_hauls_are_worth_it(farm, limit)
  }
}

// The only large fish swim with the first day's order, and any that are left for the second day
// have to be made up from a cage that has hardly any of that size.
test "a cage isn't stripped of 50,000 fish so that one more can be sold" {
  cages = [stocked(1, 1000, sizes(0, 99, 1)), stocked(2, 200_000, sizes(999, 1, 0))]
  (shortage, surplus) = totals(make(farm_with(cages, [sizes(0, 990, 0), sizes(0, 0, 1)])))
  expect (shortage, surplus) == (1, 10)
}

fn expect_no_ruinous_sale(farm: Farm) {
  (plans, best) = (make(farm), ideal.totals(farm))
  (shortage, surplus) = totals(plans)
  hauls = F64(plans.sum(plan => plan.cages.count(planned => planned.fish > 0)))

  // Rounding may cost a sale for each haul.
  expect F64(surplus) - best.surplus <= 1000.0 * (best.shortage - F64(shortage) + hauls + 1.0)
}

test "even at the highest limit, a sale never costs over 1,000 unsold fish" (seed: u32) {
  for farm in [contested_farm(seed), farm_with_landings(seed), odd_farm(seed)] {
    expect_no_ruinous_sale(farm)
  }
}

test "both solvers keep their precision on farms where many rows tie" {
  expect_no_ruinous_sale(odd_farm(each(32_779, 57_591)))
}

// ## The crew's limits are kept

fn expect_limits_are_kept(farm: Farm, plans: [DayPlan]) {
  var left = farm.cages.map(cage => Int(cage.fish else 0))
  for day, demand in farm.days {
    recorded = demand.landed.sum() + demand.withheld.sum()
    var cages = copy demand.netted, fish = recorded
    for at, planned in plans[day].cages {
      if planned.fish == 0 { continue }
      expect planned.fish >= (demand.limits.smallest_haul else 1) or planned.fish == left[at]
      left[at] -= planned.fish
      fish += planned.fish
      cages.add(farm.cages[at].id)
    }

    if demand.limits.most_cages is some(most) { expect cages.size <= max(most, demand.netted.size) }
    if demand.limits.most_fish is some(most) { expect fish <= max(most, recorded) }
  }

  expect left.all(fish => fish >= 0)
}

// Without any one haul, the sales that are lost would be worth the unsold fish that are saved.
fn expect_whole_hauls_are_worth_it(plans: [DayPlan], limit: UnsoldLimit) {
  for plan in plans {
    for planned in plan.cages {
      var saved = 0
      for band, fish in planned.estimate { saved += min(fish, plan.balances[band].surplus) }
      expect saved <= limit * (planned.fish - saved)
    }
  }
}

test "a plan keeps the crew's limits, and each haul is worth its unsold fish" (seed: u32) {
  limit: UnsoldLimit = [0, 1, 3, 10, 1000][seed % 5]
  for farm in [scarce_farm(seed), farm_with_landings(seed), odd_farm(seed)] {
    drawn = with_drawn_limits(Farm { ..farm, unsold_per_sold: limit }, seed)
    plans = make(drawn)
    expect_limits_are_kept(drawn, plans)
    if drawn.has_limits() { expect_whole_hauls_are_worth_it(plans, limit) }
  }
}

// ## With limits, against every choice of cages

// By how much the plan misses the best, as a share of what the best gains over netting nothing.
// Rounding may cost a sale for each haul, and that isn't counted.
fn share_missed(farm: Farm) -> F64 {
  (plans, limit) = (make(farm), farm.unsold_per_sold)
  expect_limits_are_kept(farm, plans)
  (shortage, surplus) = totals(plans)
  rounding = (limit + 1) * plans.sum(plan => plan.cages.count(planned => planned.fish > 0))
  cost = F64(limit * shortage + surplus - rounding)
  least = ideal.least_cost(farm, so_far: cost)

  ordered = farm.days.sum(demand => demand.ordered.sum())
  (cost - least) / max(F64(limit * ordered) - least, 1.0)
}

test "trying every choice of cages finds the plans that can be worked out by hand" {
  mixes = [sizes(1, 0, 0), sizes(0, 1, 0), sizes(2, 2, 1)]
  three = farm_with(List.filled_by(3, id => stocked(id, 9000, mixes[id])), [sizes(1000, 1000, 0)])
  expect ideal.least_cost(examples.limited(three, Limits { most_cages: 1 })).round() == 500.0

  one = farm_with([stocked(1, 900, sizes(0, 1, 0))], [sizes(0, 450, 0); 2])
  expect ideal.least_cost(examples.limited(one, Limits { smallest_haul: 500 })).round() == 50_050.0
}

// The search may miss the best, so this has the same farms each time.
test "with limits, a small farm's plan is the best that any choice of cages gives, or near it" {
  set_time_limit(5m)
  misses = List.filled_by(100, seed => share_missed(small_limited_farm(u32(seed))))
  expect misses.count(share => share > 0.0) <= 1 and misses.all(share => share < 0.02)
}

test "a plan has no haul that's only there so that a later one can be small" {
  expect share_missed(small_limited_farm(each(1392, 2882))) == 0.0
}

test "one haul is swapped for two better ones, on a day that has no most cages" {
  expect share_missed(small_limited_farm(2411)) == 0.0
}

test "a day gets two hauls that are better than one, though neither is by itself" {
  expect share_missed(small_limited_farm(each(16_816, 18_212))) == 0.0
}

// ## With limits, against plans that differ by one plain change

fn expect_no_better_rival(drawn: Farm, seed: u32) {
  if not drawn.has_limits() { return }

  farm = Farm { ..drawn, unsold_per_sold: [0, 1, 3, 10, 10, 1000][seed % 6] }
  hauls = make(farm).map(plan => plan.cages.map(planned => Int(planned.fish)))
  expect rivals.better_exchanges(farm, hauls) == []
  expect rivals.better_last_hauls(farm, hauls) == []
}

fn expect_no_better_routine(seed: u32) {
  for crew in [
    Limits { smallest_haul: 500 },
    Limits { most_cages: 1 },
    Limits { smallest_haul: 500, most_cages: 2 },
  ] {
    expect_no_better_rival(examples.limited(routine_farm(seed), crew), seed)
  }
}

// The search seldom leaves such a change, so this tries more farms than a drawn test would.
test "with standing limits and regular orders, no plain change would better a plan" {
  set_time_limit(5m)
  for seed in 0..100 { expect_no_better_routine(u32(seed)) }
}

test "with any limits, no plain change would better a plan" (seed: u32) {
  for farm in [routine_farm(seed), scarce_farm(seed), farm_with_landings(seed), odd_farm(seed)] {
    expect_no_better_rival(with_drawn_limits(farm, seed), seed)
  }
}
