// The shortage and surplus of a farm's best plan, if fish could be cut into fractions. It's
// a slow check on the planner, so it states the problem another way and has its own solver.
import ./bands { band_count }
import ./farm { Farm }

pub data Totals { shortage: F64, surplus: F64 }

// Of the crew's limits, this keeps only to the most fish.
pub fn totals(farm: Farm) -> Totals {
  totals_of(farm, best_amounts(farm, []) else panic("taking nothing is allowed"))
}

// How a cage is netted on a day. A full haul is at least the smallest, and a last one empties it.
pub type Netting = not_netted | full | last

// There's an unknown for the fish taken from each cage on each day, one for the fish sold in each
// band on each day, and one for how much of the smallest haul each full one meets. `decided` is
// for the first few hauls, and the rest may be any size. It returns none if they can't be met.
fn best_amounts(farm: Farm, decided: [Netting]) -> List<F64>? {
  (haul_count, sale_count) = (farm.cages.size * farm.days.size, farm.days.size * band_count)
  blank = List.filled(haul_count + sale_count + decided.size, 0.0)
  var limits = List<Limit>()

  for at, cage in farm.cages {
    var stock = Limit { usage: blank, most: F64(cage.fish else 0) }
    for day in 0..farm.days.size { stock.usage[at * farm.days.size + day] = 1.0 }
    limits.push(stock)
  }

  for day, demand in farm.days {
    for band in 0..band_count {
      var orders = Limit { usage: blank, most: F64(demand.ordered[band]) }
      orders.usage[haul_count + day * band_count + band] = 1.0

      var supply = Limit { ..orders, most: F64(demand.landed[band]) }
      for at, cage in farm.cages {
        if cage.sample is some(sample) and cage.obstacles(demand.day, farm.sample_life).is_empty() {
          share = F64(sample.mix.counts[band]) / F64(sample.mix.sampled)
          supply.usage[at * farm.days.size + day] = -share
        }
      }

      limits.append([orders, supply])
    }

    if demand.limits.most_fish is some(most) {
      recorded = demand.landed.sum() + demand.withheld.sum()
      var boat = Limit { usage: blank, most: F64(max(most - recorded, 0)) }
      for at in 0..farm.cages.size { boat.usage[at * farm.days.size + day] = 1.0 }
      limits.push(boat)
    }
  }

  var duties = blank, owed = 0.0
  for haul, netting in decided {
    (cage, day) = (haul / farm.days.size, haul % farm.days.size)
    match netting {
      :not_netted => {
        var closed = Limit { usage: blank, most: 0.0 }
        closed.usage[haul] = 1.0
        limits.push(closed)
      }
      :full => {
        met = haul_count + sale_count + haul
        var smallest = Limit { usage: blank, most: F64(farm.days[day].limits.smallest_haul else 0) }
        smallest.usage[met] = 1.0
        var taken = Limit { ..smallest, most: 0.0 }
        taken.usage[haul] = -1.0
        limits.append([smallest, taken])
        duties[met] = 1.0
        owed += smallest.most
      }
      :last => {
        for earlier in haul - day..=haul { duties[earlier] = 1.0 }
        owed += F64(farm.cages[cage].fish else 0)
      }
    }
  }

  rest = List.filled(decided.size, 0.0)
  sales = List.filled(haul_count, 0.0) + List.filled(sale_count, 1.0) + rest
  thrift = List.filled(haul_count, -1.0) + List.filled(sale_count, 0.0) + rest

  // Each fish that's taken is unsold, until a sale makes up for that.
  worth = List.filled(haul_count, -1.0) + List.filled(sale_count, F64(farm.unsold_per_sold) + 1.0)
  amounts = maximize([duties, worth + rest, sales, thrift], limits)
  for at, duty in duties { owed -= duty * amounts[at] }
  if owed > 0.01 { none } else { amounts }
}

fn totals_of(farm: Farm, amounts: [F64]) -> Totals {
  (haul_count, sale_count) = (farm.cages.size * farm.days.size, farm.days.size * band_count)
  (taken, sold) = (amounts[..haul_count].sum(), amounts[haul_count..haul_count + sale_count].sum())
  Totals {
    shortage: F64(farm.days.sum(demand => demand.ordered.sum())) - sold,
    surplus: F64(farm.days.sum(demand => demand.landed.sum())) + taken - sold,
  }
}

// ## With all of the crew's limits

// The least that any plan costs, where an unsold fish costs 1 and a missing one `unsold_per_sold`.
// It tries every way to net each cage on each day, apart from those that can't beat the best so
// far.
pub fn least_cost(farm: Farm, decided: [Netting] = [], so_far: F64 = F64.infinity()) -> F64 {
  amounts = best_amounts(farm, decided) else return so_far
  outcome = totals_of(farm, amounts)
  cost = F64(farm.unsold_per_sold) * outcome.shortage + outcome.surplus
  if cost > so_far - 0.01 { return so_far }
  if decided.size == farm.cages.size * farm.days.size {
    return if has_costly_haul(farm, amounts) { so_far } else { cost }
  }

  var least = so_far
  for netting in next_nettings(farm, decided) {
    least = least_cost(farm, decided + [netting], least)
  }

  least
}

fn next_nettings(farm: Farm, decided: [Netting]) -> List<Netting> {
  (cage, day) = (decided.size / farm.days.size, decided.size % farm.days.size)
  demand = farm.days[day]
  var cages = copy demand.netted
  cages.add(farm.cages[cage].id)
  for other in 0..cage {
    if decided[other * farm.days.size + day] != :not_netted { cages.add(farm.cages[other].id) }
  }

  is_over = demand.limits.most_cages is some(most) and cages.size > max(most, demand.netted.size)
  if is_over or decided.last_items(day).has(:last) { return [:not_netted] }
  if demand.limits.smallest_haul is none {
    [:full, :not_netted]
  } else {
    [:full, :not_netted, :last]
  }
}

// Whether some haul adds more than `unsold_per_sold` unsold fish for each sale that it adds.
fn has_costly_haul(farm: Farm, amounts: [F64]) -> Bool {
  for day, demand in farm.days {
    supplies = List.filled_by(farm.cages.size, cage => {
      sampled = (farm.cages[cage].sample else panic("each cage has one")).mix
      fish = amounts[cage * farm.days.size + day]
      sampled.counts.map(count => fish * F64(count) / F64(sampled.sampled))
    })

    for supply in supplies {
      var unsold = 0.0
      for band, fish in supply {
        all = supplies.sum(other => other[band]) + F64(demand.landed[band])
        unsold += (all - F64(demand.ordered[band])).clamp(0.0, max(fish, 0.0))
      }

      if unsold > F64(farm.unsold_per_sold) * (supply.sum() - unsold) + 0.01 { return true }
    }
  }

  false
}

const tolerance = 1e-9

data Limit { usage: List<F64>, most: F64 }

// The textbook's simplex method, on a full tableau. A later goal only settles ties. Each limit is
// raised by a different speck, so that no rows tie, and it needn't divide by a rounding error or go
// round in circles.
fn maximize(goals: [List<F64>], limits: [Limit]) -> List<F64> {
  (unknowns, last) = (goals[0].size, goals[0].size + limits.size)
  var rows = List.filled_by(limits.size, row => {
    slack = List.filled_by(limits.size, column => if column == row { 1.0 } else { 0.0 })
    limits[row].usage + slack + [limits[row].most + 1e-7 * F64(row + 2).sqrt()]
  })

  var gains = goals.map(goal => goal + List.filled(limits.size + 1, 0.0))
  var basis = List.filled_by(limits.size, row => unknowns + row)
  var columns = List.filled_by(last, column => column)
  for goal in 0..goals.size {
    while columns.max_by(at => gains[goal][at]) is some(column)
        and gains[goal][column] > tolerance {
      bounding = List.filled_by(rows.size, row => row).filter(row => rows[row][column] > tolerance)
      leaving = bounding.min_by(row => max(rows[row][last], 0.0) / rows[row][column])
        else panic("no maximum")
      pivot = rows[leaving].map(entry => entry / rows[leaving][column])
      for edit row in rows { eliminate(edit row, pivot, column) }
      for edit row in gains { eliminate(edit row, pivot, column) }
      rows[leaving] = pivot
      basis[leaving] = column
    }

    columns.retain(column => gains[goal][column] > -tolerance)
  }

  List.filled_by(unknowns, column => basis.find(column).map(row => rows[row][last]) else 0.0)
}

fn eliminate(edit row: [F64], pivot: [F64], column: Int) {
  factor = row[column]
  if factor == 0.0 { return }
  for at, entry in pivot { row[at] -= factor * entry }
}
