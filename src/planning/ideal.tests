// The shortage and surplus of a farm's best plan, if fish could be cut into fractions. It's
// a slow check on the planner, so it states the problem another way and has its own solver.
import ./bands { band_count }
import ./farm { Farm }

pub data Totals { shortage: F64, surplus: F64 }

// There's an unknown for the fish taken from each cage on each day, and one for the fish sold in
// each band on each day.
pub fn totals(farm: Farm) -> Totals {
  (haul_count, sale_count) = (farm.cages.size * farm.days.size, farm.days.size * band_count)
  blank = List.filled(haul_count + sale_count, 0.0)
  var limits = List<Limit>()

  for at, cage in farm.cages {
    var stock = Limit { usage: blank, most: F64(cage.fish else 0) }
    for day in 0..farm.days.size { stock.usage[at * farm.days.size + day] = 1.0 }
    limits.push(stock)
  }

  for day, demand in farm.days {
    for band in 0..band_count {
      var orders = Limit { usage: blank, most: F64(demand.ordered[band]) }
      orders.usage[haul_count + day * band_count + band] = 1.0

      var supply = Limit { ..orders, most: F64(demand.landed[band]) }
      for at, cage in farm.cages {
        if cage.sample is some(sample) and cage.obstacles(demand.day, farm.sample_life).is_empty() {
          share = F64(sample.mix.counts[band]) / F64(sample.mix.sampled)
          supply.usage[at * farm.days.size + day] = -share
        }
      }

      limits.append([orders, supply])
    }
  }

  sales = List.filled(haul_count, 0.0) + List.filled(sale_count, 1.0)
  thrift = List.filled(haul_count, -1.0) + List.filled(sale_count, 0.0)

  // Each fish that's taken is unsold, until a sale makes up for that.
  worth = List.filled(haul_count, -1.0) + List.filled(sale_count, F64(farm.unsold_per_sold) + 1.0)
  amounts = maximize([worth, sales, thrift], limits)
  (taken, sold) = (amounts[..haul_count].sum(), amounts[haul_count..].sum())
  Totals {
    shortage: F64(farm.days.sum(demand => demand.ordered.sum())) - sold,
    surplus: F64(farm.days.sum(demand => demand.landed.sum())) + taken - sold,
  }
}

const tolerance = 1e-9

data Limit { usage: List<F64>, most: F64 }

// The textbook's simplex method, on a full tableau. A later goal only settles ties. Each limit is
// raised by a different speck, so that no rows tie, and it needn't divide by a rounding error or go
// round in circles.
fn maximize(goals: [List<F64>], limits: [Limit]) -> List<F64> {
  (unknowns, last) = (goals[0].size, goals[0].size + limits.size)
  var rows = List.filled_by(limits.size, row => {
    slack = List.filled_by(limits.size, column => if column == row { 1.0 } else { 0.0 })
    limits[row].usage + slack + [limits[row].most + 1e-7 * F64(row + 2).sqrt()]
  })

  var gains = goals.map(goal => goal + List.filled(limits.size + 1, 0.0))
  var basis = List.filled_by(limits.size, row => unknowns + row)
  var columns = List.filled_by(last, column => column)
  for goal in 0..goals.size {
    while columns.max_by(at => gains[goal][at]) is some(column)
        and gains[goal][column] > tolerance {
      bounding = List.filled_by(rows.size, row => row).filter(row => rows[row][column] > tolerance)
      leaving = bounding.min_by(row => max(rows[row][last], 0.0) / rows[row][column])
        else panic("no maximum")
      pivot = rows[leaving].map(entry => entry / rows[leaving][column])
      for edit row in rows { eliminate(edit row, pivot, column) }
      for edit row in gains { eliminate(edit row, pivot, column) }
      rows[leaving] = pivot
      basis[leaving] = column
    }

    columns.retain(column => gains[goal][column] > -tolerance)
  }

  List.filled_by(unknowns, column => basis.find(column).map(row => rows[row][last]) else 0.0)
}

fn eliminate(edit row: [F64], pivot: [F64], column: Int) {
  factor = row[column]
  if factor == 0.0 { return }
  for at, entry in pivot { row[at] -= factor * entry }
}
