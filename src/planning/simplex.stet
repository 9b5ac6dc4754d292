// Linear programming, by the revised simplex method. It knows nothing about fish.

// Something to choose an amount of. One unit of it uses up `usage` of some of the limits, as pairs
// of a limit's position and an amount, and adds one of `gains` to each goal.
pub data Variable { usage: List<(Int, F64)>, gains: List<F64> }

// A smaller gain or rate than this is taken to be a rounding error.
const tolerance = 1e-7

// After this many steps in a row that gain nothing, we use Bland's rule, which is slow but can't
// go round in circles.
const max_stalls = 50

// Returns an amount, of at least 0, for each variable. They keep within the limits, and gain as
// much as possible for the first goal. Each later goal only settles the ties that earlier ones
// leave. It panics if a goal can grow without end.
pub fn maximize(variables: [Variable], limits: [F64], goal_count: Size) -> List<F64> {
  var solver = Solver(variables, limits, goal_count)
  for goal in 0..goal_count { solver.optimize(goal) }

  copy solver.amounts()[..variables.size]
}

type Solver {
  variables: List<Variable>,  // The caller's, and then one for the unused part of each limit.
  candidates: List<Int>,      // The variables that can grow at no cost to an earlier goal.
  basis: List<Int>,           // The variables that may be above 0, one for each limit.
  values: List<F64>,          // Their amounts.
  inverse: List<List<F64>>,   // The inverse of the matrix of their usage.
  prices: List<F64>,          // What one more unit of each limit would gain for the current goal.
}

fn Solver.new(given: [Variable], limits: [F64], goal_count: Size) -> Solver {
  require limits.all(limit => limit >= 0.0)

  var variables = copy given
  for row in 0..limits.size {
    variables.push(Variable { usage: [(row, 1.0)], gains: List.filled(goal_count, 0.0) })
  }

  Solver {
    candidates: List.filled_by(variables.size, at => at),
    variables,
    basis: List.filled_by(limits.size, row => given.size + row),
    values: copy limits,
    inverse: List.filled_by(limits.size, row => {
      List.filled_by(limits.size, column => if column == row { 1.0 } else { 0.0 })
    }),
    prices: List.filled(limits.size, 0.0),
  }
}

fn Solver.amounts(self) -> List<F64> {
  var amounts = List.filled(@variables.size, 0.0)
  for row, variable in @basis { amounts[variable] = @values[row] }
  amounts
}

fn Solver.optimize(edit self, goal: Int) {
  var stalls = 0
  loop {
    @update_prices(goal)
    is_stalled = stalls >= max_stalls
    entering = @variable_to_enter(goal, is_stalled) else break
    rates = @inverse.map(row => @variables[entering].cost_at(row))
    row = @row_to_leave(rates, is_stalled) else panic("the goal has no maximum")
    stalls = if @values[row] < tolerance { stalls + 1 } else { 0 }
    @pivot(entering, row, rates)
  }

  @candidates = @candidates.filter(variable => @net_gain(variable, goal) >= -tolerance)
}

fn Variable.cost_at(self, prices: [F64]) -> F64 {
  var cost = 0.0
  for (row, amount) in @usage { cost += amount * prices[row] }
  cost
}

fn Solver.net_gain(self, variable: Int, goal: Int) -> F64 {
  @variables[variable].gains[goal] - @variables[variable].cost_at(@prices)
}

// At the right prices, no variable in the basis has a net gain. Correcting for each that has one
// follows a pivot or a new goal, and also keeps rounding errors from building up.
fn Solver.update_prices(edit self, goal: Int) {
  for row in 0..@basis.size {
    gain = @net_gain(@basis[row], goal)
    if gain.abs() > 1e-12 { add_multiple(edit @prices, gain, @inverse[row]) }
  }
}

fn Solver.variable_to_enter(self, goal: Int, is_stalled: Bool) -> Int? {
  var best: Int? = none, best_gain = tolerance
  for variable in @candidates {
    gain = @net_gain(variable, goal)
    if gain <= best_gain { continue }
    if is_stalled { return variable }
    best = variable
    best_gain = gain
  }

  best
}

// The row whose value runs out first, when each falls at its rate. Of two that tie, the one with
// the larger rate is safer to divide by.
fn Solver.row_to_leave(self, rates: [F64], is_stalled: Bool) -> Int? {
  falling = List.filled_by(rates.size, row => row).filter(row => rates[row] > tolerance)
  falling.min_by(row => {
    (@values[row] / rates[row], if is_stalled { F64(@basis[row]) } else { -rates[row] })
  })
}

fn Solver.pivot(edit self, entering: Int, leaving_row: Int, rates: [F64]) {
  amount = @values[leaving_row] / rates[leaving_row]
  pivot_row = @inverse[leaving_row].map(entry => entry / rates[leaving_row])
  for row, rate in rates {
    if row == leaving_row or rate == 0.0 { continue }
    add_multiple(edit @inverse[row], -rate, pivot_row)
    @values[row] = max(@values[row] - rate * amount, 0.0)  // Only rounding can take it below 0.
  }

  @basis[leaving_row] = entering
  @values[leaving_row] = amount
  @inverse[leaving_row] = pivot_row
}

fn add_multiple(edit target: [F64], factor: F64, source: [F64]) {
  require source.size == target.size

  for at in 0..target.size { target[at] += factor * source[at] }
}
