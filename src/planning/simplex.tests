import random

fn dense(usage: [F64], gains: [F64]) -> Variable {
  Variable { usage: List.filled_by(usage.size, row => (row, usage[row])), gains }
}

fn rounded(amounts: [F64]) -> List<F64> { amounts.map(amount => (amount * 1e6).round() / 1e6) }

expect maximize([], [], 1) == []

test "it finds the best corner" {
  variables = [dense([1.0, 0.0, 3.0], [3.0]), dense([0.0, 2.0, 2.0], [5.0])]
  expect rounded(maximize(variables, [4.0, 12.0, 18.0], 1)) == [2.0, 6.0]
}

test "a later goal settles a tie, but costs an earlier one nothing" {
  variables = [dense([1.0], [2.0, 0.0]), dense([1.0], [2.0, 1.0]), dense([1.0], [1.0, 100.0])]
  expect rounded(maximize(variables, [10.0], 2)) == [0.0, 10.0, 0.0]
}

test "it finishes Beale's problem, on which the plain method goes round in circles" {
  variables = [
    dense([0.25, 0.5, 0.0], [0.75]),
    dense([-8.0, -12.0, 0.0], [-20.0]),
    dense([-1.0, -0.5, 1.0], [0.5]),
    dense([9.0, 3.0, 0.0], [-6.0]),
  ]
  expect rounded(maximize(variables, [0.0, 0.0, 1.0], 1)) == [1.0, 0.0, 1.0, 0.0]
}

// If no price is negative, and no variable gains more than it costs, then nothing can gain more
// than the limits are worth. So an answer that gains that much is the best.
test "the answer keeps within the limits, and its prices show that none is better" (seed: u32) {
  var rng = random.new(seed)
  limits = List.filled_by(rng.between(1, 12), _ => F64(rng.below(4) * 100))
  variables = List.filled_by(rng.between(1, 20), _ => {
    // Each uses some of the first limit, so that the goal has a maximum.
    usage =
      List.filled_by(limits.size, row => if row == 0 { 1.0 } else { F64(rng.below(9) - 3) / 7.0 })
    dense(usage, [F64(rng.below(9) - 2)])
  })

  var solver = Solver(variables, limits, 1)
  solver.optimize(0)
  amounts = solver.amounts()

  var gained = 0.0, used = List.filled(limits.size, 0.0)
  for at, variable in variables {
    var cost = 0.0
    for (row, amount) in variable.usage {
      used[row] += amount * amounts[at]
      cost += amount * solver.prices[row]
    }

    expect amounts[at] >= 0.0 and variable.gains[0] <= cost + 1e-6
    gained += variable.gains[0] * amounts[at]
  }

  var worth = 0.0
  for row, limit in limits {
    expect used[row] <= limit + 1e-6 and solver.prices[row] >= -1e-6
    worth += limit * solver.prices[row]
  }

  expect (gained - worth).abs() < 1e-6
}
