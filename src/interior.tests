// One node with a supply, and two ways to the ground whose offsets are 0 and 4.
fn fork(supply: F64, first_capacity: F64, second_capacity: F64 = 100.0) -> Problem {
  Problem {
    supplies: [supply, 0.0, 0.0],
    arcs: [
      Arc { from: 0, to: :node(1), capacity: first_capacity },
      Arc { from: 0, to: :node(2), capacity: second_capacity },
      Arc { from: 1, to: :ground(0.0), capacity: 100.0 },
      Arc { from: 2, to: :ground(4.0), capacity: 100.0 },
    ],
    orders: [[0, 1, 2]],
  }
}

fn are_near(found: [F64], expected: [F64]) -> Bool {
  found.size == expected.size and every i, value in found { (value - expected[i]).abs() < 1e-4 }
}

test "levels the two ways to the ground" {
  solution = solve(fork(10.0, 100.0), 100)
  expect are_near(solution.flows, [7.0, 3.0, 7.0, 3.0])
  expect are_near(solution.prices, [7.0, 7.0, 7.0])
  expect solution.iterations < 15
}

test "stops at an arc's capacity, and at 0" {
  expect are_near(solve(fork(10.0, 5.0), 100).flows, [5.0, 5.0, 5.0, 5.0])
  expect are_near(solve(fork(3.0, 100.0), 100).flows, [3.0, 0.0, 3.0, 0.0])
}

test "solves a problem that has no interior" {
  expect are_near(solve(fork(10.0, 2.0, 8.0), 100).flows, [2.0, 8.0, 2.0, 8.0])
}

test "stops at the iteration limit" { expect solve(fork(10.0, 100.0), 2).iterations == 2 }

test "an infeasible problem still ends with finite numbers" {
  solution = solve(fork(10.0, 1.0, 1.0), 1000)
  expect (solution.flows + solution.prices).all(value => value.is_finite())
}
