import math
import ./samples { bus, hourly }

// For elimination.tests.
pub fn problem_of(depot: Depot) -> Problem { formulate(depot).0 }

fn power(depot: Depot) -> Text {
  rows = solve(depot, 100).power.map(row => row.map(watts => watts.to_fixed(2)).join(" "))
  rows.join(", ")
}

test "a bus fills the valley in the other load" {
  depot = hourly([bus(0, 3, energy: 7, limit: 50)], [(99, 10), (99, 2), (99, 4)])
  expect power(depot) == "0.00 4.50 2.50"
  expect solve(depot, 100).bus_levels[0].to_fixed(2) == "6.50"
}

test "the charger and the feeder each push load into dearer slots" {
  expect power(hourly([bus(0, 2, energy: 7, limit: 4)], [(99, 10), (99, 0)])) == "3.00 4.00"
  expect power(hourly([bus(0, 2, energy: 7, limit: 9)], [(99, 10), (2, 0)])) == "5.00 2.00"
}

test "a bus with a long stay makes way for one with a short stay" {
  buses = [bus(0, 3, energy: 6, limit: 9), bus(1, 2, energy: 5, limit: 9)]
  expect power(hourly(buses, [(99, 0), (99, 0), (99, 0)])) == "3.00 0.00 3.00, 5.00"
}

test "a full slot and a full bus get nothing" {
  buses = [bus(0, 2, energy: 3, limit: 9), bus(0, 2, energy: 0, limit: 9)]
  expect power(hourly(buses, [(1, 1), (99, 50)])) == "0.00 3.00, 0.00 0.00"
}

test "the solver converges on depots where it once lost its balance or went round in a cycle" {
  (seed, digits) = each((655_365, 5), (9802, 5), (5318, 3), (8727, 1))
  depot = samples.feasible_depot(seed, most_buses: 6, most_slots: 8, digits: digits)
  relaxed = solve(depot, 100)
  expect relaxed.iterations < 30
  for b, row in relaxed.power {
    expect (math.sum(row) - F64(depot.buses[b].energy)).abs() < 1e-3
  }
}

test "a full cabinet pushes load into a dearer slot, and has that slot's level" {
  buses = List.filled(2, bus(0, 2, energy: 80, limit: 100, cabinet: 1))
  depot = hourly(buses, [(300, 0), (300, 100)], cabinets: [7, 100])
  expect power(depot) == "50.00 30.00, 50.00 30.00"
  relaxed = solve(depot, 100)
  expect relaxed.slot_levels.map(level => level.to_fixed(2)) == ["100.00", "160.00"]
  expect relaxed.place_levels.map(level => level.to_fixed(2)) == ["160.00", "160.00"]
}
