import ./samples { bus, hourly }

fn two_buses() -> Depot {
  hourly(
    [bus(0, 2, energy: 6, limit: 4), bus(1, 3, energy: 5, limit: 5)],
    [(9, 1), (8, 2), (9, -3)],
  )
}

fn accepts(power: List<List<Int>>) -> Bool { meets_rules(two_buses(), Schedule { power }) }

test "a schedule may go right up to each limit" { expect accepts([[2, 4], [2, 3]]) }

test "a schedule is rejected for one watt too few or too many" {
  expect not accepts([[2, 3], [2, 3]])  // The first bus is short.
  expect not accepts([[3, 4], [2, 3]])  // It's overcharged.
  expect not accepts([[5, 1], [2, 3]])  // Its charger is overloaded.
  expect not accepts([[2, 4], [3, 2]])  // The feeder is overloaded.
}

test "a schedule is rejected if it has the wrong shape or drains a bus" {
  expect not accepts([[2, 4]])
  expect not accepts([[2, 2, 2], [2, 3]])
  depot = hourly([bus(0, 2, energy: 1, limit: 5)], [(9, 0), (9, 0)])
  expect not meets_rules(depot, Schedule { power: [[-1, 2]] })
}

test "energy that isn't a whole number of watt-slots is rounded up" {
  depot = Depot { ..hourly([bus(0, 1, energy: 10, limit: 99)], [(99, 0)]), slot_minutes: 45 }
  expect not meets_rules(depot, Schedule { power: [[13]] })
  expect meets_rules(depot, Schedule { power: [[14]] })
}

test "the cost includes the other load" {
  expect cost(two_buses(), Schedule { power: [[2, 4], [2, 3]] }) == 3 * 3 + 8 * 8 + 0
}

test "a cabinet limits its own buses, in each slot, to the watt" {
  buses = [
    bus(0, 2, energy: 6, limit: 9, cabinet: 1),
    bus(1, 3, energy: 5, limit: 9, cabinet: 1),
    bus(0, 3, energy: 9, limit: 9),
  ]
  depot = hourly(buses, List.filled(3, (99, 0)), cabinets: [0, 5])
  full = Schedule { power: [[4, 2], [3, 2], [0, 9, 0]] }
  expect charging_by_cabinet(depot, full) == [[0, 0, 0], [4, 5, 2]]
  expect meets_rules(depot, full)
  expect not meets_rules(depot, Schedule { power: [[3, 3], [3, 2], [0, 9, 0]] })
  expect not meets_rules(depot, Schedule { power: [[6, 0], [3, 2], [0, 9, 0]] })
}
