import ./samples { bus, hourly }

test "a bus that came first moves aside for one that has no other slot" {
  depot = hourly([bus(0, 2, energy: 5, limit: 5), bus(0, 1, energy: 4, limit: 5)], [(5, 0), (5, 0)])
  var plan = schedule.idle(depot)
  expect top_up(depot, edit plan, charger_bounds(depot), [5, 5]) is none
  expect plan.power == [[1, 4], [4]]
}

test "the bottleneck leaves out a bus that isn't part of it" {
  buses = [
    bus(0, 1, energy: 3, limit: 5),
    bus(0, 2, energy: 4, limit: 5),
    bus(0, 1, energy: 3, limit: 5),
  ]
  depot = hourly(buses, [(5, 0), (5, 0)])
  var plan = schedule.idle(depot)
  expect top_up(depot, edit plan, charger_bounds(depot), [5, 5])
    == Bottleneck { has_bus: [true, false, true], has_slot: [true, false] }
}

test "a lower bound stops a bus from moving aside" {
  depot = hourly([bus(0, 2, energy: 5, limit: 5), bus(0, 1, energy: 4, limit: 5)], [(5, 0), (5, 0)])
  var plan = Schedule { power: [[5, 0], [0]] }
  bounds = Bounds { ..charger_bounds(depot), low: Schedule { power: [[2, 0], [0]] } }
  expect top_up(depot, edit plan, bounds, [5, 5]) is not none
  expect plan.power == [[2, 3], [3]]
}

test "one path can move thousands of buses along" {
  count = 5000
  var buses = List.filled_by(count, b => bus(b, b + 2, energy: 1, limit: 1))
  buses.push(bus(0, 1, energy: 1, limit: 1))
  depot = hourly(buses, List.filled(count + 1, (1, 0)))
  var plan = schedule.idle(depot)
  expect top_up(depot, edit plan, charger_bounds(depot), List.filled(count + 1, 1)) is none
  expect schedule.meets_rules(depot, plan)
}

test "a bus moves aside for another on its cabinet" {
  buses = [bus(0, 2, energy: 5, limit: 5, cabinet: 0), bus(0, 1, energy: 4, limit: 5, cabinet: 0)]
  depot = hourly(buses, [(99, 0), (99, 0)], cabinets: [5])
  var plan = schedule.idle(depot)
  expect top_up(depot, edit plan, charger_bounds(depot), [99, 99]) is none
  expect plan.power == [[1, 4], [4]]
}

test "the bottleneck has a cabinet only in the slots where it holds the buses back" {
  buses = [
    bus(0, 3, energy: 13, limit: 5, cabinet: 1),
    bus(0, 2, energy: 3, limit: 5, cabinet: 1),
    bus(0, 1, energy: 2, limit: 5, cabinet: 0),
  ]
  depot = hourly(buses, List.filled(3, (99, 0)), cabinets: [2, 6])
  var plan = schedule.idle(depot)
  expect top_up(depot, edit plan, charger_bounds(depot), [99, 4, 99]) == Bottleneck {
    has_bus: [true, true, false],
    has_slot: [false, true, false],
    has_place: [false, true, false, false],  // C0 in slot 0, and then C1 in each slot
  }
}

test "a cabinet that's held doesn't give way to a bus outside it" (is_held: Bool) {
  buses = [bus(0, 2, energy: 5, limit: 5, cabinet: 0), bus(0, 1, energy: 4, limit: 5)]
  depot = hourly(buses, [(5, 0), (5, 0)], cabinets: [5])
  var plan = Schedule { power: [[5, 0], [0]] }
  _ = top_up(depot, edit plan, Bounds { ..charger_bounds(depot), is_held: [is_held, false] }, [
    5, 5,
  ])
  expect plan.power[1][0] == if is_held { 0 } else { 4 }
}
