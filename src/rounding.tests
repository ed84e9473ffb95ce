import random
import ./samples { bus, hourly }

test "thirds are shared out so that neither a bus nor a slot is a watt off" {
  depot = hourly(List.filled(3, bus(0, 3, energy: 1, limit: 9)), List.filled(3, (9, 0)))
  thirds = List.filled(3, 1.0 / 3.0)
  relaxed = Relaxed {
    power: List.filled(3, thirds),
    slot_levels: thirds,
    bus_levels: thirds,
    iterations: 0,
  }

  plan = round(depot, relaxed)
  expect schedule.meets_rules(depot, plan)
  expect schedule.charging_by_slot(depot, plan) == [1, 1, 1]
}

test "no power of a solved depot moves by a watt" (seed: u32) {
  depot =
    samples.feasible_depot(seed, most_buses: 6, most_slots: 8, digits: 5, cabinet_count: each(0, 2))
  relaxed = relaxation.solve(depot, 100)
  plan = round(depot, relaxed)
  expect schedule.meets_rules(depot, plan)
  for b, row in plan.power {
    for k, watts in row { expect (F64(watts) - relaxed.power[b][k]).abs() < 1.0 }
  }
}

fn nonsense(edit rng: random.Rng, count: Size) -> List<F64> {
  values = [0.0, 0.5, 7.3, 60.0, -4.0, 1e300, F64.infinity(), F64.nan()]
  List.filled_by(count, _ => values[rng.below(values.size)])
}

test "even nonsense is rounded to a schedule that meets the rules" (seed: u32) {
  depot =
    samples.feasible_depot(seed, most_buses: 6, most_slots: 8, digits: 2, cabinet_count: each(0, 2))
  var rng = random.new(seed)
  relaxed = Relaxed {
    power: depot.buses.map(each_bus => nonsense(edit rng, each_bus.stay())),
    slot_levels: nonsense(edit rng, depot.slots.size),
    bus_levels: nonsense(edit rng, depot.buses.size),
    place_levels: nonsense(edit rng, depot.places.all.size),
    iterations: 0,
  }

  expect schedule.meets_rules(depot, round(depot, relaxed))
}

test "a full cabinet stays full, so that no odd watt goes to a dearer slot" (is_first: Bool) {
  // In floats, each of the cabinet's three buses has a third of it in slots 2 and 3. The dear
  // slots come first, where a flow would choose them if it could.
  shared_buses = List.filled(3, bus(0, 4, energy: 21, limit: 99, cabinet: 0))
  other = bus(2, 4, energy: 5, limit: 99)
  buses: List<depot.Bus> = if is_first { [other] + shared_buses } else { shared_buses + [other] }
  depot = hourly(buses, [(999, 100), (999, 100), (999, 0), (999, 0)], cabinets: [20])
  plan = round(depot, relaxation.solve(depot, 100))
  expect schedule.charging_by_cabinet(depot, plan)[0][2..] == [20, 20]
}

test "with cabinets, rounding gives the least cost that a search finds" (seed: u32) {
  depot = samples.feasible_depot(seed, most_buses: 3, most_slots: 3, digits: 1, cabinet_count: 1)
  plan = round(depot, relaxation.solve(depot, 100))
  expect samples.least_cost_by_search(depot) == Int(schedule.cost(depot, plan))
}
