import math
import random
import sim
import ./laplacian
import ./samples { bus, hourly }

fn power(depot: Depot) -> Text {
  rows = solve(depot, 100).power.map(row => row.map(watts => watts.to_fixed(2)).join(" "))
  rows.join(", ")
}

test "a bus fills the valley in the other load" {
  depot = hourly([bus(0, 3, energy: 7, limit: 50)], [(99, 10), (99, 2), (99, 4)])
  expect power(depot) == "0.00 4.50 2.50"
  expect solve(depot, 100).bus_levels[0].to_fixed(2) == "6.50"
}

test "the charger and the feeder each push load into dearer slots" {
  expect power(hourly([bus(0, 2, energy: 7, limit: 4)], [(99, 10), (99, 0)])) == "3.00 4.00"
  expect power(hourly([bus(0, 2, energy: 7, limit: 9)], [(99, 10), (2, 0)])) == "5.00 2.00"
}

test "a bus with a long stay makes way for one with a short stay" {
  buses = [bus(0, 3, energy: 6, limit: 9), bus(1, 2, energy: 5, limit: 9)]
  expect power(hourly(buses, [(99, 0), (99, 0), (99, 0)])) == "3.00 0.00 3.00, 5.00"
}

test "a full slot and a full bus get nothing" {
  buses = [bus(0, 2, energy: 3, limit: 9), bus(0, 2, energy: 0, limit: 9)]
  expect power(hourly(buses, [(1, 1), (99, 50)])) == "0.00 3.00, 0.00 0.00"
}

test "depots on which the solver once lost its balance or went round in a cycle" {
  (seed, digits) = each((655_365, 5), (9802, 5), (5318, 3), (8727, 1))
  depot = samples.feasible_depot(seed, most_buses: 6, most_slots: 8, digits: digits)
  relaxed = solve(depot, 100)
  expect relaxed.iterations < 30
  for b, row in relaxed.power {
    expect (math.sum(row) - F64(depot.buses[b].energy)).abs() < 1e-3
  }
}

test "a full cabinet pushes load into a dearer slot, and has that slot's level" {
  buses = List.filled(2, bus(0, 2, energy: 80, limit: 100, cabinet: 1))
  depot = hourly(buses, [(300, 0), (300, 100)], cabinets: [7, 100])
  expect power(depot) == "50.00 30.00, 50.00 30.00"
  relaxed = solve(depot, 100)
  expect relaxed.slot_levels.map(level => level.to_fixed(2)) == ["100.00", "160.00"]
  expect relaxed.place_levels.map(level => level.to_fixed(2)) == ["160.00", "160.00"]
}

test "one bus that's parked throughout doesn't make the linear system dense" {
  var buses = List.filled_by(1000, b => bus(b, b + 4, energy: 5, limit: 9))
  buses.push(bus(0, 1004, energy: 5, limit: 9))
  (problem, _) = formulate(hourly(buses, List.filled(1004, (99, 0))))
  edges = problem.arcs.filter_map(arc => if arc.to is :node(to) { (arc.from, to) } else { none })

  // A dense one would take over 300 million.
  expect problem.orders.any(order => laplacian.Layout.new(edges, order).work() < 1e6)
}

fn least_work(depot: Depot) -> F64 {
  (problem, _) = formulate(depot)
  edges = problem.arcs.filter_map(arc => if arc.to is :node(to) { (arc.from, to) } else { none })
  problem.orders.map(order => laplacian.Layout.new(edges, order).work()).min() else panic("none")
}

test "a cabinet that's never empty doesn't make the linear system dense" {
  var buses = List.filled_by(1000, b => bus(b, b + 4, energy: 5, limit: 9, cabinet: 0))
  buses.append(List.filled(1000, bus(0, 4, energy: 5, limit: 9)))
  expect least_work(hourly(buses, List.filled(1004, (9999, 0)), cabinets: [9])) < 1e6
}

test "nor does a cabinet that has a thousand buses at once" {
  buses = List.filled(1000, bus(0, 10, energy: 5, limit: 9, cabinet: 0))
  expect least_work(hourly(buses, List.filled(10, (9999, 0)), cabinets: [999])) < 1e6
}

// The work of an iteration, in the order that the solver would choose. Apart from the linear
// system, each arc takes longer than 100 of those units.
fn chosen_work(depot: Depot) -> F64 {
  (problem, _) = formulate(depot)
  edges = problem.arcs.filter_map(arc => if arc.to is :node(to) { (arc.from, to) } else { none })
  var least = F64.infinity()
  for _, order in reverse problem.orders {
    if laplacian.Layout.within(least, edges, order) is some(layout) { least = layout.work() }
  }

  least + 100.0 * F64(problem.arcs.size)
}

// Returns how many times the work it is to have a depot's spares on its cabinets.
fn cost_of_parking(seed: Int) -> F64 {
  // Visits of a few slots, for all or part of each day, on cabinets that may be large or small.
  var rng = random.new(seed), visits = List<depot.Bus>()
  (days, day, cabinets) = (rng.between(4, 12), rng.between(20, 60), [1, 1, 2, 10][rng.below(4)])
  (longest, open) = (rng.between(1, 8), if rng.chance(0.3) { day } else { rng.between(10, day) })
  slots = List.filled(days * day + longest, (9999, 0))
  for _ in 0..days * open * rng.between(1, 15) {
    arrival = rng.below(days) * day + rng.below(open)
    visits.push(bus(arrival, arrival + rng.between(1, longest), 5, 9, rng.below(cabinets)))
  }

  // A few spares, which stay throughout, or relieve each other after a day or more.
  var spares = List<depot.Bus>()
  for _ in 0..rng.between(1, 3) {
    (stay, cabinet) = (rng.between(day, 2 * slots.size), rng.below(cabinets))
    for turn in 0..slots.size.ceil_div(stay) {
      spares.push(bus(turn * stay, min((turn + 1) * stay + 1, slots.size), 5, 9, cabinet))
    }
  }

  limits = List.filled(cabinets, 99)
  unplugged = spares.map(spare => depot.Bus { ..spare, cabinet: none })
  chosen_work(hourly(visits + spares, slots, limits))
    / chosen_work(hourly(visits + unplugged, slots, limits))
}

test "parked buses are about as little work on cabinets as off them" (seed: u32) {
  set_time_limit(120s)
  expect cost_of_parking(seed) <= 3.0
}

test "so are spares that relieve each other, after little more than a day's visits" {
  expect cost_of_parking(each(4029, 4652, 5891)) <= 3.0
}

// What the solver allocates before its first iteration, for each bus, slot and power in the job.
fn setup_bytes(depot: Depot) -> Int {
  size = depot.slots.size + depot.buses.sum(each_bus => 1 + each_bus.stay())
  sim.bytes_allocated(() => { _ = solve(depot, 0) }) / size
}

test "a long stay across many outages takes little memory" {
  slots = List.filled_by(4000, t => (99 * (t % 2), 0))
  expect setup_bytes(hourly([bus(0, 4000, energy: 5, limit: 9)], slots)) < 2000
}

test "setting up takes memory in proportion to the job, whatever its shape" (seed: u32) {
  var rng = random.new(seed)
  (outages, idle) = (rng.float(), rng.float())
  slots = List.filled_by(3000, _ => (99, if rng.chance(outages) { 99 } else { 0 }))
  var buses = List<depot.Bus>()
  for stay in [3, 30, 300, 3000] {
    for _ in 0..rng.between(0, 2 * slots.size / stay) {
      arrival = rng.between(0, slots.size - stay)
      buses.push(
        bus(arrival, arrival + stay, energy: if rng.chance(idle) { 0 } else { 5 }, limit: 9)
      )
    }
  }

  expect setup_bytes(hourly(buses, slots)) < 2000
}

test "a long stay beside a cabinet that's never empty takes little memory" {
  var buses = List.filled_by(7999, b => bus(b, b + 2, energy: 5, limit: 9, cabinet: 0))
  buses.push(bus(0, 2000, energy: 5, limit: 9))
  expect setup_bytes(hourly(buses, List.filled(8000, (99, 0)), cabinets: [9])) < 2000
}
