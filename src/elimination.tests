// An order is judged by the work and the memory that the solver then needs.
import random
import sim
import ./interior { Problem }
import ./laplacian
import ./relaxation { problem_of, solve }
import ./samples { bus, hourly }

// The work of the linear system, in the best of the problem's orders.
fn least_work(problem: Problem) -> F64 {
  edges = problem.arcs.filter_map(arc => if arc.to is :node(to) { (arc.from, to) } else { none })
  var least = F64.infinity()
  for _, proposed in reverse problem.orders {
    if laplacian.Layout.within(least, edges, proposed) is some(layout) { least = layout.work() }
  }

  least
}

test "one bus that's parked throughout doesn't make the linear system dense" {
  var buses = List.filled_by(1000, b => bus(b, b + 4, energy: 5, limit: 9))
  buses.push(bus(0, 1004, energy: 5, limit: 9))

  // A dense one would take over 300 million.
  expect least_work(problem_of(hourly(buses, List.filled(1004, (99, 0))))) < 1e6
}

test "a cabinet that's never empty doesn't make the linear system dense" {
  var buses = List.filled_by(1000, b => bus(b, b + 4, energy: 5, limit: 9, cabinet: 0))
  buses.append(List.filled(1000, bus(0, 4, energy: 5, limit: 9)))
  expect least_work(problem_of(hourly(buses, List.filled(1004, (9999, 0)), cabinets: [9]))) < 1e6
}

test "a cabinet that has a thousand buses at once doesn't make the linear system dense" {
  buses = List.filled(1000, bus(0, 10, energy: 5, limit: 9, cabinet: 0))
  expect least_work(problem_of(hourly(buses, List.filled(10, (9999, 0)), cabinets: [999]))) < 1e6
}

// The work of an iteration, in the order that the solver would choose. Apart from the linear
// system, each arc takes longer than 100 of those units.
fn chosen_work(depot: Depot) -> F64 {
  problem = problem_of(depot)
  least_work(problem) + 100.0 * F64(problem.arcs.size)
}

// Returns how many times the work it is to have a depot's spares on its cabinets.
fn cost_of_parking(seed: Int) -> F64 {
  // Visits of a few slots, for all or part of each day, on cabinets that may be large or small.
  var rng = random.new(seed), visits = List<depot.Bus>()
  (days, day, cabinets) = (rng.between(4, 12), rng.between(20, 60), [1, 1, 2, 10][rng.below(4)])
  (longest, open) = (rng.between(1, 8), if rng.chance(0.3) { day } else { rng.between(10, day) })
  slots = List.filled(days * day + longest, (9999, 0))
  for _ in 0..days * open * rng.between(1, 15) {
    arrival = rng.below(days) * day + rng.below(open)
    visits.push(bus(arrival, arrival + rng.between(1, longest), 5, 9, rng.below(cabinets)))
  }

  // A few spares, which stay throughout, or relieve each other after a day or more.
  var spares = List<depot.Bus>()
  for _ in 0..rng.between(1, 3) {
    (stay, cabinet) = (rng.between(day, 2 * slots.size), rng.below(cabinets))
    for turn in 0..slots.size.ceil_div(stay) {
      spares.push(bus(turn * stay, min((turn + 1) * stay + 1, slots.size), 5, 9, cabinet))
    }
  }

  limits = List.filled(cabinets, 99)
  unplugged = spares.map(spare => depot.Bus { ..spare, cabinet: none })
  chosen_work(hourly(visits + spares, slots, limits))
    / chosen_work(hourly(visits + unplugged, slots, limits))
}

test "parked buses are about as little work on cabinets as off them" (seed: u32) {
  set_time_limit(120s)
  expect cost_of_parking(seed) <= 3.0
}

test "spares that relieve each other almost daily are about as little work on cabinets as off" {
  expect cost_of_parking(each(4029, 4652, 5891)) <= 3.0
}

// What the solver allocates before its first iteration, for each bus, slot and power in the job.
fn setup_bytes(depot: Depot) -> Int {
  size = depot.slots.size + depot.buses.sum(each_bus => 1 + each_bus.stay())
  sim.bytes_allocated(() => { _ = solve(depot, 0) }) / size
}

test "a long stay across many outages takes little memory" {
  slots = List.filled_by(4000, t => (99 * (t % 2), 0))
  expect setup_bytes(hourly([bus(0, 4000, energy: 5, limit: 9)], slots)) < 2000
}

test "setting up takes memory in proportion to the job, whatever its shape" (seed: u32) {
  var rng = random.new(seed)
  (outages, idle) = (rng.float(), rng.float())
  slots = List.filled_by(3000, _ => (99, if rng.chance(outages) { 99 } else { 0 }))
  var buses = List<depot.Bus>()
  for stay in [3, 30, 300, 3000] {
    for _ in 0..rng.between(0, 2 * slots.size / stay) {
      arrival = rng.between(0, slots.size - stay)
      buses.push(
        bus(arrival, arrival + stay, energy: if rng.chance(idle) { 0 } else { 5 }, limit: 9)
      )
    }
  }

  expect setup_bytes(hourly(buses, slots)) < 2000
}

test "a long stay beside a cabinet that's never empty takes little memory" {
  var buses = List.filled_by(7999, b => bus(b, b + 2, energy: 5, limit: 9, cabinet: 0))
  buses.push(bus(0, 2000, energy: 5, limit: 9))
  expect setup_bytes(hourly(buses, List.filled(8000, (99, 0)), cabinets: [9])) < 2000
}
