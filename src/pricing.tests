import ./samples { Tiny, TinyShared, bus, hourly }
import ./rounding

fn solved_bound(depot: Depot) -> i128 {
  bound.lower_bound(depot, from_solver(depot, relaxation.solve(depot, 100)))
}

test "the bound is for whole watts, so it can be above the optimum in floats" {
  // Loads of 6.5 and 6.5 would cost 84.5.
  expect solved_bound(hourly([bus(0, 2, energy: 7, limit: 50)], [(99, 2), (99, 4)])) == 36 + 49
}

test "the bound allows for a full feeder" {
  expect solved_bound(hourly([bus(0, 3, energy: 7, limit: 9)], [(99, 10), (2, 0), (0, 0)]))
    == 225 + 4
}

test "the solver's prices give the least cost that a search finds" (tiny: Tiny) {
  depot = tiny.depot()
  if samples.least_cost_by_search(depot) is some(least) { expect solved_bound(depot) == least }
}

test "with cabinets, the solver's prices give a search's least cost" (tiny: TinyShared) {
  depot = tiny.depot()
  if samples.least_cost_by_search(depot) is some(least) { expect solved_bound(depot) == least }
}

test "a schedule's own prices give its cost if it's the flattest" (seed: u32) {
  depot = samples.feasible_depot(
    seed,
    most_buses: 3,
    most_slots: 3,
    digits: 1,
    cabinet_count: each(0, 1, 2),
  )
  least = samples.least_cost_by_search(depot) else panic("it's feasible")
  for iterations in [0, 2, 100] {
    plan = rounding.round(depot, relaxation.solve(depot, iterations))
    if schedule.cost(depot, plan) == least {
      expect bound.lower_bound(depot, from_schedule(depot, plan)) == least
    }
  }
}
