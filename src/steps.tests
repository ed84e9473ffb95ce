import random
import ./samples { TinyShared, bus, hourly }

// Returns none if the job only has a schedule in watts.
fn solved(depot: Depot) -> Solved? {
  :optimal(fine) = planner.plan(depot, 100) else panic("the job should have a schedule")
  :found(stepped) = plan(depot, fine, 100) else return none
  expect not stepped.has_stalled
  stepped.solved
}

fn powers(depot: Depot) -> List<List<Int>>? { solved(depot)?.schedule.power }

const roomy = (300_000, 0)

test "a schedule that's already in steps is kept" {
  depot = hourly([bus(0, 2, energy: 150_000, limit: 100_000)], [roomy, (300_000, 100_000)])
  expect powers(depot) == [[100_000, 50_000]]
}

test "thirds still add up to the bus's energy" {
  depot = hourly([bus(0, 3, energy: 100_000, limit: 50_000)], [roomy, roomy, roomy])
  expect powers(depot).map(rows => rows[0].sorted()) == [33_300, 33_300, 33_400]
}

test "a need is rounded up, however little it's over" {
  expect powers(hourly([bus(0, 1, energy: 10_001, limit: 50_000)], [roomy])) == [[10_100]]
}

test "what a charger, a cabinet or the feeder can't give in steps moves to another slot" {
  dear = (300_000, 100_000)
  free = bus(0, 2, energy: 10_000, limit: 50_000)
  expect powers(hourly([Bus { ..free, limit: 7360 }], [roomy, dear])) == [[7300, 2700]]
  expect powers(hourly([Bus { ..free, cabinet: 0 }], [roomy, dear], [7360])) == [[7300, 2700]]
  expect powers(hourly([free], [(7360, 0), dear])) == [[7300, 2700]]
}

test "a step that only just fits under the capacity is used" {
  other_load = each(-150, -1, 1, 50, 99)
  depot = hourly([bus(0, 1, energy: 999, limit: 5000)], [(other_load + 1000, other_load)])
  expect powers(depot) == [[1000]]
}

test "a job can have a schedule in watts and none in steps" {
  expect powers(hourly([bus(0, 1, energy: 7360, limit: 7360)], [roomy])) is none
  expect powers(hourly(List.filled(2, bus(0, 1, energy: 50, limit: 900)), [(199, 0)])) is none
}

test "the largest need fits in steps" {
  most = bus(0, 61, energy: depot.max_amount, limit: depot.max_amount)
  job = Depot { ..hourly([most], List.filled(61, (depot.max_amount, 0))), slot_minutes: 1 }
  expect powers(job).map(rows => rows[0].sum()) == 60 * depot.max_amount
}

// A job in watts whose schedules in steps are those of `small`, which has slots of an hour.
fn blurred(small: Depot, seed: Int) -> Depot {
  var rng = random.new(seed)
  buses = small.buses.map(each_bus => Bus {
    ..each_bus,
    energy: max(each_bus.energy * 100 - rng.below(100), 0),
    limit: each_bus.limit * 100 + rng.below(100),
  })

  slots = small.slots.map(slot => (slot.capacity * 100 + rng.below(100), slot.other_load * 100))
  hourly(buses, slots, small.cabinets.map(cabinet => cabinet.limit * 100 + rng.below(100)))
}

test "the verdict and the cost agree with a search of every table" (tiny: TinyShared, seed: u32) {
  small = Depot { ..tiny.depot(), slot_minutes: 60 }
  job = blurred(small, seed)
  least = samples.least_cost_by_search(small)
  if planner.plan(job, 100) is :infeasible(_) {
    expect least is none
    return
  }

  found = solved(job)
  expect found.map(best => Int(best.cost)) == least.map(square_steps => square_steps * 100 * 100)
  if found is some(best) { expect best.gap() >= 0 }
}

fn cost_and_bound(depot: Depot) -> (Int, Int)? {
  solved(depot).map(best => (Int(best.cost), Int(best.lower_bound)))
}

test "the gap includes what the steps cost" {
  depot = hourly([bus(0, 2, energy: 100, limit: 900)], [roomy, roomy])
  expect cost_and_bound(depot) == (100 * 100, 2 * 50 * 50)
}

test "where a surplus flattens the site's export, the bound is still under every table" {
  depot = hourly([bus(0, 2, energy: 1, limit: 900)], [(0, -1001), (0, -1099)])
  expect cost_and_bound(depot) is some((cost, least)) and least <= 1001 * 1001 + 999 * 999 <= cost
}

test "a stall in either solve is reported" {
  depot = hourly([bus(0, 3, energy: 100_001, limit: 90_000)], [roomy, (300_000, 50_000), roomy])
  (first, second) = each((0, 100), (100, 0))
  (:optimal(fine) | :stalled(fine)) = planner.plan(depot, first) else panic("it has a schedule")
  expect plan(depot, fine, second) is :found(stepped)
    and stepped.has_stalled
    and stepped.solved.iterations > 0
}
