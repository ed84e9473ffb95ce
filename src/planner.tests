import ./samples { Tiny, TinyShared, bus, hourly }

fn agrees_with_search(depot: Depot) -> Bool {
  least = samples.least_cost_by_search(depot)
  match plan(depot, 100) {
    :optimal(solved) => least == Int(solved.cost) and solved.gap() == 0
    :stalled(_) => false
    :infeasible(_) => least is none
  }
}

test "the verdict and the cost agree with a search of every schedule" (tiny: Tiny) {
  expect agrees_with_search(tiny.depot())
}

test "with cabinets, the verdict and the cost agree with a search" (tiny: TinyShared) {
  expect agrees_with_search(tiny.depot())
}

test "a small feasible depot gets the best schedule that a search finds" (seed: u32) {
  expect agrees_with_search(samples.feasible_depot(seed, most_buses: 3, most_slots: 3, digits: 1))
}

// The solver has to end by itself, since one that runs to its limit is only right by luck.
fn converges(depot: Depot) -> Bool {
  plan(depot, 100) is :optimal(solved) and solved.gap() == 0 and solved.iterations < 100
}

fn scaled_depot(seed: Int, digits: Int, cabinet_count: Int = 0) -> Depot {
  minutes = [60, 120, 15, 1, 45][seed % 5]
  samples.feasible_depot(
    seed,
    most_buses: 8,
    most_slots: 10,
    digits: digits,
    slot_minutes: minutes,
    cabinet_count: cabinet_count,
  )
}

test "tight and badly scaled depots are solved" (seed: u32) {
  for digits in 1..=9 { expect converges(scaled_depot(seed, digits)) }
}

test "tight and badly scaled depots with cabinets are solved" (seed: u32) {
  for digits in 1..=9 {
    expect converges(scaled_depot(seed, digits, cabinet_count: 1 + seed % 3))
  }
}

test "the prices don't drift away in a large job with nothing to spare" {
  buses = [
    bus(2, 4, energy: 25_607_234, limit: 12_803_617),
    bus(3, 5, energy: 286_994_438, limit: 86_531_850),
    bus(1, 6, energy: 881_369_830, limit: 88_136_983),
  ]
  slots = [
    (23_602_177, 23_602_177),
    (128_834_828, 40_697_845),
    (184_853_709, 96_716_726),
    (209_244_199, 51_338_230),
    (262_067_760, 87_398_927),
    (177_560_023, 89_423_040),
  ]
  expect converges(Depot { ..hourly(buses, slots), slot_minutes: 120 })
}

test "the prices don't start too far out in depots with watts beside gigawatts" {
  expect converges(scaled_depot(each(2060, 3100, 3166, 34_202, 39_485), digits: 9))
}

test "a few watts that are shared among thousands still count" (seed: u32) {
  (depot, least) = samples.plateau(seed)
  expect plan(depot, 100) is :optimal(solved)
    and solved.lower_bound == least
    and solved.cost == least
}

test "a day of minutes whose level is just under a whole watt is solved" {
  slots = List.filled_by(1440, t => (300_000, if t == 0 { -10_001 } else { -10_000 }))
  depot = hourly([bus(0, 1440, energy: 240_000, limit: 50_000)], slots)
  expect converges(Depot { ..depot, slot_minutes: 1 })
}

test "in a day of minutes, the odd watt doesn't go in the peak" {
  var slots = List.filled(1440, (300_000, 20_000))
  slots[0] = (300_000, 120_000)
  slots[1] = (300_000, 20_001)
  depot = hourly([bus(0, 1440, energy: 86_340, limit: 50_000)], slots)
  expect plan(Depot { ..depot, slot_minutes: 1 }, 100) is :optimal(solved)
    and solved.schedule.power[0][0] == 0
}

test "a solver that's cut short never calls a feasible job impossible" (seed: u32) {
  depot =
    samples.feasible_depot(seed, most_buses: 6, most_slots: 8, digits: 5, cabinet_count: each(0, 2))
  :optimal(best) = plan(depot, 100) else panic("it should be solved")
  match plan(depot, max_iterations: seed % 5) {
    :optimal(early) | :stalled(early) => expect early.lower_bound <= best.cost
    :infeasible(_) => panic("it's feasible")
  }
}

test "a solver that's cut short says that it stalled" {
  depot = hourly([bus(0, 3, energy: 7000, limit: 5000)], [(9999, 3000), (9999, 0), (9999, 900)])
  expect plan(depot, max_iterations: 1) is :stalled(solved) and solved.gap() > 0
}

test "an impossible job gets its certificate with no iterations at all" {
  expect plan(hourly([bus(0, 1, energy: 2, limit: 1)], [(9, 0)]), 0) is :infeasible(_)
}

test "a job with no buses, or no slots, is optimal" {
  expect plan(hourly([], [(9, 3), (9, -4)]), 100) is :optimal(solved) and solved.cost == 25
  expect plan(hourly([], []), 100) is :optimal(_)
}

test "solar power that the buses can soak up exactly leaves a cost of 0" {
  depot = hourly([bus(0, 2, energy: 70_000, limit: 50_000)], [(0, -30_000), (10, -40_000)])
  expect plan(depot, 100) is :optimal(solved) and solved.cost == 0
}

test "a job with the largest amounts beside the smallest is solved" {
  most = 1_000_000_000
  buses = [bus(0, 3, energy: most, limit: most), bus(0, 2, energy: 1, limit: 1)]
  slots = [(most, -most), (most, most - 1), (most, 0)]
  depot = Depot { ..hourly(buses, slots), slot_minutes: each(30, 60, Int.max_value()) }
  expect plan(depot, 100) is :optimal(_)
}
