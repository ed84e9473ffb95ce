import ./samples { bus, hourly }

fn line_for(depot: Depot) -> Text { of_outcome(depot, planner.plan(depot, 100)) }

test "a schedule's summary has its peak and its gap" {
  depot = hourly([bus(1, 3, energy: 7000, limit: 9000)], [(9, 1), (9000, 2000), (9000, 0)])
  expect line_for(depot).starts_with("optimal: peak 4.500 kW, relative gap 0, after ")
}

test "the summary's peak is the feeder's, and not a cabinet's" {
  buses = List.filled(2, bus(0, 2, energy: 80_000, limit: 100_000, cabinet: 1))
  depot = hourly(buses, [(300_000, 0), (300_000, 100_000)], cabinets: [0, 100_000])
  expect line_for(depot).starts_with("optimal: peak 160.000 kW, relative gap 0, after ")
}

test "a certificate's summary counts only the buses that it's about" {
  buses = [bus(0, 2, energy: 9000, limit: 5000), bus(1, 2, energy: 1, limit: 1)]
  expect line_for(hourly(buses, [(4000, 1000), (99_000, 0)]))
    == "infeasible: 1 bus needs 9.000 kWh, and can get at most 8.000 kWh in time"
}

test "a shortfall of under a watt-hour still shows" {
  depot = Depot { ..hourly([bus(0, 1, energy: 1, limit: 59)], [(99, 0)]), slot_minutes: 1 }
  expect line_for(depot)
    == "infeasible: 1 bus needs 0.001 kWh, and can get at most 0.000 kWh in time"
}

test "the summary gives the energy that was asked for" {
  buses = List.filled(3, bus(0, 1, energy: 100_000, limit: 150_000))
  expect line_for(Depot { ..hourly(buses, [(200_000, 0)]), slot_minutes: 45 })
    == "infeasible: 3 buses need 300.000 kWh, and can get at most 150.000 kWh in time"
}

test "the summary says if only whole watts make a job impossible" {
  buses = List.filled(3, bus(0, 1, energy: 100_000, limit: 150_000))
  expect line_for(Depot { ..hourly(buses, [(400_000, 0)]), slot_minutes: 45 })
    == "infeasible: 3 buses need 300.000 kWh, which can't be shared out in time with powers in whole watts"
}

test "an overloaded feeder isn't blamed on the buses" {
  expect line_for(hourly([bus(0, 1, energy: 1, limit: 1)], [(9, 0), (9, 10)]))
    == "infeasible: the other load alone is over the feeder's capacity in 1 slot"
}
