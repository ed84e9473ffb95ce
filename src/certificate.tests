import ./samples { Tiny, bus, hourly }

fn totals(depot: Depot) -> (Int, Int, Int)? {
  find(depot).map(found => (found.needed, found.from_chargers, found.from_feeder))
}

test "a charger that's one watt-hour too slow" {
  expect totals(hourly([bus(0, 2, energy: 10, limit: 5)], [(99, 0), (99, 0)])) is none
  expect totals(hourly([bus(0, 2, energy: 11, limit: 5)], [(99, 0), (99, 0)])) == (11, 10, 0)
}

test "the feeder in one slot and the chargers in another" {
  buses = [bus(0, 2, energy: 8, limit: 5), bus(0, 2, energy: 8, limit: 5)]
  expect totals(hourly(buses, [(9, 3), (99, 0)])) is none
  expect totals(hourly(buses, [(9, 4), (99, 0)])) == (16, 10, 5)
}

test "a bus that leaves as it arrives" {
  expect totals(hourly([bus(1, 1, energy: 0, limit: 5)], [(9, 0)])) is none
  expect totals(hourly([bus(1, 1, energy: 1, limit: 5)], [(9, 0)])) == (1, 0, 0)
}

test "other load that's over the capacity by itself" {
  expect totals(hourly([bus(0, 1, energy: 1, limit: 5)], [(9, 0), (9, 11)])) == (0, 0, -2)
}

test "a bottleneck that's only just full isn't a certificate" {
  depot = hourly([bus(0, 1, energy: 5, limit: 5)], [(5, 0)])
  expect check(depot, Bottleneck { has_bus: [true], has_slot: [each(true, false)] }) is none
}

test "there's a certificate exactly when a search finds no schedule" (tiny: Tiny) {
  depot = tiny.depot()
  expect (find(depot) is none) == (samples.least_cost_by_search(depot) is not none)
}
