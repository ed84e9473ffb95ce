import ./samples { Shortage, Tiny, TinyShared, bus, compact, hourly }

fn written(depot: Depot) -> Text { write(depot, planner.plan(depot, 100)) }

test "a schedule is written in kilowatts, with its bound" {
  report =
    written(hourly([bus(1, 3, energy: 7000, limit: 9000)], [(9, 1), (9000, 2000), (9000, 0)]))
  expect compact(report).starts_with(`{"status":"optimal","slot_minutes":60,"iterations":`)
  expect compact(report).ends_with(compact("""
    "peak_kw": 4.500, "sum_of_squares_w2": "40500001", "lower_bound_w2": "40500001",
    "relative_gap": 0,
    "buses": [\{"bus": "bus", "arrival_slot": 1, "power_kw": [2.500, 4.500], "price": 9001}],
    "slots": [
      \{"slot": 0, "charging_kw": 0.000, "load_kw": 0.001, "price": 1},
      \{"slot": 1, "charging_kw": 2.500, "load_kw": 4.500, "price": 9001},
      \{"slot": 2, "charging_kw": 4.500, "load_kw": 4.500, "price": 9001}]}
    """))
}

test "cabinets come after the slots, with their surcharges" {
  buses = List.filled(2, bus(0, 2, energy: 80_000, limit: 100_000, cabinet: 1))
  report = written(hourly(buses, [(300_000, 0), (300_000, 100_000)], cabinets: [0, 100_000]))
  expect compact(report).ends_with(compact("""
    "slots": [
      \{"slot": 0, "charging_kw": 100.000, "load_kw": 100.000, "price": 200001},
      \{"slot": 1, "charging_kw": 60.000, "load_kw": 160.000, "price": 320001}],
    "cabinets": [
      \{"cabinet": "C0", "limit_kw": 0.000, "peak_kw": 0.000, "charging_kw": [0.000, 0.000],
        "surcharge": [0, 0]},
      \{"cabinet": "C1", "limit_kw": 100.000, "peak_kw": 100.000, "charging_kw": [100.000, 60.000],
        "surcharge": [120000, 0]}]}
    """))
}

test "a certificate lists only the buses and slots that it's about" {
  buses = [bus(0, 2, energy: 9000, limit: 5000), bus(1, 2, energy: 1, limit: 1)]
  report = written(hourly(buses, [(4000, 1000), (99_000, 0)]))
  expect compact(report) == compact("""
    \{"status": "infeasible", "slot_minutes": 60, "needed_kw_slots": 9.000,
    "from_chargers_kw_slots": 5.000, "from_feeder_kw_slots": 3.000, "shortfall_kw_slots": 1.000,
    "buses": [\{"bus": "bus", "needed_kw_slots": 9.000, "charger_kw": 5.000, "other_slots": 1}],
    "full_slots": [\{"slot": 0, "headroom_kw": 3.000}]}
    """)
}

fn printed_shortage(depot: Depot) -> Shortage {
  printed = json.parse(written(depot))
  if printed.at("status").text() != "infeasible" { return Shortage { total: 0, names: [] } }
  Shortage {
    total: printed.at("shortfall_kw_slots").decimal(0, Int.max_value(), places: 3),
    names: printed.at("buses").items().map(row => row.at("bus").text()),
  }
}

test "the printed shortfall and buses are those that a search finds" (tiny: Tiny) {
  depot = tiny.depot()
  if samples.least_shortage_by_search(depot) is some(least) {
    expect printed_shortage(depot) == least
  }
}

test "with cabinets, a search finds the printed shortfall and buses" (tiny: TinyShared) {
  depot = tiny.depot()
  if samples.least_shortage_by_search(depot) is some(least) {
    expect printed_shortage(depot) == least
  }
}

test "a certificate covers every bottleneck, and each bus that could give way" {
  var buses = [
    bus(0, 2, energy: 4, limit: 2),  // This one is served first, but it could give way to the next.
    bus(1, 2, energy: 3, limit: 3),
    bus(0, 3, energy: 1, limit: 1),  // Nothing is gained if this one goes short.
    bus(2, 3, energy: 2, limit: 2),  // This one has only just enough.
    bus(3, 4, energy: 9, limit: 4),  // This one is held back by its own charger.
  ]
  for b in 0..buses.size { buses[b].name = "B{b}" }
  depot = hourly(buses, [(2, 0), (3, 0), (3, 0), (9, 0)])
  expect printed_shortage(depot) == Shortage { total: 2 + 5, names: ["B0", "B1", "B4"] }
}
