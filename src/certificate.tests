import ./samples { Tiny, TinyShared, bus, hourly }

fn totals(depot: Depot) -> (Int, Int, Int)? {
  find(depot).map(found => (found.needed, found.from_chargers, found.from_feeder))
}

test "a charger that's one watt-hour too slow gives a certificate" {
  expect totals(hourly([bus(0, 2, energy: 10, limit: 5)], [(99, 0), (99, 0)])) is none
  expect totals(hourly([bus(0, 2, energy: 11, limit: 5)], [(99, 0), (99, 0)])) == (11, 10, 0)
}

test "a certificate can count the feeder in one slot and the chargers in another" {
  buses = [bus(0, 2, energy: 8, limit: 5), bus(0, 2, energy: 8, limit: 5)]
  expect totals(hourly(buses, [(9, 3), (99, 0)])) is none
  expect totals(hourly(buses, [(9, 4), (99, 0)])) == (16, 10, 5)
}

test "a bus that leaves as it arrives gets a certificate just if it needs energy" {
  expect totals(hourly([bus(1, 1, energy: 0, limit: 5)], [(9, 0)])) is none
  expect totals(hourly([bus(1, 1, energy: 1, limit: 5)], [(9, 0)])) == (1, 0, 0)
}

test "other load that's over the capacity by itself gives a certificate" {
  expect totals(hourly([bus(0, 1, energy: 1, limit: 5)], [(9, 0), (9, 11)])) == (0, 0, -2)
}

test "a bottleneck that's only just full isn't a certificate" {
  depot = hourly([bus(0, 1, energy: 5, limit: 5)], [(5, 0)])
  expect check(depot, Bottleneck { has_bus: [true], has_slot: [each(true, false)] }) is none
}

test "there's a certificate exactly when a search finds no schedule" (tiny: Tiny) {
  depot = tiny.depot()
  expect (find(depot) is none) == (samples.least_cost_by_search(depot) is not none)
}

test "a cabinet that's one watt-hour too small gives a certificate" {
  buses = List.filled(2, bus(0, 2, energy: 5, limit: 9, cabinet: 0))
  slots = [(99, 0), (99, 0)]
  expect find(hourly(buses, slots, cabinets: [5])) is none
  expect find(hourly(buses + [bus(1, 2, energy: 1, limit: 1, cabinet: 0)], slots, cabinets: [5]))
      is some(found)
    and (found.needed, found.from_cabinets, found.shortfall()) == (11, 10, 1)
}

test "with cabinets too, there's a certificate exactly when a search finds no schedule" (
  tiny: TinyShared,
) {
  depot = tiny.depot()
  expect (find(depot) is none) == (samples.least_cost_by_search(depot) is not none)
}

fn subsets(size: Size) -> List<List<Bool>> {
  List.filled_by(1 << size, bits => List.filled_by(size, i => (bits >> i) % 2 == 1))
}

// Unlike a Bottleneck, it can list any cabinet in any slot.
data Group { has_bus: List<Bool>, has_slot: List<Bool>, has_cabinet: List<List<Bool>> }

fn as_group(depot: Depot, found: Bottleneck) -> Group {
  var has_cabinet = depot.cabinet_grid(false)
  for p, place in depot.places.all { has_cabinet[place.cabinet][place.slot] = found.has_place[p] }

  Group { has_bus: found.has_bus, has_slot: found.has_slot, has_cabinet }
}

// Sorts the largest shortfall first, and then the fewest buses, full slots and cabinet rows. It's
// none if a cabinet row is in a full slot.
fn rank(depot: Depot, group: Group) -> (Int, Int, Int, Int)? {
  var surplus = 0, rows = 0
  for t, slot in depot.slots {
    if group.has_slot[t] { surplus += slot.capacity - slot.other_load }
    for c, cabinet in depot.cabinets {
      if not group.has_cabinet[c][t] { continue }
      if group.has_slot[t] { return none }
      surplus += cabinet.limit
      rows += 1
    }
  }

  for b, each_bus in depot.buses {
    if not group.has_bus[b] { continue }
    surplus -= each_bus.need(depot.slot_minutes)
    for t in each_bus.arrival..each_bus.departure {
      is_listed = each_bus.cabinet is some(c) and group.has_cabinet[c][t]
      if not is_listed and not group.has_slot[t] { surplus += each_bus.limit }
    }
  }

  (surplus, group.has_bus.count(is_in => is_in), group.has_slot.count(is_in => is_in), rows)
}

test "no certificate shows more, or as much with fewer buses, slots or cabinet rows" (
  tiny: TinyShared,
) {
  depot = tiny.depot()
  if depot.slots.any(slot => slot.other_load > slot.capacity) { return }
  found = find(depot) else return
  listed = as_group(depot, found.bottleneck)
  own = rank(depot, listed) else panic("a cabinet row is in a full slot")
  expect own.0 == -found.shortfall()
  for marks in subsets(12) {
    other = Group {
      has_bus: marks[..3],
      has_slot: marks[3..6],
      has_cabinet: [marks[6..9], marks[9..]],
    }

    if rank(depot, other) is some(theirs) { expect own < theirs or other == listed }
  }
}
