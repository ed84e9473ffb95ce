// Adds up a schedule, and tests it against the rules. Each function is proved to agree with the
// definitions in schedule.stet and sums.stet.
part of schedule

pub fn idle(depot: Depot) -> Schedule {
  claim has_shape(depot, result)
  claim every row in result.power {
    row.sum() == 0 and every power in row { power == 0 }
  }

  claim every t in 0..depot.slots.size { charging(depot, result, t) == 0 }
  claim every c in 0..depot.cabinets.size {
    every t in 0..depot.slots.size { cabinet_charging(depot, result, c, t) == 0 }
  }

  Schedule { power: depot.buses.map(bus => List.filled(bus.stay(), 0)) }
}

// Returns what all of the buses draw in each slot.
pub fn charging_by_slot(depot: Depot, schedule: Schedule) -> List<Int> {
  require has_shape(depot, schedule)
  claim result.size == depot.slots.size
  claim every t in 0..result.size { result[t] == charging(depot, schedule, t) }

  var totals = List.filled(depot.slots.size, 0)
  for b, bus in depot.buses {
    invariant every t, total in totals { total == drawn_by(depot, schedule, b, t) }

    prove every t in 0..totals.size {
      drawn_by(depot, schedule, b + 1, t) == totals[t] + draw(bus, schedule.power[b], t)
    }

    add_row(edit totals, bus, schedule.power[b])
  }

  totals
}

// Returns the feeder's load in each slot, which includes the site's other load.
pub fn load_by_slot(depot: Depot, schedule: Schedule) -> List<Int> {
  require has_shape(depot, schedule)
  claim result.size == depot.slots.size
  claim every t, slot in depot.slots { result[t] == slot.other_load + charging(depot, schedule, t) }

  var loads = charging_by_slot(depot, schedule)
  for t, slot in depot.slots { loads[t] += slot.other_load }
  loads
}

// A job with no slots has a peak of 0.
pub fn peak(loads: [Int]) -> Int { loads.max() else 0 }

// Returns what each cabinet's buses draw in each slot.
pub fn charging_by_cabinet(depot: Depot, schedule: Schedule) -> List<List<Int>> {
  require has_shape(depot, schedule)
  claim depot.is_cabinet_grid(result)
  claim every c, row in result {
    every t, total in row { total == cabinet_charging(depot, schedule, c, t) }
  }

  var totals = depot.cabinet_grid(0)
  for b, bus in depot.buses {
    invariant every c, row in totals {
      every t, total in row { total == drawn_from(depot, schedule, c, b, t) }
    }

    if bus.cabinet is some(c) { add_row(edit totals[c], bus, schedule.power[b]) }
  }

  totals
}

// Returns what each cabinet could still give in each of its places.
pub fn room_by_place(depot: Depot, schedule: Schedule) -> List<Int> {
  require has_shape(depot, schedule)
  claim result.size == depot.places.all.size
  claim every p, room in result { room == room_at(depot, schedule, p) }

  var rooms = depot.limit_by_place()
  for b, bus in depot.buses {
    invariant rooms.size == depot.places.all.size
    invariant every p, room in rooms { room == room_after(depot, schedule, b, p) }

    proof one_more_at_places(depot, schedule, b)
    if bus.cabinet is none { continue }
    start = depot.places.starts[b]
    for k, power in schedule.power[b] {
      invariant rooms.size == depot.places.all.size
      invariant every p, room in rooms {
        room == room_after(depot, schedule, if start <= p < start + k { b + 1 } else { b }, p)
      }

      rooms[start + k] -= power
    }
  }

  rooms
}

fn add_row(edit totals: [Int], bus: Bus, row: [Int]) {
  claim every t in 0..totals.size { totals[t] == (old totals)[t] + draw(bus, row, t) }

  for k, power in row {
    invariant every t, total in totals {
      total == (old totals)[t] + if t < bus.arrival + k { draw(bus, row, t) } else { 0 }
    }

    totals[bus.arrival + k] += power
  }
}

// Tests a schedule against every rule, in exact arithmetic.
pub fn meets_rules(depot: Depot, schedule: Schedule) -> Bool {
  claim result == (is_valid(depot, schedule) and is_exact(depot, schedule))

  if schedule.power.size != depot.buses.size { return false }
  for b, bus in depot.buses {
    row = schedule.power[b]
    if row.size != bus.stay() or row.any(power => power < 0 or power > bus.limit) { return false }
    if row.sum() != bus.need(depot.slot_minutes) { return false }
  }

  totals = charging_by_slot(depot, schedule)
  for t, slot in depot.slots {
    if totals[t] > slot.headroom() { return false }
  }

  proof only_places_matter(depot, schedule)
  room_by_place(depot, schedule).all(room => room >= 0)
}

pub fn cost(depot: Depot, schedule: Schedule) -> i128 {
  claim result == cost_of(depot, schedule)

  var sum: i128 = 0
  for load in load_by_slot(depot, schedule) { sum += i128(load) * load }
  sum
}
