// A job's schedules in steps are just the schedules of the restated job, times 100.
part of steps

spec fn is_restated(depot: Depot, restated: Depot) -> Bool {
  if restated.slot_minutes != 60
      or restated.buses.size != depot.buses.size
      or restated.slots.size != depot.slots.size
      or restated.cabinets.size != depot.cabinets.size {
    return false
  }

  has_buses = every b, bus in restated.buses {
    own = depot.buses[b]
    bus.arrival == own.arrival
      and bus.departure == own.departure
      and bus.cabinet == own.cabinet
      and bus.energy == own.need(depot.slot_minutes).ceil_div(100)
      and bus.limit == own.limit / 100
  }

  has_buses
    and (every t, slot in restated.slots {
      slot.headroom() == depot.slots[t].headroom().floor_div(100)
    })
    and every c, cabinet in restated.cabinets { cabinet.limit == depot.cabinets[c].limit / 100 }
}

spec fn is_scaled_row(watts: [Int], counts: [Int]) -> Bool {
  watts.size == counts.size and every k in 0..watts.size { watts[k] == 100 * counts[k] }
}

spec fn is_scaled(watts: Schedule, counts: Schedule) -> Bool {
  watts.power.size == counts.power.size
    and every b in 0..watts.power.size { is_scaled_row(watts.power[b], counts.power[b]) }
}

proof fn sum_scales(watts: [Int], counts: [Int]) {
  require is_scaled_row(watts, counts)
  decreases watts.size
  claim watts.sum() == 100 * counts.sum()

  if watts.size > 0 {
    sum_scales(watts[..watts.size - 1], counts[..counts.size - 1])
  }
}

proof fn loads_scale(
  depot: Depot,
  restated: Depot,
  watts: Schedule,
  counts: Schedule,
  c: Int,
  t: Int,
  end: Int,
) {
  require is_restated(depot, restated), is_scaled(watts, counts)
  decreases end
  claim schedule.drawn_by(depot, watts, end, t) == 100 * schedule.drawn_by(restated, counts, end, t)
  claim schedule.drawn_from(depot, watts, c, end, t)
    == 100 * schedule.drawn_from(restated, counts, c, end, t)

  if end > 0 { loads_scale(depot, restated, watts, counts, c, t, end - 1) }
}

proof fn same_schedules(depot: Depot, restated: Depot, watts: Schedule, counts: Schedule) {
  require is_restated(depot, restated), is_scaled(watts, counts)
  require watts.power.size == depot.buses.size
  claim is_in_steps(watts)
  claim if is_valid(depot, watts) { is_valid(restated, counts) }
  claim if is_valid(restated, counts) { is_valid(depot, watts) }
  claim if is_exact(restated, counts) { is_exact_to(depot, watts, 100) }

  prove every b in 0..depot.buses.size { watts.power[b].sum() == 100 * counts.power[b].sum() }

  prove every b in 0..depot.buses.size {
    schedule.serves(watts.power[b], depot.buses[b], depot.slot_minutes)
      == schedule.serves(counts.power[b], restated.buses[b], 60)
  }

  prove every t in 0..depot.slots.size {
    schedule.charging(depot, watts, t) == 100 * schedule.charging(restated, counts, t)
  } by {
    loads_scale(depot, restated, watts, counts, 0, t, depot.buses.size)
  }

  prove every c in 0..depot.cabinets.size {
    every t in 0..depot.slots.size {
      schedule.cabinet_charging(depot, watts, c, t)
        == 100 * schedule.cabinet_charging(restated, counts, c, t)
    }
  } by {
    loads_scale(depot, restated, watts, counts, c, t, depot.buses.size)
  }
}

spec fn counts_of(watts: Schedule) -> Schedule {
  claim if is_in_steps(watts) { is_scaled(watts, result) }

  Schedule { power: watts.power.map(row => row.map(power => power / 100)) }
}

proof fn no_table_is_lost(depot: Depot, restated: Depot) {
  require is_restated(depot, restated), not schedule.is_feasible(restated)
  claim every watts: Schedule { not (is_in_steps(watts) and is_valid(depot, watts)) } by {
    if is_in_steps(watts) and is_valid(depot, watts) {
      same_schedules(depot, restated, watts, counts_of(watts))
    }
  }
}

// If a schedule in steps gives each bus just its need, then no need has to be rounded.
proof fn whole_needs(depot: Depot, watts: Schedule) {
  require is_in_steps(watts), is_exact(depot, watts)
  claim every other: Schedule { is_exact_to(depot, other, 100) == is_exact(depot, other) }

  prove every b, bus in depot.buses { bus.need(depot.slot_minutes) % 100 == 0 } by {
    sum_scales(watts.power[b], counts_of(watts).power[b])
  }
}
