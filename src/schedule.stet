// What a schedule is, which rules it has to meet, and what it costs. The sums that the rules name
// are defined in sums.stet, and the code that works them out is in totals.stet.
part sums, totals, proofs/schedule

import ./depot { Bus, Depot, own_places, place_in_stay }

// `power[b][k]` is the watts that bus b draws in the kth slot of its stay. So a schedule has no way
// to charge a bus that's away.
pub data Schedule { power: List<List<Int>> }

// Every bus gets its energy, and every charger, every cabinet and the feeder keeps its limit. The
// program's promises rest on this.
pub spec fn is_valid(depot: Depot, schedule: Schedule) -> Bool {
  schedule.power.size == depot.buses.size
    and (every b, bus in depot.buses { serves(schedule.power[b], bus, depot.slot_minutes) })
    and is_within_cabinets(depot, schedule)
    and every t, slot in depot.slots {
      slot.other_load + charging(depot, schedule, t) <= slot.capacity
    }
}

// The bus gets its full energy during its stay, and stays within its charger's limit.
pub spec fn serves(row: [Int], bus: Bus, slot_minutes: Int) -> Bool {
  row.size == bus.departure - bus.arrival
    and (every power in row { 0 <= power <= bus.limit })
    and row.sum() * slot_minutes >= bus.energy * 60
}

pub spec fn is_within_cabinets(depot: Depot, schedule: Schedule) -> Bool {
  every c, cabinet in depot.cabinets {
    every t in 0..depot.slots.size { cabinet_charging(depot, schedule, c, t) <= cabinet.limit }
  }
}

pub spec fn is_feasible(depot: Depot) -> Bool {
  any schedule: Schedule { is_valid(depot, schedule) }
}

// No bus gets more than its energy, rounded up. Where the site exports power, overcharging would
// flatten the load, so schedules are only compared with others that don't.
pub spec fn is_exact(depot: Depot, schedule: Schedule) -> Bool {
  schedule.power.size == depot.buses.size
    and every b, bus in depot.buses { schedule.power[b].sum() == bus.need(depot.slot_minutes) }
}

// Each bus gets at least its need, and at most that rounded up to a multiple of `step`.
pub spec fn is_exact_to(depot: Depot, schedule: Schedule, step: Int) -> Bool {
  step >= 1 and schedule.power.size == depot.buses.size and every b, bus in depot.buses {
    need = bus.need(depot.slot_minutes)
    need <= schedule.power[b].sum() <= need.ceil_div(step) * step
  }
}

// The sum of the feeder's squared load over all slots, in square watts.
pub spec fn cost_of(depot: Depot, schedule: Schedule) -> Int {
  range_list(0, depot.slots.size).sum(t => squared_load(depot, schedule, t))
}

pub spec fn squared_load(depot: Depot, schedule: Schedule, t: Int) -> Int {
  slot = depot.slots.get(t) else return 0
  load = slot.other_load + charging(depot, schedule, t)
  load * load
}

// It keeps the chargers', the cabinets' and the feeder's limits, but may leave buses short.
pub spec fn is_within_limits(depot: Depot, schedule: Schedule) -> Bool {
  is_within_chargers(depot, schedule)
    and is_within_cabinets(depot, schedule)
    and every t, slot in depot.slots {
      slot.other_load + charging(depot, schedule, t) <= slot.capacity
    }
}

pub spec fn is_within_chargers(depot: Depot, schedule: Schedule) -> Bool {
  has_shape(depot, schedule) and every b, row in schedule.power {
    every power in row { 0 <= power <= depot.buses[b].limit }
  }
}

// There's a power for each bus in each slot of its stay. It isn't a spec function, so that a
// `require` can name it.
pub fn has_shape(depot: Depot, schedule: Schedule) -> Bool {
  schedule.power.size == depot.buses.size
    and every b, bus in depot.buses { schedule.power[b].size == bus.departure - bus.arrival }
}

// How far bus b is from its need, in watt-slots. It's negative if the bus is overcharged.
pub spec fn unmet(depot: Depot, schedule: Schedule, b: Int) -> Int {
  bus = depot.buses.get(b) else return 0
  row = schedule.power.get(b) else return 0
  bus.need(depot.slot_minutes) - row.sum()
}

pub spec fn overcharges_none(depot: Depot, schedule: Schedule) -> Bool {
  every b in 0..depot.buses.size { unmet(depot, schedule, b) >= 0 }
}

// The total that the buses go without, in watt-slots.
pub spec fn shortage(depot: Depot, schedule: Schedule) -> Int {
  range_list(0, depot.buses.size).sum(b => max(unmet(depot, schedule, b), 0))
}
