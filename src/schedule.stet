// What a schedule is, which rules it has to meet, and what it costs.
import ./depot { Bus, Depot, own_places }

// `power[b][k]` is the watts that bus b draws in the kth slot of its stay. So a schedule has no way
// to charge a bus that's away.
pub data Schedule { power: List<List<Int>> }

pub fn idle(depot: Depot) -> Schedule {
  claim has_shape(depot, result)
  claim every row in result.power {
    row.sum() == 0 and every power in row { power == 0 }
  }

  claim every t in 0..depot.slots.size { charging(depot, result, t) == 0 }
  claim every c in 0..depot.cabinets.size {
    every t in 0..depot.slots.size { cabinet_charging(depot, result, c, t) == 0 }
  }

  Schedule { power: depot.buses.map(bus => List.filled(bus.stay(), 0)) }
}

// What a bus with this row of a schedule draws in one of the site's slots.
pub spec fn draw(bus: Bus, row: [Int], slot: Int) -> Int { row.get(slot - bus.arrival) else 0 }

// What the first `count` buses draw together in a slot.
pub spec fn drawn_by(depot: Depot, schedule: Schedule, count: Int, slot: Int) -> Int {
  range_list(0, count).sum(b => {
    if 0 <= b < depot.buses.size and b < schedule.power.size {
      draw(depot.buses[b], schedule.power[b], slot)
    } else {
      0
    }
  })
}

pub spec fn charging(depot: Depot, schedule: Schedule, slot: Int) -> Int {
  drawn_by(depot, schedule, depot.buses.size, slot)
}

// What those of the first `count` buses that are on cabinet c draw together in a slot.
pub spec fn drawn_from(depot: Depot, schedule: Schedule, c: Int, count: Int, slot: Int) -> Int {
  range_list(0, count).sum(b => {
    if depot.buses.get(b) is some(bus) and bus.is_on(c) {
      power_at(depot, schedule, b, slot)
    } else {
      0
    }
  })
}

pub spec fn cabinet_charging(depot: Depot, schedule: Schedule, c: Int, slot: Int) -> Int {
  drawn_from(depot, schedule, c, depot.buses.size, slot)
}

pub spec fn is_within_cabinets(depot: Depot, schedule: Schedule) -> Bool {
  every c, cabinet in depot.cabinets {
    every t in 0..depot.slots.size { cabinet_charging(depot, schedule, c, t) <= cabinet.limit }
  }
}

// What the cabinet at place p could still give in that slot, once the first `count` buses have
// drawn.
pub spec fn room_after(depot: Depot, schedule: Schedule, count: Int, p: Int) -> Int {
  place = depot.places.all.get(p) else return 0
  cabinet = depot.cabinets.get(place.cabinet) else return 0
  cabinet.limit - drawn_from(depot, schedule, place.cabinet, count, place.slot)
}

pub spec fn room_at(depot: Depot, schedule: Schedule, p: Int) -> Int {
  room_after(depot, schedule, depot.buses.size, p)
}

// There's a power for each bus in each slot of its stay.
pub spec fn has_shape(depot: Depot, schedule: Schedule) -> Bool {
  schedule.power.size == depot.buses.size
    and every b, bus in depot.buses { schedule.power[b].size == bus.departure - bus.arrival }
}

// How far bus b is from its need, in watt-slots. It's negative if the bus is overcharged.
pub spec fn unmet(depot: Depot, schedule: Schedule, b: Int) -> Int {
  bus = depot.buses.get(b) else return 0
  row = schedule.power.get(b) else return 0
  bus.need(depot.slot_minutes) - row.sum()
}

// The bus gets its full energy during its stay, and stays within its charger's limit.
pub spec fn serves(row: [Int], bus: Bus, slot_minutes: Int) -> Bool {
  row.size == bus.departure - bus.arrival
    and (every power in row { 0 <= power <= bus.limit })
    and row.sum() * slot_minutes >= bus.energy * 60
}

pub spec fn is_valid(depot: Depot, schedule: Schedule) -> Bool {
  schedule.power.size == depot.buses.size
    and (every b, bus in depot.buses { serves(schedule.power[b], bus, depot.slot_minutes) })
    and is_within_cabinets(depot, schedule)
    and every t, slot in depot.slots {
      slot.other_load + charging(depot, schedule, t) <= slot.capacity
    }
}

pub spec fn is_feasible(depot: Depot) -> Bool {
  any schedule: Schedule { is_valid(depot, schedule) }
}

// No bus gets more than its energy, rounded up. Where the site exports power, overcharging would
// flatten the load, so schedules are only compared with others that don't.
pub spec fn is_exact(depot: Depot, schedule: Schedule) -> Bool {
  schedule.power.size == depot.buses.size
    and every b, bus in depot.buses { schedule.power[b].sum() == bus.need(depot.slot_minutes) }
}

// Each bus gets at least its need, and at most that rounded up to a multiple of `step`.
pub spec fn is_exact_to(depot: Depot, schedule: Schedule, step: Int) -> Bool {
  step >= 1 and schedule.power.size == depot.buses.size and every b, bus in depot.buses {
    need = bus.need(depot.slot_minutes)
    need <= schedule.power[b].sum() <= need.ceil_div(step) * step
  }
}

pub spec fn is_within_chargers(depot: Depot, schedule: Schedule) -> Bool {
  has_shape(depot, schedule) and every b, row in schedule.power {
    every power in row { 0 <= power <= depot.buses[b].limit }
  }
}

// It keeps the chargers', the cabinets' and the feeder's limits, but may leave buses short.
pub spec fn is_within_limits(depot: Depot, schedule: Schedule) -> Bool {
  is_within_chargers(depot, schedule)
    and is_within_cabinets(depot, schedule)
    and every t, slot in depot.slots {
      slot.other_load + charging(depot, schedule, t) <= slot.capacity
    }
}

pub spec fn overcharges_none(depot: Depot, schedule: Schedule) -> Bool {
  every b in 0..depot.buses.size { unmet(depot, schedule, b) >= 0 }
}

// The total that the buses go without, in watt-slots.
pub spec fn shortage(depot: Depot, schedule: Schedule) -> Int {
  range_list(0, depot.buses.size).sum(b => max(unmet(depot, schedule, b), 0))
}

// What bus b draws in slot t.
pub spec fn power_at(depot: Depot, schedule: Schedule, b: Int, t: Int) -> Int {
  bus = depot.buses.get(b) else return 0
  row = schedule.power.get(b) else return 0
  draw(bus, row, t)
}

// Changing one power changes the totals of its own slot and its own cabinet there, and no other.
pub proof fn one_power_differs(depot: Depot, before: Schedule, after: Schedule, b: Int, k: Int) {
  require has_shape(depot, before), has_shape(depot, after)
  require 0 <= b < depot.buses.size, 0 <= k < before.power[b].size
  require after.power
    == before.power.with_item_at(b, before.power[b].with_item_at(k, after.power[b][k]))

  spec change = after.power[b][k] - before.power[b][k]
  claim every t in 0..depot.slots.size {
    charging(depot, after, t) - charging(depot, before, t)
      == if t == depot.buses[b].arrival + k { change } else { 0 }
  } by {
    one_row_differs(depot, before, after, b, t, depot.buses.size)
  }

  spec bus = depot.buses[b]
  claim every c in 0..depot.cabinets.size {
    every t in 0..depot.slots.size {
      cabinet_charging(depot, after, c, t) - cabinet_charging(depot, before, c, t)
        == if bus.is_on(c) and t == bus.arrival + k { change } else { 0 }
    }
  } by {
    one_row_differs(depot, before, after, b, t, depot.buses.size)
  }
}

proof fn one_row_differs(
  depot: Depot,
  before: Schedule,
  after: Schedule,
  b: Int,
  t: Int,
  count: Int,
) {
  require has_shape(depot, before), has_shape(depot, after), 0 <= b < depot.buses.size
  require every other in 0..depot.buses.size {
    other == b or before.power[other] == after.power[other]
  }

  decreases count
  claim drawn_by(depot, after, count, t) - drawn_by(depot, before, count, t)
    == if b < count { power_at(depot, after, b, t) - power_at(depot, before, b, t) } else { 0 }
  claim every c in 0..depot.cabinets.size {
    drawn_from(depot, after, c, count, t) - drawn_from(depot, before, c, count, t)
      == if b < count and depot.buses[b].is_on(c) {
        power_at(depot, after, b, t) - power_at(depot, before, b, t)
      } else {
        0
      }
  }

  if count > 0 { one_row_differs(depot, before, after, b, t, count - 1) }
}

// So if a schedule's totals fit in an Int, adding it up can't overflow.
pub proof fn partial_sums_are_less(depot: Depot, schedule: Schedule) {
  require has_shape(depot, schedule),
    every row in schedule.power {
      every power in row { power >= 0 }
    }

  claim every row in schedule.power {
    every k in 0..=row.size { 0 <= row[..k].sum() <= row.sum() }
  }

  claim every t in 0..depot.slots.size {
    every count in 0..=depot.buses.size {
      0 <= drawn_by(depot, schedule, count, t) <= charging(depot, schedule, t)
    }
  }

  claim every c in 0..depot.cabinets.size {
    every t in 0..depot.slots.size {
      every count in 0..=depot.buses.size {
        0 <= drawn_from(depot, schedule, c, count, t) <= cabinet_charging(depot, schedule, c, t)
      }
    }
  }
}

// A bus only takes from the room in its own places.
proof fn one_more_at_places(depot: Depot, schedule: Schedule, b: Int) {
  require has_shape(depot, schedule), 0 <= b < depot.buses.size
  claim every p in 0..depot.places.all.size {
    room_after(depot, schedule, b, p) - room_after(depot, schedule, b + 1, p)
      == if depot.is_own_place(b, p) { schedule.power[b][p - depot.places.starts[b]] } else { 0 }
  }

  own_places(depot, b)
}

// Nothing is drawn from a cabinet where it has no place, so only its places can be overloaded.
pub proof fn only_places_matter(depot: Depot, schedule: Schedule) {
  require has_shape(depot, schedule)
  claim is_within_cabinets(depot, schedule)
    == every p in 0..depot.places.all.size { room_at(depot, schedule, p) >= 0 }

  prove every c, cabinet in depot.cabinets {
    every t in 0..depot.slots.size {
      cabinet_charging(depot, schedule, c, t)
        == if depot.places.find(c, t) is some(p) {
          cabinet.limit - room_at(depot, schedule, p)
        } else {
          0
        }
    }
  } by {
    if depot.places.find(c, t) is none { nothing_is_drawn(depot, schedule, c, t, depot.buses.size) }
  }
}

proof fn nothing_is_drawn(depot: Depot, schedule: Schedule, c: Int, t: Int, count: Int) {
  require has_shape(depot, schedule), depot.places.find(c, t) is none, count <= depot.buses.size
  decreases count
  claim drawn_from(depot, schedule, c, count, t) == 0

  if count > 0 {
    nothing_is_drawn(depot, schedule, c, t, count - 1)
    bus = depot.buses[count - 1]
    prove if bus.is_on(c) and bus.arrival <= t < bus.departure {
      depot.places.all.get(depot.places.starts[count - 1] + (t - bus.arrival)) is some(own)
        and own.cabinet == c
        and own.slot == t
    }
  }
}

// Returns what all of the buses draw in each slot.
pub fn charging_by_slot(depot: Depot, schedule: Schedule) -> List<Int> {
  require schedule.power.size == depot.buses.size
  require every b, bus in depot.buses { schedule.power[b].size == bus.stay() }
  claim result.size == depot.slots.size
  claim every t in 0..result.size { result[t] == charging(depot, schedule, t) }

  var totals = List.filled(depot.slots.size, 0)
  for b, bus in depot.buses {
    invariant every t, total in totals { total == drawn_by(depot, schedule, b, t) }

    prove every t in 0..totals.size {
      drawn_by(depot, schedule, b + 1, t) == totals[t] + draw(bus, schedule.power[b], t)
    }

    add_row(edit totals, bus, schedule.power[b])
  }

  totals
}

// Returns what each cabinet's buses draw in each slot.
pub fn charging_by_cabinet(depot: Depot, schedule: Schedule) -> List<List<Int>> {
  require schedule.power.size == depot.buses.size
  require every b, bus in depot.buses { schedule.power[b].size == bus.stay() }
  claim depot.is_cabinet_grid(result)
  claim every c, row in result {
    every t, total in row { total == cabinet_charging(depot, schedule, c, t) }
  }

  var totals = depot.cabinet_grid(0)
  for b, bus in depot.buses {
    invariant every c, row in totals {
      every t, total in row { total == drawn_from(depot, schedule, c, b, t) }
    }

    if bus.cabinet is some(c) { add_row(edit totals[c], bus, schedule.power[b]) }
  }

  totals
}

// Returns what each cabinet could still give in each of its places.
pub fn room_by_place(depot: Depot, schedule: Schedule) -> List<Int> {
  require schedule.power.size == depot.buses.size
  require every b, bus in depot.buses { schedule.power[b].size == bus.stay() }
  claim result.size == depot.places.all.size
  claim every p, room in result { room == room_at(depot, schedule, p) }

  var rooms = depot.limit_by_place()
  for b, bus in depot.buses {
    invariant rooms.size == depot.places.all.size
    invariant every p, room in rooms { room == room_after(depot, schedule, b, p) }

    proof one_more_at_places(depot, schedule, b)
    if bus.cabinet is none { continue }
    start = depot.places.starts[b]
    for k, power in schedule.power[b] {
      invariant rooms.size == depot.places.all.size
      invariant every p, room in rooms {
        room == room_after(depot, schedule, if start <= p < start + k { b + 1 } else { b }, p)
      }

      rooms[start + k] -= power
    }
  }

  rooms
}

fn add_row(edit totals: [Int], bus: Bus, row: [Int]) {
  claim every t in 0..totals.size { totals[t] == (old totals)[t] + draw(bus, row, t) }

  for k, power in row {
    invariant every t, total in totals {
      total == (old totals)[t] + if t < bus.arrival + k { draw(bus, row, t) } else { 0 }
    }

    totals[bus.arrival + k] += power
  }
}

// Tests a schedule against every rule, in exact arithmetic.
pub fn meets_rules(depot: Depot, schedule: Schedule) -> Bool {
  claim result == (is_valid(depot, schedule) and is_exact(depot, schedule))

  if schedule.power.size != depot.buses.size { return false }
  for b, bus in depot.buses {
    row = schedule.power[b]
    if row.size != bus.stay() or row.any(power => power < 0 or power > bus.limit) { return false }
    if row.sum() != bus.need(depot.slot_minutes) { return false }
  }

  totals = charging_by_slot(depot, schedule)
  for t, slot in depot.slots {
    if totals[t] > slot.headroom() { return false }
  }

  proof only_places_matter(depot, schedule)
  room_by_place(depot, schedule).all(room => room >= 0)
}

pub spec fn squared_load(depot: Depot, schedule: Schedule, t: Int) -> Int {
  slot = depot.slots.get(t) else return 0
  load = slot.other_load + charging(depot, schedule, t)
  load * load
}

// The sum of the feeder's squared load over all slots, in square watts.
pub spec fn cost_of(depot: Depot, schedule: Schedule) -> Int {
  range_list(0, depot.slots.size).sum(t => squared_load(depot, schedule, t))
}

pub fn cost(depot: Depot, schedule: Schedule) -> i128 {
  claim result == cost_of(depot, schedule)

  totals = charging_by_slot(depot, schedule)
  var sum: i128 = 0
  for t, slot in depot.slots {
    load = i128(slot.other_load + totals[t])
    sum += load * load
  }

  sum
}
