// Turns the solver's floats into whole watts, without shorting a bus or breaking a limit.
//
// Rounding each number alone would do both. But in a flow with whole supplies, there's always a way
// to round every arc up or down that keeps every balance, and a maximum flow finds it.
import ./certificate
import ./depot { Depot }
import ./flow { Bounds }
import ./relaxation { Relaxed }
import ./schedule {
  Schedule, charging, is_within_chargers, is_within_limits, overcharges_none, unmet,
}

// These two return the nearest number from `low` to `high`, since a solver that has stalled may
// propose anything.
fn round_down(value: F64, low: Int, high: Int) -> Int {
  proved require low <= high
  claim low <= result <= high
  claim never panics

  value.floor().to_int_clamped(low, high)
}

fn round_up(value: F64, low: Int, high: Int) -> Int {
  proved require low <= high
  claim low <= result <= high
  claim never panics

  value.ceil().to_int_clamped(low, high)
}

// There's a number for each bus in each slot of its stay.
pub spec fn has_rows(power: [List<F64>], depot: Depot) -> Bool {
  power.size == depot.buses.size and every b, bus in depot.buses { power[b].size == bus.stay() }
}

// There's a level for each bus, each slot and each place.
pub spec fn has_levels(relaxed: Relaxed, depot: Depot) -> Bool {
  relaxed.slot_levels.size == depot.slots.size
    and relaxed.bus_levels.size == depot.buses.size
    and relaxed.place_levels.size == depot.places.all.size
}

// Returns a schedule that's close to the solver's. If the depot is feasible, it meets the rules
// however wrong the solver is.
pub fn round(depot: Depot, relaxed: Relaxed) -> Schedule {
  proved require not depot.is_overloaded() and has_rows(relaxed.power, depot)
  proved require has_levels(relaxed, depot)
  claim is_within_limits(depot, result) and overcharges_none(depot, result)
  claim if schedule.is_feasible(depot) {
    schedule.is_valid(depot, result) and schedule.is_exact(depot, result)
  }

  claim never panics

  power = settled(depot, relaxed)
  var plan = rounded_down(depot, power)

  // A cabinet that's above its slot's tier is full in the flattest schedule. Those are filled first
  // and then held, or their buses' odd watts could end up in dearer slots.
  is_held = dear_places(depot, relaxed)
  nearby = Bounds { low: plan, high: rounded_up(depot, power, plan), is_held }
  if is_held.has(true) {
    _ = fill(depot, edit plan, only_held(depot, nearby), slot_totals(depot, power))
  }

  // The loads in a tier are all within a watt of it. Raising them a watt at a time fills the
  // cheapest slots first.
  if fill(depot, edit plan, nearby, tier_totals(depot, relaxed, -1.0)) { return plan }
  if fill(depot, edit plan, nearby, tier_totals(depot, relaxed, 0.0)) { return plan }
  if fill(depot, edit plan, nearby, tier_totals(depot, relaxed, 1.0)) { return plan }

  // The solver's answer was off, so allow more: its own totals, then any power, and then any total.
  totals = slot_totals(depot, relaxed.power)
  if fill(depot, edit plan, nearby, totals) { return plan }
  anywhere = flow.charger_bounds(depot)
  if fill(depot, edit plan, anywhere, totals) { return plan }
  headroom = depot.slots.map(slot => slot.headroom())
  if flow.top_up(depot, edit plan, anywhere, headroom) is some(cut) {
    proof certificate.cut_is_the_obstacle(depot, plan, anywhere, headroom, cut)
  }

  plan
}

// Tops up each slot to at most its total, rounded up. Returns true if no bus is still short.
fn fill(depot: Depot, edit plan: Schedule, bounds: Bounds, totals: [F64]) -> Bool {
  proved require is_within_limits(depot, plan) and overcharges_none(depot, plan)
  proved require flow.is_between(depot, plan, bounds) and is_within_chargers(depot, bounds.high)
  proved require totals.size == depot.slots.size
  claim is_within_limits(depot, plan) and overcharges_none(depot, plan)
  claim flow.is_between(depot, plan, bounds)
  claim result == every b in 0..depot.buses.size { unmet(depot, plan, b) == 0 }
  claim never panics

  proof schedule.partial_sums_are_less(depot, plan)
  used = schedule.charging_by_slot(depot, plan)
  ceilings = List.filled_by(used.size, t => round_up(totals[t], used[t], depot.slots[t].headroom()))
  flow.top_up(depot, edit plan, bounds, ceilings) is none
}

// Levels are grouped by a whole number that's near them. Equal levels mustn't be parted by the
// solver's error, so the line between two tiers is far from every simple fraction.
fn tier(level: F64) -> F64 { (level + 0.381_966_011).floor() }

// What the buses draw in each slot if its load is `offset` above its tier.
fn tier_totals(depot: Depot, relaxed: Relaxed, offset: F64) -> List<F64> {
  List.filled_by(depot.slots.size, t => {
    tier(relaxed.slot_levels[t]) + offset - F64(depot.slots[t].other_load)
  })
}

// Marks each place whose tier is above its slot's.
fn dear_places(depot: Depot, relaxed: Relaxed) -> List<Bool> {
  proved require has_levels(relaxed, depot)
  claim never panics

  List.filled_by(depot.places.all.size, p => {
    tier(relaxed.place_levels[p]) > tier(relaxed.slot_levels[depot.places.all[p].slot])
  })
}

// At an outlet of another tier, a bus draws nothing or its limit. Those powers are made whole, so
// that rounding moves no energy between tiers. A power's size can't tell which they are, since a
// watt that's shared among thousands of slots is as small as the solver's error.
fn settled(depot: Depot, relaxed: Relaxed) -> List<List<F64>> {
  proved require has_rows(relaxed.power, depot) and has_levels(relaxed, depot)
  claim has_rows(result, depot)
  claim never panics

  var power = copy relaxed.power
  for b, bus in depot.buses {
    for k, watts in relaxed.power[b] {
      level = if bus.cabinet is none {
        relaxed.slot_levels[bus.arrival + k]
      } else {
        relaxed.place_levels[depot.place(b, bus.arrival + k)]
      }

      if tier(level) != tier(relaxed.bus_levels[b]) { power[b][k] = watts.round() }
    }
  }

  power
}

fn slot_totals(depot: Depot, power: [List<F64>]) -> List<F64> {
  proved require has_rows(power, depot)
  claim result.size == depot.slots.size
  claim never panics

  var totals = List.filled(depot.slots.size, 0.0)
  for b, bus in depot.buses {
    for k, watts in power[b] { totals[bus.arrival + k] += watts }
  }

  totals
}

// Rounds each power down, and further if a bus, a cabinet or a slot would otherwise get too much.
fn rounded_down(depot: Depot, power: [List<F64>]) -> Schedule {
  proved require not depot.is_overloaded() and has_rows(power, depot)
  claim is_within_limits(depot, result) and overcharges_none(depot, result)
  claim never panics

  var plan = schedule.idle(depot), room = depot.slots.map(slot => slot.headroom())
  var place_room = depot.limit_by_place()
  for b, bus in depot.buses {
    invariant is_within_chargers(depot, plan) and overcharges_none(depot, plan)
    invariant is_room_left(room, depot, plan) and is_place_room_left(place_room, depot, plan)
    invariant every later in b..depot.buses.size {
      every watts in plan.power[later] { watts == 0 }
    }

    var missing: Int = bus.need(depot.slot_minutes)
    for k, watts in power[b] {
      invariant is_within_chargers(depot, plan) and overcharges_none(depot, plan)

      invariant every later in k..plan.power[b].size { plan.power[b][later] == 0 }
      invariant is_room_left(room, depot, plan) and is_place_room_left(place_room, depot, plan)
      invariant missing == unmet(depot, plan, b)

      t = bus.arrival + k
      var most = min(bus.limit, min(missing, room[t]))
      if bus.cabinet is not none { most = min(most, place_room[depot.place(b, t)]) }
      whole = round_down(watts, 0, most)
      spec before = plan
      plan.power[b][k] = whole
      proof schedule.one_power_differs(depot, before, plan, b, k)
      missing -= whole
      room[t] -= whole
      if bus.cabinet is not none { place_room[depot.place(b, t)] -= whole }
    }
  }

  proof schedule.only_places_matter(depot, plan)
  plan
}

spec fn is_room_left(room: [Int], depot: Depot, plan: Schedule) -> Bool {
  room.size == depot.slots.size and every t, slot in depot.slots {
    room[t] >= 0 and room[t] == slot.headroom() - charging(depot, plan, t)
  }
}

spec fn is_place_room_left(room: [Int], depot: Depot, plan: Schedule) -> Bool {
  room.size == depot.places.all.size
    and every p, left in room { left >= 0 and left == schedule.room_at(depot, plan, p) }
}

// Rounds each power up, to no less than it is in `low`.
fn rounded_up(depot: Depot, power: [List<F64>], low: Schedule) -> Schedule {
  proved require is_within_chargers(depot, low) and has_rows(power, depot)
  claim is_within_chargers(depot, result)
  claim flow.is_between(depot, low, Bounds { low, high: result })
  claim never panics

  var high = copy low
  for b, bus in depot.buses {
    for k, watts in power[b] {
      high.power[b][k] = round_up(watts, low.power[b][k], bus.limit)
    }
  }

  high
}

// Narrows the bounds, so that a power can only rise where its cabinet is held.
fn only_held(depot: Depot, bounds: Bounds) -> Bounds {
  proved require flow.is_between(depot, bounds.low, bounds)
  claim result.low == bounds.low and flow.is_between(depot, result.high, bounds)
  claim never panics

  var high = copy bounds.low
  for b, bus in depot.buses {
    for k, most in bounds.high.power[b] {
      if flow.is_marked(depot, bounds.is_held, b, bus.arrival + k) { high.power[b][k] = most }
    }
  }

  Bounds { low: bounds.low, high }
}
