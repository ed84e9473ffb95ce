// Turns the solver's floats into whole watts, without shorting a bus or breaking a limit.
//
// Rounding each number alone would do both. But in a flow with whole supplies, there's always a way
// to round every arc up or down that keeps every balance, and a maximum flow finds it.
import ./certificate
import ./depot { Depot }
import ./flow { Bounds }
import ./schedule {
  Schedule, charging, is_within_chargers, is_within_limits, overcharges_none, unmet,
}

// A float this close to a whole number is taken to be that number. It's above the solver's error,
// and isn't a simple fraction, which an exact answer could land on.
const noise = 0.000_731

// These two return the nearest number from `low` to `high`, since a solver that has stalled may
// propose anything.
pub fn round_down(value: F64, low: Int, high: Int) -> Int {
  proved require low <= high
  claim low <= result <= high
  claim never panics

  (value + noise).floor().to_int_clamped(low, high)
}

fn round_up(value: F64, low: Int, high: Int) -> Int {
  proved require low <= high
  claim low <= result <= high
  claim never panics

  (value - noise).ceil().to_int_clamped(low, high)
}

// There's a number for each bus in each slot of its stay.
pub spec fn has_rows(power: [List<F64>], depot: Depot) -> Bool {
  power.size == depot.buses.size and every b, bus in depot.buses { power[b].size == bus.stay() }
}

// Returns a schedule that's close to `power`. If the depot is feasible, it meets the rules however
// wrong `power` is.
pub fn round(depot: Depot, power: [List<F64>]) -> Schedule {
  proved require not depot.is_overloaded() and has_rows(power, depot)
  claim is_within_limits(depot, result) and overcharges_none(depot, result)
  claim if schedule.is_feasible(depot) {
    schedule.is_valid(depot, result) and schedule.is_exact(depot, result)
  }

  claim never panics

  var plan = rounded_down(depot, power)
  totals = slot_totals(depot, power)
  headroom = depot.slots.map(slot => slot.headroom())
  proof schedule.partial_sums_are_less(depot, plan)
  used = schedule.charging_by_slot(depot, plan)
  floors = List.filled_by(totals.size, t => round_down(totals[t], used[t], headroom[t]))
  ceilings = List.filled_by(totals.size, t => round_up(totals[t], floors[t], headroom[t]))

  // Filling every slot to its floor first keeps each total within a watt of the solver's.
  nearby = Bounds { low: plan, high: rounded_up(depot, power, plan) }
  if flow.top_up(depot, edit plan, nearby, floors) is none { return plan }
  if flow.top_up(depot, edit plan, nearby, ceilings) is none { return plan }

  // The solver's answer was off, so allow more: first any power, and then any total.
  anywhere = flow.charger_bounds(depot)
  if flow.top_up(depot, edit plan, anywhere, ceilings) is none { return plan }
  if flow.top_up(depot, edit plan, anywhere, headroom) is some(cut) {
    proof certificate.cut_is_the_obstacle(depot, plan, anywhere, headroom, cut)
  }

  plan
}

fn slot_totals(depot: Depot, power: [List<F64>]) -> List<F64> {
  proved require has_rows(power, depot)
  claim result.size == depot.slots.size
  claim never panics

  var totals = List.filled(depot.slots.size, 0.0)
  for b, bus in depot.buses {
    for k, watts in power[b] { totals[bus.arrival + k] += watts }
  }

  totals
}

// Rounds each power down, and further if a bus or a slot would otherwise get too much.
fn rounded_down(depot: Depot, power: [List<F64>]) -> Schedule {
  proved require not depot.is_overloaded() and has_rows(power, depot)
  claim is_within_limits(depot, result) and overcharges_none(depot, result)
  claim never panics

  var plan = schedule.idle(depot), room = depot.slots.map(slot => slot.headroom())
  for b, bus in depot.buses {
    invariant is_within_chargers(depot, plan) and overcharges_none(depot, plan)
    invariant is_room_left(room, depot, plan)
    invariant every later in b..depot.buses.size {
      every watts in plan.power[later] { watts == 0 }
    }

    var missing: Int = bus.need(depot.slot_minutes)
    for k, watts in power[b] {
      invariant is_within_chargers(depot, plan) and overcharges_none(depot, plan)
      invariant every later in b + 1..depot.buses.size {
        every each_power in plan.power[later] { each_power == 0 }
      }

      invariant every later in k..plan.power[b].size { plan.power[b][later] == 0 }
      invariant missing == unmet(depot, plan, b)

      whole = round_down(watts, 0, min(bus.limit, min(missing, room[bus.arrival + k])))
      spec before = plan
      plan.power[b][k] = whole
      proof schedule.one_power_differs(depot, before, plan, b, k)
      missing -= whole
      room[bus.arrival + k] -= whole
    }
  }

  plan
}

spec fn is_room_left(room: [Int], depot: Depot, plan: Schedule) -> Bool {
  room.size == depot.slots.size and every t, slot in depot.slots {
    room[t] >= 0 and room[t] == slot.headroom() - charging(depot, plan, t)
  }
}

// Rounds each power up, to no less than it is in `low`.
fn rounded_up(depot: Depot, power: [List<F64>], low: Schedule) -> Schedule {
  proved require is_within_chargers(depot, low) and has_rows(power, depot)
  claim is_within_chargers(depot, result)
  claim flow.is_between(depot, low, Bounds { low, high: result })
  claim never panics

  var high = copy low
  for b, bus in depot.buses {
    for k, watts in power[b] {
      high.power[b][k] = round_up(watts, low.power[b][k], bus.limit)
    }
  }

  high
}
