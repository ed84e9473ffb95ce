// Turns the solver's floats into whole watts, without shorting a bus or breaking a limit.
//
// Rounding each number alone would do both. But in a flow with whole supplies, there's always a way
// to round every arc up or down that keeps every balance, and a maximum flow finds it.
import ./depot { Depot }
import ./flow { Bounds }
import ./schedule { Schedule }

// A float this close to a whole number is taken to be that number. It's above the solver's error,
// and isn't a simple fraction, which an exact answer could land on.
const noise = 0.000_731

// These two return the nearest number from `low` to `high`, since a solver that has stalled may
// propose anything.
pub fn round_down(value: F64, low: Int, high: Int) -> Int {
  (value + noise).floor().to_int_clamped(low, high)
}

fn round_up(value: F64, low: Int, high: Int) -> Int {
  (value - noise).ceil().to_int_clamped(low, high)
}

// Returns a schedule that's close to `power`. If the depot is feasible, it meets the rules however
// wrong `power` is.
pub fn round(depot: Depot, power: [List<F64>]) -> Schedule {
  var plan = rounded_down(depot, power), highs = schedule.idle(depot)
  var totals = List.filled(depot.slots.size, 0.0)
  for b, bus in depot.buses {
    for k, watts in power[b] {
      highs.power[b][k] = round_up(watts, plan.power[b][k], bus.limit)
      totals[bus.arrival + k] += watts
    }
  }

  headroom = depot.slots.map(slot => slot.headroom())
  used = schedule.charging_by_slot(depot, plan)
  floors = List.filled_by(totals.size, t => round_down(totals[t], used[t], headroom[t]))
  ceilings = List.filled_by(totals.size, t => round_up(totals[t], floors[t], headroom[t]))

  // Filling every slot to its floor first keeps each total within a watt of the solver's.
  nearby = Bounds { low: plan, high: highs }
  if flow.top_up(depot, edit plan, nearby, floors) is none { return plan }
  if flow.top_up(depot, edit plan, nearby, ceilings) is none { return plan }

  // The solver's answer was off, so allow more: first any power, and then any total.
  anywhere = flow.charger_bounds(depot)
  if flow.top_up(depot, edit plan, anywhere, ceilings) is none { return plan }
  _ = flow.top_up(depot, edit plan, anywhere, headroom)
  plan
}

// Rounds each power down, and further if a bus or a slot would otherwise get too much.
fn rounded_down(depot: Depot, power: [List<F64>]) -> Schedule {
  var plan = schedule.idle(depot), room = depot.slots.map(slot => slot.headroom())
  for b, bus in depot.buses {
    var unmet: Int = bus.need(depot.slot_minutes)
    for k, watts in power[b] {
      whole = round_down(watts, 0, min(bus.limit, min(unmet, room[bus.arrival + k])))
      plan.power[b][k] = whole
      unmet -= whole
      room[bus.arrival + k] -= whole
    }
  }

  plan
}
