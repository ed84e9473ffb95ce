// A certificate of infeasibility is a group of buses and a group of "full" slots. In the full slots
// the buses get at most the feeder's headroom, and in the others at most their chargers' limits. If
// that comes to less than they need, no schedule exists.
import ./depot { Bus, Depot }
import ./duality
import ./flow { Bottleneck }
import ./schedule { Schedule, is_valid }

// The totals are in watt-slots. Only `check` can make one.
pub type Certificate {
  pub readonly bottleneck: Bottleneck,
  pub readonly needed: Int,
  pub readonly from_chargers: Int,
  pub readonly from_feeder: Int,
}
  claim @needed > @from_chargers + @from_feeder

pub fn Certificate.shortfall(self) -> Int { @needed - @from_chargers - @from_feeder }

// As prices, a group is 1 for each member and 0 for the rest.
spec fn as_prices(group: [Bool]) -> [Int] {
  group.map(is_in => if is_in { 1 } else { 0 })
}

// Counts the slots of a bus's stay in which only its charger holds it back.
pub fn other_slot_count(bus: Bus, is_full: [Bool]) -> Int {
  claim result == duality.discounts(as_prices(is_full), bus.arrival, bus.departure, 1)

  var count = 0
  for t in bus.arrival..bus.departure {
    if not is_full[t] { count += 1 }
  }

  count
}

// Adds up a bottleneck from the depot's own numbers. Returns none unless it rules out a schedule.
pub fn check(depot: Depot, bottleneck: Bottleneck) -> Certificate? {
  require bottleneck.has_bus.size == depot.buses.size
  require bottleneck.has_slot.size == depot.slots.size
  claim every plan: Schedule {
    if result is not none { not is_valid(depot, plan) }
  }

  spec prices = as_prices(bottleneck.has_slot)
  spec values = as_prices(bottleneck.has_bus)
  var needed = 0, from_chargers = 0, from_feeder = 0
  for b, bus in depot.buses {
    invariant needed - from_chargers
      == range_list(0, b).sum(done => duality.least_bill(depot, done, prices, values))

    if bottleneck.has_bus[b] {
      needed += bus.need(depot.slot_minutes)
      from_chargers += bus.limit * other_slot_count(bus, bottleneck.has_slot)
    } else {
      proof nothing_is_below_zero(bottleneck.has_slot, bus.arrival, bus.departure)
    }
  }

  for t, slot in depot.slots {
    invariant from_feeder == headroom_in(depot, bottleneck.has_slot, t)

    if bottleneck.has_slot[t] { from_feeder += slot.headroom() }
  }

  if needed <= from_chargers + from_feeder { return none }
  prove every plan: Schedule { not is_valid(depot, plan) } by {
    if is_valid(depot, plan) {
      duality.fleet_pays_enough(depot, plan, prices, values)
      feeder_limits_bill(depot, plan, bottleneck.has_slot, depot.slots.size)
    }
  }

  Certificate { bottleneck, needed, from_chargers, from_feeder }
}

// The headroom of the full slots before `end`.
spec fn headroom_in(depot: Depot, is_full: [Bool], end: Int) -> Int {
  range_list(0, end).sum(t => {
    if is_full.get(t) == true and depot.slots.get(t) is some(slot) { slot.headroom() } else { 0 }
  })
}

proof fn nothing_is_below_zero(group: [Bool], from: Int, to: Int) {
  claim duality.discounts(as_prices(group), from, to, 0) == 0
}

proof fn feeder_limits_bill(depot: Depot, plan: Schedule, is_full: [Bool], end: Int) {
  require is_valid(depot, plan), end <= depot.slots.size
  decreases end
  claim range_list(0, end).sum(t => duality.slot_bill(depot, plan, as_prices(is_full), t))
    <= headroom_in(depot, is_full, end)

  if end > 0 { feeder_limits_bill(depot, plan, is_full, end - 1) }
}

// Returns a certificate if the depot has no schedule. It uses no floats, and has no tolerance or
// iteration limit.
pub fn find(depot: Depot) -> Certificate? {
  claim every plan: Schedule {
    if result is not none { not is_valid(depot, plan) }
  }

  claim if result is none {
    every slot in depot.slots { slot.headroom() >= 0 }
  }

  check(depot, try find_bottleneck(depot)) else panic("a minimum cut is a certificate")
}

fn find_bottleneck(depot: Depot) -> Bottleneck? {
  headroom = depot.slots.map(slot => slot.headroom())
  if headroom.any(room => room < 0) {
    return Bottleneck {
      has_bus: List.filled(depot.buses.size, false),
      has_slot: headroom.map(room => room < 0),
    }
  }

  var plan = schedule.idle(depot)
  flow.top_up(depot, edit plan, flow.charger_bounds(depot), headroom)
}
