// A certificate of infeasibility is a group of buses, a group of "full" slots, and some cabinets
// that are full in other slots. In the full slots the buses get at most the feeder's headroom, from
// a full cabinet at most its limit, and anywhere else at most their chargers' limits. If that comes
// to less than they need, no schedule exists.
part proofs/certificate

import ./depot { Bus, Depot, place_in_stay }
import ./duality
import ./flow { Bottleneck, Bounds }
import ./schedule { Schedule, is_feasible, is_valid, is_within_limits, shortage, unmet }

// The totals are in watt-slots. Only `check` can make one.
pub type Certificate {
  pub readonly bottleneck: Bottleneck,
  pub readonly needed: Int,
  pub readonly from_chargers: Int,
  pub readonly from_cabinets: Int,
  pub readonly from_feeder: Int,
}
  claim @needed > @from_chargers + @from_cabinets + @from_feeder

// The most that the buses can get.
pub fn Certificate.available(self) -> Int { @from_chargers + @from_cabinets + @from_feeder }

pub fn Certificate.shortfall(self) -> Int { @needed - @available() }

pub spec fn is_in(group: [Bool], index: Int) -> Bool { group.get(index) == true }

pub spec fn is_full_cabinet(depot: Depot, group: Bottleneck, c: Int, t: Int) -> Bool {
  depot.places.find(c, t) is some(p) and is_in(group.has_place, p)
}

// Neither the slot nor the bus's own cabinet is full.
pub spec fn is_other_slot(depot: Depot, bus: Bus, group: Bottleneck, t: Int) -> Bool {
  not is_in(group.has_slot, t)
    and not (bus.cabinet is some(c) and is_full_cabinet(depot, group, c, t))
}

// The slots of a bus's stay in which only its charger holds it back.
pub spec fn other_slots(depot: Depot, bus: Bus, group: Bottleneck) -> Int {
  range_list(bus.arrival, bus.departure).count(t => is_other_slot(depot, bus, group, t))
}

// These are a certificate's four totals, over the first `count` buses, places or slots.
pub spec fn needs_in(depot: Depot, group: Bottleneck, count: Int) -> Int {
  range_list(0, count).sum(b => {
    if is_in(group.has_bus, b) and depot.buses.get(b) is some(bus) {
      bus.need(depot.slot_minutes)
    } else {
      0
    }
  })
}

pub spec fn chargers_in(depot: Depot, group: Bottleneck, count: Int) -> Int {
  range_list(0, count).sum(b => {
    if is_in(group.has_bus, b) and depot.buses.get(b) is some(bus) {
      bus.limit * other_slots(depot, bus, group)
    } else {
      0
    }
  })
}

pub spec fn cabinets_in(depot: Depot, group: Bottleneck, count: Int) -> Int {
  range_list(0, count).sum(p => {
    if is_in(group.has_place, p) and depot.places.all.get(p) is some(place) {
      depot.cabinets[place.cabinet].limit
    } else {
      0
    }
  })
}

pub spec fn headroom_in(depot: Depot, group: Bottleneck, count: Int) -> Int {
  range_list(0, count).sum(t => {
    if is_in(group.has_slot, t) and depot.slots.get(t) is some(slot) {
      slot.capacity - slot.other_load
    } else {
      0
    }
  })
}

pub spec fn shortfall_in(depot: Depot, group: Bottleneck) -> Int {
  needs_in(depot, group, depot.buses.size)
    - chargers_in(depot, group, depot.buses.size)
    - cabinets_in(depot, group, depot.places.all.size)
    - headroom_in(depot, group, depot.slots.size)
}

pub spec fn Certificate.adds_up(self, depot: Depot) -> Bool {
  @bottleneck.is_about(depot)
    and @needed == needs_in(depot, @bottleneck, depot.buses.size)
    and @from_chargers == chargers_in(depot, @bottleneck, depot.buses.size)
    and @from_cabinets == cabinets_in(depot, @bottleneck, depot.places.all.size)
    and @from_feeder == headroom_in(depot, @bottleneck, depot.slots.size)
}

// It's the group that a planner should be told about.
// - If the other load alone is too much, that's the slots where it is, and no bus or cabinet.
// - Otherwise its shortfall is the least that the buses go without in any schedule within the
//   limits, and it has every bus that's short in a schedule that does that well.
pub spec fn is_the_obstacle(group: Bottleneck, depot: Depot) -> Bool {
  if depot.is_overloaded() {
    return not group.has_bus.has(true)
      and not group.has_place.has(true)
      and every t, slot in depot.slots {
        is_in(group.has_slot, t) == (slot.other_load > slot.capacity)
      }
  }

  least = shortfall_in(depot, group)
  (any plan: Schedule {
    is_within_limits(depot, plan) and shortage(depot, plan) == least
  })
    and every plan: Schedule {
      if is_within_limits(depot, plan) {
        shortage(depot, plan) > least
          or (shortage(depot, plan) == least and shorts_only(group, depot, plan))
      }
    }
}

pub spec fn shorts_only(group: Bottleneck, depot: Depot, plan: Schedule) -> Bool {
  every b in 0..depot.buses.size { unmet(depot, plan, b) <= 0 or is_in(group.has_bus, b) }
}

pub fn other_slot_count(depot: Depot, b: Size, group: Bottleneck) -> Int {
  proved require b < depot.buses.size
  claim result == other_slots(depot, depot.buses[b], group)

  var count = 0
  for t in depot.buses[b].arrival..depot.buses[b].departure {
    proof marks_are_full_cabinets(depot, group, b, t)
    if not group.has_slot[t] and not flow.is_marked(depot, group.has_place, b, t) { count += 1 }
  }

  count
}

// Adds up a bottleneck from the depot's own numbers. Returns none unless it rules out a schedule.
pub fn check(depot: Depot, bottleneck: Bottleneck) -> Certificate? {
  proved require bottleneck.is_about(depot)
  claim (result is not none) == (shortfall_in(depot, bottleneck) > 0)
  claim if result is some(found) { found.bottleneck == bottleneck and found.adds_up(depot) }
  claim if result is not none { not is_feasible(depot) }

  var needed = 0, from_chargers = 0, from_cabinets = 0, from_feeder = 0
  for b, bus in depot.buses {
    invariant from_chargers == chargers_in(depot, bottleneck, b)

    if bottleneck.has_bus[b] {
      needed += bus.need(depot.slot_minutes)
      from_chargers += bus.limit * other_slot_count(depot, b, bottleneck)
    }
  }

  for p, place in depot.places.all {
    if bottleneck.has_place[p] { from_cabinets += depot.cabinets[place.cabinet].limit }
  }

  for t, slot in depot.slots {
    if bottleneck.has_slot[t] { from_feeder += slot.headroom() }
  }

  if needed <= from_chargers + from_cabinets + from_feeder { return none }
  proof shortfall_rules_out(depot, bottleneck)
  Certificate { bottleneck, needed, from_chargers, from_cabinets, from_feeder }
}

// Returns a certificate if the depot has no schedule. It uses no floats, and has no tolerance or
// iteration limit.
pub fn find(depot: Depot) -> Certificate? {
  claim (result is none) == is_feasible(depot)
  claim if result is none { not depot.is_overloaded() }
  claim if result is some(found) {
    found.adds_up(depot) and is_the_obstacle(found.bottleneck, depot)
  }

  found = check(depot, try find_bottleneck(depot))

  // A minimum cut is a certificate.
  prove found is not none
  found
}

fn find_bottleneck(depot: Depot) -> Bottleneck? {
  claim never panics
  claim if result is none { is_feasible(depot) and not depot.is_overloaded() }
  claim if result is some(group) {
    group.is_about(depot) and shortfall_in(depot, group) > 0 and is_the_obstacle(group, depot)
  }

  headroom = depot.slots.map(slot => slot.headroom())
  if headroom.any(room => room < 0) {
    overload = Bottleneck {
      has_bus: List.filled(depot.buses.size, false),
      has_slot: headroom.map(room => room < 0),
      has_place: List.filled(depot.places.all.size, false),
    }

    return overload
  }

  var plan = schedule.idle(depot)
  bounds = flow.charger_bounds(depot)
  group = flow.top_up(depot, edit plan, bounds, headroom)
  if group is some(cut) {
    proof cut_is_the_obstacle(depot, plan, bounds, headroom, cut)
  } else {
    prove is_valid(depot, plan)
  }

  group
}
