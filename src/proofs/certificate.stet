// The lemmas for certificate.stet. They're `duality`, with a group's members priced at 1 and the
// rest at 0.
part of certificate

spec fn as_prices(group: [Bool]) -> [Int] {
  claim every i in 0..group.size { duality.at(result, i) == Int(is_in(group, i)) }

  group.map(is_member => if is_member { 1 } else { 0 })
}

spec fn as_surcharges(depot: Depot, group: Bottleneck) -> [List<Int>] {
  claim duality.are_surcharges(result)
  claim every c in 0..depot.cabinets.size {
    every t in 0..depot.slots.size {
      duality.surcharge(result, c, t) == Int(is_full_cabinet(depot, group, c, t))
    }
  }

  depot.as_grid(as_prices(group.has_place))
}

proof fn marks_are_full_cabinets(depot: Depot, group: Bottleneck, b: Int, t: Int) {
  require 0 <= b < depot.buses.size, depot.buses[b].arrival <= t < depot.buses[b].departure

  spec bus = depot.buses[b]
  claim flow.has_mark(depot, group.has_place, b, t)
    == (bus.cabinet is some(c) and is_full_cabinet(depot, group, c, t))

  place_in_stay(depot, b, t)
}

proof fn discounts_count_slots(depot: Depot, b: Int, group: Bottleneck, end: Int) {
  require group.is_about(depot), 0 <= b < depot.buses.size, end <= depot.buses[b].departure
  decreases end

  spec bus = depot.buses[b]
  spec prices = duality.prices_for(bus, as_prices(group.has_slot), as_surcharges(depot, group))
  claim duality.discounts(prices, bus.arrival, end, 1)
    == range_list(bus.arrival, end).count(t => is_other_slot(depot, bus, group, t))
  claim duality.discounts(prices, bus.arrival, end, 0) == 0

  if end > bus.arrival { discounts_count_slots(depot, b, group, end - 1) }
}

proof fn least_bills_are_totals(depot: Depot, group: Bottleneck, count: Int) {
  require group.is_about(depot), 0 <= count <= depot.buses.size
  decreases count

  spec prices = as_prices(group.has_slot)
  spec values = as_prices(group.has_bus)
  claim range_list(0, count)
      .sum(b => duality.least_bill(depot, b, prices, as_surcharges(depot, group), values))
    == needs_in(depot, group, count) - chargers_in(depot, group, count)

  if count > 0 {
    least_bills_are_totals(depot, group, count - 1)
    discounts_count_slots(depot, count - 1, group, depot.buses[count - 1].departure)
  }
}

proof fn surcharges_are_limits(depot: Depot, group: Bottleneck) {
  require group.is_about(depot)
  claim duality.most_surcharges(depot, as_surcharges(depot, group), depot.cabinets.size)
    == cabinets_in(depot, group, depot.places.all.size)

  duality.places_have_every_surcharge(depot, as_prices(group.has_place))
}

spec fn fills(depot: Depot, plan: Schedule, group: Bottleneck) -> Bool {
  every t, slot in depot.slots {
    if is_in(group.has_slot, t) { schedule.charging(depot, plan, t) == slot.headroom() }
  }
}

proof fn feeder_limits_bill(depot: Depot, plan: Schedule, group: Bottleneck, end: Int) {
  require is_within_limits(depot, plan), group.is_about(depot), end <= depot.slots.size
  decreases end

  spec bill =
    range_list(0, end).sum(t => duality.slot_bill(depot, plan, as_prices(group.has_slot), t))
  claim bill <= headroom_in(depot, group, end)
  claim if fills(depot, plan, group) { bill == headroom_in(depot, group, end) }

  if end > 0 { feeder_limits_bill(depot, plan, group, end - 1) }
}

// The group goes without no more than the whole fleet does, and less if another bus is short.
proof fn group_is_part_of_fleet(depot: Depot, plan: Schedule, group: Bottleneck, count: Int) {
  require group.is_about(depot), 0 <= count <= depot.buses.size
  decreases count

  spec of_group = duality.unmet_value(depot, plan, as_prices(group.has_bus), count)
  spec of_fleet = range_list(0, count).sum(b => max(unmet(depot, plan, b), 0))
  claim of_group <= of_fleet
  claim every b in 0..count {
    if unmet(depot, plan, b) > 0 and not is_in(group.has_bus, b) { of_group < of_fleet }
  }

  claim if schedule.overcharges_none(depot, plan) and shorts_only(group, depot, plan) {
    of_group == of_fleet
  }

  if count > 0 { group_is_part_of_fleet(depot, plan, group, count - 1) }
}

proof fn shortfall_is_a_floor(depot: Depot, plan: Schedule, group: Bottleneck) {
  require is_within_limits(depot, plan), group.is_about(depot)
  claim shortage(depot, plan) >= shortfall_in(depot, group)
  claim if shortage(depot, plan) == shortfall_in(depot, group) { shorts_only(group, depot, plan) }

  duality.fleet_pays_enough(
    depot,
    plan,
    as_prices(group.has_slot),
    as_surcharges(depot, group),
    as_prices(group.has_bus),
  )
  surcharges_are_limits(depot, group)
  least_bills_are_totals(depot, group, depot.buses.size)
  feeder_limits_bill(depot, plan, group, depot.slots.size)
  group_is_part_of_fleet(depot, plan, group, depot.buses.size)
}

proof fn no_shortage(depot: Depot, plan: Schedule) {
  claim (shortage(depot, plan) <= 0)
    == every b in 0..depot.buses.size { unmet(depot, plan, b) <= 0 }
}

proof fn shortfall_rules_out(depot: Depot, group: Bottleneck) {
  require group.is_about(depot), shortfall_in(depot, group) > 0
  claim not is_feasible(depot)

  prove every plan: Schedule { not is_valid(depot, plan) } by {
    if is_valid(depot, plan) {
      shortfall_is_a_floor(depot, plan, group)
      no_shortage(depot, plan)  // But a valid schedule leaves no bus short.
    }
  }
}

// Where a maximum flow leaves a bus short, its cut's shortfall is just what the buses go without.
pub proof fn cut_is_the_obstacle(
  depot: Depot,
  plan: Schedule,
  bounds: Bounds,
  headroom: [Int],
  cut: Bottleneck,
) {
  require not depot.is_overloaded(), flow.are_chargers(bounds, depot)
  require flow.fits(depot, plan, bounds, headroom), flow.blocks(cut, depot, plan, bounds, headroom)
  require every t, slot in depot.slots { headroom[t] == slot.headroom() }
  require any b in 0..depot.buses.size { unmet(depot, plan, b) != 0 }
  claim shortfall_in(depot, cut) > 0 and is_the_obstacle(cut, depot) and not is_feasible(depot)

  (prices, values) = (as_prices(cut.has_slot), as_prices(cut.has_bus))
  surcharges = as_surcharges(depot, cut)
  prove duality.are_all_thrifty(depot, plan, prices, surcharges, values)
  prove shortage(depot, plan) == shortfall_in(depot, cut) by {
    duality.fleet_pays_enough(depot, plan, prices, surcharges, values)
    surcharges_are_limits(depot, cut)
    least_bills_are_totals(depot, cut, depot.buses.size)
    feeder_limits_bill(depot, plan, cut, depot.slots.size)
    group_is_part_of_fleet(depot, plan, cut, depot.buses.size)
  }

  no_shortage(depot, plan)
  shortfall_rules_out(depot, cut)
  prove every other: Schedule {
    if is_within_limits(depot, other) {
      shortage(depot, other) > shortage(depot, plan)
        or (shortage(depot, other) == shortage(depot, plan) and shorts_only(cut, depot, other))
    }
  } by {
    shortfall_is_a_floor(depot, other, cut)
  }
}
