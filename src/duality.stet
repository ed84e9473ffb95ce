// The one argument behind both a certificate of infeasibility and the bound on a schedule's cost.
//
// Put any price on power in each slot, and any value on each bus's energy. A bus then pays at least
// the value of its energy, less what it could save by charging flat out in every slot that's
// cheaper than that value. This holds whatever the prices are, so they can come from unproved code.
//
// A cabinet can have a surcharge in each slot, which its buses pay on top of the slot's price.
// Together they pay no more of it than on the cabinet's whole limit.
import ./depot { Bus, Depot }
import ./schedule {
  Schedule, cabinet_charging, charging, draw, is_exact, is_within_chargers, unmet,
}

pub spec fn at(numbers: [Int], index: Int) -> Int { numbers.get(index) else 0 }

// The sum of how far each of these prices is below `value`.
pub spec fn discounts(prices: [Int], from: Int, to: Int, value: Int) -> Int {
  range_list(from, to).sum(t => max(value - at(prices, t), 0))
}

pub spec fn surcharge(surcharges: [List<Int>], c: Int, t: Int) -> Int {
  if surcharges.get(c) is some(row) { at(row, t) } else { 0 }
}

// What a bus pays for a watt in slot t.
pub spec fn price_for(bus: Bus, prices: [Int], surcharges: [List<Int>], t: Int) -> Int {
  at(prices, t) + if bus.cabinet is some(c) { surcharge(surcharges, c, t) } else { 0 }
}

pub spec fn prices_for(bus: Bus, prices: [Int], surcharges: [List<Int>]) -> [Int] {
  claim every t in 0..bus.departure { at(result, t) == price_for(bus, prices, surcharges, t) }

  range_list(0, bus.departure).map(t => price_for(bus, prices, surcharges, t))
}

// The surcharges on the whole limits of the first `count` cabinets.
pub spec fn most_surcharges(depot: Depot, surcharges: [List<Int>], count: Int) -> Int {
  range_list(0, count).sum(c => surcharges_on_limit(depot, surcharges, c, depot.slots.size))
}

pub spec fn surcharges_on_limit(depot: Depot, surcharges: [List<Int>], c: Int, end: Int) -> Int {
  cabinet = depot.cabinets.get(c) else return 0
  range_list(0, end).sum(t => surcharge(surcharges, c, t) * cabinet.limit)
}

// The surcharges on the whole limits in the first `count` places, from a list by place.
pub spec fn surcharges_in_places(depot: Depot, surcharges: [Int], count: Int) -> Int {
  range_list(0, count).sum(p => {
    if depot.places.all.get(p) is some(place)
        and depot.cabinets.get(place.cabinet) is some(cabinet) {
      at(surcharges, p) * cabinet.limit
    } else {
      0
    }
  })
}

// Surcharges add up the same by place as over the whole table.
pub proof fn places_have_every_surcharge(depot: Depot, surcharges: [Int]) {
  claim most_surcharges(depot, depot.as_grid(surcharges), depot.cabinets.size)
    == surcharges_in_places(depot, surcharges, depot.places.all.size)

  surcharges_before(depot, surcharges, depot.cabinets.size, 0, depot.places.all.size)
}

// The first `count` places are those that come before cabinet c in slot t.
proof fn surcharges_before(depot: Depot, surcharges: [Int], c: Int, t: Int, count: Int) {
  require 0 <= c <= depot.cabinets.size,
    0 <= t <= depot.slots.size,
    t == 0 or c < depot.cabinets.size
  require 0 <= count <= depot.places.all.size
  require every p, place in depot.places.all {
    (p < count) == (place.cabinet < c or (place.cabinet == c and place.slot < t))
  }

  decreases (c, t)

  spec rows = depot.as_grid(surcharges)
  claim most_surcharges(depot, rows, c) + surcharges_on_limit(depot, rows, c, t)
    == surcharges_in_places(depot, surcharges, count)

  if t > 0 {
    prove surcharge(rows, c, t - 1) == depot.value_at(surcharges, c, t - 1)
    if depot.places.find(c, t - 1) is some(p) {
      surcharges_before(depot, surcharges, c, t - 1, count - 1)
    } else {
      surcharges_before(depot, surcharges, c, t - 1, count)
    }
  } else if c > 0 {
    surcharges_before(depot, surcharges, c - 1, depot.slots.size, count)
  }
}

// The least that bus b could pay for its energy.
pub spec fn least_bill(
  depot: Depot,
  b: Int,
  prices: [Int],
  surcharges: [List<Int>],
  values: [Int],
) -> Int {
  bus = depot.buses.get(b) else return 0
  value = at(values, b)
  value * bus.need(depot.slot_minutes)
    - bus.limit * discounts(prices_for(bus, prices, surcharges), bus.arrival, bus.departure, value)
}

// The least that the buses could pay at the slots' prices alone.
pub spec fn least_fleet_bill(
  depot: Depot,
  prices: [Int],
  surcharges: [List<Int>],
  values: [Int],
) -> Int {
  range_list(0, depot.buses.size).sum(b => least_bill(depot, b, prices, surcharges, values))
    - most_surcharges(depot, surcharges, depot.cabinets.size)
}

pub spec fn slot_bill(depot: Depot, plan: Schedule, prices: [Int], t: Int) -> Int {
  at(prices, t) * charging(depot, plan, t)
}

pub spec fn fleet_bill(depot: Depot, plan: Schedule, prices: [Int]) -> Int {
  range_list(0, depot.slots.size).sum(t => slot_bill(depot, plan, prices, t))
}

// What a bus pays for the slots before `end`.
spec fn bill(bus: Bus, row: [Int], prices: [Int], end: Int) -> Int {
  range_list(0, end).sum(t => at(prices, t) * draw(bus, row, t))
}

// The bus charges flat out where the price is below its value, and not at all where it's above.
spec fn is_thrifty(bus: Bus, row: [Int], prices: [Int], value: Int) -> Bool {
  every t in bus.arrival..bus.departure {
    (at(prices, t) >= value or draw(bus, row, t) == bus.limit)
      and (at(prices, t) <= value or draw(bus, row, t) == 0)
  }
}

pub spec fn are_all_thrifty(
  depot: Depot,
  plan: Schedule,
  prices: [Int],
  surcharges: [List<Int>],
  values: [Int],
) -> Bool {
  plan.power.size == depot.buses.size and every b, bus in depot.buses {
    is_thrifty(bus, plan.power[b], prices_for(bus, prices, surcharges), at(values, b))
  }
}

// A cabinet is at its limit wherever it has a surcharge.
pub spec fn fills_cabinets(depot: Depot, plan: Schedule, surcharges: [List<Int>]) -> Bool {
  every c, cabinet in depot.cabinets {
    every t in 0..depot.slots.size {
      surcharge(surcharges, c, t) == 0 or cabinet_charging(depot, plan, c, t) == cabinet.limit
    }
  }
}

pub spec fn are_surcharges(surcharges: [List<Int>]) -> Bool {
  every row in surcharges {
    every amount in row { amount >= 0 }
  }
}

// The value of the energy that the first `count` buses go without.
pub spec fn unmet_value(depot: Depot, plan: Schedule, values: [Int], count: Int) -> Int {
  range_list(0, count).sum(b => at(values, b) * unmet(depot, plan, b))
}

// In each slot, price * power >= value * power - limit * discount.
proof fn bill_so_far(bus: Bus, row: [Int], prices: [Int], value: Int, end: Int) {
  require row.size == bus.departure - bus.arrival, end >= 0
  require every power in row { 0 <= power <= bus.limit }
  decreases end

  spec done = min(max(end - bus.arrival, 0), row.size)
  spec least = value * row[..done].sum()
    - bus.limit * discounts(prices, bus.arrival, bus.arrival + done, value)
  claim bill(bus, row, prices, end) >= least
  claim if is_thrifty(bus, row, prices, value) { bill(bus, row, prices, end) == least }

  if end > 0 {
    last = end - 1
    bill_so_far(bus, row, prices, value, last)
    if bus.arrival <= last < bus.departure {
      prove row[..done].sum() == row[..done - 1].sum() + row[done - 1]
      prove discounts(prices, bus.arrival, end, value)
        == discounts(prices, bus.arrival, last, value) + max(value - at(prices, last), 0)
      prove bill(bus, row, prices, end)
        == bill(bus, row, prices, last) + at(prices, last) * row[done - 1]

      // This is the heart of it, and a thrifty bus makes the two sides equal.
      prove at(prices, last) * row[done - 1]
        >= value * row[done - 1] - bus.limit * max(value - at(prices, last), 0)
      prove if is_thrifty(bus, row, prices, value) {
        at(prices, last) * row[done - 1]
          == value * row[done - 1] - bus.limit * max(value - at(prices, last), 0)
      }
    }
  }
}

// What bus b pays in surcharges for the slots before `end`.
spec fn surcharges_paid(
  depot: Depot,
  plan: Schedule,
  surcharges: [List<Int>],
  b: Int,
  end: Int,
) -> Int {
  bus = depot.buses.get(b) else return 0
  c = bus.cabinet else return 0
  range_list(0, end).sum(t => surcharge(surcharges, c, t) * schedule.power_at(depot, plan, b, t))
}

proof fn bill_has_two_parts(
  depot: Depot,
  plan: Schedule,
  prices: [Int],
  surcharges: [List<Int>],
  b: Int,
  end: Int,
) {
  require schedule.has_shape(depot, plan), 0 <= b < depot.buses.size
  decreases end

  spec bus = depot.buses[b]
  claim bill(bus, plan.power[b], prices_for(bus, prices, surcharges), end)
    == bill(bus, plan.power[b], prices, end) + surcharges_paid(depot, plan, surcharges, b, end)

  if end > 0 {
    bill_has_two_parts(depot, plan, prices, surcharges, b, end - 1)
  }
}

proof fn bus_pays_enough(
  depot: Depot,
  plan: Schedule,
  prices: [Int],
  surcharges: [List<Int>],
  values: [Int],
  b: Int,
) {
  require is_within_chargers(depot, plan), 0 <= b < depot.buses.size

  spec paid = bill(depot.buses[b], plan.power[b], prices, depot.slots.size)
    + surcharges_paid(depot, plan, surcharges, b, depot.slots.size)
  spec least =
    least_bill(depot, b, prices, surcharges, values) - at(values, b) * unmet(depot, plan, b)
  claim paid >= least
  claim if are_all_thrifty(depot, plan, prices, surcharges, values) { paid == least }

  bus = depot.buses[b]
  bill_so_far(
    bus,
    plan.power[b],
    prices_for(bus, prices, surcharges),
    at(values, b),
    depot.slots.size,
  )
  bill_has_two_parts(depot, plan, prices, surcharges, b, depot.slots.size)
}

// What the first `count` buses pay for the slots before `end`.
spec fn drawn_bill(depot: Depot, plan: Schedule, prices: [Int], count: Int, end: Int) -> Int {
  range_list(0, end).sum(t => at(prices, t) * schedule.drawn_by(depot, plan, count, t))
}

// Bills add up the same by bus as by slot.
proof fn one_more_bus(depot: Depot, plan: Schedule, prices: [Int], b: Int, end: Int) {
  require 0 <= b < depot.buses.size, b < plan.power.size
  decreases end
  claim drawn_bill(depot, plan, prices, b + 1, end)
    == drawn_bill(depot, plan, prices, b, end) + bill(depot.buses[b], plan.power[b], prices, end)

  if end > 0 { one_more_bus(depot, plan, prices, b, end - 1) }
}

// What those of the first `count` buses that are on cabinet c pay in surcharges before `end`.
spec fn cabinet_bill(
  depot: Depot,
  plan: Schedule,
  surcharges: [List<Int>],
  c: Int,
  count: Int,
  end: Int,
) -> Int {
  range_list(0, end)
    .sum(t => surcharge(surcharges, c, t) * schedule.drawn_from(depot, plan, c, count, t))
}

spec fn cabinet_bills(
  depot: Depot,
  plan: Schedule,
  surcharges: [List<Int>],
  cabinets: Int,
  count: Int,
) -> Int {
  range_list(0, cabinets)
    .sum(c => cabinet_bill(depot, plan, surcharges, c, count, depot.slots.size))
}

proof fn one_more_on_cabinet(
  depot: Depot,
  plan: Schedule,
  surcharges: [List<Int>],
  c: Int,
  b: Int,
  end: Int,
) {
  require 0 <= b < depot.buses.size
  decreases end

  spec is_own = depot.buses[b].is_on(c)
  claim cabinet_bill(depot, plan, surcharges, c, 0, end) == 0
  claim cabinet_bill(depot, plan, surcharges, c, b + 1, end)
    == cabinet_bill(depot, plan, surcharges, c, b, end)
      + if is_own { surcharges_paid(depot, plan, surcharges, b, end) } else { 0 }

  if end > 0 { one_more_on_cabinet(depot, plan, surcharges, c, b, end - 1) }
}

// Surcharges add up the same by bus as by cabinet.
proof fn one_more_on_cabinets(
  depot: Depot,
  plan: Schedule,
  surcharges: [List<Int>],
  cabinets: Int,
  b: Int,
) {
  require 0 <= b < depot.buses.size
  decreases cabinets

  spec is_counted = depot.buses[b].cabinet is some(own) and own < cabinets
  claim cabinet_bills(depot, plan, surcharges, cabinets, b + 1)
    == cabinet_bills(depot, plan, surcharges, cabinets, b)
      + if is_counted {
        surcharges_paid(depot, plan, surcharges, b, depot.slots.size)
      } else {
        0
      }

  if cabinets > 0 {
    one_more_on_cabinets(depot, plan, surcharges, cabinets - 1, b)
    one_more_on_cabinet(depot, plan, surcharges, cabinets - 1, b, depot.slots.size)
  }
}

proof fn limit_caps_bill(depot: Depot, plan: Schedule, surcharges: [List<Int>], c: Int, end: Int) {
  require schedule.is_within_cabinets(depot, plan), are_surcharges(surcharges)
  require 0 <= c < depot.cabinets.size, end <= depot.slots.size
  decreases end

  spec paid = cabinet_bill(depot, plan, surcharges, c, depot.buses.size, end)
  claim paid <= surcharges_on_limit(depot, surcharges, c, end)
  claim if fills_cabinets(depot, plan, surcharges) {
    paid == surcharges_on_limit(depot, surcharges, c, end)
  }

  if end > 0 { limit_caps_bill(depot, plan, surcharges, c, end - 1) }
}

proof fn limits_cap_bills(depot: Depot, plan: Schedule, surcharges: [List<Int>], cabinets: Int) {
  require schedule.is_within_cabinets(depot, plan), are_surcharges(surcharges)
  require cabinets <= depot.cabinets.size
  decreases cabinets

  spec paid = cabinet_bills(depot, plan, surcharges, cabinets, depot.buses.size)
  claim paid <= most_surcharges(depot, surcharges, cabinets)
  claim if fills_cabinets(depot, plan, surcharges) {
    paid == most_surcharges(depot, surcharges, cabinets)
  }

  if cabinets > 0 {
    limits_cap_bills(depot, plan, surcharges, cabinets - 1)
    limit_caps_bill(depot, plan, surcharges, cabinets - 1, depot.slots.size)
  }
}

proof fn buses_pay_enough(
  depot: Depot,
  plan: Schedule,
  prices: [Int],
  surcharges: [List<Int>],
  values: [Int],
  count: Int,
) {
  require is_within_chargers(depot, plan), 0 <= count <= depot.buses.size
  decreases count

  spec paid = drawn_bill(depot, plan, prices, count, depot.slots.size)
    + cabinet_bills(depot, plan, surcharges, depot.cabinets.size, count)
  spec least = range_list(0, count).sum(b => least_bill(depot, b, prices, surcharges, values))
    - unmet_value(depot, plan, values, count)
  claim paid >= least
  claim if are_all_thrifty(depot, plan, prices, surcharges, values) { paid == least }

  if count > 0 {
    buses_pay_enough(depot, plan, prices, surcharges, values, count - 1)
    one_more_bus(depot, plan, prices, count - 1, depot.slots.size)
    one_more_on_cabinets(depot, plan, surcharges, depot.cabinets.size, count - 1)
    bus_pays_enough(depot, plan, prices, surcharges, values, count - 1)
  }
}

// The schedule may leave buses short, and they don't pay for what they go without.
pub proof fn fleet_pays_enough(
  depot: Depot,
  plan: Schedule,
  prices: [Int],
  surcharges: [List<Int>],
  values: [Int],
) {
  require is_within_chargers(depot, plan), schedule.is_within_cabinets(depot, plan)
  require are_surcharges(surcharges)

  spec least = least_fleet_bill(depot, prices, surcharges, values)
    - unmet_value(depot, plan, values, depot.buses.size)
  claim fleet_bill(depot, plan, prices) >= least
  claim if are_all_thrifty(depot, plan, prices, surcharges, values)
      and fills_cabinets(depot, plan, surcharges) {
    fleet_bill(depot, plan, prices) == least
  }

  claim if is_exact(depot, plan) { unmet_value(depot, plan, values, depot.buses.size) == 0 }

  buses_pay_enough(depot, plan, prices, surcharges, values, depot.buses.size)
  limits_cap_bills(depot, plan, surcharges, depot.cabinets.size)
}
