// A floor under the cost of every schedule, worked out exactly from some prices.
//
// A schedule's cost is its bill at those prices, plus each slot's squared load less that slot's
// bill. `duality` has a floor for the first part, and each slot's part has a minimum of its own.
part proofs/bound

import ./depot { Depot, Slot }
import ./duality
import ./schedule { Schedule, charging, cost_of, is_exact, is_exact_to, is_valid }

// In square watts for each watt-slot. Any prices give a true bound, and good ones give a tight one.
// `surcharges` has what the cabinet's buses pay on top of the slot's price, in each place.
pub data Prices { slots: List<Int>, buses: List<Int>, surcharges: List<Int> }
  where surcharges.all(amount => amount >= 0)

pub spec fn Prices.are_for(self, depot: Depot) -> Bool {
  @slots.size == depot.slots.size
    and @buses.size == depot.buses.size
    and @surcharges.size == depot.places.all.size
}

// The bound as README.md tells a user to work it out.
pub spec fn bound_at(depot: Depot, prices: Prices) -> Int {
  surcharges = depot.as_grid(prices.surcharges)
  bills = duality.least_fleet_bill(depot, prices.slots, surcharges, prices.buses)
  max(bills + least_remainders(depot, prices.slots, depot.slots.size), 0)
}

pub fn lower_bound(depot: Depot, prices: Prices) -> i128 {
  require prices.slots.size == depot.slots.size, prices.buses.size == depot.buses.size
  require prices.surcharges.size == depot.places.all.size
  claim result == bound_at(depot, prices)
  claim every plan: Schedule {
    if is_valid(depot, plan) and is_exact(depot, plan) { result <= cost_of(depot, plan) }
  }

  spec surcharges = depot.as_grid(prices.surcharges)
  var bills: i128 = 0, remainders: i128 = 0
  for b, bus in depot.buses {
    invariant bills == range_list(0, b)
      .sum(done => duality.least_bill(depot, done, prices.slots, surcharges, prices.buses))

    worth = i128(prices.buses[b]) * bus.need(depot.slot_minutes)
    bills += worth - bus.limit * discounts(depot, b, prices)
  }

  bills -= most_surcharges(depot, prices.surcharges)

  for t, slot in depot.slots {
    invariant remainders == least_remainders(depot, prices.slots, t)

    remainders += least_remainder(slot, prices.slots[t])
  }

  prove every plan: Schedule {
    if is_valid(depot, plan) and is_exact(depot, plan) {
      max(bills + remainders, 0) <= cost_of(depot, plan)
    }
  } by {
    if is_valid(depot, plan) and is_exact(depot, plan) {
      duality.fleet_pays_enough(depot, plan, prices.slots, surcharges, prices.buses)
      slots_cost_enough(depot, plan, prices.slots, depot.slots.size)
    }
  }

  max(bills + remainders, 0)  // A sum of squares is never negative.
}

// The bound for schedules that may give each bus up to its need rounded up to a multiple of `step`.
// That surplus only lowers it where a bus's price is negative, as when the site exports.
pub fn lower_bound_with_surplus(depot: Depot, prices: Prices, step: Int) -> i128 {
  proved require prices.are_for(depot) and step >= 1
  claim every plan: Schedule {
    if is_valid(depot, plan) and is_exact_to(depot, plan, step) { result <= cost_of(depot, plan) }
  }

  var savings: i128 = 0
  for b, bus in depot.buses {
    invariant savings >= 0 and savings == most_savings(depot, prices.buses, step, b)

    need = bus.need(depot.slot_minutes)
    savings += max(-i128(prices.buses[b]), 0) * (need.ceil_div(step) * step - need)
  }

  prove every plan: Schedule {
    if is_valid(depot, plan) and is_exact_to(depot, plan, step) {
      max(bound_at(depot, prices) - savings, 0) <= cost_of(depot, plan)
    }
  } by {
    if is_valid(depot, plan) and is_exact_to(depot, plan, step) {
      surcharges = depot.as_grid(prices.surcharges)
      duality.fleet_pays_enough(depot, plan, prices.slots, surcharges, prices.buses)
      slots_cost_enough(depot, plan, prices.slots, depot.slots.size)
      surplus_saves_little(depot, plan, prices.buses, step, depot.buses.size)
    }
  }

  max(lower_bound(depot, prices) - savings, 0)
}

fn discounts(depot: Depot, b: Size, prices: Prices) -> i128 {
  proved require b < depot.buses.size and prices.are_for(depot)

  spec own = depot.buses[b]
  spec own_prices = duality.prices_for(own, prices.slots, depot.as_grid(prices.surcharges))
  claim result == duality.discounts(own_prices, own.arrival, own.departure, prices.buses[b])

  bus = depot.buses[b]
  var sum: i128 = 0
  for t in bus.arrival..bus.departure {
    invariant sum == duality.discounts(own_prices, bus.arrival, t, prices.buses[b])

    surcharge = if bus.cabinet is none { 0 } else { prices.surcharges[depot.place(b, t)] }
    sum += max(i128(prices.buses[b]) - prices.slots[t] - surcharge, 0)
  }

  sum
}

fn most_surcharges(depot: Depot, surcharges: [Int]) -> i128 {
  claim result == duality.most_surcharges(depot, depot.as_grid(surcharges), depot.cabinets.size)

  var sum: i128 = 0
  proof duality.places_have_every_surcharge(depot, surcharges)
  for p, place in depot.places.all {
    invariant sum == duality.surcharges_in_places(depot, surcharges, p)

    sum += i128(surcharges[p]) * depot.cabinets[place.cabinet].limit
  }

  sum
}

// A slot's squared load, less its bill, when the buses draw `power`.
spec fn remainder(slot: Slot, price: Int, power: Int) -> Int {
  (slot.other_load + power) * (slot.other_load + power) - price * power
}

spec fn best_power(slot: Slot, price: Int) -> Int {
  max(min(price.floor_div(2) - slot.other_load, slot.headroom()), 0)
}

fn least_remainder(slot: Slot, price: Int) -> i128 {
  claim result == remainder(slot, price, best_power(slot, price))

  power = max(min(price.floor_div(2) - slot.other_load, slot.headroom()), 0)
  load = i128(slot.other_load + power)
  load * load - i128(price) * power
}

spec fn least_remainders(depot: Depot, prices: [Int], end: Int) -> Int {
  range_list(0, end).sum(t => {
    price = duality.at(prices, t)
    if depot.slots.get(t) is some(slot) {
      remainder(slot, price, best_power(slot, price))
    } else {
      0
    }
  })
}
