// The terms and lemmas for the proofs in bound.stet.
part of bound

proof fn best_power_is_best(slot: Slot, price: Int, power: Int) {
  require 0 <= power <= slot.headroom()
  claim remainder(slot, price, best_power(slot, price)) <= remainder(slot, price, power)
}

proof fn charging_is_not_negative(depot: Depot, plan: Schedule, count: Int, t: Int) {
  require is_valid(depot, plan)
  decreases count
  claim schedule.drawn_by(depot, plan, count, t) >= 0

  if count > 0 { charging_is_not_negative(depot, plan, count - 1, t) }
}

proof fn slots_cost_enough(depot: Depot, plan: Schedule, prices: [Int], end: Int) {
  require is_valid(depot, plan), end <= depot.slots.size
  decreases end

  spec cost = range_list(0, end).sum(t => schedule.squared_load(depot, plan, t))
  spec bill = range_list(0, end).sum(t => duality.slot_bill(depot, plan, prices, t))
  claim cost >= 0 and cost >= bill + least_remainders(depot, prices, end)

  if end > 0 {
    last = end - 1
    slots_cost_enough(depot, plan, prices, last)
    charging_is_not_negative(depot, plan, depot.buses.size, last)
    best_power_is_best(depot.slots[last], duality.at(prices, last), charging(depot, plan, last))
  }
}

// The most that a surplus could take off the bills of the first `count` buses.
spec fn most_savings(depot: Depot, values: [Int], step: Int, count: Int) -> Int {
  range_list(0, count).sum(b => {
    if step >= 1 and depot.buses.get(b) is some(bus) {
      need = bus.need(depot.slot_minutes)
      max(-duality.at(values, b), 0) * (need.ceil_div(step) * step - need)
    } else {
      0
    }
  })
}

proof fn surplus_saves_little(depot: Depot, plan: Schedule, values: [Int], step: Int, count: Int) {
  require is_exact_to(depot, plan, step), count <= depot.buses.size
  decreases count
  claim duality.unmet_value(depot, plan, values, count) <= most_savings(depot, values, step, count)

  if count > 0 { surplus_saves_little(depot, plan, values, step, count - 1) }
}
