// The one argument behind both a certificate of infeasibility and the bound on a schedule's cost.
//
// Put any price on power in each slot, and any value on each bus's energy. A bus then pays at least
// the value of its energy, less what it could save by charging flat out in every slot that's
// cheaper than that value. This holds whatever the prices are, so they can come from unproved code.
import ./depot { Bus, Depot }
import ./schedule { Schedule, charging, draw, is_exact, is_within_chargers, unmet }

pub spec fn at(numbers: [Int], index: Int) -> Int { numbers.get(index) else 0 }

// The sum of how far each of these prices is below `value`.
pub spec fn discounts(prices: [Int], from: Int, to: Int, value: Int) -> Int {
  range_list(from, to).sum(t => max(value - at(prices, t), 0))
}

// The least that bus b could pay for its energy.
pub spec fn least_bill(depot: Depot, b: Int, prices: [Int], values: [Int]) -> Int {
  bus = depot.buses.get(b) else return 0
  value = at(values, b)
  value * bus.need(depot.slot_minutes)
    - bus.limit * discounts(prices, bus.arrival, bus.departure, value)
}

pub spec fn least_fleet_bill(depot: Depot, prices: [Int], values: [Int]) -> Int {
  range_list(0, depot.buses.size).sum(b => least_bill(depot, b, prices, values))
}

pub spec fn slot_bill(depot: Depot, plan: Schedule, prices: [Int], t: Int) -> Int {
  at(prices, t) * charging(depot, plan, t)
}

pub spec fn fleet_bill(depot: Depot, plan: Schedule, prices: [Int]) -> Int {
  range_list(0, depot.slots.size).sum(t => slot_bill(depot, plan, prices, t))
}

// What a bus pays for the slots before `end`.
spec fn bill(bus: Bus, row: [Int], prices: [Int], end: Int) -> Int {
  range_list(0, end).sum(t => at(prices, t) * draw(bus, row, t))
}

// The bus charges flat out where the price is below its value, and not at all where it's above.
spec fn is_thrifty(bus: Bus, row: [Int], prices: [Int], value: Int) -> Bool {
  every t in bus.arrival..bus.departure {
    (at(prices, t) >= value or draw(bus, row, t) == bus.limit)
      and (at(prices, t) <= value or draw(bus, row, t) == 0)
  }
}

pub spec fn are_all_thrifty(depot: Depot, plan: Schedule, prices: [Int], values: [Int]) -> Bool {
  plan.power.size == depot.buses.size
    and every b, bus in depot.buses { is_thrifty(bus, plan.power[b], prices, at(values, b)) }
}

// The value of the energy that the first `count` buses go without.
pub spec fn unmet_value(depot: Depot, plan: Schedule, values: [Int], count: Int) -> Int {
  range_list(0, count).sum(b => at(values, b) * unmet(depot, plan, b))
}

// In each slot, price * power >= value * power - limit * discount.
proof fn bill_so_far(bus: Bus, row: [Int], prices: [Int], value: Int, end: Int) {
  require row.size == bus.departure - bus.arrival, end >= 0
  require every power in row { 0 <= power <= bus.limit }
  decreases end

  spec done = min(max(end - bus.arrival, 0), row.size)
  spec least = value * row[..done].sum()
    - bus.limit * discounts(prices, bus.arrival, bus.arrival + done, value)
  claim bill(bus, row, prices, end) >= least
  claim if is_thrifty(bus, row, prices, value) { bill(bus, row, prices, end) == least }

  if end > 0 {
    last = end - 1
    bill_so_far(bus, row, prices, value, last)
    if bus.arrival <= last < bus.departure {
      prove row[..done].sum() == row[..done - 1].sum() + row[done - 1]
      prove discounts(prices, bus.arrival, end, value)
        == discounts(prices, bus.arrival, last, value) + max(value - at(prices, last), 0)
      prove bill(bus, row, prices, end)
        == bill(bus, row, prices, last) + at(prices, last) * row[done - 1]

      // This is the heart of it, and a thrifty bus makes the two sides equal.
      prove at(prices, last) * row[done - 1]
        >= value * row[done - 1] - bus.limit * max(value - at(prices, last), 0)
      prove if is_thrifty(bus, row, prices, value) {
        at(prices, last) * row[done - 1]
          == value * row[done - 1] - bus.limit * max(value - at(prices, last), 0)
      }
    }
  }
}

proof fn bus_pays_enough(depot: Depot, plan: Schedule, prices: [Int], values: [Int], b: Int) {
  require is_within_chargers(depot, plan), 0 <= b < depot.buses.size

  spec paid = bill(depot.buses[b], plan.power[b], prices, depot.slots.size)
  spec least = least_bill(depot, b, prices, values) - at(values, b) * unmet(depot, plan, b)
  claim paid >= least
  claim if are_all_thrifty(depot, plan, prices, values) { paid == least }

  bill_so_far(depot.buses[b], plan.power[b], prices, at(values, b), depot.slots.size)
}

// What the first `count` buses pay for the slots before `end`.
spec fn drawn_bill(depot: Depot, plan: Schedule, prices: [Int], count: Int, end: Int) -> Int {
  range_list(0, end).sum(t => at(prices, t) * schedule.drawn_by(depot, plan, count, t))
}

// Bills add up the same by bus as by slot.
proof fn one_more_bus(depot: Depot, plan: Schedule, prices: [Int], b: Int, end: Int) {
  require 0 <= b < depot.buses.size, b < plan.power.size
  decreases end
  claim drawn_bill(depot, plan, prices, b + 1, end)
    == drawn_bill(depot, plan, prices, b, end) + bill(depot.buses[b], plan.power[b], prices, end)

  if end > 0 { one_more_bus(depot, plan, prices, b, end - 1) }
}

proof fn buses_pay_enough(depot: Depot, plan: Schedule, prices: [Int], values: [Int], count: Int) {
  require is_within_chargers(depot, plan), 0 <= count <= depot.buses.size
  decreases count

  spec paid = drawn_bill(depot, plan, prices, count, depot.slots.size)
  spec least = range_list(0, count).sum(b => least_bill(depot, b, prices, values))
    - unmet_value(depot, plan, values, count)
  claim paid >= least
  claim if are_all_thrifty(depot, plan, prices, values) { paid == least }

  if count > 0 {
    buses_pay_enough(depot, plan, prices, values, count - 1)
    one_more_bus(depot, plan, prices, count - 1, depot.slots.size)
    bus_pays_enough(depot, plan, prices, values, count - 1)
  }
}

// The schedule may leave buses short, and they don't pay for what they go without.
pub proof fn fleet_pays_enough(depot: Depot, plan: Schedule, prices: [Int], values: [Int]) {
  require is_within_chargers(depot, plan)

  spec least =
    least_fleet_bill(depot, prices, values) - unmet_value(depot, plan, values, depot.buses.size)
  claim fleet_bill(depot, plan, prices) >= least
  claim if are_all_thrifty(depot, plan, prices, values) { fleet_bill(depot, plan, prices) == least }
  claim if is_exact(depot, plan) { unmet_value(depot, plan, values, depot.buses.size) == 0 }

  buses_pay_enough(depot, plan, prices, values, depot.buses.size)
}
