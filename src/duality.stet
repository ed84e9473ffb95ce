// The one argument behind both a certificate of infeasibility and the bound on a schedule's cost.
//
// Put any price on power in each slot, and any value on each bus's energy. A bus then pays at least
// the value of its energy, less what it could save by charging flat out in every slot that's
// cheaper than that value. This holds whatever the prices are, so they can come from unproved code.
import ./depot { Bus, Depot }
import ./schedule { Schedule, charging, draw, is_exact, is_valid, serves }

pub spec fn at(numbers: [Int], index: Int) -> Int { numbers.get(index) else 0 }

// The sum of how far each of these prices is below `value`.
pub spec fn discounts(prices: [Int], from: Int, to: Int, value: Int) -> Int {
  range_list(from, to).sum(t => max(value - at(prices, t), 0))
}

// The least that bus b could pay for its energy.
pub spec fn least_bill(depot: Depot, b: Int, prices: [Int], values: [Int]) -> Int {
  bus = depot.buses.get(b) else return 0
  value = at(values, b)
  value * bus.need(depot.slot_minutes)
    - bus.limit * discounts(prices, bus.arrival, bus.departure, value)
}

pub spec fn least_fleet_bill(depot: Depot, prices: [Int], values: [Int]) -> Int {
  range_list(0, depot.buses.size).sum(b => least_bill(depot, b, prices, values))
}

pub spec fn slot_bill(depot: Depot, plan: Schedule, prices: [Int], t: Int) -> Int {
  at(prices, t) * charging(depot, plan, t)
}

pub spec fn fleet_bill(depot: Depot, plan: Schedule, prices: [Int]) -> Int {
  range_list(0, depot.slots.size).sum(t => slot_bill(depot, plan, prices, t))
}

// What a bus pays for the slots before `end`.
spec fn bill(bus: Bus, row: [Int], prices: [Int], end: Int) -> Int {
  range_list(0, end).sum(t => at(prices, t) * draw(bus, row, t))
}

// In each slot, price * power >= value * power - limit * discount.
proof fn bill_so_far(bus: Bus, row: [Int], prices: [Int], value: Int, end: Int) {
  require row.size == bus.departure - bus.arrival, end >= 0
  require every power in row { 0 <= power <= bus.limit }
  decreases end

  spec done = min(max(end - bus.arrival, 0), row.size)
  claim bill(bus, row, prices, end)
    >= value * row[..done].sum()
      - bus.limit * discounts(prices, bus.arrival, bus.arrival + done, value)

  if end > 0 { bill_so_far(bus, row, prices, value, end - 1) }
}

proof fn bus_pays_enough(depot: Depot, b: Int, row: [Int], prices: [Int], values: [Int]) {
  require 0 <= b < depot.buses.size
  require at(values, b) >= 0 or row.sum() == depot.buses[b].need(depot.slot_minutes)
  require serves(row, depot.buses[b], depot.slot_minutes)
  claim bill(depot.buses[b], row, prices, depot.slots.size) >= least_bill(depot, b, prices, values)

  bill_so_far(depot.buses[b], row, prices, at(values, b), depot.slots.size)
}

// What the first `count` buses pay for the slots before `end`.
spec fn drawn_bill(depot: Depot, plan: Schedule, prices: [Int], count: Int, end: Int) -> Int {
  range_list(0, end).sum(t => at(prices, t) * schedule.drawn_by(depot, plan, count, t))
}

// Bills add up the same by bus as by slot.
proof fn one_more_bus(depot: Depot, plan: Schedule, prices: [Int], b: Int, end: Int) {
  require 0 <= b < depot.buses.size, b < plan.power.size
  decreases end
  claim drawn_bill(depot, plan, prices, b + 1, end)
    == drawn_bill(depot, plan, prices, b, end) + bill(depot.buses[b], plan.power[b], prices, end)

  if end > 0 { one_more_bus(depot, plan, prices, b, end - 1) }
}

proof fn buses_pay_enough(depot: Depot, plan: Schedule, prices: [Int], values: [Int], count: Int) {
  require is_valid(depot, plan), 0 <= count <= depot.buses.size
  require is_exact(depot, plan) or every value in values { value >= 0 }
  decreases count
  claim drawn_bill(depot, plan, prices, count, depot.slots.size)
    >= range_list(0, count).sum(b => least_bill(depot, b, prices, values))

  if count > 0 {
    buses_pay_enough(depot, plan, prices, values, count - 1)
    one_more_bus(depot, plan, prices, count - 1, depot.slots.size)
    bus_pays_enough(depot, count - 1, plan.power[count - 1], prices, values)
  }
}

// With a negative value, a bus could lower its bill by overcharging, so one of the two is ruled
// out.
pub proof fn fleet_pays_enough(depot: Depot, plan: Schedule, prices: [Int], values: [Int]) {
  require is_valid(depot, plan)
  require is_exact(depot, plan) or every value in values { value >= 0 }
  claim fleet_bill(depot, plan, prices) >= least_fleet_bill(depot, prices, values)

  buses_pay_enough(depot, plan, prices, values, depot.buses.size)
}
