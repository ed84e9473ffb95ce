// Chooses the prices for the lower bound. A mistake here can only make the bound loose.
import ./bound { Prices }
import ./depot { Depot }
import ./flow
import ./relaxation { Relaxed }
import ./schedule { Schedule }

// If the schedule is the flattest, its own prices give a bound that's exactly its cost. If it
// isn't, the solver's usually do better.
pub fn best(depot: Depot, plan: Schedule, relaxed: Relaxed) -> Prices {
  (own, solvers) = (from_schedule(depot, plan), from_solver(depot, relaxed))
  if bound.lower_bound(depot, own) > bound.lower_bound(depot, solvers) { own } else { solvers }
}

// What the next whole watt costs at this load: (load + 1)² - load².
fn next_watt(load: Int) -> Int { 2 * load + 1 }

fn highest_load(depot: Depot) -> Int { depot.slots.map(slot => Int(slot.capacity)).max() else 0 }

fn from_solver(depot: Depot, relaxed: Relaxed) -> Prices {
  // Levels beyond every possible load all have the same meaning.
  lowest = depot.slots.map(slot => Int(slot.other_load)).min() else 0
  highest = max(lowest, highest_load(depot))
  slots = relaxed.slot_levels.map(level => price_at(level, lowest, highest))
  Prices {
    slots,
    buses: relaxed.bus_levels.map(level => price_at(level, lowest, highest)),
    surcharges: List.filled_by(depot.places.all.size, p => {
      price_at(relaxed.place_levels[p], lowest, highest) - slots[depot.places.all[p].slot]
    }),
  }
}

// A level this close below a whole number is taken to be that number. It's above the solver's
// error, and isn't a simple fraction, which an exact answer could land on.
const noise = 0.000_731

fn price_at(level: F64, lowest: Int, highest: Int) -> Int {
  next_watt((level + noise).floor().to_int_clamped(lowest, highest))
}

// A bus's or an outlet's price is what one more watt would cost in the lowest slot that it could be
// passed on to. So each slot that has room, lowest first, prices all that can reach it.
fn from_schedule(depot: Depot, plan: Schedule) -> Prices {
  loads = schedule.load_by_slot(depot, plan)
  with_room = List.filled_by(loads.size, t => t).filter(t => loads[t] < depot.slots[t].capacity)
  place_room = schedule.room_by_place(depot, plan)
  visitors = flow.buses_by_outlet(depot)

  dearest = next_watt(highest_load(depot))
  var outlets = List.filled(visitors.size, dearest), buses = List.filled(depot.buses.size, dearest)
  var is_priced = List.filled(visitors.size, false)
  for lowest in with_room.sorted_by(t => loads[t]) {
    price = next_watt(loads[lowest])
    var reached: List<Int> = [depot.feeder_outlet(lowest)]
    while reached.pop() is some(outlet) {
      decreases (is_priced.count_of(false), reached.size)

      if is_priced[outlet] { continue }
      is_priced[outlet] = true
      outlets[outlet] = price

      t = depot.slot_of(outlet)
      for b in visitors[outlet] {
        bus = depot.buses[b]

        // A bus that's on a cabinet can only draw more from the slot if the cabinet has room.
        if depot.is_feeder(outlet) and bus.cabinet is not none {
          if place_room[depot.place(b, t)] > 0 { reached.push(depot.outlet(b, t)) }
          continue
        }

        // A bus that could draw more here could draw less in any slot where it's charging.
        if buses[b] <= price or plan.power[b][t - bus.arrival] == bus.limit { continue }
        buses[b] = price
        for k, power in plan.power[b] {
          if power == 0 { continue }
          reached.push(depot.feeder_outlet(bus.arrival + k))
          if bus.cabinet is not none { reached.push(depot.outlet(b, bus.arrival + k)) }
        }
      }
    }
  }

  (slots, places) = (depot.by_slot(outlets), depot.by_place(outlets))
  surcharges = List.filled_by(places.size, p => places[p] - slots[depot.places.all[p].slot])
  Prices { slots, buses, surcharges }
}
