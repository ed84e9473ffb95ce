// States a depot's quadratic program as a flow from buses, through their cabinets and the slots, to
// the feeder, and solves it in floats.
import ./depot { Depot }
import ./elimination
import ./interior { Arc, Problem }

// `power` has a schedule's shape. A slot's level is the feeder's load there, unless a limit binds.
// A bus charges flat out in the slots whose level is below its own, and not at all in those above.
// A bus that's on a cabinet goes by its places' levels, which are the slots' unless the cabinet
// is full.
pub data Relaxed {
  power: List<List<F64>>,
  slot_levels: List<F64>,
  bus_levels: List<F64>,
  place_levels: List<F64> = [],
  iterations: Int,
}

// The depot has to be feasible for the answer to mean anything.
pub fn solve(depot: Depot, max_iterations: Int) -> Relaxed {
  (problem, cells) = formulate(depot)
  solution = interior.solve(problem, max_iterations)
  var power = depot.buses.map(bus => List.filled(bus.stay(), 0.0))
  for a, (b, k) in cells { power[b][k] = solution.flows[a] }

  // A bus or an outlet that was left out gets a level at which no charging is the best choice.
  var levels = List.filled(solution.prices.size, -F64.infinity())
  for arc in problem.arcs { levels[arc.from] = solution.prices[arc.from] }
  edit outlet_levels = levels[depot.buses.size..]
  for t, slot in depot.slots {
    if slot.headroom() <= 0 { outlet_levels[depot.feeder_outlet(t)] = F64.infinity() }
  }

  (slot_levels, own_levels) = (depot.by_slot(outlet_levels), depot.by_place(outlet_levels))
  Relaxed {
    power,
    slot_levels,
    place_levels: List.filled_by(depot.places.all.size, p => {
      max(own_levels[p], slot_levels[depot.places.all[p].slot])
    }),
    bus_levels: levels[..depot.buses.size],
    iterations: solution.iterations,
  }
}

// The nodes are the buses and then the outlets. Also returns the cell of a schedule that each of
// the first arcs stands for. An arc that could only carry 0 is left out.
//
// A limit that's far beyond what could be used is cut to twice that. It still never binds, and the
// solver starts nearer to the answer.
fn formulate(depot: Depot) -> (Problem, List<(Size, Size)>) {
  count = depot.buses.size
  var arcs = List<Arc>()
  var cells = List<(Size, Size)>()
  var usable = List.filled(depot.outlet_count(), 0)
  var supplies = List.filled(count + usable.size, 0.0)
  for b, bus in depot.buses {
    need = bus.need(depot.slot_minutes)
    supplies[b] = F64(need)
    most = if bus.cabinet is some(c) { min(need, depot.cabinets[c].limit) } else { need }
    limit = min(bus.limit, 2 * most)
    for t in bus.arrival..bus.departure {
      if limit == 0 or depot.slots[t].headroom() <= 0 { continue }
      outlet = depot.outlet(b, t)
      arcs.push(Arc { from: b, to: :node(count + outlet), capacity: F64(limit) })
      cells.push((b, t - bus.arrival))
      usable[outlet] += limit
    }
  }

  for p, place in depot.places.all {
    (outlet, feeder) = (depot.place_outlet(p), depot.feeder_outlet(place.slot))
    if usable[outlet] == 0 { continue }
    limit = min(depot.cabinets[place.cabinet].limit, 2 * usable[outlet])
    arcs.push(Arc { from: count + outlet, to: :node(count + feeder), capacity: F64(limit) })
    usable[feeder] += min(limit, usable[outlet])
  }

  for t, slot in depot.slots {
    feeder = depot.feeder_outlet(t)
    if usable[feeder] == 0 { continue }
    capacity = F64(min(slot.headroom(), 2 * usable[feeder]))
    arcs.push(Arc { from: count + feeder, to: :ground(F64(slot.other_load)), capacity })
  }

  (Problem { supplies, arcs, orders: elimination.orders(depot) }, cells)
}
