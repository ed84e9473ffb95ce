// States a depot's quadratic program as a flow from buses, through slots, to the feeder, and solves
// it in floats.
import ./depot { Depot }
import ./interior { Arc, Problem }

// `power` has a schedule's shape. A slot's level is the feeder's load there, unless a limit binds.
// A bus charges flat out in the slots whose level is below its own, and not at all in those above.
pub data Relaxed {
  power: List<List<F64>>,
  slot_levels: List<F64>,
  bus_levels: List<F64>,
  iterations: Int,
}

// The depot has to be feasible for the answer to mean anything.
pub fn solve(depot: Depot, max_iterations: Int) -> Relaxed {
  (problem, cells) = formulate(depot)
  solution = interior.solve(problem, max_iterations)
  var power = depot.buses.map(bus => List.filled(bus.stay(), 0.0))
  for a, (b, k) in cells { power[b][k] = solution.flows[a] }

  // A bus or a slot that was left out gets a level at which no charging is the best choice.
  var levels = List.filled(solution.prices.size, -F64.infinity())
  for arc in problem.arcs { levels[arc.from] = solution.prices[arc.from] }
  for t, slot in depot.slots {
    if slot.headroom() <= 0 { levels[depot.buses.size + t] = F64.infinity() }
  }

  Relaxed {
    power,
    slot_levels: levels[depot.buses.size..],
    bus_levels: levels[..depot.buses.size],
    iterations: solution.iterations,
  }
}

// The nodes are the buses and then the slots. Also returns the place in a schedule that each of the
// first arcs stands for. An arc that could only carry 0 is left out.
//
// A limit that's far beyond what could be used is cut to twice that. It still never binds, and the
// solver starts nearer to the answer.
fn formulate(depot: Depot) -> (Problem, List<(Size, Size)>) {
  var arcs = List<Arc>(), cells = List<(Size, Size)>(), usable = List.filled(depot.slots.size, 0)
  var supplies = List.filled(depot.buses.size + depot.slots.size, 0.0)
  for b, bus in depot.buses {
    need = bus.need(depot.slot_minutes)
    supplies[b] = F64(need)
    limit = min(bus.limit, 2 * need)
    for t in bus.arrival..bus.departure {
      if limit == 0 or depot.slots[t].headroom() <= 0 { continue }
      arcs.push(Arc { from: b, to: :node(depot.buses.size + t), capacity: F64(limit) })
      cells.push((b, t - bus.arrival))
      usable[t] += limit
    }
  }

  for t, slot in depot.slots {
    if usable[t] == 0 { continue }
    capacity = F64(min(slot.headroom(), 2 * usable[t]))
    arcs.push(Arc { from: depot.buses.size + t, to: :ground(F64(slot.other_load)), capacity })
  }

  (Problem { supplies, arcs, orders: elimination_orders(depot) }, cells)
}

// Eliminating a bus before its slots links all of those slots, which is cheap if its stay is short.
// Eliminating it after them links it to the other buses there, which is cheap if they're few. So
// each order divides the stays into short and long at a different length.
fn elimination_orders(depot: Depot) -> List<List<Size>> {
  var orders = List<List<Size>>(), longest_short_stay = depot.slots.size
  loop {
    orders.push_unique(elimination_order(depot, longest_short_stay))
    if longest_short_stay == 0 { return orders }
    longest_short_stay /= 4
  }
}

// The short stays come first. Then the slots go by in order, with each long stay as it ends. A
// slot with no headroom has no arcs, and comes first too, so that it doesn't split the others'
// runs.
fn elimination_order(depot: Depot, longest_short_stay: Size) -> List<Size> {
  List.filled_by(depot.buses.size + depot.slots.size, node => Size(node)).sorted_by(node => {
    if depot.buses.get(node) is some(bus) {
      (bus.stay() > longest_short_stay, Int(bus.departure))
    } else {
      t = node - depot.buses.size
      (depot.slots[t].headroom() > 0, t)
    }
  })
}
