// States a depot's quadratic program as a flow from buses, through their cabinets and the slots, to
// the feeder, and solves it in floats.
import ./depot { Depot }
import ./interior { Arc, Problem }

// `power` has a schedule's shape. A slot's level is the feeder's load there, unless a limit binds.
// A bus charges flat out in the slots whose level is below its own, and not at all in those above.
// A bus that's on a cabinet goes by its places' levels, which are the slots' unless the cabinet
// is full.
pub data Relaxed {
  power: List<List<F64>>,
  slot_levels: List<F64>,
  bus_levels: List<F64>,
  place_levels: List<F64> = [],
  iterations: Int,
}

// The depot has to be feasible for the answer to mean anything.
pub fn solve(depot: Depot, max_iterations: Int) -> Relaxed {
  (problem, cells) = formulate(depot)
  solution = interior.solve(problem, max_iterations)
  var power = depot.buses.map(bus => List.filled(bus.stay(), 0.0))
  for a, (b, k) in cells { power[b][k] = solution.flows[a] }

  // A bus or an outlet that was left out gets a level at which no charging is the best choice.
  var levels = List.filled(solution.prices.size, -F64.infinity())
  for arc in problem.arcs { levels[arc.from] = solution.prices[arc.from] }
  edit outlet_levels = levels[depot.buses.size..]
  for t, slot in depot.slots {
    if slot.headroom() <= 0 { outlet_levels[depot.feeder_outlet(t)] = F64.infinity() }
  }

  (slot_levels, own_levels) = (depot.by_slot(outlet_levels), depot.by_place(outlet_levels))
  Relaxed {
    power,
    slot_levels,
    place_levels: List.filled_by(depot.places.all.size, p => {
      max(own_levels[p], slot_levels[depot.places.all[p].slot])
    }),
    bus_levels: levels[..depot.buses.size],
    iterations: solution.iterations,
  }
}

// The nodes are the buses and then the outlets. Also returns the cell of a schedule that each of
// the first arcs stands for. An arc that could only carry 0 is left out.
//
// A limit that's far beyond what could be used is cut to twice that. It still never binds, and the
// solver starts nearer to the answer.
fn formulate(depot: Depot) -> (Problem, List<(Size, Size)>) {
  count = depot.buses.size
  var arcs = List<Arc>()
  var cells = List<(Size, Size)>()
  var usable = List.filled(depot.outlet_count(), 0)
  var supplies = List.filled(count + usable.size, 0.0)
  for b, bus in depot.buses {
    need = bus.need(depot.slot_minutes)
    supplies[b] = F64(need)
    most = if bus.cabinet is some(c) { min(need, depot.cabinets[c].limit) } else { need }
    limit = min(bus.limit, 2 * most)
    for t in bus.arrival..bus.departure {
      if limit == 0 or depot.slots[t].headroom() <= 0 { continue }
      outlet = depot.outlet(b, t)
      arcs.push(Arc { from: b, to: :node(count + outlet), capacity: F64(limit) })
      cells.push((b, t - bus.arrival))
      usable[outlet] += limit
    }
  }

  for p, place in depot.places.all {
    (outlet, feeder) = (depot.place_outlet(p), depot.feeder_outlet(place.slot))
    if usable[outlet] == 0 { continue }
    limit = min(depot.cabinets[place.cabinet].limit, 2 * usable[outlet])
    arcs.push(Arc { from: count + outlet, to: :node(count + feeder), capacity: F64(limit) })
    usable[feeder] += min(limit, usable[outlet])
  }

  for t, slot in depot.slots {
    feeder = depot.feeder_outlet(t)
    if usable[feeder] == 0 { continue }
    capacity = F64(min(slot.headroom(), 2 * usable[feeder]))
    arcs.push(Arc { from: count + feeder, to: :ground(F64(slot.other_load)), capacity })
  }

  (Problem { supplies, arcs, orders: elimination_orders(depot) }, cells)
}

// Eliminating a bus before its slots links all of those slots, which is cheap if its stay is short.
// Eliminating it after them links it to the other buses there, which is cheap if they're few. So
// each order divides the stays into short and long at a different length.
fn elimination_orders(depot: Depot) -> List<List<Size>> {
  stays = cabinet_stays(depot)
  var orders = List<List<Size>>(), longest_short_stay = depot.slots.size
  loop {
    var spells = List.filled(depot.outlet_count(), Spell {})
    short_stays = stays.filter(stay => stay.slots <= longest_short_stay)
    mark_spells(edit spells, short_stays, longest_short_stay)
    orders.push_unique(elimination_order(depot, spells, longest_short_stay))
    if longest_short_stay == 0 { return orders }
    longest_short_stay /= 4
  }
}

// Short stays that overlap on one cabinet are linked through it, so a spell of them is treated as a
// whole. A long stay is in no spell, or one parked bus would make all of its cabinet's stays long.
type Spell { slots: Size = 0, buses: Size = 0, longest_stay: Size = 0 }

// It's then cheaper to eliminate the buses before the cabinet's outlets than after them.
fn Spell.is_crowded(self) -> Bool { @buses > @slots }

// A stay on a cabinet, whose outlets start at `first`.
type Stay { first: Size, slots: Size }

// They're in order of their first outlets.
fn cabinet_stays(depot: Depot) -> List<Stay> {
  var stays = List<Stay>()
  for b, bus in depot.buses {
    if bus.cabinet is none or bus.stay() == 0 { continue }
    stays.push(Stay { first: depot.outlet(b, bus.arrival), slots: bus.stay() })
  }

  stays.sort_by_int(stay => stay.first)
  stays
}

// Marks each outlet of these stays with its spell. A few buses that relieve each other can make a
// long spell too, so one is formed again without any stays that are far longer than its usual one.
fn mark_spells(edit spells: [Spell], stays: [Stay], longest_short_spell: Size) {
  var next = 0
  while stays.get(next) is some(opening) {
    var end = opening.first + 1, members = List<Stay>()
    while stays.get(next) is some(stay) and stay.first < end {
      end = max(end, stay.first + stay.slots)
      members.push(stay)
      next += 1
    }

    lengths = members.map(stay => stay.slots).sorted()
    (usual, longest_stay) = (lengths[lengths.size / 2], lengths[lengths.size - 1])
    spell = Spell { slots: end - opening.first, buses: members.size, longest_stay }
    if spell.slots > longest_short_spell and longest_stay > 4 * usual {
      mark_spells(edit spells, members.filter(stay => stay.slots <= 4 * usual), longest_short_spell)
    } else {
      for outlet in opening.first..end { spells[outlet] = spell }
    }
  }
}

// The stages of an order of elimination.
// - A cabinet's outlets come before its buses, unless the spell is crowded.
// - The short stays come next, a cabinet at a time, and then the outlets of the crowded spells.
// - Then the slots go by in order, with each long stay as it ends. What's left of a long spell goes
//   by with them: its outlets if it's crowded, and otherwise its buses.
// An outlet with no headroom has no arcs, and comes early so that it doesn't split the others'
// runs.
type Stage = cabinets | short_stays | crowded_cabinets | slots

fn elimination_order(depot: Depot, spells: [Spell], longest_short_stay: Size) -> List<Size> {
  keys = List.filled_by(depot.buses.size + spells.size, node => {
    (stage, cabinet, time) = turn(depot, spells, longest_short_stay, node)
    (Int(stage), cabinet, time)
  })

  List.filled_by(keys.size, node => Size(node)).sorted_by(node => keys[node])
}

// Returns a node's stage, and the cabinet and the time that order it within that stage.
fn turn(depot: Depot, spells: [Spell], longest_short_stay: Size, node: Size) -> (Stage, Int, Int) {
  if depot.buses.get(node) is some(bus) {
    is_short = if bus.cabinet is none or bus.stay() == 0 {
      bus.stay() <= longest_short_stay
    } else {
      spell = spells[depot.outlet(node, bus.arrival)]
      bus.stay() <= spell.longest_stay and (spell.is_crowded() or spell.slots <= longest_short_stay)
    }

    if not is_short { return (:slots, 0, bus.departure) }
    return (:short_stays, bus.cabinet else 0, bus.departure)
  }

  outlet = node - depot.buses.size
  t = depot.slot_of(outlet)
  has_headroom = depot.slots[t].headroom() > 0
  if depot.is_feeder(outlet) {
    return (if has_headroom { :slots } else { :short_stays }, 0, t)
  }

  spell = spells[outlet]
  if not has_headroom or not spell.is_crowded() { return (:cabinets, 0, 0) }
  if spell.slots > longest_short_stay { (:slots, 0, t) } else { (:crowded_cabinets, 0, 0) }
}
