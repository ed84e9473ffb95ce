// Proposes orders in which the linear solver could eliminate a depot's nodes, which are the buses
// and then the outlets. Any order solves the same system, but a bad one makes it dense and slow.
//
// Eliminating a bus before its slots links all of those slots, which is cheap if its stay is short.
// Eliminating it after them links it to the other buses there, which is cheap if they're few. So
// each order divides the stays, and the spells below, into short and long at a different length.
// That's `longest_short`, in slots.
import ./depot { Depot }

// Each order's `longest_short` is this many times the next one's. Every order has to be sorted and
// laid out before the solver can choose, so this trades that time against missing the best length.
// With 4, a year of 15-minute slots has at most nine orders.
const length_ratio = 4

// A stay is taken for a parked bus's if it's over this many times the median of its spell. It's a
// rule of thumb: ordinary visits may differ by two or three times, and should stay in one spell.
const parked_ratio = 4

pub fn orders(depot: Depot) -> List<List<Size>> {
  stays = cabinet_stays(depot)
  var found = List<List<Size>>(), longest_short = depot.slots.size
  loop {
    var spells = List.filled(depot.outlet_count(), Spell {})
    mark_spells(edit spells, stays.filter(stay => stay.slots <= longest_short), longest_short)
    found.push_unique(order(depot, spells, longest_short))
    if longest_short == 0 { return found }
    longest_short /= length_ratio
  }
}

// Short stays that overlap on one cabinet are linked through it, so a spell of them is treated as a
// whole. A long stay is in no spell, or one parked bus would make all of its cabinet's stays long.
type Spell { slots: Size = 0, buses: Size = 0, longest_stay: Size = 0 }

// It's then cheaper to eliminate the buses before the spell's places than after them.
fn Spell.is_crowded(self) -> Bool { @buses > @slots }

// A stay on a cabinet, whose outlets start at `first`.
type Stay { first: Size, slots: Size }

// They're in order of their first outlets.
fn cabinet_stays(depot: Depot) -> List<Stay> {
  var stays = List<Stay>()
  for b, bus in depot.buses {
    if bus.cabinet is none or bus.stay() == 0 { continue }
    stays.push(Stay { first: depot.outlet(b, bus.arrival), slots: bus.stay() })
  }

  stays.sort_by_int(stay => stay.first)
  stays
}

// Marks each outlet of these stays with its spell. A few parked buses that relieve each other can
// make a long spell too, so such a spell is formed again without them.
fn mark_spells(edit spells: [Spell], stays: [Stay], longest_short: Size) {
  var next = 0
  while stays.get(next) is some(opening) {
    var end = opening.first + 1, members = List<Stay>()
    while stays.get(next) is some(stay) and stay.first < end {
      end = max(end, stay.first + stay.slots)
      members.push(stay)
      next += 1
    }

    lengths = members.map(stay => stay.slots).sorted()
    (median, longest_stay) = (lengths[lengths.size / 2], lengths[lengths.size - 1])
    longest_visit = parked_ratio * median
    spell = Spell { slots: end - opening.first, buses: members.size, longest_stay }
    if spell.slots > longest_short and longest_stay > longest_visit {
      mark_spells(edit spells, members.filter(stay => stay.slots <= longest_visit), longest_short)
    } else {
      for outlet in opening.first..end { spells[outlet] = spell }
    }
  }
}

// The stages of an order.
// - A cabinet's places come before its buses, unless the spell is crowded.
// - The short stays come next, a cabinet at a time, and then the places of the crowded spells.
// - Then the slots go by in order, with each long stay as it ends. What's left of a long spell goes
//   by with them: its places if it's crowded, and otherwise its buses.
// An outlet with no headroom has no arcs, and comes early so that it doesn't split the others'
// runs.
type Stage = places | short_stays | crowded_places | slots

// When a node is eliminated: by stage, then by cabinet, then by time. Ties keep the nodes' order.
type Turn { stage: Stage, cabinet: Size = 0, time: Size = 0 }

fn order(depot: Depot, spells: [Spell], longest_short: Size) -> List<Size> {
  count = depot.buses.size
  keys = List.filled_by(count + depot.outlet_count(), node => {
    turn = if node < count {
      bus_turn(depot, node, spells, longest_short)
    } else if depot.is_feeder(node - count) {
      feeder_turn(depot, node - count)
    } else {
      place_turn(depot, node - count, spells, longest_short)
    }

    (Int(turn.stage), turn.cabinet, turn.time)
  })

  List.filled_by(keys.size, node => Size(node)).sorted_by(node => keys[node])
}

fn bus_turn(depot: Depot, b: Size, spells: [Spell], longest_short: Size) -> Turn {
  bus = depot.buses[b]
  is_short = if bus.cabinet is none or bus.stay() == 0 {
    bus.stay() <= longest_short
  } else {
    spell = spells[depot.outlet(b, bus.arrival)]
    bus.stay() <= spell.longest_stay and (spell.is_crowded() or spell.slots <= longest_short)
  }

  if not is_short { return Turn { stage: :slots, time: bus.departure } }
  Turn { stage: :short_stays, cabinet: bus.cabinet else 0, time: bus.departure }
}

fn feeder_turn(depot: Depot, outlet: Size) -> Turn {
  time = depot.slot_of(outlet)
  Turn { stage: if depot.slots[time].headroom() > 0 { :slots } else { :short_stays }, time }
}

fn place_turn(depot: Depot, outlet: Size, spells: [Spell], longest_short: Size) -> Turn {
  (time, spell) = (depot.slot_of(outlet), spells[outlet])
  if depot.slots[time].headroom() <= 0 or not spell.is_crowded() { return Turn { stage: :places } }
  if spell.slots <= longest_short { return Turn { stage: :crowded_places } }
  Turn { stage: :slots, time }
}
