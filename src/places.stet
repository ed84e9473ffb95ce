// Numbers the slots in which each cabinet has a bus. A cabinet can't matter in any other slot, so
// what's known about cabinets is kept by place, and doesn't grow with the cabinets times the slots.
import ./depot { Bus }

// A cabinet in one slot.
pub data Place { cabinet: Size, slot: Size }

pub spec fn Place.is_before(self, other: Place) -> Bool {
  @cabinet < other.cabinet or (@cabinet == other.cabinet and @slot < other.slot)
}

// `all` goes by cabinet and then by slot, so the places of one stay are together. `starts` has the
// first of them for each bus that's on a cabinet.
pub type Places { pub readonly all: List<Place>, pub readonly starts: List<Size> }
  claim every j, later in @all {
    every i in 0..j { @all[i].is_before(later) }
  }

pub fn Places.new(buses: [Bus]) -> Places {
  // These sorts are stable, and together much faster than one by a pair.
  var order = List.filled_by(buses.size, b => Size(b)).filter(b => buses[b].cabinet is not none)
  order.sort_by_int(b => buses[b].arrival)
  order.sort_by_int(b => buses[b].cabinet else 0)

  var all = List<Place>(), starts = List.filled(buses.size, Size(0))
  for i, b in order {
    invariant every place in all {
      every j in i..order.size { place.cabinet <= (buses[order[j]].cabinet else 0) }
    }

    bus = buses[b]
    cabinet = bus.cabinet else continue

    // The buses that came earlier have listed this one's slots up to `end`.
    var end: Int = bus.arrival
    if all.last() is some(last) and last.cabinet == cabinet { end = max(end, last.slot + 1) }
    starts[b] = all.size - (end - bus.arrival)
    for slot in end..bus.departure { all.push(Place { cabinet, slot }) }
  }

  Places { all, starts }
}

// Each bus that's on a cabinet has a place in every slot of its stay.
pub fn Places.are_for(self, buses: [Bus]) -> Bool {
  @starts.size == buses.size and every b, bus in buses {
    bus.cabinet is not some(cabinet) or every k in 0..bus.stay() {
      @all.get(@starts[b] + k) is some(place)
        and place.cabinet == cabinet
        and place.slot == bus.arrival + k
    }
  }
}

// The place of cabinet c in slot t, if it has one.
pub spec fn Places.find(self, c: Int, t: Int) -> Int? {
  claim every p, place in @all { (place.cabinet == c and place.slot == t) == (result == p) }

  @all.find_where(place => place.cabinet == c and place.slot == t)
}
