// The terms and lemmas about how places are numbered.
part of depot

// A bus's cabinet has a place in each slot of its stay, and they count up from the bus's start.
pub proof fn place_in_stay(depot: Depot, b: Int, t: Int) {
  require 0 <= b < depot.buses.size

  spec bus = depot.buses[b]
  claim if bus.cabinet is some(c) and bus.arrival <= t < bus.departure {
    depot.places.all.get(depot.places.starts[b] + (t - bus.arrival)) is some(own)
      and own.cabinet == c
      and own.slot == t
  }
}

// Place p is bus b's own, in some slot of its stay.
pub spec fn Depot.is_own_place(self, b: Int, p: Int) -> Bool {
  @buses.get(b) is some(bus) and bus.cabinet is not none and 0 <= p - @places.starts[b] < bus.stay()
}

// A bus's own places are just those of its cabinet during its stay.
pub proof fn own_places(depot: Depot, b: Int) {
  require 0 <= b < depot.buses.size

  spec bus = depot.buses[b]
  spec start = depot.places.starts[b]
  claim if bus.cabinet is not none and bus.stay() > 0 {
    start + bus.stay() <= depot.places.all.size
  }

  claim every p, place in depot.places.all {
    if depot.is_own_place(b, p) {
      bus.is_on(place.cabinet) and place.slot == bus.arrival + p - start
    } else {
      not (bus.is_on(place.cabinet) and bus.arrival <= place.slot < bus.departure)
    }
  }
}
