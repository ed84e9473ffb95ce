// Numbers a depot's places and outlets, so that other code can keep lists by them.
//
// A place is a cabinet in a slot where it has a bus. A cabinet can't matter in any other slot, so
// what's known about cabinets is kept by place, and doesn't grow with the cabinets times the slots.
//
// An outlet is where a bus draws power in one slot: a place, or the feeder itself.
part of depot

// A cabinet in one slot.
pub data Place { cabinet: Size, slot: Size }

pub spec fn Place.is_before(self, other: Place) -> Bool {
  @cabinet < other.cabinet or (@cabinet == other.cabinet and @slot < other.slot)
}

// `all` goes by cabinet and then by slot, so the places of one stay are together. `starts` has the
// first of them for each bus that's on a cabinet.
pub type Places { pub readonly all: List<Place>, pub readonly starts: List<Size> }
  claim every j, later in @all {
    every i in 0..j { @all[i].is_before(later) }
  }

pub fn Places.new(buses: [Bus]) -> Places {
  // These sorts are stable, and together much faster than one by a pair.
  var order = List.filled_by(buses.size, b => Size(b)).filter(b => buses[b].cabinet is not none)
  order.sort_by_int(b => buses[b].arrival)
  order.sort_by_int(b => buses[b].cabinet else 0)

  var all = List<Place>(), starts = List.filled(buses.size, Size(0))
  for i, b in order {
    invariant every place in all {
      every j in i..order.size { place.cabinet <= (buses[order[j]].cabinet else 0) }
    }

    bus = buses[b]
    cabinet = bus.cabinet else continue

    // The buses that came earlier have listed this one's slots up to `end`.
    var end: Int = bus.arrival
    if all.last() is some(last) and last.cabinet == cabinet { end = max(end, last.slot + 1) }
    starts[b] = all.size - (end - bus.arrival)
    for slot in end..bus.departure { all.push(Place { cabinet, slot }) }
  }

  Places { all, starts }
}

// Each bus that's on a cabinet has a place in every slot of its stay.
pub fn Places.are_for(self, buses: [Bus]) -> Bool {
  @starts.size == buses.size and every b, bus in buses {
    bus.cabinet is not some(cabinet) or every k in 0..bus.stay() {
      @all.get(@starts[b] + k) is some(place)
        and place.cabinet == cabinet
        and place.slot == bus.arrival + k
    }
  }
}

// The place of cabinet c in slot t, if it has one.
pub spec fn Places.find(self, c: Int, t: Int) -> Int? {
  claim every p, place in @all { (place.cabinet == c and place.slot == t) == (result == p) }

  @all.find_where(place => place.cabinet == c and place.slot == t)
}

// The place of bus b's cabinet in slot t.
pub fn Depot.place(self, b: Size, t: Size) -> Size {
  require b < @buses.size and @buses[b].cabinet is not none
  require @buses[b].arrival <= t < @buses[b].departure
  claim result < @places.all.size and result == @places.starts[b] + t - @buses[b].arrival
  claim @buses[b].cabinet is some(c) and @places.find(c, t) == result
  claim never panics

  prove @places.all[@places.starts[b] + t - @buses[b].arrival].slot == t
  @places.starts[b] + t - @buses[b].arrival
}

pub fn Depot.limit_by_place(self) -> List<Int> {
  claim result.size == @places.all.size
  claim every p, place in @places.all { result[p] == @cabinets[place.cabinet].limit }
  claim never panics

  var limits = List<Int>()
  for place in @places.all { limits.push(@cabinets[place.cabinet].limit) }
  limits
}

// The feeder's outlets are numbered first, by slot, and then come the places.
pub fn Depot.outlet_count(self) -> Size { @slots.size + @places.all.size }

pub fn Depot.feeder_outlet(self, t: Size) -> Size { t }

pub fn Depot.place_outlet(self, p: Size) -> Size { @slots.size + p }

pub fn Depot.is_feeder(self, outlet: Size) -> Bool { outlet < @slots.size }

// Where bus b draws its power in slot t of its stay.
pub fn Depot.outlet(self, b: Size, t: Size) -> Size {
  if @buses[b].cabinet is none { @feeder_outlet(t) } else { @place_outlet(@place(b, t)) }
}

pub fn Depot.slot_of(self, outlet: Size) -> Size {
  if @is_feeder(outlet) { outlet } else { @places.all[outlet - @slots.size].slot }
}

// The feeder's part of a list by outlet.
pub fn Depot.by_slot<T>(self, by_outlet: [T]) -> [T] { by_outlet[..@slots.size] }

// The places' part of a list by outlet.
pub fn Depot.by_place<T>(self, by_outlet: [T]) -> [T] { by_outlet[@slots.size..] }

// Makes a list by outlet from its two parts.
pub fn Depot.by_outlet(self, take by_slot: List<Int>, take by_place: List<Int>) -> List<Int> {
  by_slot.append(by_place)
  by_slot
}

// A cabinet grid has a row for each cabinet, with a value for each slot. Only the JSON needs one.
pub spec fn Depot.is_cabinet_grid<T: Exact>(self, rows: [List<T>]) -> Bool {
  rows.size == @cabinets.size and every row in rows { row.size == @slots.size }
}

pub fn Depot.cabinet_grid<T: Copy>(self, value: T) -> List<List<T>> {
  @cabinets.map(_ => List.filled(@slots.size, value))
}

// What a list by place has for cabinet c in slot t. It's 0 where the cabinet has no bus.
pub spec fn Depot.value_at(self, values: [Int], c: Int, t: Int) -> Int {
  p = @places.find(c, t) else return 0
  values.get(p) else 0
}

pub spec fn Depot.as_grid(self, values: [Int]) -> [List<Int>] {
  opaque

  claim @is_cabinet_grid(result)
  claim every c, row in result {
    every t, value in row { value == @value_at(values, c, t) }
  }

  range_list(0, @cabinets.size)
    .map(c => range_list(0, @slots.size).map(t => @value_at(values, c, t)))
}
