// A charging job: the buses, their power cabinets, and the feeder in each time slot. Everything is
// a whole number, so that schedules and certificates can be checked exactly. Energy is counted in
// watt-slots: one watt for the length of one slot.
import ./places { Places }

// A gigawatt, or a gigawatt-hour. That's far beyond any depot, and it leaves the solver's floats
// precise to well under a watt.
pub const max_amount = 1_000_000_000

pub type Watts = Int where 0 <= it <= max_amount
pub type SignedWatts = Int where -max_amount <= it <= max_amount
pub type WattHours = Int where 0 <= it <= max_amount
pub type Minutes = Int where it >= 1, "must be at least 1"

// The files have kilowatts and the like, whose `units` are watts.
pub type Kilo = Decimal(3)

// The bus can charge from slot `arrival` up to, but not including, slot `departure`.
pub data Bus {
  name: Text,
  arrival: Size,
  departure: Size,
  energy: WattHours,
  limit: Watts,
  cabinet: Size? = none,  // its index in the depot's list
} where arrival <= departure

// In each slot, the buses on a cabinet draw at most its limit together.
pub data Cabinet { name: Text, limit: Watts }

// The other load is negative when the site generates more than it uses.
pub data Slot { capacity: Watts, other_load: SignedWatts }

pub data Depot {
  slot_minutes: Minutes,
  buses: List<Bus>,
  slots: List<Slot>,
  cabinets: List<Cabinet> = [],
  has_cabinet_file: Bool = false,  // The result then reports on cabinets, even if there are none.
  places: Places,
}
  where has_cabinet_file or cabinets.is_empty(),
    every bus in buses { bus.departure <= slots.size },
    every bus in buses { bus.cabinet is not some(c) or c < cabinets.size },
    every place in places.all { place.cabinet < cabinets.size and place.slot < slots.size },
    places.starts.size == buses.size,
    places.are_for(buses)

// The number of slots that the bus spends at the depot.
pub fn Bus.stay(self) -> Size {
  claim @arrival + result == @departure

  @departure - @arrival
}

pub spec fn Bus.is_on(self, c: Int) -> Bool { @cabinet is some(own) and own == c }

// The bus's energy in watt-slots, rounded up.
pub fn Bus.need(self, slot_minutes: Minutes) -> Size {
  // It's the least whole number that gives the bus its full energy.
  claim (result - 1) * slot_minutes < @energy * 60 <= result * slot_minutes

  (@energy * 60).ceil_div(slot_minutes)
}

// The power that's left for charging. It's negative if the other load alone is too much.
pub fn Slot.headroom(self) -> Int {
  // Drawing all of it loads the feeder to just its capacity.
  claim @other_load + result == @capacity

  @capacity - @other_load
}

// The other load alone is over the feeder's capacity in some slot.
pub spec fn Depot.is_overloaded(self) -> Bool {
  any slot in @slots { slot.other_load > slot.capacity }
}

// A cabinet grid has a row for each cabinet, with a value for each slot. Only the JSON needs one.
pub spec fn Depot.is_cabinet_grid<T: Exact>(self, rows: [List<T>]) -> Bool {
  rows.size == @cabinets.size and every row in rows { row.size == @slots.size }
}

pub fn Depot.cabinet_grid<T: Copy>(self, value: T) -> List<List<T>> {
  @cabinets.map(_ => List.filled(@slots.size, value))
}

// The place of bus b's cabinet in slot t.
pub fn Depot.place(self, b: Size, t: Size) -> Size {
  require b < @buses.size and @buses[b].cabinet is not none
  require @buses[b].arrival <= t < @buses[b].departure
  claim result < @places.all.size and result == @places.starts[b] + t - @buses[b].arrival
  claim @buses[b].cabinet is some(c) and @places.find(c, t) == result
  claim never panics

  prove @places.all[@places.starts[b] + t - @buses[b].arrival].slot == t
  @places.starts[b] + t - @buses[b].arrival
}

pub fn Depot.limit_by_place(self) -> List<Int> {
  claim result.size == @places.all.size
  claim every p, place in @places.all { result[p] == @cabinets[place.cabinet].limit }
  claim never panics

  var limits = List<Int>()
  for place in @places.all { limits.push(@cabinets[place.cabinet].limit) }
  limits
}

// Place p is bus b's own, in some slot of its stay.
pub spec fn Depot.is_own_place(self, b: Int, p: Int) -> Bool {
  @buses.get(b) is some(bus) and bus.cabinet is not none and 0 <= p - @places.starts[b] < bus.stay()
}

// A bus's own places are just those of its cabinet during its stay.
pub proof fn own_places(depot: Depot, b: Int) {
  require 0 <= b < depot.buses.size

  spec bus = depot.buses[b]
  spec start = depot.places.starts[b]
  claim if bus.cabinet is not none and bus.stay() > 0 {
    start + bus.stay() <= depot.places.all.size
  }

  claim every p, place in depot.places.all {
    if depot.is_own_place(b, p) {
      bus.is_on(place.cabinet) and place.slot == bus.arrival + p - start
    } else {
      not (bus.is_on(place.cabinet) and bus.arrival <= place.slot < bus.departure)
    }
  }
}

// What a list by place has for cabinet c in slot t. It's 0 where the cabinet has no bus.
pub spec fn Depot.value_at(self, values: [Int], c: Int, t: Int) -> Int {
  p = @places.find(c, t) else return 0
  values.get(p) else 0
}

pub spec fn Depot.as_grid(self, values: [Int]) -> [List<Int>] {
  opaque

  claim @is_cabinet_grid(result)
  claim every c, row in result {
    every t, value in row { value == @value_at(values, c, t) }
  }

  range_list(0, @cabinets.size)
    .map(c => range_list(0, @slots.size).map(t => @value_at(values, c, t)))
}

// An outlet is the feeder in one slot, or a cabinet's place. The feeder's are numbered first, so
// that each has its slot's number, and then come the places.
pub fn Depot.outlet_count(self) -> Size { @slots.size + @places.all.size }

// Where bus b draws its power in slot t of its stay.
pub fn Depot.outlet(self, b: Size, t: Size) -> Size {
  if @buses[b].cabinet is none { t } else { @slots.size + @place(b, t) }
}

pub fn Depot.slot_of(self, outlet: Size) -> Size {
  if outlet < @slots.size { outlet } else { @places.all[outlet - @slots.size].slot }
}
