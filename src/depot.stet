// A charging job: the buses, their power cabinets, and the feeder in each time slot. Everything is
// a whole number, so that schedules and certificates can be checked exactly. Energy is counted in
// watt-slots: one watt for the length of one slot.
part places, proofs/places

// A gigawatt, or a gigawatt-hour. That's far beyond any depot, and it leaves the solver's floats
// precise to well under a watt.
pub const max_amount = 1_000_000_000

pub type Watts = Int where 0 <= it <= max_amount
pub type SignedWatts = Int where -max_amount <= it <= max_amount
pub type WattHours = Int where 0 <= it <= max_amount
pub type Minutes = Int where it >= 1, "must be at least 1"

// The files have kilowatts and the like, whose `units` are watts.
pub type Kilo = Decimal(3)

// The bus can charge from slot `arrival` up to, but not including, slot `departure`.
pub data Bus {
  name: Text,
  arrival: Size,
  departure: Size,
  energy: WattHours,
  limit: Watts,
  cabinet: Size? = none,  // its index in the depot's list
} where arrival <= departure

// In each slot, the buses on a cabinet draw at most its limit together.
pub data Cabinet { name: Text, limit: Watts }

// The other load is negative when the site generates more than it uses.
pub data Slot { capacity: Watts, other_load: SignedWatts }

pub data Depot {
  slot_minutes: Minutes,
  buses: List<Bus>,
  slots: List<Slot>,
  cabinets: List<Cabinet> = [],
  has_cabinet_file: Bool = false,  // The result then reports on cabinets, even if there are none.
  places: Places,
}
  where has_cabinet_file or cabinets.is_empty(),
    every bus in buses { bus.departure <= slots.size },
    every bus in buses { bus.cabinet is not some(c) or c < cabinets.size },
    every place in places.all { place.cabinet < cabinets.size and place.slot < slots.size },
    places.starts.size == buses.size,
    places.are_for(buses)

// The number of slots that the bus spends at the depot.
pub fn Bus.stay(self) -> Size {
  claim @arrival + result == @departure

  @departure - @arrival
}

pub spec fn Bus.is_on(self, c: Int) -> Bool { @cabinet is some(own) and own == c }

// The bus's energy in watt-slots, rounded up.
pub fn Bus.need(self, slot_minutes: Minutes) -> Size {
  // It's the least whole number that gives the bus its full energy.
  claim (result - 1) * slot_minutes < @energy * 60 <= result * slot_minutes

  (@energy * 60).ceil_div(slot_minutes)
}

// The power that's left for charging. It's negative if the other load alone is too much.
pub fn Slot.headroom(self) -> Int {
  // Drawing all of it loads the feeder to just its capacity.
  claim @other_load + result == @capacity

  @capacity - @other_load
}

// The other load alone is over the feeder's capacity in some slot.
pub spec fn Depot.is_overloaded(self) -> Bool {
  any slot in @slots { slot.other_load > slot.capacity }
}
