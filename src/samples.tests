// Depots for the tests.
import ./depot { Bus, Depot, Slot }

// With slots of an hour, a watt-hour is a watt-slot.
pub fn hourly(buses: [Bus], slots: [(Int, Int)]) -> Depot {
  Depot {
    slot_minutes: 60,
    buses,
    slots: slots.map(((capacity, other_load)) => Slot { capacity, other_load }),
  }
}

pub fn bus(arrival: Size, departure: Size, energy: Int, limit: Int) -> Bus {
  Bus { name: "bus", arrival, departure, energy, limit }
}
