// Defines what a schedule's buses draw, in a slot and from a cabinet. None of this runs.
part of schedule

// What a bus with this row of a schedule draws in one of the site's slots.
pub spec fn draw(bus: Bus, row: [Int], slot: Int) -> Int { row.get(slot - bus.arrival) else 0 }

// What bus b draws in slot t.
pub spec fn power_at(depot: Depot, schedule: Schedule, b: Int, t: Int) -> Int {
  bus = depot.buses.get(b) else return 0
  row = schedule.power.get(b) else return 0
  draw(bus, row, t)
}

// What the first `count` buses draw together in a slot.
pub spec fn drawn_by(depot: Depot, schedule: Schedule, count: Int, slot: Int) -> Int {
  range_list(0, count).sum(b => {
    if 0 <= b < depot.buses.size and b < schedule.power.size {
      draw(depot.buses[b], schedule.power[b], slot)
    } else {
      0
    }
  })
}

pub spec fn charging(depot: Depot, schedule: Schedule, slot: Int) -> Int {
  drawn_by(depot, schedule, depot.buses.size, slot)
}

// What those of the first `count` buses that are on cabinet c draw together in a slot.
pub spec fn drawn_from(depot: Depot, schedule: Schedule, c: Int, count: Int, slot: Int) -> Int {
  range_list(0, count).sum(b => {
    if depot.buses.get(b) is some(bus) and bus.is_on(c) {
      power_at(depot, schedule, b, slot)
    } else {
      0
    }
  })
}

pub spec fn cabinet_charging(depot: Depot, schedule: Schedule, c: Int, slot: Int) -> Int {
  drawn_from(depot, schedule, c, depot.buses.size, slot)
}

// What the cabinet at place p could still give in that slot, once the first `count` buses have
// drawn.
pub spec fn room_after(depot: Depot, schedule: Schedule, count: Int, p: Int) -> Int {
  place = depot.places.all.get(p) else return 0
  cabinet = depot.cabinets.get(place.cabinet) else return 0
  cabinet.limit - drawn_from(depot, schedule, place.cabinet, count, place.slot)
}

pub spec fn room_at(depot: Depot, schedule: Schedule, p: Int) -> Int {
  room_after(depot, schedule, depot.buses.size, p)
}
