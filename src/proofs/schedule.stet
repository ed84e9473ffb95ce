// The lemmas about a schedule's sums.
part of schedule

// Changing one power changes the totals of its own slot and its own cabinet there, and no other.
pub proof fn one_power_differs(depot: Depot, before: Schedule, after: Schedule, b: Int, k: Int) {
  require has_shape(depot, before), has_shape(depot, after)
  require 0 <= b < depot.buses.size, 0 <= k < before.power[b].size
  require after.power
    == before.power.with_item_at(b, before.power[b].with_item_at(k, after.power[b][k]))

  spec change = after.power[b][k] - before.power[b][k]
  claim every t in 0..depot.slots.size {
    charging(depot, after, t) - charging(depot, before, t)
      == if t == depot.buses[b].arrival + k { change } else { 0 }
  } by {
    one_row_differs(depot, before, after, b, t, depot.buses.size)
  }

  spec bus = depot.buses[b]
  claim every c in 0..depot.cabinets.size {
    every t in 0..depot.slots.size {
      cabinet_charging(depot, after, c, t) - cabinet_charging(depot, before, c, t)
        == if bus.is_on(c) and t == bus.arrival + k { change } else { 0 }
    }
  } by {
    one_row_differs(depot, before, after, b, t, depot.buses.size)
  }
}

proof fn one_row_differs(
  depot: Depot,
  before: Schedule,
  after: Schedule,
  b: Int,
  t: Int,
  count: Int,
) {
  require has_shape(depot, before), has_shape(depot, after), 0 <= b < depot.buses.size
  require every other in 0..depot.buses.size {
    other == b or before.power[other] == after.power[other]
  }

  decreases count
  claim drawn_by(depot, after, count, t) - drawn_by(depot, before, count, t)
    == if b < count { power_at(depot, after, b, t) - power_at(depot, before, b, t) } else { 0 }
  claim every c in 0..depot.cabinets.size {
    drawn_from(depot, after, c, count, t) - drawn_from(depot, before, c, count, t)
      == if b < count and depot.buses[b].is_on(c) {
        power_at(depot, after, b, t) - power_at(depot, before, b, t)
      } else {
        0
      }
  }

  if count > 0 { one_row_differs(depot, before, after, b, t, count - 1) }
}

// So if a schedule's totals fit in an Int, adding it up can't overflow.
pub proof fn partial_sums_are_less(depot: Depot, schedule: Schedule) {
  require has_shape(depot, schedule),
    every row in schedule.power {
      every power in row { power >= 0 }
    }

  claim every row in schedule.power {
    every k in 0..=row.size { 0 <= row[..k].sum() <= row.sum() }
  }

  claim every t in 0..depot.slots.size {
    every count in 0..=depot.buses.size {
      0 <= drawn_by(depot, schedule, count, t) <= charging(depot, schedule, t)
    }
  }

  claim every c in 0..depot.cabinets.size {
    every t in 0..depot.slots.size {
      every count in 0..=depot.buses.size {
        0 <= drawn_from(depot, schedule, c, count, t) <= cabinet_charging(depot, schedule, c, t)
      }
    }
  }
}

// A bus only takes from the room in its own places.
proof fn one_more_at_places(depot: Depot, schedule: Schedule, b: Int) {
  require has_shape(depot, schedule), 0 <= b < depot.buses.size
  claim every p in 0..depot.places.all.size {
    room_after(depot, schedule, b, p) - room_after(depot, schedule, b + 1, p)
      == if depot.is_own_place(b, p) { schedule.power[b][p - depot.places.starts[b]] } else { 0 }
  }

  own_places(depot, b)
}

// Nothing is drawn from a cabinet where it has no place, so only its places can be overloaded.
pub proof fn only_places_matter(depot: Depot, schedule: Schedule) {
  require has_shape(depot, schedule)
  claim is_within_cabinets(depot, schedule)
    == every p in 0..depot.places.all.size { room_at(depot, schedule, p) >= 0 }

  prove every c, cabinet in depot.cabinets {
    every t in 0..depot.slots.size {
      cabinet_charging(depot, schedule, c, t)
        == if depot.places.find(c, t) is some(p) {
          cabinet.limit - room_at(depot, schedule, p)
        } else {
          0
        }
    }
  } by {
    if depot.places.find(c, t) is none { nothing_is_drawn(depot, schedule, c, t, depot.buses.size) }
  }
}

proof fn nothing_is_drawn(depot: Depot, schedule: Schedule, c: Int, t: Int, count: Int) {
  require has_shape(depot, schedule), depot.places.find(c, t) is none, count <= depot.buses.size
  decreases count
  claim drawn_from(depot, schedule, c, count, t) == 0

  if count > 0 {
    nothing_is_drawn(depot, schedule, c, t, count - 1)
    place_in_stay(depot, count - 1, t)
  }
}
