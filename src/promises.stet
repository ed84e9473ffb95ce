// What a user can rely on, in terms of the JSON that's printed. A Kilo's `units` are watts.
part of report

pub type Status = optimal | stalled | infeasible

// The text is a JSON report that has this status, and what it says is true. That leaves out
// `relative_gap` and `iterations`.
pub spec fn is_true_of(text: [u8], depot: Depot, status: Status) -> Bool {
  opaque

  any report: Report {
    json.means(text, report) and report.status() == status and report.is_true_of(depot)
  }
}

spec fn Report.status(self) -> Status {
  match self {
    :optimal(_) => :optimal
    :stalled(_) => :stalled
    :infeasible(_) => :infeasible
  }
}

spec fn Report.is_true_of(self, depot: Depot) -> Bool {
  match self {
    :optimal(printed) => printed.is_true_of(depot) and printed.is_within_a_billionth()
    :stalled(printed) => printed.is_true_of(depot) and not printed.is_within_a_billionth()
    :infeasible(printed) => printed.is_true_of(depot)
  }
}

spec fn ScheduleReport.is_true_of(self, depot: Depot) -> Bool {
  // The powers give every bus its energy within every limit, and the cost is theirs.
  is_schedule = any plan: Schedule {
    @shows(depot, plan)
      and is_valid(depot, plan)
      and is_exact(depot, plan)
      and @sum_of_squares_w2 == cost_of(depot, plan)
  }

  is_bound = every other: Schedule {
    if is_valid(depot, other) and is_exact(depot, other) {
      @lower_bound_w2 <= cost_of(depot, other)
    }
  }

  can_be_checked = any prices: Prices {
    @has_prices(depot, prices) and @lower_bound_w2 == bound.bound_at(depot, prices)
  }

  // No cabinet is shown over its limit.
  is_safe = every row in (@cabinets else []) {
    row.peak_kw <= row.limit_kw and every load in row.charging_kw { load <= row.limit_kw }
  }

  is_schedule and is_bound and can_be_checked and is_safe
}

spec fn ScheduleReport.is_within_a_billionth(self) -> Bool {
  (@sum_of_squares_w2 - @lower_bound_w2) * 1_000_000_000 <= @sum_of_squares_w2
}

// Every bus, slot and cabinet is there, in order, with this schedule's powers and loads.
spec fn ScheduleReport.shows(self, depot: Depot, plan: Schedule) -> Bool {
  if @buses.size != depot.buses.size
      or @slots.size != depot.slots.size
      or plan.power.size != @buses.size {
    return false
  }

  has_powers = every b, row in @buses {
    row.bus == depot.buses[b].name
      and row.arrival_slot == depot.buses[b].arrival
      and row.power_kw.size == plan.power[b].size
      and every k, power in row.power_kw { power.units == plan.power[b][k] }
  }

  has_loads = every t, row in @slots {
    row.slot == t
      and row.charging_kw.units == schedule.charging(depot, plan, t)
      and row.load_kw.units == depot.slots[t].other_load + row.charging_kw.units
  }

  has_peak = (every row in @slots { row.load_kw <= @peak_kw })
    and (@slots.is_empty() or any row in @slots { row.load_kw == @peak_kw })

  has_cabinets = (@cabinets is not none) == depot.has_cabinet_file
    and are_cabinet_loads(@cabinets else [], depot, plan)

  @slot_minutes == depot.slot_minutes and has_powers and has_loads and has_peak and has_cabinets
}

spec fn are_cabinet_loads(rows: [CabinetLoad], depot: Depot, plan: Schedule) -> Bool {
  rows.size == depot.cabinets.size and every c, row in rows { row.shows(depot, plan, c) }
}

spec fn CabinetLoad.shows(self, depot: Depot, plan: Schedule, c: Int) -> Bool {
  depot.cabinets.get(c) is some(cabinet)
    and @cabinet == cabinet.name
    and @limit_kw.units == cabinet.limit
    and @charging_kw.size == depot.slots.size
    and (every t, load in @charging_kw {
      load.units == schedule.cabinet_charging(depot, plan, c, t)
    })
    and (every load in @charging_kw { load <= @peak_kw })
    and if @charging_kw.is_empty() { @peak_kw == 0 } else { @charging_kw.has(@peak_kw) }
}

spec fn ScheduleReport.has_prices(self, depot: Depot, prices: Prices) -> Bool {
  prices.buses == @buses.map(row => row.price)
    and prices.slots == @slots.map(row => row.price)
    and depot.as_grid(prices.surcharges) == (@cabinets else []).map(row => row.surcharge)
}

spec fn CertificateReport.is_true_of(self, depot: Depot) -> Bool {
  not schedule.is_feasible(depot) and @adds_up() and any group: Bottleneck {
    @lists(depot, group)
      and certificate.is_the_obstacle(group, depot)
      and @shortfall_kw_slots.units == certificate.shortfall_in(depot, group)
  }
}

// This is README.md's table, which needs nothing but the printed numbers.
spec fn CertificateReport.adds_up(self) -> Bool {
  from_cabinets = if @from_cabinets_kw_slots is some(total) { total.units } else { 0 }
  @needed_kw_slots.units == @buses.sum(row => row.needed_kw_slots.units)
    and @from_chargers_kw_slots.units == @buses.sum(row => row.charger_kw.units * row.other_slots)
    and from_cabinets == (@full_cabinets else []).sum(row => row.limit_kw.units)
    and @from_feeder_kw_slots.units == @full_slots.sum(row => row.headroom_kw.units)
    and @shortfall_kw_slots.units
      == @needed_kw_slots.units
        - @from_chargers_kw_slots.units
        - from_cabinets
        - @from_feeder_kw_slots.units
    and @shortfall_kw_slots.units > 0
}

// The rows are the group's buses, slots and cabinets, each once and in order, with the job's own
// numbers.
spec fn CertificateReport.lists(self, depot: Depot, group: Bottleneck) -> Bool {
  @slot_minutes == depot.slot_minutes
    and group.is_about(depot)
    and are_bus_rows(@buses, members(group.has_bus, depot.buses.size), depot, group)
    and are_slot_rows(@full_slots, members(group.has_slot, depot.slots.size), depot)
    and (@full_cabinets is not none) == depot.has_cabinet_file
    and (@from_cabinets_kw_slots is not none) == depot.has_cabinet_file
    and are_cabinet_rows(
      @full_cabinets else [],
      members(group.has_place, depot.places.all.size),
      depot,
    )
}

spec fn members(group: [Bool], count: Int) -> [Int] {
  range_list(0, count).filter(index => certificate.is_in(group, index))
}

spec fn are_bus_rows(rows: [BusNeed], buses: [Int], depot: Depot, group: Bottleneck) -> Bool {
  rows.size == buses.size and every i, row in rows {
    depot.buses.get(buses[i]) is some(bus)
      and row.bus == bus.name
      and row.needed_kw_slots.units == bus.need(depot.slot_minutes)
      and row.charger_kw.units == bus.limit
      and row.other_slots == certificate.other_slots(depot, bus, group)
  }
}

spec fn are_slot_rows(rows: [FullSlot], slots: [Int], depot: Depot) -> Bool {
  rows.size == slots.size and every i, row in rows {
    row.slot == slots[i]
      and depot.slots.get(row.slot) is some(slot)
      and row.headroom_kw.units == slot.capacity - slot.other_load
  }
}

// A depot's places go by cabinet and then by slot, and none is repeated, as Places claims.
spec fn are_cabinet_rows(rows: [FullCabinet], places: [Int], depot: Depot) -> Bool {
  rows.size == places.size and every i, row in rows {
    depot.places.all.get(places[i]) is some(place)
      and row.cabinet == depot.cabinets[place.cabinet].name
      and row.slot == place.slot
      and row.limit_kw.units == depot.cabinets[place.cabinet].limit
  }
}
