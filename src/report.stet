// Writes an outcome as JSON. README.md describes the fields, and promises.stet says what's proved.
part promises

import json { Json }
import ./bound { Prices }
import ./certificate { Certificate }
import ./depot { Depot, Kilo }
import ./flow { Bottleneck }
import ./planner { Outcome, Solved }
import ./schedule { Schedule, cost_of, is_exact, is_valid }

type Report = optimal(ScheduleReport) | stalled(ScheduleReport) | infeasible(CertificateReport)

Report is Json { tag = :member("status") }

// The optional fields are about cabinets, and are left out for a job that has no file of them.
data ScheduleReport {
  slot_minutes: Int,
  iterations: Int,
  peak_kw: Kilo,
  sum_of_squares_w2: i128,
  lower_bound_w2: i128,
  relative_gap: F64,
  buses: List<BusPower>,
  slots: List<SlotLoad>,
  cabinets: List<CabinetLoad>?,
}

data BusPower { bus: Text, arrival_slot: Int, power_kw: List<Kilo>, price: Int }
data SlotLoad { slot: Int, charging_kw: Kilo, load_kw: Kilo, price: Int }

data CabinetLoad {
  cabinet: Text,
  limit_kw: Kilo,
  peak_kw: Kilo,
  charging_kw: List<Kilo>,
  surcharge: List<Int>,
}

data CertificateReport {
  slot_minutes: Int,
  needed_kw_slots: Kilo,
  from_chargers_kw_slots: Kilo,
  from_cabinets_kw_slots: Kilo?,
  from_feeder_kw_slots: Kilo,
  shortfall_kw_slots: Kilo,
  buses: List<BusNeed>,
  full_slots: List<FullSlot>,
  full_cabinets: List<FullCabinet>?,
}

data BusNeed { bus: Text, needed_kw_slots: Kilo, charger_kw: Kilo, other_slots: Int }
data FullSlot { slot: Int, headroom_kw: Kilo }
data FullCabinet { cabinet: Text, slot: Int, limit_kw: Kilo }

pub fn write(depot: Depot, outcome: Outcome) -> Text {
  proved require outcome.is_right_for(depot)
  claim match outcome {
    :optimal(_) => is_true_of(result.bytes, depot, :optimal)
    :stalled(_) => is_true_of(result.bytes, depot, :stalled)
    :infeasible(_) => is_true_of(result.bytes, depot, :infeasible)
  }

  report: Report = match outcome {
    :optimal(solved) => :optimal(schedule_report(depot, solved))
    :stalled(solved) => :stalled(schedule_report(depot, solved))
    :infeasible(found) => :infeasible(certificate_report(depot, found))
  }

  text = json.pretty(json.encode(report)) + "\n"
  prove json.means(text, report)
  prove report.is_true_of(depot)
  text
}

fn schedule_report(depot: Depot, solved: Solved) -> ScheduleReport {
  proved require solved.prices.are_for(depot)
  claim result.shows(depot, solved.schedule) and result.has_prices(depot, solved.prices)
  claim result.sum_of_squares_w2 == solved.cost and result.lower_bound_w2 == solved.lower_bound
  claim if solved.is_right_for(depot) { result.is_true_of(depot) }

  var buses = List<BusPower>(), slots = List<SlotLoad>()
  for b, bus in depot.buses {
    buses.push(BusPower {
      bus: bus.name,
      arrival_slot: bus.arrival,
      power_kw: solved.schedule.power[b].map(watts => Kilo.units(watts)),
      price: solved.prices.buses[b],
    })
  }

  loads = schedule.load_by_slot(depot, solved.schedule)
  for t, load in loads {
    slots.push(SlotLoad {
      slot: t,
      charging_kw: Kilo.units(load - depot.slots[t].other_load),
      load_kw: Kilo.units(load),
      price: solved.prices.slots[t],
    })
  }

  ScheduleReport {
    slot_minutes: depot.slot_minutes,
    iterations: solved.iterations,
    peak_kw: Kilo.units(schedule.peak(loads)),
    sum_of_squares_w2: solved.cost,
    lower_bound_w2: solved.lower_bound,
    relative_gap: solved.relative_gap(),
    buses,
    slots,
    cabinets: if depot.has_cabinet_file { cabinet_loads(depot, solved) } else { none },
  }
}

fn cabinet_loads(depot: Depot, solved: Solved) -> List<CabinetLoad> {
  proved require solved.prices.are_for(depot)
  claim are_cabinet_loads(result, depot, solved.schedule)
  claim result.map(row => row.surcharge) == depot.as_grid(solved.prices.surcharges)

  surcharges = in_every_slot(depot, solved.prices.surcharges)
  var rows = List<CabinetLoad>()
  for c, charging in schedule.charging_by_cabinet(depot, solved.schedule) {
    rows.push(CabinetLoad {
      cabinet: depot.cabinets[c].name,
      limit_kw: Kilo.units(depot.cabinets[c].limit),
      peak_kw: Kilo.units(schedule.peak(charging)),
      charging_kw: charging.map(watts => Kilo.units(watts)),
      surcharge: surcharges[c],
    })
  }

  rows
}

// The JSON gives every cabinet in every slot, and not only in its places.
fn in_every_slot(depot: Depot, values: [Int]) -> List<List<Int>> {
  proved require values.size == depot.places.all.size
  claim result == depot.as_grid(values)

  var rows = depot.cabinet_grid(0)
  for p, place in depot.places.all { rows[place.cabinet][place.slot] = values[p] }
  rows
}

fn certificate_report(depot: Depot, found: Certificate) -> CertificateReport {
  proved require found.adds_up(depot)
  claim result.adds_up() and result.lists(depot, found.bottleneck)
  claim result.shortfall_kw_slots.units == certificate.shortfall_in(depot, found.bottleneck)

  spec group = found.bottleneck
  var buses = List<BusNeed>(), full_slots = List<FullSlot>()
  for b, bus in depot.buses {
    invariant are_bus_rows(buses, members(group.has_bus, b), depot, group)
    invariant buses.sum(row => row.needed_kw_slots.units) == certificate.needs_in(depot, group, b)
    invariant buses.sum(row => row.charger_kw.units * row.other_slots)
      == certificate.chargers_in(depot, group, b)

    if not found.bottleneck.has_bus[b] { continue }
    buses.push(BusNeed {
      bus: bus.name,
      needed_kw_slots: Kilo.units(bus.need(depot.slot_minutes)),
      charger_kw: Kilo.units(bus.limit),
      other_slots: certificate.other_slot_count(depot, b, found.bottleneck),
    })
  }

  for t, slot in depot.slots {
    invariant are_slot_rows(full_slots, members(group.has_slot, t), depot)
    invariant full_slots.sum(row => row.headroom_kw.units)
      == certificate.headroom_in(depot, group, t)

    if not found.bottleneck.has_slot[t] { continue }
    full_slots.push(FullSlot { slot: t, headroom_kw: Kilo.units(slot.headroom()) })
  }

  CertificateReport {
    slot_minutes: depot.slot_minutes,
    needed_kw_slots: Kilo.units(found.needed),
    from_chargers_kw_slots: Kilo.units(found.from_chargers),
    from_cabinets_kw_slots: if depot.has_cabinet_file {
      Kilo.units(found.from_cabinets)
    } else {
      none
    },
    from_feeder_kw_slots: Kilo.units(found.from_feeder),
    shortfall_kw_slots: Kilo.units(found.shortfall()),
    buses,
    full_slots,
    full_cabinets: if depot.has_cabinet_file {
      full_cabinets(depot, found.bottleneck)
    } else {
      none
    },
  }
}

fn full_cabinets(depot: Depot, group: Bottleneck) -> List<FullCabinet> {
  proved require group.is_about(depot)
  claim are_cabinet_rows(result, members(group.has_place, depot.places.all.size), depot)
  claim result.sum(row => row.limit_kw.units)
    == certificate.cabinets_in(depot, group, depot.places.all.size)

  var rows = List<FullCabinet>()
  for p, place in depot.places.all {
    invariant rows.sum(row => row.limit_kw.units) == certificate.cabinets_in(depot, group, p)

    if not group.has_place[p] { continue }
    cabinet = depot.cabinets[place.cabinet]
    limit_kw = Kilo.units(cabinet.limit)
    rows.push(FullCabinet { cabinet: cabinet.name, slot: place.slot, limit_kw })
  }

  rows
}
