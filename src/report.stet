// Writes an outcome as JSON, and sums it up in a line. README.md describes the fields.
part promises

import json { Json }
import ./bound { Prices }
import ./certificate { Certificate }
import ./depot { Depot, Kilo }
import ./flow { Bottleneck }
import ./planner { Outcome, Solved }
import ./schedule { Schedule, cost_of, is_exact, is_valid }
import ./steps { Stepped }

type Report = optimal(ScheduleReport) | stalled(ScheduleReport) | infeasible(CertificateReport)

Report is Json { tag = :member("status") }

// The optional fields are about cabinets, and are left out for a job that has no file of them.
data ScheduleReport {
  slot_minutes: Int,
  iterations: Int,
  peak_kw: Kilo,
  sum_of_squares_w2: i128,
  lower_bound_w2: i128,
  relative_gap: F64,
  buses: List<BusPower>,
  slots: List<SlotLoad>,
  cabinets: List<CabinetLoad>?,
}

data BusPower { bus: Text, arrival_slot: Int, power_kw: List<Kilo>, price: Int }
data SlotLoad { slot: Int, charging_kw: Kilo, load_kw: Kilo, price: Int }

data CabinetLoad {
  cabinet: Text,
  limit_kw: Kilo,
  peak_kw: Kilo,
  charging_kw: List<Kilo>,
  surcharge: List<Int>,
}

data CertificateReport {
  slot_minutes: Int,
  needed_kw_slots: Kilo,
  from_chargers_kw_slots: Kilo,
  from_cabinets_kw_slots: Kilo?,
  from_feeder_kw_slots: Kilo,
  shortfall_kw_slots: Kilo,
  buses: List<BusNeed>,
  full_slots: List<FullSlot>,
  full_cabinets: List<FullCabinet>?,
}

data BusNeed { bus: Text, needed_kw_slots: Kilo, charger_kw: Kilo, other_slots: Int }
data FullSlot { slot: Int, headroom_kw: Kilo }
data FullCabinet { cabinet: Text, slot: Int, limit_kw: Kilo }

pub data Written { json: Text, summary: Text }

const stall_warning = "the schedule meets every limit, but may not be the flattest"

pub fn write(depot: Depot, outcome: Outcome) -> Written {
  proved require outcome.is_right_for(depot)
  claim match outcome {
    :optimal(_) => is_true_of(result.json.bytes, depot, :optimal)
    :stalled(_) => is_true_of(result.json.bytes, depot, :stalled)
    :infeasible(_) => is_true_of(result.json.bytes, depot, :infeasible)
  }

  (summary, report) = match outcome {
    :optimal(solved) => {
      ("optimal: {quality(depot, solved)}", Report.optimal(schedule_report(depot, solved)))
    }
    :stalled(solved) => {
      printed = schedule_report(depot, solved)
      ("stalled: {stall_warning}: {quality(depot, solved)}", Report.stalled(printed))
    }
    :infeasible(found) => {
      ("infeasible: {obstacle(depot, found)}", Report.infeasible(certificate_report(depot, found)))
    }
  }

  text = json.pretty(json.encode(report)) + "\n"
  prove json.means(text, report)
  prove report.is_true_of(depot)
  Written { json: text, summary }
}

fn schedule_report(depot: Depot, solved: Solved) -> ScheduleReport {
  proved require solved.prices.are_for(depot)
  claim result.shows(depot, solved.schedule) and result.has_prices(depot, solved.prices)
  claim result.sum_of_squares_w2 == solved.cost and result.lower_bound_w2 == solved.lower_bound
  claim if solved.is_right_for(depot) { result.is_true_of(depot) }

  var buses = List<BusPower>(), slots = List<SlotLoad>()
  for b, bus in depot.buses {
    buses.push(BusPower {
      bus: bus.name,
      arrival_slot: bus.arrival,
      power_kw: solved.schedule.power[b].map(watts => Kilo.units(watts)),
      price: solved.prices.buses[b],
    })
  }

  for t, charging in schedule.charging_by_slot(depot, solved.schedule) {
    slots.push(SlotLoad {
      slot: t,
      charging_kw: Kilo.units(charging),
      load_kw: Kilo.units(depot.slots[t].other_load + charging),
      price: solved.prices.slots[t],
    })
  }

  ScheduleReport {
    slot_minutes: depot.slot_minutes,
    iterations: solved.iterations,
    peak_kw: slots.map(slot => slot.load_kw).max() else 0,
    sum_of_squares_w2: solved.cost,
    lower_bound_w2: solved.lower_bound,
    relative_gap: relative_gap(solved),
    buses,
    slots,
    cabinets: if depot.has_cabinet_file { cabinet_loads(depot, solved) } else { none },
  }
}

fn relative_gap(solved: Solved) -> F64 {
  if solved.cost == 0 { 0.0 } else { F64(solved.gap()) / F64(solved.cost) }
}

fn cabinet_loads(depot: Depot, solved: Solved) -> List<CabinetLoad> {
  proved require solved.prices.are_for(depot)
  claim are_cabinet_loads(result, depot, solved.schedule)
  claim result.map(row => row.surcharge) == depot.as_grid(solved.prices.surcharges)

  surcharges = in_every_slot(depot, solved.prices.surcharges)
  var rows = List<CabinetLoad>()
  for c, charging in schedule.charging_by_cabinet(depot, solved.schedule) {
    charging_kw = charging.map(watts => Kilo.units(watts))
    rows.push(CabinetLoad {
      cabinet: depot.cabinets[c].name,
      limit_kw: Kilo.units(depot.cabinets[c].limit),
      peak_kw: charging_kw.max() else 0,
      charging_kw,
      surcharge: surcharges[c],
    })
  }

  rows
}

// The JSON gives every cabinet in every slot, and not only in its places.
fn in_every_slot(depot: Depot, values: [Int]) -> List<List<Int>> {
  proved require values.size == depot.places.all.size
  claim result == depot.as_grid(values)

  var rows = depot.cabinet_grid(0)
  for p, place in depot.places.all { rows[place.cabinet][place.slot] = values[p] }
  rows
}

fn certificate_report(depot: Depot, found: Certificate) -> CertificateReport {
  proved require found.adds_up(depot)
  claim result.adds_up() and result.lists(depot, found.bottleneck)
  claim result.shortfall_kw_slots.units == certificate.shortfall_in(depot, found.bottleneck)

  spec group = found.bottleneck
  var buses = List<BusNeed>(), full_slots = List<FullSlot>()
  for b, bus in depot.buses {
    invariant are_bus_rows(buses, members(group.has_bus, b), depot, group)
    invariant buses.sum(row => row.needed_kw_slots.units) == certificate.needs_in(depot, group, b)
    invariant buses.sum(row => row.charger_kw.units * row.other_slots)
      == certificate.chargers_in(depot, group, b)

    if not found.bottleneck.has_bus[b] { continue }
    buses.push(BusNeed {
      bus: bus.name,
      needed_kw_slots: Kilo.units(bus.need(depot.slot_minutes)),
      charger_kw: Kilo.units(bus.limit),
      other_slots: certificate.other_slot_count(depot, b, found.bottleneck),
    })
  }

  for t, slot in depot.slots {
    invariant are_slot_rows(full_slots, members(group.has_slot, t), depot)
    invariant full_slots.sum(row => row.headroom_kw.units)
      == certificate.headroom_in(depot, group, t)

    if not found.bottleneck.has_slot[t] { continue }
    full_slots.push(FullSlot { slot: t, headroom_kw: Kilo.units(slot.headroom()) })
  }

  CertificateReport {
    slot_minutes: depot.slot_minutes,
    needed_kw_slots: Kilo.units(found.needed),
    from_chargers_kw_slots: Kilo.units(found.from_chargers),
    from_cabinets_kw_slots: if depot.has_cabinet_file {
      Kilo.units(found.from_cabinets)
    } else {
      none
    },
    from_feeder_kw_slots: Kilo.units(found.from_feeder),
    shortfall_kw_slots: Kilo.units(found.shortfall()),
    buses,
    full_slots,
    full_cabinets: if depot.has_cabinet_file {
      full_cabinets(depot, found.bottleneck)
    } else {
      none
    },
  }
}

fn full_cabinets(depot: Depot, group: Bottleneck) -> List<FullCabinet> {
  proved require group.is_about(depot)
  claim are_cabinet_rows(result, members(group.has_place, depot.places.all.size), depot)
  claim result.sum(row => row.limit_kw.units)
    == certificate.cabinets_in(depot, group, depot.places.all.size)

  var rows = List<FullCabinet>()
  for p, place in depot.places.all {
    invariant rows.sum(row => row.limit_kw.units) == certificate.cabinets_in(depot, group, p)

    if not group.has_place[p] { continue }
    cabinet = depot.cabinets[place.cabinet]
    limit_kw = Kilo.units(cabinet.limit)
    rows.push(FullCabinet { cabinet: cabinet.name, slot: place.slot, limit_kw })
  }

  rows
}

// The peak and the gap are those of the table's own powers.
pub fn table_summary(depot: Depot, stepped: Stepped) -> Text {
  figures = quality(depot, stepped.solved)
  if stepped.has_stalled { return "stalled: {stall_warning}: {figures}" }
  if stepped.solved.is_optimal() { return "optimal: {figures}" }
  "rounded: the optimal schedule isn't in steps of 0.1 kW, so the table differs: {figures}"
}

// `found` is a certificate for the job in steps.
pub fn no_table_summary(depot: Depot, found: Certificate) -> Text {
  has_bus = found.bottleneck.has_bus
  first = has_bus.find(true) else panic("the other load fits, so it's buses that are short")
  others = has_bus.count(is_listed => is_listed) - 1
  var who = copy depot.buses[first].name
  if others > 0 {
    who.add(" and {others.with_noun("other bus", "other buses")}")
  }

  "no table: steps of 0.1 kW can't fully charge {who} within the limits. "
    + "Leave out --table for a schedule in whole watts"
}

fn quality(depot: Depot, solved: Solved) -> Text {
  charging = schedule.charging_by_slot(depot, solved.schedule)
  peak = List.filled_by(charging.size, t => depot.slots[t].other_load + charging[t]).max() else 0
  iterations = solved.iterations.with_noun("iteration", "iterations")
  "peak {Kilo.units(peak)} kW, relative gap {relative_gap(solved)}, after {iterations}"
}

fn obstacle(depot: Depot, found: Certificate) -> Text {
  group = found.bottleneck
  if not group.has_bus.has(true) {
    slots = group.has_slot.count(is_full => is_full).with_noun("slot", "slots")
    return "the other load alone is over the feeder's capacity in {slots}"
  }

  var asked_wh = 0
  for b, bus in depot.buses {
    if group.has_bus[b] { asked_wh += bus.energy }
  }

  // This is rounded down, so that the least shortfall still shows.
  most_wh = i128(found.available()) * depot.slot_minutes / 60
  who = group.has_bus.count(is_listed => is_listed).with_noun("bus needs", "buses need")
  demand = "{who} {Kilo.units(asked_wh)} kWh"
  if most_wh < asked_wh {
    "{demand}, and can get at most {Kilo.units(Int(most_wh))} kWh in time"
  } else {
    "{demand}, which can't be shared out in time with powers in whole watts"
  }
}
