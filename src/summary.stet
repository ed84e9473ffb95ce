// Sums up a result in one line, for standard error. Unlike the result, that line is only tested.
import ./certificate { Certificate }
import ./depot { Depot, Kilo }
import ./planner { Outcome, Solved }
import ./schedule
import ./steps { Stepped, Verdict }

pub fn of_outcome(depot: Depot, outcome: Outcome) -> Text {
  match outcome {
    :optimal(solved) => of_schedule(depot, solved, :optimal)
    :stalled(solved) => of_schedule(depot, solved, :stalled)
    :infeasible(found) => "infeasible: {obstacle(depot, found)}"
  }
}

// The peak and the gap are those of the table's own powers.
pub fn of_table(depot: Depot, stepped: Stepped) -> Text {
  of_schedule(depot, stepped.solved, stepped.verdict())
}

// `found` is a certificate for the job in steps.
pub fn of_no_table(depot: Depot, found: Certificate) -> Text {
  has_bus = found.bottleneck.has_bus
  first = has_bus.find(true) else panic("the other load fits, so it's buses that are short")
  others = has_bus.count(is_listed => is_listed) - 1
  var who = copy depot.buses[first].name
  if others > 0 {
    who.add(" and {others.with_noun("other bus", "other buses")}")
  }

  "no table: steps of 0.1 kW can't fully charge {who} within the limits. "
    + "Leave out --table for a schedule in whole watts"
}

table opening(verdict: Verdict) -> Str {
  :optimal => "optimal"
  :rounded => "rounded: the optimal schedule isn't in steps of 0.1 kW, so the table differs"
  :stalled => "stalled: the schedule meets every limit, but may not be the flattest"
}

fn of_schedule(depot: Depot, solved: Solved, verdict: Verdict) -> Text {
  peak = schedule.peak(schedule.load_by_slot(depot, solved.schedule))
  iterations = solved.iterations.with_noun("iteration", "iterations")
  figures = "peak {Kilo.units(peak)} kW, relative gap {solved.relative_gap()}"
  "{opening(verdict)}: {figures}, after {iterations}"
}

fn obstacle(depot: Depot, found: Certificate) -> Text {
  group = found.bottleneck
  if not group.has_bus.has(true) {
    slots = group.has_slot.count(is_full => is_full).with_noun("slot", "slots")
    return "the other load alone is over the feeder's capacity in {slots}"
  }

  var asked_wh = 0
  for b, bus in depot.buses {
    if group.has_bus[b] { asked_wh += bus.energy }
  }

  // This is rounded down, so that the least shortfall still shows.
  most_wh = i128(found.available()) * depot.slot_minutes / 60
  who = group.has_bus.count(is_listed => is_listed).with_noun("bus needs", "buses need")
  demand = "{who} {Kilo.units(asked_wh)} kWh"
  if most_wh < asked_wh {
    "{demand}, and can get at most {Kilo.units(Int(most_wh))} kWh in time"
  } else {
    "{demand}, which can't be shared out in time with powers in whole watts"
  }
}
