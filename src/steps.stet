// Plans a job in the steps of 0.1 kW that the chargers' controller takes.
//
// Rounding each power alone would leave buses short and break limits. So the job is restated in
// whole steps, with each need rounded up and each limit rounded down, and is planned again.
import ./bound
import ./certificate { Certificate }
import ./depot { Bus, Cabinet, Depot, Slot }
import ./planner { Solved }
import ./schedule { Schedule }

pub const step = 100  // in watts

// The schedule is in watts, like any other, and each of its powers is a whole number of steps. Its
// cost and its bound are for the job as it was read, so the gap includes what the steps cost.
pub data Stepped { solved: Solved, has_stalled: Bool }

// The certificate is about the job in steps. It doesn't rule out a schedule in watts.
pub type Outcome = found(Stepped) | too_coarse(Certificate)

// `fine` is the job's schedule in whole watts, which is kept if it's already in steps.
pub fn plan(depot: Depot, fine: Solved, max_iterations: Int) -> Outcome {
  if fine.schedule.power.all(row => row.all(watts => watts % step == 0)) {
    return :found(Stepped { solved: fine, has_stalled: not fine.is_optimal() })
  }

  match planner.plan(in_steps(depot), max_iterations) {
    :infeasible(found) => :too_coarse(found)
    :optimal(coarse) | :stalled(coarse) => :found(measured(depot, fine, coarse))
  }
}

fn measured(depot: Depot, fine: Solved, coarse: Solved) -> Stepped {
  stepped = in_watts(coarse.schedule)
  solved = Solved {
    cost: schedule.cost(depot, stepped),
    schedule: stepped,
    lower_bound: bound.lower_bound_with_surplus(depot, fine.prices, step),
    prices: fine.prices,
    iterations: max(fine.iterations, coarse.iterations),
  }

  Stepped { solved, has_stalled: not (fine.is_optimal() and coarse.is_optimal()) }
}

// The same job with steps in place of watts. Its slots last an hour, so each energy is a need.
fn in_steps(depot: Depot) -> Depot {
  Depot {
    slot_minutes: 60,
    buses: depot.buses.map(bus => {
      Bus { ..bus, energy: bus.need(depot.slot_minutes).ceil_div(step), limit: bus.limit / step }
    }),
    slots: depot.slots.map(slot => slot_in_steps(slot)),
    cabinets: depot.cabinets.map(cabinet => Cabinet { ..cabinet, limit: cabinet.limit / step }),
    has_cabinet_file: depot.has_cabinet_file,
  }
}

// It's the headroom that's rounded down. Rounding the capacity and the other load each by itself
// could lose a step that fits.
fn slot_in_steps(slot: Slot) -> Slot {
  other_load = slot.other_load.ceil_div(step)
  Slot { capacity: other_load + slot.headroom().floor_div(step), other_load }
}

fn in_watts(coarse: Schedule) -> Schedule {
  Schedule { power: coarse.power.map(row => row.map(count => count * step)) }
}
