// Plans a job in the steps of 0.1 kW that the chargers' controller takes.
//
// Rounding each power alone would leave buses short and break limits. So the job is restated in
// whole steps, with each need rounded up and each limit rounded down, and is planned again.
import ./certificate { Certificate }
import ./depot { Bus, Cabinet, Depot, Slot }
import ./planner { Solved }
import ./schedule { Schedule }

pub const step = 100  // in watts

// The schedule is in watts, like any other, and each of its powers is a whole number of steps.
pub data Stepped { schedule: Schedule, iterations: Int, has_stalled: Bool }

// The certificate is about the job in steps. It doesn't rule out a schedule in watts.
pub type Outcome = found(Stepped) | too_coarse(Certificate)

// `fine` is the job's schedule in whole watts, which is kept if it's already in steps.
pub fn plan(depot: Depot, fine: Solved, has_stalled: Bool, max_iterations: Int) -> Outcome {
  if fine.schedule.power.all(row => row.all(watts => watts % step == 0)) {
    return :found(Stepped { schedule: fine.schedule, iterations: fine.iterations, has_stalled })
  }

  outcome = planner.plan(in_steps(depot), max_iterations)
  match outcome {
    :infeasible(found) => :too_coarse(found)
    :optimal(coarse) | :stalled(coarse) => :found(Stepped {
      schedule: in_watts(coarse.schedule),
      iterations: max(fine.iterations, coarse.iterations),
      has_stalled: has_stalled or outcome is :stalled(_),
    })
  }
}

// The same job with steps in place of watts. Its slots last an hour, so each energy is a need.
fn in_steps(depot: Depot) -> Depot {
  Depot {
    slot_minutes: 60,
    buses: depot.buses.map(bus => {
      Bus { ..bus, energy: bus.need(depot.slot_minutes).ceil_div(step), limit: bus.limit / step }
    }),
    slots: depot.slots.map(slot => slot_in_steps(slot)),
    cabinets: depot.cabinets.map(cabinet => Cabinet { ..cabinet, limit: cabinet.limit / step }),
    has_cabinet_file: depot.has_cabinet_file,
  }
}

// It's the headroom that's rounded down. Rounding the capacity and the other load each by itself
// could lose a step that fits.
fn slot_in_steps(slot: Slot) -> Slot {
  other_load = slot.other_load.ceil_div(step)
  Slot { capacity: other_load + slot.headroom().floor_div(step), other_load }
}

fn in_watts(coarse: Schedule) -> Schedule {
  Schedule { power: coarse.power.map(row => row.map(count => count * step)) }
}
