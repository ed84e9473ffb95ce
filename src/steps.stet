// Plans a job in the steps of 0.1 kW that the chargers' controller takes.
//
// Rounding each power alone would leave buses short and break limits. So the job is restated in
// whole steps, with each need rounded up and each limit rounded down, and is planned again.
part proofs/steps

import ./bound
import ./certificate { Certificate }
import ./depot { Bus, Cabinet, Depot, Slot }
import ./planner { Solved }
import ./schedule { Schedule, cost_of, is_exact, is_exact_to, is_valid }

pub const step = 100  // in watts

// The schedule is in watts, like any other, and each of its powers is a whole number of steps. Its
// cost and its bound are for the job as it was read, so the gap includes what the steps cost.
pub data Stepped { solved: Solved, has_stalled: Bool }

// A table is `rounded` if the solver did its job, but the steps cost more than the tolerance.
pub type Verdict = optimal | rounded | stalled

pub fn Stepped.verdict(self) -> Verdict {
  if @has_stalled { :stalled } else if @solved.is_optimal() { :optimal } else { :rounded }
}

// The certificate is about the job in steps. It doesn't rule out a schedule in watts.
pub type Outcome = found(Stepped) | too_coarse(Certificate)

pub spec fn is_in_steps(powers: Schedule) -> Bool {
  every row in powers.power {
    every watts in row { watts % 100 == 0 }
  }
}

// It's in steps, keeps every limit, and gives each bus its need, rounded up to a step.
pub spec fn is_table(depot: Depot, powers: Schedule) -> Bool {
  is_in_steps(powers) and is_valid(depot, powers) and is_exact_to(depot, powers, 100)
}

pub spec fn is_feasible_in_steps(depot: Depot) -> Bool {
  any powers: Schedule { is_in_steps(powers) and is_valid(depot, powers) }
}

// No table is under the bound, and nor is any schedule in watts that gives each bus just its need.
pub spec fn Stepped.is_right_for(self, depot: Depot) -> Bool {
  is_table(depot, @solved.schedule)
    and @solved.cost == cost_of(depot, @solved.schedule)
    and @solved.prices.are_for(depot)
    and every other: Schedule {
      if is_valid(depot, other) and is_exact_to(depot, other, 100) {
        @solved.lower_bound <= cost_of(depot, other)
      }
    }
}

// `fine` is the job's schedule in whole watts, which is kept if it's already in steps.
pub fn plan(depot: Depot, fine: Solved, max_iterations: Int) -> Outcome {
  proved require fine.is_right_for(depot)
  claim match result {
    :found(stepped) => stepped.is_right_for(depot) and (stepped.has_stalled or fine.is_optimal())
    :too_coarse(_) => not is_feasible_in_steps(depot)
  }

  claim if is_in_steps(fine.schedule) {
    result is :found(stepped) and stepped.solved.schedule == fine.schedule
  }

  claim terminates

  if fine.schedule.power.all(row => row.all(watts => watts % step == 0)) {
    proof whole_needs(depot, fine.schedule)
    return :found(Stepped { solved: fine, has_stalled: not fine.is_optimal() })
  }

  restated = in_steps(depot)
  match planner.plan(restated, max_iterations) {
    :infeasible(found) => {
      proof no_table_is_lost(depot, restated)
      :too_coarse(found)
    }
    :optimal(coarse) | :stalled(coarse) => {
      stepped = measured(depot, fine, coarse)
      proof same_schedules(depot, restated, stepped.solved.schedule, coarse.schedule)
      :found(stepped)
    }
  }
}

fn measured(depot: Depot, fine: Solved, coarse: Solved) -> Stepped {
  proved require fine.prices.are_for(depot)
  claim is_scaled(result.solved.schedule, coarse.schedule)
  claim if is_table(depot, result.solved.schedule) { result.is_right_for(depot) }
  claim result.has_stalled or fine.is_optimal()

  stepped = in_watts(coarse.schedule)
  solved = Solved {
    cost: schedule.cost(depot, stepped),
    schedule: stepped,
    lower_bound: bound.lower_bound_with_surplus(depot, fine.prices, step),
    prices: fine.prices,
    iterations: max(fine.iterations, coarse.iterations),
  }

  Stepped { solved, has_stalled: not (fine.is_optimal() and coarse.is_optimal()) }
}

// The same job with steps in place of watts. Its slots last an hour, so each energy is a need.
fn in_steps(depot: Depot) -> Depot {
  claim is_restated(depot, result)

  Depot {
    slot_minutes: 60,
    buses: depot.buses.map(bus => {
      Bus { ..bus, energy: bus.need(depot.slot_minutes).ceil_div(step), limit: bus.limit / step }
    }),
    slots: depot.slots.map(slot => slot_in_steps(slot)),
    cabinets: depot.cabinets.map(cabinet => Cabinet { ..cabinet, limit: cabinet.limit / step }),
    has_cabinet_file: depot.has_cabinet_file,
    places: depot.places,
  }
}

// It's the headroom that's rounded down. Rounding the capacity and the other load each by itself
// could lose a step that fits.
fn slot_in_steps(slot: Slot) -> Slot {
  other_load = slot.other_load.ceil_div(step)
  Slot { capacity: other_load + slot.headroom().floor_div(step), other_load }
}

fn in_watts(coarse: Schedule) -> Schedule {
  claim is_scaled(result, coarse)

  Schedule { power: coarse.power.map(row => row.map(count => count * step)) }
}
