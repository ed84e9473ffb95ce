// Decides a job. The floats only propose a schedule and prices, and every verdict comes from exact
// arithmetic.
import ./bound { Prices }
import ./certificate { Certificate }
import ./depot { Depot }
import ./pricing
import ./relaxation
import ./rounding
import ./schedule { Schedule, cost_of, is_exact, is_valid }

// The cost and its lower bound are sums of squared feeder load, in square watts.
pub data Solved {
  schedule: Schedule,
  cost: i128,
  lower_bound: i128,
  prices: Prices,
  iterations: Int,
}

pub type Outcome = optimal(Solved) | stalled(Solved) | infeasible(Certificate)

// A schedule is called optimal if no other could save more than one part in this many.
const tolerance_parts = 1_000_000_000

pub fn Solved.gap(self) -> i128 { @cost - @lower_bound }

pub fn Solved.relative_gap(self) -> F64 {
  if @cost == 0 { 0.0 } else { F64(@gap()) / F64(@cost) }
}

pub fn Solved.is_optimal(self) -> Bool { @gap() <= @cost / tolerance_parts }

// The schedule serves every bus within every limit. Its cost is as reported, and no other
// schedule's is below the bound, which is the one that the prices give.
pub spec fn Solved.is_right_for(self, depot: Depot) -> Bool {
  is_valid(depot, @schedule)
    and is_exact(depot, @schedule)
    and @cost == cost_of(depot, @schedule)
    and @prices.are_for(depot)
    and @lower_bound == bound.bound_at(depot, @prices)
    and every other: Schedule {
      if is_valid(depot, other) and is_exact(depot, other) { @lower_bound <= cost_of(depot, other) }
    }
}

pub spec fn Outcome.is_right_for(self, depot: Depot) -> Bool {
  match self {
    :optimal(solved) => solved.is_right_for(depot)
      and (solved.cost - solved.lower_bound) * 1_000_000_000 <= solved.cost
    :stalled(solved) => solved.is_right_for(depot)
      and (solved.cost - solved.lower_bound) * 1_000_000_000 > solved.cost
    :infeasible(found) => not schedule.is_feasible(depot)
      and found.adds_up(depot)
      and certificate.is_the_obstacle(found.bottleneck, depot)
  }
}

pub fn plan(depot: Depot, max_iterations: Int) -> Outcome {
  claim result.is_right_for(depot)
  claim terminates

  // Nothing is called optimal that could be beaten by more than one part in a billion.
  claim if result is :optimal(solved) {
    every other: Schedule {
      if is_valid(depot, other) and is_exact(depot, other) {
        cost_of(depot, other) * 1_000_000_000 >= cost_of(depot, solved.schedule) * 999_999_999
      }
    }
  }

  // A job that can be done is never called impossible.
  claim if result is :infeasible(_) {
    every other: Schedule { not is_valid(depot, other) }
  }

  // And one that can't be done gets a certificate, however the solver would have fared.
  claim result is :infeasible(_) or schedule.is_feasible(depot)

  if certificate.find(depot) is some(found) { return :infeasible(found) }

  relaxed = relaxation.solve(depot, max_iterations)
  rounded = rounding.round(depot, relaxed)

  // The rounding is proved to succeed, so this check is only a second line of defense.
  prove is_valid(depot, rounded) and is_exact(depot, rounded)
  if not schedule.meets_rules(depot, rounded) { panic("a feasible job can always be rounded") }

  prices = pricing.best(depot, rounded, relaxed)
  cost = schedule.cost(depot, rounded)
  lower_bound = bound.lower_bound(depot, prices)
  solved = Solved { schedule: rounded, cost, lower_bound, prices, iterations: relaxed.iterations }
  if solved.is_optimal() { :optimal(solved) } else { :stalled(solved) }
}
