// A primal-dual interior-point method, with Mehrotra's predictor and corrector, for flows whose
// cost is quadratic. Each node's supply has to reach the ground, along arcs that carry between 0
// and their capacity. An arc between two nodes is free, and one to the ground costs (offset +
// flow)² / 2.
//
// Its answer is only a proposal. It never decides whether a problem is feasible or an answer
// optimal.
import ./laplacian { Factors, Layout }

pub type Destination = node(Size) | ground(offset: F64)

pub data Arc { from: Size, to: Destination, capacity: F64 } where capacity > 0.0

// The linear solver eliminates the nodes in whichever of `orders` is the least work. It lays
// out the last of them in full, so that one should be cheap to lay out for any problem.
pub data Problem { supplies: List<F64>, arcs: List<Arc>, orders: List<List<Size>> }

// A node's price is the cost of one more unit of supply there. Every number is finite.
pub data Solution { flows: List<F64>, prices: List<F64>, iterations: Int }

// The iteration ends when the mean product of a slack and its multiplier is below this. A flow
// that's at a bound in the optimum is then within about its square root of that bound.
const final_complementarity = 1e-10

// It also goes on until no node's balance is off by more than this.
const final_imbalance = 1e-4

// Both of these only damp a step, and don't move the optimum.
// - Each node has a weak link to the ground. A job with nothing to spare has no interior, and
//   rounding errors in its balances would otherwise drive its prices to infinity. But a price
//   that has strayed comes back by at most its node's imbalance over this, in each step.
// - Each arc has a little curvature. That caps its weight, which multiplies any rounding error in
//   the prices. Much more of it would stop load from spreading along a long chain of stays.
const leakage = 1e-16
const least_curvature = 1e-9

// An arc's slacks and their multipliers, or a change in them. `room` is kept apart from `flow`,
// since capacity - flow would lose its digits near the capacity.
type ArcState { flow: F64, room: F64, low_dual: F64, high_dual: F64 }

// An iterate, or a step from one.
type Point { arcs: List<ArcState>, prices: List<F64> }

pub fn solve(problem: Problem, max_iterations: Int) -> Solution {
  layout = cheapest_layout(problem)
  var point = starting_point(problem), iterations = 0
  while iterations < max_iterations and not has_converged(problem, point) {
    next = iterate(problem, layout, point)
    if not next.is_interior() { break }
    point = next
    iterations += 1
  }

  Solution { flows: point.arcs.map(arc => arc.flow), prices: point.prices, iterations }
}

fn has_converged(problem: Problem, point: Point) -> Bool {
  point.complementarity() <= final_complementarity
    and imbalances(problem, point).all(excess => excess.abs() <= final_imbalance)
}

// What's left of each node's supply. The whole parts of the flows are added up apart from their
// fractions, and so exactly. A plain sum of large flows is off by about 1e-7, and where a job has
// nothing to spare, only the leakage can absorb that. The prices would then drift at every step.
fn imbalances(problem: Problem, point: Point) -> List<F64> {
  var wholes = copy problem.supplies, fractions = List.filled(wholes.size, 0.0)
  for a, arc in problem.arcs {
    // The smaller slack is the one that has kept its digits.
    state = point.arcs[a]
    (bound, beyond) = if state.flow <= state.room {
      (0.0, state.flow)
    } else {
      (arc.capacity, -state.room)
    }

    whole = beyond.round()
    arc.carry(bound + whole, edit wholes)
    arc.carry(beyond - whole, edit fractions)
  }

  List.filled_by(wholes.size, node => wholes[node] + fractions[node])
}

fn Arc.carry(self, flow: F64, edit excesses: [F64]) {
  excesses[@from] -= flow
  if @to is :node(to) { excesses[to] += flow }
}

fn cheapest_layout(problem: Problem) -> Layout {
  edges = problem.arcs.filter_map(arc => if arc.to is :node(to) { (arc.from, to) } else { none })
  var cheapest = Layout.new(edges, problem.orders.last() else panic("a problem has an order"))
  for _, order in reverse problem.orders[..problem.orders.size - 1] {
    if Layout.within(cheapest.work(), edges, order) is some(layout) { cheapest = layout }
  }

  cheapest
}

// Every arc starts half full, with multipliers that outweigh any price. A narrow arc's are larger,
// but not by the whole ratio of the widths, as on the central path. With a watt beside a gigawatt,
// that would throw some prices too far out to come back.
fn starting_point(problem: Problem) -> Point {
  var widest = 0.0, steepest = 0.0
  for arc in problem.arcs {
    widest = max(widest, arc.capacity)
    if arc.to is :ground(offset) { steepest = max(steepest, offset.abs() + arc.capacity) }
  }

  arcs = problem.arcs.map(arc => {
    dual = steepest * (widest / arc.capacity).sqrt()
    ArcState { flow: arc.capacity / 2.0, room: arc.capacity / 2.0, low_dual: dual, high_dual: dual }
  })

  Point { arcs, prices: List.filled(problem.supplies.size, 0.0) }
}

fn iterate(problem: Problem, layout: Layout, point: Point) -> Point {
  weights = List.filled_by(point.arcs.size, a => weight(problem.arcs[a], point.arcs[a]))
  var conductances = List<F64>(), grounds = List.filled(point.prices.size, leakage)
  for a, arc in problem.arcs {
    match arc.to {
      :node(_) => conductances.push(weights[a])
      :ground(_) => grounds[arc.from] += weights[a]
    }
  }

  factors = layout.factor(conductances, grounds)
  excesses = imbalances(problem, point)

  // The predictor aims straight at the optimum. How far it gets says how much centering is needed.
  predictor = newton_step(problem, point, excesses, weights, factors, _ => (0.0, 0.0))
  reach = min(1.0, point.longest_step(predictor))
  now = point.complementarity()
  target = now * (point.moved(predictor, reach).complementarity() / now).powi(3)

  // After a short predictor, the corrector trusts it less and keeps further from the bounds. The
  // textbook's full correction and fixed 0.995 go round in a cycle on some small depots.
  corrector = newton_step(problem, point, excesses, weights, factors, a => {
    change = predictor.arcs[a]
    (
      target - reach * change.flow * change.low_dual,
      target - reach * change.room * change.high_dual,
    )
  })

  point.moved(corrector, min(1.0, reach.clamp(0.9, 0.995) * point.longest_step(corrector)))
}

// How much an arc's flow responds to a change in the price difference across it.
fn weight(arc: Arc, state: ArcState) -> F64 {
  curvature = if arc.to is :ground(_) { 1.0 } else { least_curvature }
  1.0 / (curvature + state.low_dual / state.flow + state.high_dual / state.room)
}

fn Arc.price_drop(self, prices: [F64]) -> F64 {
  match @to {
    :node(to) => prices[@from] - prices[to]
    :ground(_) => prices[@from]
  }
}

// Solves the linearized optimality conditions. `targets` gives what an arc's two products should
// become: flow * low_dual, and room * high_dual.
fn newton_step(
  problem: Problem,
  point: Point,
  excesses: [F64],
  weights: [F64],
  factors: Factors,
  targets: fn(Size) -> (F64, F64),
) -> Point {
  // An arc's pull is what would move its flow if no price changed.
  pulls = List.filled_by(point.arcs.size, a => {
    (arc, state) = (problem.arcs[a], point.arcs[a])
    (low_target, high_target) = targets(a)
    slope = if arc.to is :ground(offset) { offset + state.flow } else { 0.0 }
    arc.price_drop(point.prices) - slope + (low_target / state.flow - high_target / state.room)
  })

  var currents = copy excesses
  for a, arc in problem.arcs { arc.carry(weights[a] * pulls[a], edit currents) }

  prices = factors.solve(currents)
  arcs = List.filled_by(point.arcs.size, a => {
    state = point.arcs[a]
    (low_target, high_target) = targets(a)
    flow = weights[a] * (pulls[a] + problem.arcs[a].price_drop(prices))
    ArcState {
      flow,
      room: -flow,
      low_dual: (low_target - state.low_dual * flow) / state.flow - state.low_dual,
      high_dual: (high_target + state.high_dual * flow) / state.room - state.high_dual,
    }
  })

  Point { arcs, prices }
}

fn Point.complementarity(self) -> F64 {
  if @arcs.is_empty() { return 0.0 }
  var sum = 0.0
  for arc in @arcs { sum += arc.flow * arc.low_dual + arc.room * arc.high_dual }
  sum / F64(2 * @arcs.size)
}

fn ArcState.parts(self) -> [F64; 4] { [@flow, @room, @low_dual, @high_dual] }

// False if the arithmetic has broken down.
fn Point.is_interior(self) -> Bool {
  @prices.all(price => price.is_finite())
    and @arcs.all(arc => arc.parts().all(part => part > 0.0 and part.is_finite()))
}

// The multiple of `step` at which the first slack or multiplier reaches 0.
fn Point.longest_step(self, step: Point) -> F64 {
  var longest = F64.max_value()
  for a, arc in @arcs {
    (values, changes) = (arc.parts(), step.arcs[a].parts())
    for i in 0..4 {
      if values[i] + longest * changes[i] < 0.0 { longest = -values[i] / changes[i] }
    }
  }

  longest
}

fn Point.moved(self, step: Point, length: F64) -> Point {
  arcs = List.filled_by(@arcs.size, a => {
    (state, change) = (@arcs[a], step.arcs[a])
    ArcState {
      flow: state.flow + length * change.flow,
      room: state.room + length * change.room,
      low_dual: state.low_dual + length * change.low_dual,
      high_dual: state.high_dual + length * change.high_dual,
    }
  })

  Point { arcs, prices: List.filled_by(@prices.size, n => @prices[n] + length * step.prices[n]) }
}
