// Solves the linear system of a resistor network: each edge has a conductance, each node may have
// one to ground, and the unknowns are the voltages for given currents.
//
// Near the optimum, an interior-point method's weights span 30 orders of magnitude, and a plain
// Cholesky factorization loses its pivots to cancellation. So each pivot here is the sum of the
// node's remaining conductances, as in the Grassmann-Taksar-Heyman algorithm. Factoring then only
// adds, multiplies and divides positive numbers.
import math

// Nodes that are consecutive in the order of elimination, and where their entries start in a row.
type Run { first: Size, size: Size, offset: Size = 0 }

fn Run.end(self) -> Size { @first + @size }

fn entry_count(runs: [Run]) -> Size { runs.last().map(run => run.offset + run.size) else 0 }

// Returns the same nodes as the fewest runs, in order.
fn merged(take runs: List<Run>) -> List<Run> {
  runs.sort_by(run => run.first)
  var row = List<Run>()
  for run in runs {
    if edit row.last() is some(last) and run.first <= last.end() {
      last.size = max(last.end(), run.end()) - last.first
    } else {
      row.push(Run { ..run, offset: entry_count(row) })
    }
  }

  row
}

// An order of elimination, and the entries that it fills in. A node's rank is its place in the
// order.
pub type Layout {
  order: List<Size>,
  // For each rank, the later ones that it's linked to when it's eliminated.
  rows: List<List<Run>>,
  // For each edge, its row and its place in that row.
  entries: List<(Size, Size)>,
}

// `order` lists every node once, and each edge joins two different nodes.
pub fn Layout.new(edges: [(Size, Size)], take order: List<Size>) -> Layout {
  Layout.within(F64.infinity(), edges, order) else panic("any work is within infinity")
}

// Gives up as soon as the work is over `most_work`, since even the layout of a bad order can take
// memory that grows with the square of the nodes.
pub fn Layout.within(most_work: F64, edges: [(Size, Size)], take order: List<Size>) -> Layout? {
  var ranks = List.filled(order.size, 0)
  for rank, node in order { ranks[node] = rank }
  ranked = edges.map(((a, b)) => (Size(min(ranks[a], ranks[b])), Size(max(ranks[a], ranks[b]))))

  var rows = List.filled(order.size, List<Run>()), work = 0.0
  for (early, late) in ranked { rows[early].push(Run { first: late, size: 1 }) }
  for rank in 0..rows.size {
    rows[rank] = merged(replace(edit rows[rank], []))
    work += row_work(rows[rank])
    if work > most_work { return none }

    // Eliminating a node links its neighbors. The first of them passes that on to the rest.
    var rest = copy rows[rank]
    nearest = rest.first() else continue
    rest[0] = Run { first: nearest.first + 1, size: nearest.size - 1 }
    rows[nearest.first].append(rest.filter(run => run.size > 0))
  }

  entries = ranked.map(((early, late)) => {
    run = rows[early][rows[early].partition_point(each_run => each_run.end() <= late)]
    (early, Size(run.offset + late - run.first))
  })

  Layout { order, rows, entries }
}

// Starting on a run takes about as long as updating this many entries.
const run_overhead = 16

// The time that a factorization takes is roughly in proportion to this.
pub fn Layout.work(self) -> F64 { math.sum_of(@rows, runs => row_work(runs)) }

fn row_work(runs: [Run]) -> F64 {
  F64(entry_count(runs)) * F64(entry_count(runs) + run_overhead * runs.size)
}

pub type Factors { layout: read Layout, links: List<List<F64>>, pivots: List<F64> }

// There's a conductance for each edge, and a ground for each node. Every node needs a path to
// ground.
pub fn Layout.factor(self, conductances: [F64], grounds: [F64]) -> Factors {
  var links = @rows.map(runs => List.filled(entry_count(runs), 0.0))
  for e, (rank, at) in @entries { links[rank][at] += conductances[e] }

  var to_ground = @order.map(node => grounds[node]), pivots = List<F64>()
  for rank, runs in @rows {
    row = replace(edit links[rank], [])
    pivot = to_ground[rank] + math.sum(row)
    for r, run in runs {
      for later in run.first..run.end() {
        share = row[run.offset + later - run.first] / pivot
        to_ground[later] += share * to_ground[rank]
        add_links(edit links[later], @rows[later], row, runs[r..], after: later, share: share)
      }
    }

    links[rank] = row
    pivots.push(pivot)
  }

  Factors { layout: self, links, pivots }
}

// Adds a share of one row's links to another row, for the nodes after `after`. The layout has an
// entry in the target for each of them.
fn add_links(
  edit target: [F64],
  target_runs: [Run],
  source: [F64],
  source_runs: [Run],
  after: Size,
  share: F64,
) {
  var r = 0
  for run in source_runs {
    first = max(run.first, after + 1)
    size = run.end() - first
    if size == 0 { continue }
    while target_runs[r].end() <= first { r += 1 }
    to = target_runs[r].offset + first - target_runs[r].first
    from = run.offset + first - run.first
    add_scaled(edit target[to..to + size], source[from..from + size], share)
  }
}

// Returns each node's voltage, given the current that's fed into each.
pub fn Factors.solve(self, currents: [F64]) -> List<F64> {
  var ranked = @layout.order.map(node => currents[node])
  for rank, runs in @layout.rows {
    share = ranked[rank] / @pivots[rank]
    for run in runs {
      add_scaled(edit ranked[run.first..run.end()], @links_in(rank, run), share)
    }
  }

  var voltages = List.filled(ranked.size, 0.0)
  for rank, runs in reverse @layout.rows {
    var inflow = ranked[rank]
    for run in runs {
      inflow += math.dot(@links_in(rank, run), ranked[run.first..run.end()])
    }

    ranked[rank] = inflow / @pivots[rank]
    voltages[@layout.order[rank]] = ranked[rank]
  }

  voltages
}

fn Factors.links_in(self, rank: Size, run: Run) -> [F64] {
  @links[rank][run.offset..run.offset + run.size]
}

simd fn add_scaled(edit sums: [F64], terms: [F64], factor: F64) {
  require sums.size == terms.size

  for i in 0..sums.size { sums[i] += factor * terms[i] }
}
