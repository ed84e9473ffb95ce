// Solves the linear system of a resistor network: each edge has a conductance, each node may have
// one to ground, and the unknowns are the voltages for given currents.
//
// Near the optimum, an interior-point method's weights span 30 orders of magnitude, and a plain
// Cholesky factorization loses its pivots to cancellation. So each pivot here is the sum of the
// node's remaining conductances, as in the Grassmann-Taksar-Heyman algorithm. Factoring then only
// adds, multiplies and divides positive numbers.
import math

// The later nodes that a node may be linked to when it's eliminated.
type Span { first: Size = 0, size: Size = 0 }

fn Span.end(self) -> Size { @first + @size }

fn Span.cover(edit self, first: Size, end: Size) {
  low = if @size == 0 { first } else { min(@first, first) }
  self = Span { first: low, size: max(@end(), end) - low }
}

// An order of elimination, and the entries that it fills in. Edges and spans go by that order.
pub type Layout { order: List<Size>, edges: List<(Size, Size)>, spans: List<Span> }

// `order` lists every node once, and each edge joins two different nodes.
pub fn Layout.new(edges: [(Size, Size)], take order: List<Size>) -> Layout {
  var ranks = List.filled(order.size, 0)
  for rank, node in order { ranks[node] = rank }
  ranked = edges.map(((a, b)) => (Size(min(ranks[a], ranks[b])), Size(max(ranks[a], ranks[b]))))

  var spans = List.filled(order.size, Span {})
  for (early, late) in ranked { spans[early].cover(late, late + 1) }
  for rank in 0..spans.size {
    // Eliminating a node links its neighbors. The first of them passes that on to the rest.
    span = spans[rank]
    if span.size > 1 { spans[span.first].cover(span.first + 1, span.end()) }
  }

  Layout { order, edges: ranked, spans }
}

// The time that a factorization takes is in proportion to this.
pub fn Layout.work(self) -> F64 { math.sum_of(@spans, span => F64(span.size).powi(2)) }

pub type Factors { layout: read Layout, links: List<List<F64>>, pivots: List<F64> }

// There's a conductance for each edge, and a ground for each node. Every node needs a path to
// ground.
pub fn Layout.factor(self, conductances: [F64], grounds: [F64]) -> Factors {
  var links = @spans.map(span => List.filled(span.size, 0.0))
  for e, (early, late) in @edges { links[early][late - @spans[early].first] += conductances[e] }

  var to_ground = @order.map(node => grounds[node]), pivots = List<F64>()
  for rank, span in @spans {
    row = replace(edit links[rank], [])
    pivot = to_ground[rank] + math.sum(row)
    for k, link in row {
      if link == 0.0 { continue }
      share = link / pivot
      to_ground[span.first + k] += share * to_ground[rank]
      add_scaled(edit links[span.first + k][..row.size - k - 1], row[k + 1..], share)
    }

    links[rank] = row
    pivots.push(pivot)
  }

  Factors { layout: self, links, pivots }
}

// Returns each node's voltage, given the current that's fed into each.
pub fn Factors.solve(self, currents: [F64]) -> List<F64> {
  var ranked = @layout.order.map(node => currents[node])
  for rank, span in @layout.spans {
    share = ranked[rank] / @pivots[rank]
    add_scaled(edit ranked[span.first..span.end()], @links[rank], share)
  }

  var voltages = List.filled(ranked.size, 0.0)
  for rank, span in reverse @layout.spans {
    inflow = ranked[rank] + math.dot(@links[rank], ranked[span.first..span.end()])
    ranked[rank] = inflow / @pivots[rank]
    voltages[@layout.order[rank]] = ranked[rank]
  }

  voltages
}

simd fn add_scaled(edit sums: [F64], terms: [F64], factor: F64) {
  require sums.size == terms.size

  for i in 0..sums.size { sums[i] += factor * terms[i] }
}
