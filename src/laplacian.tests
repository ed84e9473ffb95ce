import random

test "the voltages give back the currents, in any order of elimination" (seed: u32) {
  var rng = random.new(seed)
  count = rng.between(2, 12)

  // The edges include a spanning tree, so that grounding one node is enough.
  var edges = List<(Size, Size)>()
  for node in 1..count {
    for _ in 0..rng.between(1, 2) { edges.push((rng.below(node), node)) }
  }

  conductances = edges.map(_ => 0.1 + rng.float())
  var grounds = List.filled(count, 0.0), order = List.filled_by(count, node => Size(node))
  grounds[rng.below(count)] = 0.5
  rng.shuffle(edit order)
  currents = List.filled_by(count, _ => rng.normal())

  layout = Layout.new(edges, order)
  voltages = layout.factor(conductances, grounds).solve(currents)
  var outflows = List.filled_by(count, node => grounds[node] * voltages[node])
  for e, (a, b) in edges {
    outflows[a] += conductances[e] * (voltages[a] - voltages[b])
    outflows[b] += conductances[e] * (voltages[b] - voltages[a])
  }

  for node in 0..count { expect (outflows[node] - currents[node]).abs() < 1e-10 }
}

test "a weak ground isn't lost beside a strong edge" {
  layout = Layout.new([(0, 1)], [0, 1])
  for voltage in layout.factor([1e20], [1e-20, 0.0]).solve([0.0, 1.0]) {
    expect (voltage / 1e20 - 1.0).abs() < 1e-14
  }
}

test "eliminating a hub last is less work" {
  star: List<(Size, Size)> = [(0, 1), (0, 2), (0, 3)]
  expect Layout.new(star, [1, 2, 3, 0]).work() < Layout.new(star, [0, 1, 2, 3]).work()
}

test "a layout is given up only if it's more work than was allowed" {
  star: List<(Size, Size)> = [(0, 1), (0, 2), (0, 3)]
  work = Layout.new(star, [0, 1, 2, 3]).work()
  expect Layout.within(work, star, [0, 1, 2, 3]) is not none
  expect Layout.within(work - 1.0, star, [0, 1, 2, 3]) is none
}
