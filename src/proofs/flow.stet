// The terms and lemmas for the proofs in flow.stet.
part of flow

// No list is longer than this and no need is larger, so sums of a few such numbers can't overflow.
const max_size = 1 << 56

spec fn outlet_count(depot: Depot) -> Int { depot.slots.size + depot.places.all.size }

spec fn slot_at(depot: Depot, outlet: Int) -> Int {
  opaque

  claim if outlet < depot.slots.size { result == outlet }
  claim if 0 <= outlet < outlet_count(depot) { 0 <= result < depot.slots.size }

  if depot.places.all.get(outlet - depot.slots.size) is some(place) { place.slot } else { outlet }
}

// What's added to a slot of bus b's stay to get its own outlet there.
spec fn offset(depot: Depot, b: Int) -> Int {
  bus = depot.buses.get(b) else return 0
  if bus.cabinet is none { 0 } else { depot.slots.size + depot.places.starts[b] - bus.arrival }
}

spec fn is_own_outlet(depot: Depot, b: Int, outlet: Int) -> Bool {
  depot.buses.get(b) is some(bus) and bus.arrival <= outlet - offset(depot, b) < bus.departure
}

// The outlet is the bus's own, or the slot's, at some time in its stay.
spec fn is_there(depot: Depot, b: Int, outlet: Int) -> Bool {
  is_own_outlet(depot, b, outlet)
    or (depot.buses.get(b) is some(bus) and bus.arrival <= outlet < bus.departure)
}

// Those of the first `count` buses that are there at outlet t.
spec fn visitors(depot: Depot, count: Int, t: Int) -> [Int] {
  decreases count
  claim result.size <= max(count, 0)
  claim every b in result { b < count and is_there(depot, b, t) }
  claim every b in 0..count {
    if is_there(depot, b, t) { result.has(b) }
  }

  if count <= 0 { return [] }
  earlier = visitors(depot, count - 1, t)
  if is_there(depot, count - 1, t) { earlier + [count - 1] } else { earlier }
}

spec fn are_visitors(lists: [List<Size>], depot: Depot) -> Bool {
  lists.size == outlet_count(depot)
    and every t, list in lists { list == visitors(depot, depot.buses.size, t) }
}

// A step goes from a bus to its own outlet, from an outlet to a bus that's there, or from a place
// to its slot.
spec fn are_linked(depot: Depot, from: Int, to: Int) -> Bool {
  claim if result {
    0 <= min(from, to)
      and depot.buses.size <= max(from, to) < depot.buses.size + outlet_count(depot)
  }

  count = depot.buses.size
  if from < count { return is_own_outlet(depot, from, to - count) }
  if to < count { return is_there(depot, to, from - count) }
  depot.slots.size <= from - count < outlet_count(depot) and to == site(depot, from)
}

// For a place's node that's its slot's, and for any other it's the node itself.
spec fn site(depot: Depot, node: Int) -> Int {
  depot.buses.size + slot_at(depot, node - depot.buses.size)
}

spec fn neighbors(depot: Depot, node: Int) -> [Int] {
  claim every next in result { node < 0 or are_linked(depot, node, next) }

  count = depot.buses.size
  if depot.buses.get(node) is some(bus) {
    first = count + offset(depot, node)
    return range_list(first + bus.arrival, first + bus.departure)
  }

  buses = visitors(depot, count, node - count)
  if depot.slots.size <= node - count < outlet_count(depot) {
    [site(depot, node)] + buses
  } else {
    buses
  }
}

// The room for a step to or from a bus.
spec fn room_in(depot: Depot, plan: Schedule, bounds: Bounds, from: Int, to: Int) -> Int {
  count = depot.buses.size
  if from < count {
    t = slot_at(depot, to - count)
    return power_at(depot, bounds.high, from, t) - power_at(depot, plan, from, t)
  }

  t = slot_at(depot, from - count)
  if from - count < depot.slots.size and has_mark(depot, bounds.is_held, to, t) { return 0 }
  power_at(depot, plan, to, t) - power_at(depot, bounds.low, to, t)
}

spec fn Network.room_on(self, from: Int, to: Int) -> Int {
  if min(from, to) >= @depot.buses.size { return @spare.get(from) else 0 }
  room_in(@depot, @plan, @bounds, from, to)
}

spec fn Network.is_open(self, from: Int, to: Int) -> Bool {
  are_linked(@depot, from, to) and @room_on(from, to) > 0
}

spec fn are_spares(spare: [Int], depot: Depot, plan: Schedule, ceilings: [Int]) -> Bool {
  count = depot.buses.size
  ceilings.size == depot.slots.size
    and spare.size == count + outlet_count(depot)
    and (every b in 0..count { spare[b] == unmet(depot, plan, b) })
    and (every t, ceiling in ceilings { spare[count + t] == ceiling - charging(depot, plan, t) })
    and every node in count + ceilings.size..spare.size {
      spare[node] == schedule.room_at(depot, plan, node - count - ceilings.size)
    }
}

// No bus is overcharged, and no outlet is overloaded. That's only untrue partway along a path.
spec fn Network.is_balanced(self) -> Bool {
  every spare in @spare { 0 <= spare <= max_size }
}

proof fn no_cabinet_is_overloaded(network: Network) {
  require network.is_balanced()

  spec depot = network.depot
  claim schedule.is_within_cabinets(depot, network.plan)

  schedule.only_places_matter(depot, network.plan)
}

// Each step has room, and goes one deeper.
spec fn Network.is_walk(self, path: [Size], depths: [Int]) -> Bool {
  depths.size == @spare.size
    and (every node in path { node < depths.size })
    and (every i, node in path { depths[node] == depths[path[0]] + i })
    and every i in 1..path.size { @is_open(path[i - 1], path[i]) }
}

// It's a walk from a bus to a slot that has room.
spec fn Network.is_path(self, path: [Size], depths: [Int]) -> Bool {
  @is_walk(path, depths)
    and path.size > 0
    and path[0] < @depot.buses.size
    and @has_room(path[path.size - 1])
}

// The change in a bus's or a slot's spare when an amount moves from one node to another.
spec fn moved(depot: Depot, from: Int, to: Int, amount: Int, node: Int) -> Int {
  gain = (if node == site(depot, to) { amount } else { 0 })
    - (if node == site(depot, from) { amount } else { 0 })
  if node < depot.buses.size { gain } else { -gain }
}

proof fn lists_every_link(depot: Depot, node: Int) {
  require node >= 0
  claim every next in 0..depot.buses.size + outlet_count(depot) {
    if are_linked(depot, node, next) { neighbors(depot, node).has(next) }
  } by {
    if depot.buses.get(node) is some(bus) {
      prove neighbors(depot, node)[next - depot.buses.size - offset(depot, node) - bus.arrival]
        == next
    }
  }
}

// No step that leaves the reached nodes has any room.
proof fn cut_has_no_room(network: Network, depths: [Int], b: Int, t: Int) {
  require network.are_depths(depths),
    0 <= b < network.depot.buses.size,
    network.depot.buses[b].arrival <= t < network.depot.buses[b].departure

  spec depot = network.depot
  spec slot = depot.buses.size + t
  spec own = slot + offset(depot, b)
  spec power = power_at(depot, network.plan, b, t)
  claim if depths[b] != unreached and depths[own] == unreached {
    power == power_at(depot, network.bounds.high, b, t)
  }

  claim if depths[b] == unreached
      and (depths[own] != unreached or depths[slot] != unreached)
      and not has_mark(depot, network.bounds.is_held, b, t) {
    power == power_at(depot, network.bounds.low, b, t)
  }

  // The bus can't draw more at an outlet that wasn't reached.
  prove if depths[b] != unreached and depths[own] == unreached { not network.is_open(b, own) }

  // A bus that wasn't reached can't give way at its own outlet, if that was.
  prove if depths[b] == unreached and depths[own] != unreached { not network.is_open(own, b) }

  // Nor can it give way in the slot.
  prove if depths[b] == unreached and depths[slot] != unreached { not network.is_open(slot, b) }
}

// Every bus that's short is where a search starts.
spec fn Network.has_sources(self, depths: [Int]) -> Bool {
  depths.size == @spare.size
    and every b in 0..@depot.buses.size { @spare[b] <= 0 or depths[b] == 0 }
}

// A node that was reached is a bus that's short, or is one step on from another.
spec fn Network.are_explained(self, depths: [Int]) -> Bool {
  depths.size == @spare.size
    and (every depth in depths { unreached <= depth < max_size })
    and (every node, depth in depths {
      if depth == 0 { node < @depot.buses.size and @spare[node] > 0 }
    })
    and every node, depth in depths {
      if depth > 0 {
        any from, lesser in depths { lesser == depth - 1 and @is_open(from, node) }
      }
    }
}

spec fn Network.is_explored(self, node: Int, depths: [Int]) -> Bool {
  every next, depth in depths {
    if @is_open(node, next) { depth != unreached }
  }
}

spec fn Network.are_depths(self, depths: [Int]) -> Bool {
  @has_sources(depths)
    and @are_explained(depths)
    and every node, depth in depths { depth == unreached or @is_explored(node, depths) }
}

// The queue has just the nodes that have been reached.
spec fn is_queue_of(queue: [Size], depths: [Int]) -> Bool {
  (every node in queue { node < depths.size and depths[node] != unreached })
    and every node, depth in depths {
      depth == unreached or (depth < queue.size and queue.has(node))
    }
}

spec fn Network.has_room(self, node: Int) -> Bool {
  0 <= node - @depot.buses.size < @depot.slots.size and (@spare.get(node) else 0) > 0
}

spec fn Network.reaches_no_room(self, depths: [Int]) -> Bool {
  every node, depth in depths { depth == unreached or not @has_room(node) }
}

spec fn Network.are_counts(self, tried: [Int]) -> Bool {
  tried.size == @spare.size
    and every node, count in tried { 0 <= count <= neighbors(@depot, node).size }
}

// No path can end at this node, and every way on from it has been tried.
spec fn Network.is_dead_end(self, node: Int, tried: [Int]) -> Bool {
  not @has_room(node) and (tried.get(node) else 0) >= neighbors(@depot, node).size
}

// Each step that has been tried has no room, doesn't go one deeper, or leads to a dead end.
spec fn Network.lead_nowhere(self, tried: [Int], depths: [Int]) -> Bool {
  tried.size == @spare.size and depths.size == @spare.size and every node, count in tried {
    count >= 0 and every i, next in neighbors(@depot, node) {
      if i < count and @is_open(node, next) and depths[next] == depths[node] + 1 {
        @is_dead_end(next, tried)
      }
    }
  }
}

// If the searches from every bus that's short have failed, they've been everywhere.
proof fn reached_is_dead_end(network: Network, depths: [Int], tried: [Int], node: Int) {
  require network.are_explained(depths), network.lead_nowhere(tried, depths)
  require every b in 0..network.depot.buses.size {
    network.spare[b] <= 0 or network.is_dead_end(b, tried)
  }

  require 0 <= node < depths.size
  decreases depths[node] + 1
  claim depths[node] == unreached or network.is_dead_end(node, tried)

  prove every from in 0..depths.size {
    if depths[node] > 0 and depths[from] == depths[node] - 1 and network.is_open(from, node) {
      network.is_dead_end(node, tried)
    }
  } by {
    reached_is_dead_end(network, depths, tried, from)
    lists_every_link(network.depot, from)
  }
}

// Each path lowers this, which is why the flow ends.
spec fn Network.total_unmet(self) -> Int { @spare[..@depot.buses.size].sum() }

// A search either goes deeper or tries one more step, which is why it ends.
spec fn deepest(depths: [Int]) -> Int {
  claim every depth in depths { depth <= result }

  depths.max() else 0
}

spec fn untried_at(depot: Depot, tried: [Int], node: Int) -> Int {
  max(neighbors(depot, node).size - (tried.get(node) else 0), 0)
}

spec fn untried(depot: Depot, tried: [Int]) -> Int {
  claim result >= 0

  range_list(0, tried.size).sum(node => untried_at(depot, tried, node))
}

proof fn one_more_tried(depot: Depot, before: [Int], after: [Int], node: Int) {
  require 0 <= node < before.size, before[node] < neighbors(depot, node).size
  require after == before.with_item_at(node, before[node] + 1)
  claim untried(depot, after) < untried(depot, before)

  sum_differs_at(
    range_list(0, before.size),
    node,
    n => untried_at(depot, before, n),
    n => untried_at(depot, after, n),
  )
}
