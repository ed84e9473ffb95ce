// The terms and lemmas for the proofs in flow.stet.
part of flow

spec fn is_there(depot: Depot, b: Int, t: Int) -> Bool {
  depot.buses.get(b) is some(bus) and bus.arrival <= t < bus.departure
}

// Those of the first `count` buses that are there in slot t.
spec fn visitors(depot: Depot, count: Int, t: Int) -> [Int] {
  decreases count
  claim every b in result { b < count and is_there(depot, b, t) }
  claim every b in 0..count {
    if is_there(depot, b, t) { result.has(b) }
  }

  if count <= 0 { return [] }
  earlier = visitors(depot, count - 1, t)
  if is_there(depot, count - 1, t) { earlier + [count - 1] } else { earlier }
}

spec fn are_visitors(lists: [List<Size>], depot: Depot) -> Bool {
  lists.size == depot.slots.size
    and every t, list in lists { list == visitors(depot, depot.buses.size, t) }
}

// One node is a bus, and the other a slot of its stay.
spec fn are_linked(depot: Depot, from: Int, to: Int) -> Bool {
  is_there(depot, min(from, to), max(from, to) - depot.buses.size)
}

spec fn neighbors(depot: Depot, node: Int) -> [Int] {
  claim every next in result { node < 0 or are_linked(depot, node, next) }

  count = depot.buses.size
  bus = depot.buses.get(node) else return visitors(depot, count, node - count)
  range_list(count + bus.arrival, count + bus.departure)
}

spec fn room_in(depot: Depot, plan: Schedule, bounds: Bounds, from: Int, to: Int) -> Int {
  count = depot.buses.size
  if from < count {
    power_at(depot, bounds.high, from, to - count) - power_at(depot, plan, from, to - count)
  } else {
    power_at(depot, plan, to, from - count) - power_at(depot, bounds.low, to, from - count)
  }
}

spec fn Network.room_on(self, from: Int, to: Int) -> Int {
  room_in(@depot, @plan, @bounds, from, to)
}

spec fn Network.is_open(self, from: Int, to: Int) -> Bool {
  are_linked(@depot, from, to) and @room_on(from, to) > 0
}

spec fn are_spares(spare: [Int], depot: Depot, plan: Schedule, ceilings: [Int]) -> Bool {
  count = depot.buses.size
  ceilings.size == depot.slots.size
    and spare.size == count + ceilings.size
    and (every b in 0..count { spare[b] == unmet(depot, plan, b) })
    and every t, ceiling in ceilings { spare[count + t] == ceiling - charging(depot, plan, t) }
}

// No bus is overcharged, and no slot is over its ceiling. That's only untrue partway along a path.
spec fn Network.is_balanced(self) -> Bool {
  every spare in @spare { spare >= 0 }
}

// Each step has room, and goes one deeper.
spec fn Network.is_walk(self, path: [Size], depths: [Int]) -> Bool {
  depths.size == @spare.size
    and (every node in path { node < depths.size })
    and (every i, node in path { depths[node] == depths[path[0]] + i })
    and every i in 1..path.size { @is_open(path[i - 1], path[i]) }
}

// It's a walk from a bus to a slot that has room.
spec fn Network.is_path(self, path: [Size], depths: [Int]) -> Bool {
  @is_walk(path, depths)
    and path.size > 0
    and path[0] < @depot.buses.size <= path[path.size - 1]
    and @spare[path[path.size - 1]] > 0
}

// The change in a node's spare when an amount moves from one node to another.
spec fn moved(depot: Depot, from: Int, to: Int, amount: Int, node: Int) -> Int {
  gain = (if node == to { amount } else { 0 }) - (if node == from { amount } else { 0 })
  if node < depot.buses.size { gain } else { -gain }
}
