// Tops up a schedule in whole watts, as a maximum flow from buses to slots (Dinic's algorithm).
//
// Energy travels along a path from a bus that's short to a slot that has room. A step from a bus to
// a slot raises that bus's power there, and a step from a slot to a bus lowers it. So no bus ever
// loses energy, and no slot's total ever falls.
import ./depot { Depot }
import ./schedule { Schedule }

// The least and the most power for each bus in each slot of its stay.
pub data Bounds { low: Schedule, high: Schedule }

pub fn charger_bounds(depot: Depot) -> Bounds {
  Bounds {
    low: schedule.idle(depot),
    high: Schedule { power: depot.buses.map(bus => List.filled(bus.stay(), Int(bus.limit))) },
  }
}

// The buses that are still short, and the buses and slots that they compete with. Every one of
// those slots is full, and in any other slot those buses are at their upper bounds.
pub data Bottleneck { has_bus: List<Bool>, has_slot: List<Bool> }

// Nodes are numbered with the buses first, and then the slots.
type Network {
  depot: read Depot,
  bounds: read Bounds,
  power: List<List<Int>>,
  buses_by_slot: List<List<Size>>,
  // What a bus still needs, or what a slot still has room for.
  spare: List<Int>,
}

const unreached = -1

// Gives the buses as much of their energy as `bounds` and each slot's ceiling allow. The schedule
// has to be within both already. Returns none if every bus now has its full energy.
pub fn top_up(depot: Depot, edit plan: Schedule, bounds: Bounds, ceilings: [Int]) -> Bottleneck? {
  var network = Network.new(depot, plan, bounds, ceilings)
  var depths = network.depths()
  while network.saturate(depths) { depths = network.depths() }
  plan.power = take network.power

  is_reached = depths.map(depth => depth != unreached)
  if not is_reached.has(true) { return none }
  Bottleneck { has_bus: is_reached[..depot.buses.size], has_slot: is_reached[depot.buses.size..] }
}

fn Network.new(depot: Depot, plan: Schedule, bounds: Bounds, ceilings: [Int]) -> Network {
  var buses_by_slot = List.filled(depot.slots.size, List<Size>()), spare = List<Int>()
  for b, bus in depot.buses {
    for t in bus.arrival..bus.departure { buses_by_slot[t].push(b) }
    spare.push(bus.need(depot.slot_minutes) - plan.power[b].sum())
  }

  for t, total in schedule.charging_by_slot(depot, plan) { spare.push(ceilings[t] - total) }
  Network { depot, bounds, power: plan.power, buses_by_slot, spare }
}

fn Network.is_bus(self, node: Size) -> Bool { node < @depot.buses.size }

// Returns one of the slots in a bus's stay, or one of the buses that are there in a slot.
fn Network.neighbor(self, node: Size, index: Size) -> Size? {
  if not @is_bus(node) {
    return try @buses_by_slot[node - @depot.buses.size].get(index)
  }

  bus = @depot.buses[node]
  if index < bus.stay() { @depot.buses.size + bus.arrival + index } else { none }
}

// Returns the row and the position in the schedule that a step changes.
fn Network.cell(self, from: Size, to: Size) -> (Size, Size) {
  b = min(from, to)
  (b, max(from, to) - @depot.buses.size - @depot.buses[b].arrival)
}

fn Network.room(self, from: Size, to: Size) -> Int {
  (b, k) = @cell(from, to)
  if @is_bus(from) {
    @bounds.high.power[b][k] - @power[b][k]
  } else {
    @power[b][k] - @bounds.low.power[b][k]
  }
}

// Returns each node's distance from the nearest bus that's short, by steps that have room.
fn Network.depths(self) -> List<Int> {
  var depths = List.filled(@spare.size, unreached), queue = Deque<Size>()
  for b in 0..@depot.buses.size {
    if @spare[b] > 0 {
      depths[b] = 0
      queue.push_back(b)
    }
  }

  while queue.pop_front() is some(node) {
    var index = 0
    while @neighbor(node, index) is some(next) {
      if depths[next] == unreached and @room(node, next) > 0 {
        depths[next] = depths[node] + 1
        queue.push_back(next)
      }

      index += 1
    }
  }

  depths
}

// Sends energy along paths that go one deeper at each step, until none is left. Returns false if
// there was no such path.
fn Network.saturate(edit self, depths: [Int]) -> Bool {
  var tried = List.filled(@spare.size, 0), has_sent = false
  for b in 0..@depot.buses.size {
    while @spare[b] > 0 and @find_path(b, depths, edit tried) is some(path) {
      @send(path)
      has_sent = true
    }
  }

  has_sent
}

// `tried` counts the neighbors of each node that are known to lead nowhere.
fn Network.find_path(self, start: Size, depths: [Int], edit tried: [Int]) -> List<Size>? {
  var path: List<Size> = [start]
  while path.last() is some(node) {
    if not @is_bus(node) and @spare[node] > 0 { return path }
    if @neighbor(node, tried[node]) is some(next) {
      if depths[next] == depths[node] + 1 and @room(node, next) > 0 {
        path.push(next)
      } else {
        tried[node] += 1
      }
    } else {
      _ = path.pop()
      if path.last() is some(previous) { tried[previous] += 1 }
    }
  }

  none
}

fn Network.send(edit self, path: [Size]) {
  (first, last) = (path[0], path[path.size - 1])
  var amount = min(@spare[first], @spare[last])
  for i in 1..path.size { amount = min(amount, @room(path[i - 1], path[i])) }

  @spare[first] -= amount
  @spare[last] -= amount
  for i in 1..path.size {
    (b, k) = @cell(path[i - 1], path[i])
    @power[b][k] += if @is_bus(path[i - 1]) { amount } else { -amount }
  }
}
