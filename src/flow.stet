// Tops up a schedule in whole watts, as a maximum flow from buses to slots (Dinic's algorithm).
//
// Energy travels along a path from a bus that's short to a slot that has room. A step from a bus to
// a slot raises that bus's power there, and a step from a slot to a bus lowers it. So no bus ever
// loses energy, and no slot's total ever falls.
//
// A bus that's on a cabinet steps to its place, and not straight to the slot. From there the path
// goes back to another of the cabinet's buses, or on to the slot if the cabinet has room.
part proofs/flow

import ./depot { Depot, max_amount }
import ./schedule { Schedule, charging, has_shape, overcharges_none, power_at, unmet }

// The least and the most power for each bus in each slot of its stay.
// `is_held` marks the places in which a cabinet's total mustn't fall.
pub data Bounds { low: Schedule, high: Schedule, is_held: List<Bool> = [] }

// Whether bus b is on a cabinet that's marked in slot t of its stay. An empty list has no marks.
pub spec fn has_mark(depot: Depot, marks: [Bool], b: Int, t: Int) -> Bool {
  depot.buses.get(b) is some(bus)
    and bus.cabinet is not none
    and bus.arrival <= t < bus.departure
    and marks.get(depot.places.starts[b] + t - bus.arrival) == true
}

pub fn is_marked(depot: Depot, marks: [Bool], b: Size, t: Size) -> Bool {
  proved require b < depot.buses.size and depot.buses[b].arrival <= t < depot.buses[b].departure
  claim result == has_mark(depot, marks, b, t)

  not marks.is_empty()
    and depot.buses[b].cabinet is not none
    and marks.get(depot.place(b, t)) == true
}

pub spec fn are_chargers(bounds: Bounds, depot: Depot) -> Bool {
  has_shape(depot, bounds.low)
    and has_shape(depot, bounds.high)
    and bounds.is_held.is_empty()
    and (every row in bounds.low.power {
      every power in row { power == 0 }
    })
    and every b, row in bounds.high.power {
      every power in row { power == depot.buses[b].limit }
    }
}

pub fn charger_bounds(depot: Depot) -> Bounds {
  claim are_chargers(result, depot)

  Bounds {
    low: schedule.idle(depot),
    high: Schedule { power: depot.buses.map(bus => List.filled(bus.stay(), Int(bus.limit))) },
  }
}

pub spec fn is_between(depot: Depot, plan: Schedule, bounds: Bounds) -> Bool {
  has_shape(depot, plan)
    and has_shape(depot, bounds.low)
    and has_shape(depot, bounds.high)
    and every b, row in plan.power {
      every k, power in row {
        0 <= bounds.low.power[b][k] <= power <= bounds.high.power[b][k]
      }
    }
}

// Each power is within its bounds, each cabinet within its limit and each slot within its ceiling,
// and no bus is overcharged.
pub spec fn fits(depot: Depot, plan: Schedule, bounds: Bounds, ceilings: [Int]) -> Bool {
  is_between(depot, plan, bounds)
    and ceilings.size == depot.slots.size
    and overcharges_none(depot, plan)
    and schedule.is_within_cabinets(depot, plan)
    and every t, ceiling in ceilings { charging(depot, plan, t) <= ceiling <= 2 * max_amount }
}

// The buses that are still short, the buses that they compete with, and the slots and cabinets that
// they compete for. Those are all full, and anywhere else those buses are at their upper bounds.
// `has_place` marks no cabinet in a slot that's full itself.
pub data Bottleneck { has_bus: List<Bool>, has_slot: List<Bool>, has_place: List<Bool> = [] }

pub spec fn Bottleneck.is_about(self, depot: Depot) -> Bool {
  @has_bus.size == depot.buses.size
    and @has_slot.size == depot.slots.size
    and @has_place.size == depot.places.all.size
    and every p, place in depot.places.all { not (@has_place[p] and @has_slot[place.slot]) }
}

// The bottleneck has every bus that's short, and there's no way to get more energy to its buses.
pub spec fn blocks(
  bottleneck: Bottleneck,
  depot: Depot,
  plan: Schedule,
  bounds: Bounds,
  ceilings: [Int],
) -> Bool {
  (has_bus, has_slot) = (bottleneck.has_bus, bottleneck.has_slot)
  bottleneck.is_about(depot)
    and ceilings.size == has_slot.size
    and (every b, is_in in has_bus { is_in or unmet(depot, plan, b) == 0 })
    and (every t, is_full in has_slot { not is_full or charging(depot, plan, t) == ceilings[t] })
    and (every p, is_full in bottleneck.has_place {
      not is_full or schedule.room_at(depot, plan, p) == 0
    })
    and every b in 0..has_bus.size {
      every t in 0..has_slot.size { is_stuck(bottleneck, depot, plan, bounds, b, t) }
    }
}

// A bus in the bottleneck draws all that it may outside it, and any other as little as it may
// inside.
pub spec fn is_stuck(
  bottleneck: Bottleneck,
  depot: Depot,
  plan: Schedule,
  bounds: Bounds,
  b: Int,
  t: Int,
) -> Bool {
  is_full = bottleneck.has_slot.get(t) == true or has_mark(depot, bottleneck.has_place, b, t)
  power = power_at(depot, plan, b, t)
  if bottleneck.has_bus.get(b) == true {
    is_full or power == power_at(depot, bounds.high, b, t)
  } else {
    not is_full
      or has_mark(depot, bounds.is_held, b, t)
      or power == power_at(depot, bounds.low, b, t)
  }
}

// Nodes are numbered with the buses first, and then the outlets.
type Network {
  depot: read Depot,
  bounds: read Bounds,
  ceilings: [Int],
  plan: Schedule,
  buses_by_outlet: List<List<Size>>,
  // What a bus still needs, or what an outlet still has room for.
  spare: List<Int>,
}
  claim is_between(@depot, @plan, @bounds)
  claim are_spares(@spare, @depot, @plan, @ceilings)
  claim are_visitors(@buses_by_outlet, @depot)

const unreached = -1

// Gives the buses as much of their energy as `bounds`, the cabinets and each slot's ceiling allow.
// Returns none if every bus now has its full energy.
pub fn top_up(depot: Depot, edit plan: Schedule, bounds: Bounds, ceilings: [Int]) -> Bottleneck? {
  proved require fits(depot, plan, bounds, ceilings)
  claim fits(depot, plan, bounds, ceilings)
  claim (result is none) == every b in 0..depot.buses.size { unmet(depot, plan, b) == 0 }
  claim if result is some(bottleneck) { blocks(bottleneck, depot, plan, bounds, ceilings) }
  claim terminates
  claim never panics

  var network = Network.new(depot, plan, bounds, ceilings)
  var depths = network.depths()
  loop {
    decreases network.total_unmet()

    if not network.saturate(depths) { break }
    depths = network.depths()
  }

  bottleneck = network.bottleneck(depths)
  proof no_cabinet_is_overloaded(network)
  plan = take network.plan
  bottleneck
}

fn Network.bottleneck(self, depths: [Int]) -> Bottleneck? {
  proved require @is_balanced() and @are_depths(depths) and @reaches_no_room(depths)
  claim (result is none) == every b in 0..@depot.buses.size { unmet(@depot, @plan, b) == 0 }
  claim if result is some(found) { blocks(found, @depot, @plan, @bounds, @ceilings) }

  count = @depot.buses.size
  if @spare[..count].all(need => need == 0) { return none }
  is_reached = depths.map(depth => depth != unreached)
  found = Bottleneck {
    has_bus: is_reached[..count],
    has_slot: @depot.by_slot(is_reached[count..]),
    has_place: @full_places(depths),
  }

  prove every b in 0..count {
    every t in 0..@depot.slots.size { is_stuck(found, @depot, @plan, @bounds, b, t) }
  } by {
    if @depot.buses[b].arrival <= t < @depot.buses[b].departure {
      cut_has_no_room(self, depths, b, t)
    }
  }

  found
}

// Marks each place that was reached, in a slot that wasn't.
fn Network.full_places(self, depths: [Int]) -> List<Bool> {
  proved require @is_balanced() and @are_depths(depths)
  claim result.size == @depot.places.all.size

  spec first_place = @depot.buses.size + @depot.slots.size
  claim every p, place in @depot.places.all {
    result[p]
      == (depths[first_place + p] != unreached
        and depths[@depot.buses.size + place.slot] == unreached)
  }

  claim every p, is_full in result { not is_full or schedule.room_at(@depot, @plan, p) == 0 } by {
    prove not is_full
      or not @is_open(first_place + p, @depot.buses.size + @depot.places.all[p].slot)
  }

  claim never panics

  outlet_depths = depths[@depot.buses.size..]
  (slot_depths, place_depths) = (@depot.by_slot(outlet_depths), @depot.by_place(outlet_depths))
  List.filled_by(@depot.places.all.size, p => {
    place_depths[p] != unreached and slot_depths[@depot.places.all[p].slot] == unreached
  })
}

fn Network.new(depot: Depot, plan: Schedule, bounds: Bounds, ceilings: [Int]) -> Network {
  proved require fits(depot, plan, bounds, ceilings)
  claim result.depot == depot and result.bounds == bounds and result.ceilings == ceilings
  claim result.is_balanced()
  claim never panics

  proof schedule.partial_sums_are_less(depot, plan)
  var spare = List<Int>()
  for b, bus in depot.buses {
    spare.push(bus.need(depot.slot_minutes) - plan.power[b].sum())
  }

  totals = schedule.charging_by_slot(depot, plan)
  slot_room = List.filled_by(totals.size, t => ceilings[t] - totals[t])
  spare.append(depot.by_outlet(slot_room, schedule.room_by_place(depot, plan)))
  Network { depot, bounds, ceilings, plan, buses_by_outlet: buses_by_outlet(depot), spare }
}

// The feeder's outlet lists every bus that's there in its slot, and a place those on its cabinet.
pub fn buses_by_outlet(depot: Depot) -> List<List<Size>> {
  claim are_visitors(result, depot)
  claim never panics

  var lists = List.filled(depot.outlet_count(), List<Size>())
  for b, bus in depot.buses {
    for t in bus.arrival..bus.departure {
      invariant every outlet, list in lists {
        is_done = bus.arrival <= outlet < t or bus.arrival <= outlet - offset(depot, b) < t
        list == visitors(depot, if is_done { b + 1 } else { b }, outlet)
      }

      lists[depot.feeder_outlet(t)].push(b)
      if bus.cabinet is not none { lists[depot.outlet(b, t)].push(b) }
    }
  }

  lists
}

fn Network.is_bus(self, node: Size) -> Bool { node < @depot.buses.size }

// The search asks this at every step, and one comparison is faster than `is_bus` and `is_feeder`.
fn Network.is_place(self, node: Size) -> Bool { node >= @depot.buses.size + @depot.place_outlet(0) }

// A path ends at a slot that has room.
fn Network.is_end(self, node: Size) -> Bool {
  not @is_bus(node) and not @is_place(node) and @spare[node] > 0
}

// Returns one of a bus's outlets, or one of an outlet's buses. A place's slot comes before those.
fn Network.neighbor(self, node: Size, index: Size) -> Size? {
  proved require node < @spare.size
  claim result == neighbors(@depot, node).get(index)
  claim never panics

  count = @depot.buses.size
  if @is_bus(node) {
    bus = @depot.buses[node]
    if index >= bus.stay() { return none }
    return count + @depot.outlet(node, bus.arrival + index)
  }

  buses = @buses_by_outlet[node - count]
  if not @is_place(node) { return try buses.get(index) }
  if index == 0 { count + @depot.slot_of(node - count) } else { try buses.get(index - 1) }
}

// Returns the row and the position in the schedule that a step to or from a bus changes.
fn Network.cell(self, from: Size, to: Size) -> (Size, Size) {
  b = min(from, to)
  (b, @depot.slot_of(max(from, to) - @depot.buses.size) - @depot.buses[b].arrival)
}

fn Network.room(self, from: Size, to: Size) -> Int {
  proved require are_linked(@depot, from, to)
  claim result == @room_on(from, to)
  claim never panics

  if not @is_bus(from) and not @is_bus(to) { return @spare[from] }
  (b, k) = @cell(from, to)
  if @is_bus(from) {
    @bounds.high.power[b][k] - @plan.power[b][k]
  } else if not @is_place(from)
      and is_marked(@depot, @bounds.is_held, b, from - @depot.buses.size) {
    0
  } else {
    @plan.power[b][k] - @bounds.low.power[b][k]
  }
}

// Returns each node's distance from the nearest bus that's short, by steps that have room.
fn Network.depths(self) -> List<Int> {
  claim @are_depths(result)
  claim never panics

  var depths = List.filled(@spare.size, unreached), queue = List<Size>()
  for b in 0..@depot.buses.size {
    if @spare[b] > 0 {
      depths[b] = 0
      queue.push(b)
    }
  }

  var done = 0
  while queue.get(done) is some(node) {
    invariant 0 <= done <= queue.size and every i in 0..done { @is_explored(queue[i], depths) }
    decreases depths.count_of(unreached) + queue.size - done

    @explore(node, edit depths, edit queue)
    done += 1
  }

  depths
}

// Gives a depth to each new node that's one step on from this one, and adds it to the queue.
fn Network.explore(self, node: Size, edit depths: [Int], edit queue: List<Size>) {
  proved require @are_explained(depths) and is_queue_of(queue, depths)
  proved require node < depths.size and depths[node] != unreached
  claim @are_explained(depths) and is_queue_of(queue, depths) and @is_explored(node, depths)
  claim (old queue).is_prefix_of(queue)
  claim never panics
  claim depths.count_of(unreached) + queue.size
    == (old depths).count_of(unreached) + (old queue).size
  claim every n, depth in old depths { depth == unreached or depths[n] == depth }

  var index = 0
  while @neighbor(node, index) is some(next) {
    decreases neighbors(@depot, node).size - index
    invariant every n, depth in old depths { depth == unreached or depths[n] == depth }
    invariant every i, seen in neighbors(@depot, node) {
      if i < index and @is_open(node, seen) { depths[seen] != unreached }
    }

    if depths[next] == unreached and @room(node, next) > 0 {
      depths[next] = depths[node] + 1
      queue.push(next)
    }

    index += 1
  }

  proof lists_every_link(@depot, node)
}

// Sends energy along paths that go one deeper at each step, until none is left. Returns false if
// there was no such path.
fn Network.saturate(edit self, depths: [Int]) -> Bool {
  proved require @is_balanced() and @are_depths(depths)
  claim @is_balanced()
  claim if result { @total_unmet() < (old self).total_unmet() }
  claim result or (identical(self, old self) and @reaches_no_room(depths))
  claim never panics

  var tried = List.filled(@spare.size, 0), has_sent = false
  for b in 0..@depot.buses.size {
    invariant has_sent or @lead_nowhere(tried, depths)
    invariant has_sent
      or every earlier in 0..b { @spare[earlier] == 0 or @is_dead_end(earlier, tried) }

    while @spare[b] > 0 and @find_path(b, depths, edit tried) is some(path) {
      decreases @total_unmet()
      invariant if has_sent {
        @total_unmet() < (old self).total_unmet()
      } else {
        identical(self, old self)
      }

      invariant has_sent
        or every earlier in 0..b { @spare[earlier] == 0 or @is_dead_end(earlier, tried) }

      @send(path, proof_only(depths))
      has_sent = true
    }
  }

  prove every node, depth in depths {
    if not has_sent and depth != unreached { @is_dead_end(node, tried) }
  } by {
    reached_is_dead_end(self, depths, tried, node)
  }

  has_sent
}

// `tried` counts the neighbors of each node that are known to lead nowhere.
fn Network.find_path(self, start: Size, depths: [Int], edit tried: [Int]) -> List<Size>? {
  proved require start < @depot.buses.size and @are_counts(tried)
  proved require depths.size == @spare.size and every depth in depths { depth < max_size }
  claim if result is some(path) { @is_path(path, depths) and path[0] == start }
  claim @are_counts(tried)
  claim never panics
  claim every node, count in old tried { count <= tried[node] }
  claim if @lead_nowhere(old tried, depths) {
    @lead_nowhere(tried, depths) and (result is not none or @is_dead_end(start, tried))
  }

  var path: List<Size> = [start]
  while path.last() is some(node) {
    decreases (
      Int(path.size > 0),
      untried(@depot, tried),
      deepest(depths) - depths[start] + 1 - path.size,
    )
    invariant @are_counts(tried)
    invariant @is_walk(path, depths) and (path.is_empty() or path[0] == start)
    invariant every i in 1..path.size {
      neighbors(@depot, path[i - 1]).get(tried[path[i - 1]]) == path[i]
    }

    invariant if @lead_nowhere(old tried, depths) {
      @lead_nowhere(tried, depths) and (path.size > 0 or @is_dead_end(start, tried))
    }

    spec tried_before = tried
    if @is_end(node) { return path }
    if @neighbor(node, tried[node]) is some(next) {
      if depths[next] == depths[node] + 1 and @room(node, next) > 0 {
        path.push(next)
      } else {
        tried[node] += 1
        proof one_more_tried(@depot, tried_before, tried, node)
      }
    } else {
      _ = path.pop()
      if path.last() is some(previous) {
        tried[previous] += 1
        proof one_more_tried(@depot, tried_before, tried, previous)
      }
    }
  }

  none
}

fn Network.send(edit self, path: [Size], depths: ProofOnly<List<Int>>) {
  proved require @is_balanced() and @is_path(path, depths) and @spare[path[0]] > 0
  claim @is_balanced() and @total_unmet() < (old self).total_unmet()
  claim never panics

  (first, last) = (path[0], path[path.size - 1])
  var amount = min(@spare[first], @spare[last])
  for i in 1..path.size {
    invariant 0 < amount <= min(@spare[first], @spare[last])
    invariant every j in 1..i { amount <= @room_on(path[j - 1], path[j]) }

    amount = min(amount, @room(path[i - 1], path[i]))
  }

  spec first_place = @depot.buses.size + @depot.slots.size
  for i in 1..path.size {
    invariant every j in i..path.size {
      min(path[j - 1], path[j]) >= @depot.buses.size or amount <= @room_on(path[j - 1], path[j])
    }

    invariant every node in 0..first_place {
      @spare[node] == (old @spare)[node] + moved(@depot, first, path[i - 1], amount, node)
    }

    // Only the cabinet that the path has just come into can be overloaded.
    invariant every node in first_place..@spare.size {
      @spare[node] <= max_size
        and if node == path[i - 1] {
          @spare[node] >= (old @spare)[node] - amount
        } else if depths[node] > depths[path[i - 1]] {
          @spare[node] >= (old @spare)[node]
        } else {
          @spare[node] >= 0
        }
    }

    // The step into a cabinet has already counted toward its slot.
    if @is_bus(path[i - 1]) or @is_bus(path[i]) { @step(path[i - 1], path[i], amount) }
  }

  prove @spare[..@depot.buses.size]
    == (old @spare)[..@depot.buses.size].with_item_at(first, (old @spare)[first] - amount)
}

// Along a path, the next step undoes what this one does to the spare of `to`.
fn Network.step(edit self, from: Size, to: Size, amount: Int) {
  proved require are_linked(@depot, from, to) and 0 <= amount <= @room_on(from, to)
  proved require min(from, to) < @depot.buses.size
  proved require amount <= max_size and every spare in @spare { spare.abs() <= 2 * max_size }
  claim never panics

  spec first_place = (old @depot).buses.size + (old @depot).slots.size
  claim @spare.size == (old @spare).size
  claim every node in 0..first_place {
    @spare[node] == (old @spare)[node] + moved(@depot, from, to, amount, node)
  }

  claim every node in first_place..@spare.size {
    @spare[node] <= max_size
      and @spare[node] - (old @spare)[node]
        >= if node == to { -amount } else if node == from { amount } else { 0 }
  }

  claim every a in 0..@spare.size {
    every z in 0..@spare.size {
      if are_linked(@depot, a, z) and min(a, z) < @depot.buses.size and z != from and z != to {
        @room_on(a, z) >= (old self).room_on(a, z)
      }
    }
  }

  (b, k) = @cell(from, to)
  change = if @is_bus(from) { amount } else { -amount }
  spec before = @plan
  @plan.power[b][k] += change
  @spare[b] -= change
  (count, bus) = (@depot.buses.size, @depot.buses[b])
  @spare[count + @depot.feeder_outlet(bus.arrival + k)] -= change
  if bus.cabinet is not none { @spare[count + @depot.outlet(b, bus.arrival + k)] -= change }

  proof schedule.one_power_differs(@depot, before, @plan, b, k)
  proof schedule.partial_sums_are_less(@depot, @plan)
}
