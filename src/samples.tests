// What the tests share: sample depots, slow searches to compare with, and a way to compare JSON.
import random
import ./depot { Bus, Cabinet, Depot, Places, Slot, max_amount }

// Lets a test lay out the JSON that it expects in its own way.
pub fn compact(text: Str) -> Text { text.replace("\n", "").replace(" ", "") }

// With slots of an hour, a watt-hour is a watt-slot.
pub fn hourly(buses: [Bus], slots: [(Int, Int)], cabinets: [Int] = []) -> Depot {
  Depot {
    slot_minutes: 60,
    buses,
    slots: slots.map(((capacity, other_load)) => Slot { capacity, other_load }),
    cabinets: List.filled_by(cabinets.size, c => Cabinet { name: "C{c}", limit: cabinets[c] }),
    has_cabinet_file: not cabinets.is_empty(),
    places: Places.new(buses),
  }
}

pub fn bus(arrival: Size, departure: Size, energy: Int, limit: Int, cabinet: Size? = none) -> Bus {
  Bus { name: "bus", arrival, departure, energy, limit, cabinet }
}

type Few = Int where 0 <= it <= 3

// A depot that's small enough to try every schedule.
pub data Tiny { slot_minutes: TinySlot, buses: [(Few, Few, Few, Few); 3], slots: [(Few, Few); 3] }

table TinySlot | minutes: Int {
  hour         | 60
  odd          | 45
}

pub fn Tiny.depot(self) -> Depot {
  var buses = @buses.map(((a, b, energy, limit)) => bus(min(a, b), max(a, b), energy, limit))
  for b in 0..buses.size { buses[b].name = ["Z", "A", "M"][b] }
  slots = @slots.map(((capacity, other_load)) => (capacity + 1, other_load - 1))
  Depot { ..hourly(buses, slots), slot_minutes: @slot_minutes.minutes }
}

// A tiny depot with two cabinets. A bus whose choice is 3 is on neither, and 2 counts as 0.
pub data TinyShared { tiny: Tiny, choices: [Few; 3], limits: [Few; 2] }

pub fn TinyShared.depot(self) -> Depot {
  plain = @tiny.depot()
  var buses = copy plain.buses
  for b, choice in @choices {
    if choice < 3 { buses[b].cabinet = choice % 2 }
  }

  with_cabinets(plain, buses, @limits.map(limit => Int(limit)))
}

fn with_cabinets(plain: Depot, buses: [Bus], limits: [Int]) -> Depot {
  slots = plain.slots.map(slot => (Int(slot.capacity), Int(slot.other_load)))
  Depot { ..hourly(buses, slots, limits), slot_minutes: plain.slot_minutes }
}

// The load on the feeder and on each cabinet, in each slot.
data Loads { feeder: List<Int>, cabinets: List<List<Int>> }

fn idle_loads(depot: Depot) -> Loads {
  Loads {
    feeder: depot.slots.map(slot => Int(slot.other_load)),
    cabinets: depot.cabinets.map(_ => depot.slots.map(_ => 0)),
  }
}

fn Loads.plus(self, each_bus: Bus, row: [Int]) -> Loads {
  var loads = copy self
  for t, power in row {
    loads.feeder[t] += power
    if each_bus.cabinet is some(c) { loads.cabinets[c][t] += power }
  }

  loads
}

fn Loads.are_within(self, depot: Depot) -> Bool {
  (every t, slot in depot.slots { @feeder[t] <= slot.capacity })
    and every c, cabinet in depot.cabinets { @cabinets[c].all(load => load <= cabinet.limit) }
}

// The least sum of squared loads, found by trying every schedule in whole watts.
// Returns none if there's no schedule. It calls none of the program's code.
pub fn least_cost_by_search(depot: Depot) -> Int? {
  var possible_loads = Set.of([idle_loads(depot)])
  for each_bus in depot.buses {
    var next = Set<Loads>()
    for row in rows_for(each_bus, depot) {
      for loads in possible_loads { next.add(loads.plus(each_bus, row)) }
    }

    possible_loads = next
  }

  var costs = List<Int>()
  for loads in possible_loads {
    if loads.are_within(depot) { costs.push(loads.feeder.sum(load => load * load)) }
  }

  costs.min()
}

// Every way to give the bus its energy without a watt to spare.
fn rows_for(each_bus: Bus, depot: Depot) -> List<List<Int>> {
  all_rows(each_bus, depot)
    .filter(row => 0 <= row.sum() * depot.slot_minutes - each_bus.energy * 60 < depot.slot_minutes)
}

// Every way to use the bus's charger, as its power in each of the slots.
fn all_rows(each_bus: Bus, depot: Depot) -> List<List<Int>> {
  var rows: List<List<Int>> = [[]]
  for t in 0..depot.slots.size {
    most = if each_bus.arrival <= t < each_bus.departure { each_bus.limit } else { 0 }
    rows = rows.flat_map(row => List.filled_by(most + 1, power => row + [power]))
  }

  rows
}

// The watt-slots that the buses go without in all, and the names of those that do.
pub data Shortage { total: Int, names: List<Text> }

// The least total of any schedule within the limits, and each bus that's short in one of those
// that have it. Returns none if the other load alone is too much. It calls none of the program's
// code.
pub fn least_shortage_by_search(depot: Depot) -> Shortage? {
  var states = Set.of([(idle_loads(depot), Shortage { total: 0, names: [] })])
  for each_bus in depot.buses {
    var next = Set<(Loads, Shortage)>()
    for row in all_rows(each_bus, depot) {
      var missing = 0
      while (row.sum() + missing) * depot.slot_minutes < each_bus.energy * 60 { missing += 1 }
      for (before, shortage) in states {
        loads = before.plus(each_bus, row)
        if not loads.are_within(depot) { continue }
        var after = Shortage { ..shortage, total: shortage.total + missing }
        if missing > 0 { after.names.push(each_bus.name) }
        next.add((loads, after))
      }
    }

    states = next
  }

  shortages = states.map(state => state.1)
  total = try shortages.map(shortage => shortage.total).min()
  names = depot.buses.map(each_bus => each_bus.name).filter(name => {
    shortages.any(shortage => shortage.total == total and shortage.names.has(name))
  })

  Shortage { total, names }
}

// A depot that's feasible, since it's built around a schedule. Its amounts have up to `digits`
// digits, and differ widely in size. Many of its limits leave nothing to spare.
pub fn feasible_depot(
  seed: Int,
  most_buses: Int,
  most_slots: Int,
  digits: Int,
  slot_minutes: Int = 60,
  cabinet_count: Int = 0,
) -> Depot {
  // A multiple of this many watts is a whole number of watt-hours in a slot.
  step = 60 / slot_minutes.gcd(60)
  most_need = max_amount * 60 / slot_minutes

  var rng = random.new(seed), buses = List<Bus>()
  var used = List.filled(rng.between(1, most_slots), 0)
  var drawn = List.filled(cabinet_count, used)
  for _ in 0..rng.between(1, most_buses) {
    (a, b) = (rng.between(0, used.size), rng.between(0, used.size))
    limit = amount(edit rng, digits) / step * step
    flat_out = rng.float() * 1.3
    cabinet = if cabinet_count > 0 and rng.chance(0.8) {
      Size.of(rng.below(cabinet_count))
    } else {
      none
    }

    var need = 0
    for t in min(a, b)..max(a, b) {
      wanted = if rng.chance(min(flat_out, 1.0)) {
        limit
      } else {
        rng.below(2) * rng.between(0, limit)
      }

      power = min(wanted, min(max_amount - used[t], most_need - need)) / step * step
      used[t] += power
      need += power
      if cabinet is some(c) { drawn[c][t] += power }
    }

    buses.push(bus(min(a, b), max(a, b), need * slot_minutes / 60, limit, cabinet))
  }

  tightness = min(rng.float() * 1.3, 1.0)
  var slots = List<(Int, Int)>()
  for charging in used {
    other_load = min(rng.between(-1, 2) * amount(edit rng, digits), max_amount - charging)
    spare = if rng.chance(tightness) { 0 } else { amount(edit rng, digits) }
    slots.push(((other_load + charging + spare).clamp(0, max_amount), other_load))
  }

  limits = drawn.map(row => {
    spare = if rng.chance(0.7) { 0 } else { amount(edit rng, digits) }
    min((row.max() else 0) + spare, max_amount)
  })

  Depot { ..hourly(buses, slots, limits), slot_minutes }
}

fn amount(edit rng: random.Rng, digits: Int) -> Int {
  most = 10.pow(if rng.chance(0.7) { digits } else { rng.between(0, digits) })
  rng.between(0, most)
}

// A depot and its least cost. The buses level every slot but the first, which is a peak. A few odd
// watts are shared among thousands of slots or buses, so the optimum in floats is very near whole
// numbers without being whole.
pub fn plateau(seed: Int) -> (Depot, Int) {
  var rng = random.new(seed)
  (few, many) = (rng.between(1, 3), rng.between(1000, 4000))
  (fleet, width) = if rng.chance(0.3) { (many, few) } else { (few, many) }
  power = rng.below(3) * 50
  level = rng.between(-1, 1) * rng.between(0, 100_000)
  peak = level + 1000

  (odd_need, odd_load) = (rng.below(2), if power == 0 { 0 } else { rng.between(-3, 2) })
  buses = List.filled_by(fleet, b => {
    bus(0, 1 + width, energy: power * width + if b == 0 { odd_need } else { 0 }, limit: 200)
  })

  var other_loads = List.filled(1 + width, level - fleet * power)
  other_loads[0] = peak
  other_loads[1] += odd_load

  // The flattest loads differ by no more than a watt.
  total = level * width + odd_need + odd_load
  loads = List.filled_by(width, t => (total + t).floor_div(width))
  depot = hourly(buses, other_loads.map(load => (max_amount, load)))
  (depot, peak * peak + loads.sum(load => load * load))
}
