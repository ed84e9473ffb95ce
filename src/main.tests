// The tests that run the whole command are in end_to_end/.
import sim
import system { FakeLog, FakeStdout }
import server/scenarios
import ./samples

// Runs `scene` on a simulated machine that has the real main and these files.
pub fn with_main(files: [(Str, [u8])], scene: fn()) {
  scenarios.run(main, autostart: false, files: files, scene)
}

// A small job that recurs 20 times, with 100 empty slots after each. It takes turns among
// `set_count` sets of its cabinets, which makes no difference to the answer.
fn recurring(small: Depot, set_count: Size) -> Depot {
  var fleet = List<depot.Bus>(), slots = List<(Int, Int)>(), limits = List<Int>()
  for _ in 0..set_count {
    limits.append(small.cabinets.map(cabinet => Int(cabinet.limit)))
  }

  for turn in 0..20 {
    for bus in small.buses {
      (arrival, departure) = (slots.size + bus.arrival, slots.size + bus.departure)
      cabinet = bus.cabinet.map(c => Size(turn % set_count * small.cabinets.size + c))
      fleet.push(depot.Bus { ..bus, arrival, departure, cabinet })
    }

    slots.append(small.slots.map(slot => (Int(slot.capacity), Int(slot.other_load))))
    slots.grow_by(100, (0, 0))
  }

  samples.hourly(fleet, slots, limits)
}

// The solver takes no step, since float noise could change how many it needs.
fn table_bytes(job: Depot) -> Int {
  with Stdout, Console = FakeStdout.new(), Log = FakeLog.new() {
    sim.bytes_allocated(() => { _ = answer(job, max_iterations: 0, as_table: true) })
  }
}

test "with --table, a cabinet costs no memory for the slots in which it has no bus" (seed: u32) {
  // These get tables, no tables and certificates.
  var small =
    samples.feasible_depot(seed, most_buses: 4, most_slots: 4, digits: 4, cabinet_count: 2)
  small.cabinets[0].limit = small.cabinets[0].limit * (1 + seed % 4) / 2
  if seed % 4 > 1 {
    for t in 0..small.slots.size { small.slots[t].capacity += 1000 }
    for b in 0..small.buses.size { small.buses[b].limit += 100 }
  }

  // With 10 sets, each is used twice and far apart. With 40, half are never used.
  with_one_set = table_bytes(recurring(small, set_count: 1))
  for set_count in [10, 40] {
    job = recurring(small, set_count)
    expect (table_bytes(job) - with_one_set) / job.cabinets.size < job.slots.size / 2
  }
}
