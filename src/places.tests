import ./samples { bus }

fn pairs(list: [Place]) -> List<(Int, Int)> {
  list.map(place => (Int(place.cabinet), Int(place.slot)))
}

test "stays that overlap share their places, and a gap has none" {
  found = Places.new([
    bus(900, 901, energy: 1, limit: 1, cabinet: 7),
    bus(3, 4, energy: 1, limit: 1, cabinet: 7),
    bus(0, 9, energy: 1, limit: 1),
    bus(2, 5, energy: 1, limit: 1, cabinet: 7),
    bus(4, 5, energy: 1, limit: 1, cabinet: 0),
  ])
  expect pairs(found.all) == [(0, 4), (7, 2), (7, 3), (7, 4), (7, 900)]
  expect found.starts == [4, 2, 0, 1, 0]
}

test "the places are just the slots in which a cabinet has a bus" (seed: u32) {
  job = samples.feasible_depot(seed, most_buses: 8, most_slots: 12, digits: 1, cabinet_count: 3)
  var expected = List<(Int, Int)>()
  for c in 0..3 {
    for t in 0..job.slots.size {
      if job.buses.any(one => one.cabinet == c and one.arrival <= t < one.departure) {
        expected.push((c, t))
      }
    }
  }

  found = Places.new(job.buses)
  expect pairs(found.all) == expected and found.are_for(job.buses)
}
