// These tests run the real main on a simulated machine.
import json
import sim
import system { FakeLog, FakeStdout }
import server/scenarios { CommandResult, run_command, start_command, write_file }
import ./samples { compact }

const site: Str = embed "../example/site.csv"
const buses: Str = embed "../example/buses.csv"
const late_buses: Str = embed "../example/buses-late.csv"
const shared_site: Str = embed "../example/cabinets/site.csv"
const shared_buses: Str = embed "../example/cabinets/buses.csv"
const cabinets: Str = embed "../example/cabinets/cabinets.csv"
const small_cabinets: Str = embed "../example/cabinets/cabinets-small.csv"
const table_site: Str = embed "../example/table/site.csv"
const table_buses: Str = embed "../example/table/buses.csv"

fn with_tool(scene: fn()) {
  files = [("site", site), ("buses", buses), ("late", late_buses)]
  scenarios.run(main, autostart: false, files: files.map(x => (x.0, x.1.bytes)), scene)
}

fn refusal(message: Str) -> CommandResult {
  CommandResult { exit_code: 2, stderr: "depot-charge: {message}\n" }
}

test "the example is level, except where the feeder is derated" with scenarios {
  with_tool(() => {
    run = run_command("buses site --slot-minutes 60")
    expect run.exit_code == 0
    expect run.stderr.starts_with("depot-charge: optimal: peak 210.000 kW, relative gap 0, after")
    var loads = List<F64>()
    result = json.parse(run.stdout)
    for slot in result.at("slots").items() { loads.push(slot.at("load_kw").float()) }
    expect loads == [210.0, 210.0, 210.0, 150.0, 210.0, 210.0]
  })
}

test "an impossible job prints a certificate and no schedule" with scenarios {
  with_tool(() => {
    run = run_command("late site --slot-minutes 60")
    expect run.exit_code == 1
    expect run.stderr
      == "depot-charge: infeasible: 2 buses need 350.000 kWh, and can get at most 330.000 kWh in time\n"
    expect json.parse(run.stdout).at("status").text() == "infeasible"
    expect not run.stdout.contains("power_kw")
  })
}

test "a stall has its own status and exit code" with scenarios {
  with_tool(() => {
    run = run_command("buses site --slot-minutes 60 --max-iterations 1")
    expect run.exit_code == 3
    expect run.stderr.starts_with("depot-charge: stalled: ")
    expect json.parse(run.stdout).at("status").text() == "stalled"
  })
}

test "bad input is named, and prints no result" with scenarios {
  with_tool(() => {
    expect run_command("x site --slot-minutes 60") == refusal("x: no such file or folder")
    expect run_command("site buses --slot-minutes 60")
      == refusal("buses: line 1: there's no column named slot")

    write_file("buses", buses.replace("E102,1,6", "E102,6,1"))
    expect run_command("buses site --slot-minutes 60")
      == refusal("buses: line 3: departure_slot is before arrival_slot")
  })
}

test "the slot length has to be given, and positive" with scenarios {
  with_tool(() => {
    for options in ["", "--slot-minutes 0"] {
      run = run_command("buses site {options}")
      expect run.exit_code == 2 and run.stdout == "" and run.stderr.contains("--slot-minutes")
    }
  })
}

test "a reader that goes away ends the tool with 141" with scenarios {
  with_tool(() => {
    process = start_command("buses site --slot-minutes 60")
    process.close_output()
    expect process.wait_for_exit(1m) == 141
  })
}

const bus_header = "bus,arrival_slot,departure_slot,energy_kwh,charger_kw,cabinet\n"

// Takes each file's rows, with a semicolon between them.
fn run_job(
  bus_rows: Str,
  slot_rows: Str,
  cabinet_rows: Str,
  options: Str = "--slot-minutes 60 --cabinets cabinets",
) -> CommandResult {
  write_file("buses", bus_header + bus_rows.replace(";", "\n"))
  write_file("site", "slot,capacity_kw,other_load_kw\n" + slot_rows.replace(";", "\n"))
  write_file("cabinets", "cabinet,limit_kw\n" + cabinet_rows.replace(";", "\n"))
  run_command("buses site {options}")
}

test "the example with cabinets is as README.md says" with scenarios {
  with_tool(() => {
    write_file("site", shared_site)
    write_file("buses", shared_buses)
    write_file("cabinets", cabinets)
    write_file("small", small_cabinets)
    run = run_command("buses site --slot-minutes 60 --cabinets cabinets")
    expect run.exit_code == 0 and run.stderr.contains("optimal: peak 160.000 kW, relative gap 0,")
    expect compact(run.stdout).ends_with(`"charging_kw":[100.000,60.000],"surcharge":[120000,0]}]}`)

    short = run_command("buses site --slot-minutes 60 --cabinets small")
    expect short.exit_code == 1
      and short.stderr.contains("need 160.000 kWh, and can get at most 140.000")
  })
}

test "a bad cabinet is refused, with its file and line" with scenarios {
  with_tool(() => {
    slots = "0,300,0;1,300,100"
    expect run_job("E1,0,2,80,100,C1;E2,0,2,80,100,c1", slots, "C1,100")
      == refusal("buses: line 3: the bus's cabinet isn't in the file of cabinets")
    expect run_job("E1,0,2,80,100,C1;E2,0,2,80,100,C1", slots, "C1,100; C1 ,150")
      == refusal("cabinets: line 3: the cabinet on line 2 has the same name")
    expect run_job("E1,0,2,80,100,C1;E2,0,2,80,100,C1", slots, "", "--slot-minutes 60")
      == refusal("buses: line 2: the bus's cabinet needs the option --cabinets")
  })
}

test "the cabinets' fields are there just when the option is, even with no cabinet" with scenarios {
  with_tool(() => {
    for energy in [1, 99] {
      expect not run_job("E1,0,1,{energy},9,", "0,9,0", "", "--slot-minutes 60").stdout
        .contains("cabinet")
    }

    expect compact(run_job("E1,0,1,1,9,", "0,9,0", "").stdout).ends_with(`"cabinets":[]}`)
    printed = compact(run_job("E1,0,1,99,9,", "0,9,0", "").stdout)
    expect printed.contains(`"from_cabinets_kw_slots":0.000,`)
      and printed.ends_with(`"full_cabinets":[]}`)
  })
}

test "a cabinet in a job with no slots has a peak of 0" with scenarios {
  with_tool(() => {
    expect compact(run_job("E1,0,0,0,9,C1", "", "C1,5").stdout)
      .contains(`"peak_kw":0.000,"charging_kw":[]`)
  })
}

fn expect_certificate(run: CommandResult, summary: Str, fields: Str) {
  expect run.exit_code == 1 and run.stderr == "depot-charge: infeasible: {summary}\n"
  expect compact(run.stdout) == compact(`{"status": "infeasible",` + fields + "}")
}

test "a full cabinet holds its own buses back, and no others" with scenarios {
  with_tool(() => {
    run = run_job(
      "E1,0,2,120,80,C1;E2,0,2,120,80,C1;E3,0,2,100,80,",
      "0,500,50;1,500,50",
      "C1,100;spare,100",
    )
    summary = "2 buses need 240.000 kWh, and can get at most 200.000 kWh in time"
    expect_certificate(run, summary, """
      "slot_minutes": 60, "needed_kw_slots": 240.000, "from_chargers_kw_slots": 0.000,
      "from_cabinets_kw_slots": 200.000, "from_feeder_kw_slots": 0.000,
      "shortfall_kw_slots": 40.000,
      "buses": [
        \{"bus": "E1", "needed_kw_slots": 120.000, "charger_kw": 80.000, "other_slots": 0},
        \{"bus": "E2", "needed_kw_slots": 120.000, "charger_kw": 80.000, "other_slots": 0}],
      "full_slots": [],
      "full_cabinets": [
        \{"cabinet": "C1", "slot": 0, "limit_kw": 100.000},
        \{"cabinet": "C1", "slot": 1, "limit_kw": 100.000}]
      """)
  })
}

test "a certificate can need a charger, a cabinet and the feeder" with scenarios {
  with_tool(() => {
    run = run_job("E1,0,3,200,80,C1;E2,0,2,120,80,C1", "0,350,50;1,110,50;2,350,50", "C1,100")
    summary = "2 buses need 320.000 kWh, and can get at most 240.000 kWh in time"
    expect_certificate(run, summary, """
      "slot_minutes": 60, "needed_kw_slots": 320.000, "from_chargers_kw_slots": 80.000,
      "from_cabinets_kw_slots": 100.000, "from_feeder_kw_slots": 60.000,
      "shortfall_kw_slots": 80.000,
      "buses": [
        \{"bus": "E1", "needed_kw_slots": 200.000, "charger_kw": 80.000, "other_slots": 1},
        \{"bus": "E2", "needed_kw_slots": 120.000, "charger_kw": 80.000, "other_slots": 0}],
      "full_slots": [\{"slot": 1, "headroom_kw": 60.000}],
      "full_cabinets": [\{"cabinet": "C1", "slot": 0, "limit_kw": 100.000}]
      """)
  })
}

test "where a cabinet and the feeder are both full, the cabinet is listed" with scenarios {
  with_tool(() => {
    run = run_job("E1,0,2,150,100,C1;E2,0,1,60,100,C1", "0,100,0;1,100,0", "C1,100")
    summary = "2 buses need 210.000 kWh, and can get at most 200.000 kWh in time"
    expect_certificate(run, summary, """
      "slot_minutes": 60, "needed_kw_slots": 210.000, "from_chargers_kw_slots": 100.000,
      "from_cabinets_kw_slots": 100.000, "from_feeder_kw_slots": 0.000,
      "shortfall_kw_slots": 10.000,
      "buses": [
        \{"bus": "E1", "needed_kw_slots": 150.000, "charger_kw": 100.000, "other_slots": 1},
        \{"bus": "E2", "needed_kw_slots": 60.000, "charger_kw": 100.000, "other_slots": 0}],
      "full_slots": [],
      "full_cabinets": [\{"cabinet": "C1", "slot": 0, "limit_kw": 100.000}]
      """)
  })
}

test "full cabinets are in their file's order, and a limit may be 0" with scenarios {
  with_tool(() => {
    run = run_job(
      "E1,0,2,60.250,150,east;E2,1,3,10,150,west;E3,0,3,30,50,north",
      "0,400,-20;1,400,-20;2,400,-20",
      "west,0;north,50;east,60",
      "--slot-minutes 30 --cabinets cabinets",
    )
    summary = "2 buses need 70.250 kWh, and can get at most 60.000 kWh in time"
    expect_certificate(run, summary, """
      "slot_minutes": 30, "needed_kw_slots": 140.500, "from_chargers_kw_slots": 0.000,
      "from_cabinets_kw_slots": 120.000, "from_feeder_kw_slots": 0.000,
      "shortfall_kw_slots": 20.500,
      "buses": [
        \{"bus": "E1", "needed_kw_slots": 120.500, "charger_kw": 150.000, "other_slots": 0},
        \{"bus": "E2", "needed_kw_slots": 20.000, "charger_kw": 150.000, "other_slots": 0}],
      "full_slots": [],
      "full_cabinets": [
        \{"cabinet": "west", "slot": 1, "limit_kw": 0.000},
        \{"cabinet": "west", "slot": 2, "limit_kw": 0.000},
        \{"cabinet": "east", "slot": 0, "limit_kw": 60.000},
        \{"cabinet": "east", "slot": 1, "limit_kw": 60.000}]
      """)
  })
}

test "other load over capacity lists no cabinet" with scenarios {
  with_tool(() => {
    run = run_job("E1,0,2,150,100,C1", "0,100,20;1,100,130", "C1,10")
    summary = "the other load alone is over the feeder's capacity in 1 slot"
    expect_certificate(run, summary, """
      "slot_minutes": 60, "needed_kw_slots": 0.000, "from_chargers_kw_slots": 0.000,
      "from_cabinets_kw_slots": 0.000, "from_feeder_kw_slots": -30.000,
      "shortfall_kw_slots": 30.000,
      "buses": [],
      "full_slots": [\{"slot": 1, "headroom_kw": -30.000}],
      "full_cabinets": []
      """)
  })
}

const table_options = "--slot-minutes 60 --table"
const two_slots = "0,300,0;1,300,100"

// Takes the rows after the header, with a semicolon after each.
fn expect_table(run: CommandResult, rows: Str, summary: Str) {
  expect run.exit_code == 0 and run.stdout == "bus,slot,power_kw\n" + rows.replace(";", "\n")
  expect run.stderr.starts_with("depot-charge: {summary}") and run.stderr.count("\n") == 1
}

test "a table has the JSON's powers and summary, if they're in steps" with scenarios {
  with_tool(() => {
    summary = run_job("E101,0,2,150,100,", two_slots, "", "--slot-minutes 60").stderr
    run = run_command("buses site {table_options}")
    expect_table(run, "E101,0,100.0;E101,1,50.0;", "optimal: peak 150.000 kW, relative gap 0,")
    expect run.stderr == summary
  })
}

test "a table has a row for each slot of each stay, in the file's order" with scenarios {
  with_tool(() => {
    run = run_job(
      "Z9,1,4,11.25,50,;M5,2,2,0,50,;A1,0,1,10,50,",
      "0,300,10;1,300,20;2,300,200;3,300,40",
      "",
      "--slot-minutes 15 --table",
    )
    expect_table(run, "Z9,1,32.5;Z9,2,0.0;Z9,3,12.5;A1,0,40.0;", "optimal: ")
    expect_table(run_job("", two_slots, "", table_options), "", "optimal: ")
  })
}

test "a table has the same columns with cabinets" with scenarios {
  with_tool(() => {
    options = "--slot-minutes 60 --cabinets cabinets --table"
    run = run_job("E1,0,2,100,100,C1;E2,1,2,30,100,", two_slots, "C1,70", options)
    expect_table(run, "E1,0,70.0;E1,1,30.0;E2,1,30.0;", "optimal: ")
  })
}

test "a table quotes just the names that need it" with scenarios {
  with_tool(() => {
    rows = `"E1, night",0,1,20,100,;"The ""Owl""",1,2,0.5,100,;"E 3",1,2,0,100,`
    run = run_job(rows, two_slots, "", table_options)
    expect_table(run, `"E1, night",0,20.0;"The ""Owl""",1,0.5;E 3,1,0.0;`, "optimal: ")
  })
}

test "a certificate or a refusal is the same with --table" with scenarios {
  with_tool(() => {
    short = run_job("E1,0,2,250,100,", two_slots, "", table_options)
    expect_certificate(
      short,
      "1 bus needs 250.000 kWh, and can get at most 200.000 kWh in time",
      """
        "slot_minutes": 60, "needed_kw_slots": 250.000, "from_chargers_kw_slots": 200.000,
        "from_feeder_kw_slots": 0.000, "shortfall_kw_slots": 50.000,
        "buses": [
          \{"bus": "E1", "needed_kw_slots": 250.000, "charger_kw": 100.000, "other_slots": 2}],
        "full_slots": []
        """,
    )
    expect short == run_command("buses site --slot-minutes 60")

    refused = run_job("E1,0,3,50,100,", two_slots, "", table_options)
    expect refused.exit_code == 2 and refused.stdout == "" and refused.stderr.contains("buses: ")
    expect refused == run_command("buses site --slot-minutes 60")
  })
}

test "a table that isn't the JSON's schedule has its own peak and gap" with scenarios {
  with_tool(() => {
    // The JSON has 7.36 and 2.64 kW. The gap is 1 - (7.36² + 102.64²) ÷ (7.3² + 102.7²).
    run = run_job("E1,0,2,10,7.36,", two_slots, "", table_options)
    expect_table(run, "E1,0,7.3;E1,1,2.7;", "rounded: ")
    expect run.stderr.contains("peak 102.700 kW, relative gap 0.001079")
  })
}

test "the example of a table is as README.md says" with scenarios {
  with_tool(() => {
    write_file("site", table_site)
    write_file("buses", table_buses)
    run = run_command("buses site {table_options}")
    expect_table(run, "E101,0,100.0;E101,1,50.0;V7,1,7.3;", "rounded: ")
  })
}

test "a stall still gives a table" with scenarios {
  with_tool(() => {
    run = run_command("buses site {table_options} --max-iterations 1")
    expect run.exit_code == 3 and run.stderr.starts_with("depot-charge: stalled: ")
    expect run.stdout.starts_with("bus,slot,power_kw\n") and run.stdout.lines().size == 1 + 11
  })
}

fn no_table(who: Str) -> CommandResult {
  advice = "Leave out --table for a schedule in whole watts"
  refusal("no table: steps of 0.1 kW can't fully charge {who} within the limits. {advice}")
}

test "a job that needs finer powers gets no table, and isn't called impossible" with scenarios {
  with_tool(() => {
    expect run_job("E1,0,1,1,9,;E2,0,1,7.36,7.36,", "0,300,0", "", table_options) == no_table("E2")
    expect run_job("E1,0,1,4.95,9,;E2,0,1,5.05,9,", "0,10,0", "", table_options)
      == no_table("E1 and 1 other bus")
    expect run_job("E1,0,1,7.35,9,C1", "0,300,0", "C1,7.36", "{table_options} --cabinets cabinets")
      == no_table("E1")
  })
}

test "--table is in the help, and takes no value" with scenarios {
  with_tool(() => {
    expect run_command("--help").stdout.contains("\n  --table  ")
    run = run_command("buses site --slot-minutes 60 --table=yes")
    expect run.exit_code == 2 and run.stdout == ""
  })
}

const noted_header = "bus,arrival_slot,departure_slot,energy_kwh,charger_kw,note"
const joined = "a stray quote may have joined two rows"

// Takes the whole file of buses, with a semicolon after each line.
fn run_noted(lines: Str) -> CommandResult {
  write_file("buses", lines.replace(";", "\n"))
  run_command("buses site {table_options}")
}

test "two ditto marks don't drop a bus" with scenarios {
  with_tool(() => {
    rows = `E1,0,1,10,100,washed;E2,0,1,20,100,";E3,0,1,30,100,";E4,0,1,40,100,ok;`
    expect run_noted("{noted_header};{rows}") == refusal("buses: line 3: {joined}")
  })
}

test "two ditto marks don't drop a slot or a cabinet" with scenarios {
  with_tool(() => {
    write_file("buses", bus_header + "E1,0,2,50,100,\n")
    write_file("cabinets", "cabinet,limit_kw,note\nC1,70,\"\nC2,70,\"\n")
    expect run_command("buses site --slot-minutes 60 --cabinets cabinets")
      == refusal("cabinets: line 2: {joined}")

    write_file(
      "site",
      "slot,note,capacity_kw,other_load_kw\n0,cold,300,0\n1,\",100,90\n2,\",300,0\n",
    )
    expect run_command("buses site --slot-minutes 60") == refusal("site: line 3: {joined}")
  })
}

test "a note may run over several lines, unless its row has too many commas" with scenarios {
  with_tool(() => {
    first = `E1,0,1,10,100,"wash, dry, sweep,;fill, check"`
    run = run_noted("{noted_header};{first};E2,1,2,20,100,\"a,b,c,d,e,f,g\";")
    expect_table(run, "E1,0,10.0;E2,1,20.0;", "optimal: ")
    expect run_noted("{noted_header},driver;{first},\"Lee, A, B\";")
      == refusal("buses: line 2: {joined}")
  })
}

test "an option with a value can't be given twice, even with the same value" with scenarios {
  with_tool(() => {
    write_file("small", "cabinet,limit_kw\nC1,70\n")
    (option, again) = each(
      ("--cabinets", " small"),
      ("--cabinets", " cabinets"),
      ("--slot-minutes", " 30"),
      ("--slot-minutes", "=60"),
      ("--max-iterations", " 500"),
    )
    once = "--slot-minutes 60 --cabinets cabinets --max-iterations 500 --table"
    run = run_job(
      "E1,0,2,80,100,C1;E2,0,2,80,100,C1",
      two_slots,
      "C1,100",
      "{option}{again} {once}",
    )
    expect run.exit_code == 2 and run.stdout == ""
    expect run.stderr.contains("{option} was given twice")
  })
}

test "--table has no value to replace, and may be given twice" with scenarios {
  with_tool(() => {
    expect run_command("buses site {table_options} --table")
      == run_command("buses site {table_options}")
  })
}

test "two buses get their table from among thousands of cabinets and slots" with scenarios {
  with_tool(() => {
    slots = List.filled_by(3000, t => "{t},300,{t % 2 * 100}").join(";")
    limits = List.filled_by(3000, c => "C{c},{if c == 2999 { 30 } else { 70 }}").join(";")
    rows = "E1,0,2,100,100,C1;E2,2998,3000,50.05,100,C2999"
    run = run_job(rows, slots, limits, "{table_options} --cabinets cabinets")
    expect_table(run, "E1,0,70.0;E1,1,30.0;E2,2998,30.0;E2,2999,20.1;", "rounded: ")
  })
}

// A small job that recurs 20 times, with 100 empty slots after each. It takes turns among
// `set_count` sets of its cabinets, which makes no difference to the answer.
fn recurring(small: Depot, set_count: Size) -> Depot {
  var fleet = List<depot.Bus>(), slots = List<(Int, Int)>(), limits = List<Int>()
  for _ in 0..set_count {
    limits.append(small.cabinets.map(cabinet => Int(cabinet.limit)))
  }

  for turn in 0..20 {
    for bus in small.buses {
      (arrival, departure) = (slots.size + bus.arrival, slots.size + bus.departure)
      cabinet = bus.cabinet.map(c => Size(turn % set_count * small.cabinets.size + c))
      fleet.push(depot.Bus { ..bus, arrival, departure, cabinet })
    }

    slots.append(small.slots.map(slot => (Int(slot.capacity), Int(slot.other_load))))
    slots.grow_by(100, (0, 0))
  }

  samples.hourly(fleet, slots, limits)
}

// The solver takes no step, since float noise could change how many it needs.
fn table_bytes(job: Depot) -> Int {
  with Stdout, Console = FakeStdout.new(), Log = FakeLog.new() {
    sim.bytes_allocated(() => { _ = answer(job, max_iterations: 0, as_table: true) })
  }
}

test "with --table, a cabinet costs no memory for the slots in which it has no bus" (seed: u32) {
  // These get tables, no tables and certificates.
  var small =
    samples.feasible_depot(seed, most_buses: 4, most_slots: 4, digits: 4, cabinet_count: 2)
  small.cabinets[0].limit = small.cabinets[0].limit * (1 + seed % 4) / 2
  if seed % 4 > 1 {
    for t in 0..small.slots.size { small.slots[t].capacity += 1000 }
    for b in 0..small.buses.size { small.buses[b].limit += 100 }
  }

  // With 10 sets, each is used twice and far apart. With 40, half are never used.
  with_one_set = table_bytes(recurring(small, set_count: 1))
  for set_count in [10, 40] {
    job = recurring(small, set_count)
    expect (table_bytes(job) - with_one_set) / job.cabinets.size < job.slots.size / 2
  }
}

test "a spare that's parked on a cabinet shares its limit" with scenarios {
  with_tool(() => {
    rows = "spare,0,4,90,100,C1;E1,0,1,40,100,C1;E2,2,3,30,100,C1"
    slots = "0,300,0;1,300,80;2,300,60;3,300,90"
    run = run_job(rows, slots, "C1,60", "{table_options} --cabinets cabinets")
    spare = "spare,0,20.0;spare,1,30.0;spare,2,20.0;spare,3,20.0;"
    expect_table(run, "{spare}E1,0,40.0;E2,2,30.0;", "optimal: ")
  })
}

test "one bus that needs finer powers leaves the whole depot without a table" with scenarios {
  with_tool(() => {
    slots = List.filled_by(8, t => "{t},300,0").join(";")
    expect run_job("E1,0,2,50,100,;V7,0,8,58.5,7.36,", slots, "", table_options) == no_table("V7")
  })
}

test "a table keeps the feeder's capacity when the other load isn't in tenths" with scenarios {
  with_tool(() => {
    run = run_job("V7,0,3,15,7.36,", "0,300,0;1,6.1,1.03;2,300,100", "", table_options)
    expect_table(run, "V7,0,7.3;V7,1,5.0;V7,2,2.7;", "rounded: ")
  })
}

test "a job that only fits in fractions of a watt gets a certificate" with scenarios {
  with_tool(() => {
    rows = "E1,0,1,100,150,;E2,0,1,100,150,;E3,0,1,100,150,"
    run = run_job(rows, "0,400,0", "", "--slot-minutes 45")
    summary =
      "3 buses need 300.000 kWh, which can't be shared out in time with powers in whole watts"
    expect_certificate(run, summary, """
      "slot_minutes": 45, "needed_kw_slots": 400.002, "from_chargers_kw_slots": 0.000,
      "from_feeder_kw_slots": 400.000, "shortfall_kw_slots": 0.002,
      "buses": [
        \{"bus": "E1", "needed_kw_slots": 133.334, "charger_kw": 150.000, "other_slots": 0},
        \{"bus": "E2", "needed_kw_slots": 133.334, "charger_kw": 150.000, "other_slots": 0},
        \{"bus": "E3", "needed_kw_slots": 133.334, "charger_kw": 150.000, "other_slots": 0}],
      "full_slots": [\{"slot": 0, "headroom_kw": 400.000}]
      """)
  })
}

test "the feeder's capacity doesn't limit export" with scenarios {
  with_tool(() => {
    run = run_job("E1,0,3,60,100,", "0,10,-90;1,10,-70;2,10,5", "", table_options)
    expect_table(run, "E1,0,40.0;E1,1,20.0;E1,2,0.0;", "optimal: ")
  })
}

test "a spreadsheet's export gets a table, and a name like a formula is kept" with scenarios {
  with_tool(() => {
    header = "\u{feff}Charger_kW, BUS ,route,energy_kwh,departure_slot,arrival_slot,cabinet"
    write_file("buses", "{header}\r\n \t\r\n1e2, =1+1 ,7,60.0000,2,0,\r\n")
    write_file("site", "other_load_kw,Slot,capacity_kw\r\n30,0,100\r\n\r\n10,1,100\r\n")
    run = run_command("buses site {table_options} --table")
    expect_table(run, "=1+1,0,20.0;=1+1,1,40.0;", "optimal: ")
  })
}

test "a stay of no slots gets a certificate if the bus needs any energy" with scenarios {
  with_tool(() => {
    run = run_job("E1,0,2,50,100,;E2,1,1,5,100,", "0,300,0;1,300,0", "")
    summary = "1 bus needs 5.000 kWh, and can get at most 0.000 kWh in time"
    expect_certificate(run, summary, """
      "slot_minutes": 60, "needed_kw_slots": 5.000, "from_chargers_kw_slots": 0.000,
      "from_cabinets_kw_slots": 0.000, "from_feeder_kw_slots": 0.000, "shortfall_kw_slots": 5.000,
      "buses": [\{"bus": "E2", "needed_kw_slots": 5.000, "charger_kw": 100.000, "other_slots": 0}],
      "full_slots": [],
      "full_cabinets": []
      """)
  })
}

test "a header that may have swallowed a row is refused" with scenarios {
  with_tool(() => {
    write_file("buses", bus_header + "E1,0,1,50,100,\n")
    write_file("cabinets", "cabinet,limit_kw,\"note\nC1\",70,ok\n")
    expect run_command("buses site --slot-minutes 60 --cabinets cabinets")
      == refusal("cabinets: line 1: {joined}")
  })
}

test "an amount that needs a fourth decimal place is refused, and not rounded" with scenarios {
  with_tool(() => {
    rule = "must be a number from 0 to 1000000, with at most 3 decimal places"
    expect run_job("E1,0,1,50.0004,100,", "0,300,0", "", "--slot-minutes 60")
      == refusal("buses: line 2: energy_kwh {rule}")
  })
}
