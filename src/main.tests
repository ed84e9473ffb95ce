// These tests run the real main on a simulated machine.
import json
import server/scenarios { CommandResult, run_command, start_command, write_file }

const site: Str = embed "../example/site.csv"
const buses: Str = embed "../example/buses.csv"
const late_buses: Str = embed "../example/buses-late.csv"
const shared_site: Str = embed "../example/cabinets/site.csv"
const shared_buses: Str = embed "../example/cabinets/buses.csv"
const cabinets: Str = embed "../example/cabinets/cabinets.csv"
const small_cabinets: Str = embed "../example/cabinets/cabinets-small.csv"

fn with_tool(scene: fn()) {
  files = [("site", site), ("buses", buses), ("late", late_buses)]
  scenarios.run(main, autostart: false, files: files.map(x => (x.0, x.1.bytes)), scene)
}

fn refusal(message: Str) -> CommandResult {
  CommandResult { exit_code: 2, stderr: "depot-charge: {message}\n" }
}

test "the example is level, except where the feeder is derated" with scenarios {
  with_tool(() => {
    run = run_command("buses site --slot-minutes 60")
    expect run.exit_code == 0
    expect run.stderr.starts_with("depot-charge: optimal: peak 210.000 kW, relative gap 0, after")
    var loads = List<F64>()
    result = json.parse(run.stdout)
    for slot in result.at("slots").items() { loads.push(slot.at("load_kw").float()) }
    expect loads == [210.0, 210.0, 210.0, 150.0, 210.0, 210.0]
  })
}

test "an impossible job prints a certificate and no schedule" with scenarios {
  with_tool(() => {
    run = run_command("late site --slot-minutes 60")
    expect run.exit_code == 1
    expect run.stderr
      == "depot-charge: infeasible: 2 buses need 350.000 kWh, and can get at most 330.000 kWh in time\n"
    expect json.parse(run.stdout).at("status").text() == "infeasible"
    expect not run.stdout.contains("power_kw")
  })
}

test "a stall has its own status and exit code" with scenarios {
  with_tool(() => {
    run = run_command("buses site --slot-minutes 60 --max-iterations 1")
    expect run.exit_code == 3
    expect run.stderr.starts_with("depot-charge: stalled: ")
    expect json.parse(run.stdout).at("status").text() == "stalled"
  })
}

test "bad input is named, and prints no result" with scenarios {
  with_tool(() => {
    expect run_command("x site --slot-minutes 60") == refusal("x: no such file or folder")
    expect run_command("site buses --slot-minutes 60")
      == refusal("buses: line 1: there's no column named slot")

    write_file("buses", buses.replace("E102,1,6", "E102,6,1"))
    expect run_command("buses site --slot-minutes 60")
      == refusal("buses: line 3: departure_slot is before arrival_slot")
  })
}

test "the slot length has to be given, and positive" with scenarios {
  with_tool(() => {
    for options in ["", "--slot-minutes 0"] {
      run = run_command("buses site {options}")
      expect run.exit_code == 2 and run.stdout == "" and run.stderr.contains("--slot-minutes")
    }
  })
}

test "a reader that goes away ends the tool with 141" with scenarios {
  with_tool(() => {
    process = start_command("buses site --slot-minutes 60")
    process.close_output()
    expect process.wait_for_exit(1m) == 141
  })
}

const bus_header = "bus,arrival_slot,departure_slot,energy_kwh,charger_kw,cabinet\n"

// Takes each file's rows, with a semicolon between them.
fn run_job(
  bus_rows: Str,
  slot_rows: Str,
  cabinet_rows: Str,
  options: Str = "--slot-minutes 60 --cabinets cabinets",
) -> CommandResult {
  write_file("buses", bus_header + bus_rows.replace(";", "\n"))
  write_file("site", "slot,capacity_kw,other_load_kw\n" + slot_rows.replace(";", "\n"))
  write_file("cabinets", "cabinet,limit_kw\n" + cabinet_rows.replace(";", "\n"))
  run_command("buses site {options}")
}

fn compact(text: Str) -> Text { text.replace("\n", "").replace(" ", "") }

test "the example with cabinets is as README.md says" with scenarios {
  with_tool(() => {
    write_file("site", shared_site)
    write_file("buses", shared_buses)
    write_file("cabinets", cabinets)
    write_file("small", small_cabinets)
    run = run_command("buses site --slot-minutes 60 --cabinets cabinets")
    expect run.exit_code == 0 and run.stderr.contains("optimal: peak 160.000 kW, relative gap 0,")
    expect compact(run.stdout).ends_with(`"charging_kw":[100.000,60.000],"surcharge":[120000,0]}]}`)

    short = run_command("buses site --slot-minutes 60 --cabinets small")
    expect short.exit_code == 1
      and short.stderr.contains("need 160.000 kWh, and can get at most 140.000")
  })
}

test "a bad cabinet is refused, with its file and line" with scenarios {
  with_tool(() => {
    slots = "0,300,0;1,300,100"
    expect run_job("E1,0,2,80,100,C1;E2,0,2,80,100,c1", slots, "C1,100")
      == refusal("buses: line 3: the bus's cabinet isn't in the file of cabinets")
    expect run_job("E1,0,2,80,100,C1;E2,0,2,80,100,C1", slots, "C1,100; C1 ,150")
      == refusal("cabinets: line 3: the cabinet on line 2 has the same name")
    expect run_job("E1,0,2,80,100,C1;E2,0,2,80,100,C1", slots, "", "--slot-minutes 60")
      == refusal("buses: line 2: the bus's cabinet needs the option --cabinets")
  })
}

test "the cabinets' fields are there just when the option is, even with no cabinet" with scenarios {
  with_tool(() => {
    for energy in [1, 99] {
      expect not run_job("E1,0,1,{energy},9,", "0,9,0", "", "--slot-minutes 60").stdout
        .contains("cabinet")
    }

    expect compact(run_job("E1,0,1,1,9,", "0,9,0", "").stdout).ends_with(`"cabinets":[]}`)
    printed = compact(run_job("E1,0,1,99,9,", "0,9,0", "").stdout)
    expect printed.contains(`"from_cabinets_kw_slots":0.000,`)
      and printed.ends_with(`"full_cabinets":[]}`)
  })
}

test "a cabinet in a job with no slots has a peak of 0" with scenarios {
  with_tool(() => {
    expect compact(run_job("E1,0,0,0,9,C1", "", "C1,5").stdout)
      .contains(`"peak_kw":0.000,"charging_kw":[]`)
  })
}

fn expect_certificate(run: CommandResult, summary: Str, fields: Str) {
  expect run.exit_code == 1 and run.stderr == "depot-charge: infeasible: {summary}\n"
  expect compact(run.stdout) == compact(`{"status": "infeasible",` + fields + "}")
}

test "a full cabinet holds its own buses back, and no others" with scenarios {
  with_tool(() => {
    run = run_job(
      "E1,0,2,120,80,C1;E2,0,2,120,80,C1;E3,0,2,100,80,",
      "0,500,50;1,500,50",
      "C1,100;spare,100",
    )
    summary = "2 buses need 240.000 kWh, and can get at most 200.000 kWh in time"
    expect_certificate(run, summary, """
      "slot_minutes": 60, "needed_kw_slots": 240.000, "from_chargers_kw_slots": 0.000,
      "from_cabinets_kw_slots": 200.000, "from_feeder_kw_slots": 0.000,
      "shortfall_kw_slots": 40.000,
      "buses": [
        \{"bus": "E1", "needed_kw_slots": 120.000, "charger_kw": 80.000, "other_slots": 0},
        \{"bus": "E2", "needed_kw_slots": 120.000, "charger_kw": 80.000, "other_slots": 0}],
      "full_slots": [],
      "full_cabinets": [
        \{"cabinet": "C1", "slot": 0, "limit_kw": 100.000},
        \{"cabinet": "C1", "slot": 1, "limit_kw": 100.000}]
      """)
  })
}

test "a certificate can need a charger, a cabinet and the feeder" with scenarios {
  with_tool(() => {
    run = run_job("E1,0,3,200,80,C1;E2,0,2,120,80,C1", "0,350,50;1,110,50;2,350,50", "C1,100")
    summary = "2 buses need 320.000 kWh, and can get at most 240.000 kWh in time"
    expect_certificate(run, summary, """
      "slot_minutes": 60, "needed_kw_slots": 320.000, "from_chargers_kw_slots": 80.000,
      "from_cabinets_kw_slots": 100.000, "from_feeder_kw_slots": 60.000,
      "shortfall_kw_slots": 80.000,
      "buses": [
        \{"bus": "E1", "needed_kw_slots": 200.000, "charger_kw": 80.000, "other_slots": 1},
        \{"bus": "E2", "needed_kw_slots": 120.000, "charger_kw": 80.000, "other_slots": 0}],
      "full_slots": [\{"slot": 1, "headroom_kw": 60.000}],
      "full_cabinets": [\{"cabinet": "C1", "slot": 0, "limit_kw": 100.000}]
      """)
  })
}

test "where a cabinet and the feeder are both full, the cabinet is listed" with scenarios {
  with_tool(() => {
    run = run_job("E1,0,2,150,100,C1;E2,0,1,60,100,C1", "0,100,0;1,100,0", "C1,100")
    summary = "2 buses need 210.000 kWh, and can get at most 200.000 kWh in time"
    expect_certificate(run, summary, """
      "slot_minutes": 60, "needed_kw_slots": 210.000, "from_chargers_kw_slots": 100.000,
      "from_cabinets_kw_slots": 100.000, "from_feeder_kw_slots": 0.000,
      "shortfall_kw_slots": 10.000,
      "buses": [
        \{"bus": "E1", "needed_kw_slots": 150.000, "charger_kw": 100.000, "other_slots": 1},
        \{"bus": "E2", "needed_kw_slots": 60.000, "charger_kw": 100.000, "other_slots": 0}],
      "full_slots": [],
      "full_cabinets": [\{"cabinet": "C1", "slot": 0, "limit_kw": 100.000}]
      """)
  })
}

test "full cabinets are in their file's order, and a limit may be 0" with scenarios {
  with_tool(() => {
    run = run_job(
      "E1,0,2,60.250,150,east;E2,1,3,10,150,west;E3,0,3,30,50,north",
      "0,400,-20;1,400,-20;2,400,-20",
      "west,0;north,50;east,60",
      "--slot-minutes 30 --cabinets cabinets",
    )
    summary = "2 buses need 70.250 kWh, and can get at most 60.000 kWh in time"
    expect_certificate(run, summary, """
      "slot_minutes": 30, "needed_kw_slots": 140.500, "from_chargers_kw_slots": 0.000,
      "from_cabinets_kw_slots": 120.000, "from_feeder_kw_slots": 0.000,
      "shortfall_kw_slots": 20.500,
      "buses": [
        \{"bus": "E1", "needed_kw_slots": 120.500, "charger_kw": 150.000, "other_slots": 0},
        \{"bus": "E2", "needed_kw_slots": 20.000, "charger_kw": 150.000, "other_slots": 0}],
      "full_slots": [],
      "full_cabinets": [
        \{"cabinet": "west", "slot": 1, "limit_kw": 0.000},
        \{"cabinet": "west", "slot": 2, "limit_kw": 0.000},
        \{"cabinet": "east", "slot": 0, "limit_kw": 60.000},
        \{"cabinet": "east", "slot": 1, "limit_kw": 60.000}]
      """)
  })
}

test "other load over capacity lists no cabinet" with scenarios {
  with_tool(() => {
    run = run_job("E1,0,2,150,100,C1", "0,100,20;1,100,130", "C1,10")
    summary = "the other load alone is over the feeder's capacity in 1 slot"
    expect_certificate(run, summary, """
      "slot_minutes": 60, "needed_kw_slots": 0.000, "from_chargers_kw_slots": 0.000,
      "from_cabinets_kw_slots": 0.000, "from_feeder_kw_slots": -30.000,
      "shortfall_kw_slots": 30.000,
      "buses": [],
      "full_slots": [\{"slot": 1, "headroom_kw": -30.000}],
      "full_cabinets": []
      """)
  })
}
