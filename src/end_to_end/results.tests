// The JSON: schedules, and then certificates.
import json
import server/scenarios { run_command, start_command }
import ../samples { compact }
import ./tool { expect_certificate, run_job, with_tool }

test "a stall has its own status and exit code" with scenarios {
  with_tool(() => {
    run = run_command("buses site --slot-minutes 60 --max-iterations 1")
    expect run.exit_code == 3
    expect run.stderr.starts_with("depot-charge: stalled: ")
    expect json.parse(run.stdout).at("status").text() == "stalled"
  })
}

test "a reader that goes away ends the tool with 141" with scenarios {
  with_tool(() => {
    process = start_command("buses site --slot-minutes 60")
    process.close_output()
    expect process.wait_for_exit(1m) == 141
  })
}

test "a cabinet in a job with no slots has a peak of 0" with scenarios {
  with_tool(() => {
    expect compact(run_job("E1,0,0,0,9,C1", "", "C1,5").stdout)
      .contains(`"peak_kw":0.000,"charging_kw":[]`)
  })
}

test "the cabinets' fields are there just when the option is, even with no cabinet" with scenarios {
  with_tool(() => {
    for energy in [1, 99] {
      expect not run_job("E1,0,1,{energy},9,", "0,9,0", "", "--slot-minutes 60").stdout
        .contains("cabinet")
    }

    expect compact(run_job("E1,0,1,1,9,", "0,9,0", "").stdout).ends_with(`"cabinets":[]}`)
    printed = compact(run_job("E1,0,1,99,9,", "0,9,0", "").stdout)
    expect printed.contains(`"from_cabinets_kw_slots":0.000,`)
      and printed.ends_with(`"full_cabinets":[]}`)
  })
}

test "a stay of no slots gets a certificate if the bus needs any energy" with scenarios {
  with_tool(() => {
    run = run_job("E1,0,2,50,100,;E2,1,1,5,100,", "0,300,0;1,300,0", "")
    summary = "1 bus needs 5.000 kWh, and can get at most 0.000 kWh in time"
    expect_certificate(run, summary, """
      "slot_minutes": 60, "needed_kw_slots": 5.000, "from_chargers_kw_slots": 0.000,
      "from_cabinets_kw_slots": 0.000, "from_feeder_kw_slots": 0.000, "shortfall_kw_slots": 5.000,
      "buses": [\{"bus": "E2", "needed_kw_slots": 5.000, "charger_kw": 100.000, "other_slots": 0}],
      "full_slots": [],
      "full_cabinets": []
      """)
  })
}

test "a job that only fits in fractions of a watt gets a certificate" with scenarios {
  with_tool(() => {
    rows = "E1,0,1,100,150,;E2,0,1,100,150,;E3,0,1,100,150,"
    run = run_job(rows, "0,400,0", "", "--slot-minutes 45")
    summary =
      "3 buses need 300.000 kWh, which can't be shared out in time with powers in whole watts"
    expect_certificate(run, summary, """
      "slot_minutes": 45, "needed_kw_slots": 400.002, "from_chargers_kw_slots": 0.000,
      "from_feeder_kw_slots": 400.000, "shortfall_kw_slots": 0.002,
      "buses": [
        \{"bus": "E1", "needed_kw_slots": 133.334, "charger_kw": 150.000, "other_slots": 0},
        \{"bus": "E2", "needed_kw_slots": 133.334, "charger_kw": 150.000, "other_slots": 0},
        \{"bus": "E3", "needed_kw_slots": 133.334, "charger_kw": 150.000, "other_slots": 0}],
      "full_slots": [\{"slot": 0, "headroom_kw": 400.000}]
      """)
  })
}

test "a full cabinet holds its own buses back, and no others" with scenarios {
  with_tool(() => {
    run = run_job(
      "E1,0,2,120,80,C1;E2,0,2,120,80,C1;E3,0,2,100,80,",
      "0,500,50;1,500,50",
      "C1,100;spare,100",
    )
    summary = "2 buses need 240.000 kWh, and can get at most 200.000 kWh in time"
    expect_certificate(run, summary, """
      "slot_minutes": 60, "needed_kw_slots": 240.000, "from_chargers_kw_slots": 0.000,
      "from_cabinets_kw_slots": 200.000, "from_feeder_kw_slots": 0.000,
      "shortfall_kw_slots": 40.000,
      "buses": [
        \{"bus": "E1", "needed_kw_slots": 120.000, "charger_kw": 80.000, "other_slots": 0},
        \{"bus": "E2", "needed_kw_slots": 120.000, "charger_kw": 80.000, "other_slots": 0}],
      "full_slots": [],
      "full_cabinets": [
        \{"cabinet": "C1", "slot": 0, "limit_kw": 100.000},
        \{"cabinet": "C1", "slot": 1, "limit_kw": 100.000}]
      """)
  })
}

test "a certificate can need a charger, a cabinet and the feeder" with scenarios {
  with_tool(() => {
    run = run_job("E1,0,3,200,80,C1;E2,0,2,120,80,C1", "0,350,50;1,110,50;2,350,50", "C1,100")
    summary = "2 buses need 320.000 kWh, and can get at most 240.000 kWh in time"
    expect_certificate(run, summary, """
      "slot_minutes": 60, "needed_kw_slots": 320.000, "from_chargers_kw_slots": 80.000,
      "from_cabinets_kw_slots": 100.000, "from_feeder_kw_slots": 60.000,
      "shortfall_kw_slots": 80.000,
      "buses": [
        \{"bus": "E1", "needed_kw_slots": 200.000, "charger_kw": 80.000, "other_slots": 1},
        \{"bus": "E2", "needed_kw_slots": 120.000, "charger_kw": 80.000, "other_slots": 0}],
      "full_slots": [\{"slot": 1, "headroom_kw": 60.000}],
      "full_cabinets": [\{"cabinet": "C1", "slot": 0, "limit_kw": 100.000}]
      """)
  })
}

test "where a cabinet and the feeder are both full, the cabinet is listed" with scenarios {
  with_tool(() => {
    run = run_job("E1,0,2,150,100,C1;E2,0,1,60,100,C1", "0,100,0;1,100,0", "C1,100")
    summary = "2 buses need 210.000 kWh, and can get at most 200.000 kWh in time"
    expect_certificate(run, summary, """
      "slot_minutes": 60, "needed_kw_slots": 210.000, "from_chargers_kw_slots": 100.000,
      "from_cabinets_kw_slots": 100.000, "from_feeder_kw_slots": 0.000,
      "shortfall_kw_slots": 10.000,
      "buses": [
        \{"bus": "E1", "needed_kw_slots": 150.000, "charger_kw": 100.000, "other_slots": 1},
        \{"bus": "E2", "needed_kw_slots": 60.000, "charger_kw": 100.000, "other_slots": 0}],
      "full_slots": [],
      "full_cabinets": [\{"cabinet": "C1", "slot": 0, "limit_kw": 100.000}]
      """)
  })
}

test "full cabinets are in their file's order, and a limit may be 0" with scenarios {
  with_tool(() => {
    run = run_job(
      "E1,0,2,60.250,150,east;E2,1,3,10,150,west;E3,0,3,30,50,north",
      "0,400,-20;1,400,-20;2,400,-20",
      "west,0;north,50;east,60",
      "--slot-minutes 30 --cabinets cabinets",
    )
    summary = "2 buses need 70.250 kWh, and can get at most 60.000 kWh in time"
    expect_certificate(run, summary, """
      "slot_minutes": 30, "needed_kw_slots": 140.500, "from_chargers_kw_slots": 0.000,
      "from_cabinets_kw_slots": 120.000, "from_feeder_kw_slots": 0.000,
      "shortfall_kw_slots": 20.500,
      "buses": [
        \{"bus": "E1", "needed_kw_slots": 120.500, "charger_kw": 150.000, "other_slots": 0},
        \{"bus": "E2", "needed_kw_slots": 20.000, "charger_kw": 150.000, "other_slots": 0}],
      "full_slots": [],
      "full_cabinets": [
        \{"cabinet": "west", "slot": 1, "limit_kw": 0.000},
        \{"cabinet": "west", "slot": 2, "limit_kw": 0.000},
        \{"cabinet": "east", "slot": 0, "limit_kw": 60.000},
        \{"cabinet": "east", "slot": 1, "limit_kw": 60.000}]
      """)
  })
}

test "other load over capacity lists no cabinet" with scenarios {
  with_tool(() => {
    run = run_job("E1,0,2,150,100,C1", "0,100,20;1,100,130", "C1,10")
    summary = "the other load alone is over the feeder's capacity in 1 slot"
    expect_certificate(run, summary, """
      "slot_minutes": 60, "needed_kw_slots": 0.000, "from_chargers_kw_slots": 0.000,
      "from_cabinets_kw_slots": 0.000, "from_feeder_kw_slots": -30.000,
      "shortfall_kw_slots": 30.000,
      "buses": [],
      "full_slots": [\{"slot": 1, "headroom_kw": -30.000}],
      "full_cabinets": []
      """)
  })
}
