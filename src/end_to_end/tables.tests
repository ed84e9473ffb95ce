// With --table: the jobs that get a table, and then those that don't.
import server/scenarios { CommandResult, run_command }
import ./tool {
  expect_certificate, expect_table, refusal, run_job, table_options, two_slots, with_tool,
}

fn no_table(who: Str) -> CommandResult {
  advice = "Leave out --table for a schedule in whole watts"
  refusal("no table: steps of 0.1 kW can't fully charge {who} within the limits. {advice}")
}

test "a table has the JSON's powers and summary, if they're in steps" with scenarios {
  with_tool(() => {
    summary = run_job("E101,0,2,150,100,", two_slots, "", "--slot-minutes 60").stderr
    run = run_command("buses site {table_options}")
    expect_table(run, "E101,0,100.0;E101,1,50.0;", "optimal: peak 150.000 kW, relative gap 0,")
    expect run.stderr == summary
  })
}

test "a table has a row for each slot of each stay, in the file's order" with scenarios {
  with_tool(() => {
    run = run_job(
      "Z9,1,4,11.25,50,;M5,2,2,0,50,;A1,0,1,10,50,",
      "0,300,10;1,300,20;2,300,200;3,300,40",
      "",
      "--slot-minutes 15 --table",
    )
    expect_table(run, "Z9,1,32.5;Z9,2,0.0;Z9,3,12.5;A1,0,40.0;", "optimal: ")
    expect_table(run_job("", two_slots, "", table_options), "", "optimal: ")
  })
}

test "a table quotes just the names that need it" with scenarios {
  with_tool(() => {
    rows = `"E1, night",0,1,20,100,;"The ""Owl""",1,2,0.5,100,;"E 3",1,2,0,100,`
    run = run_job(rows, two_slots, "", table_options)
    expect_table(run, `"E1, night",0,20.0;"The ""Owl""",1,0.5;E 3,1,0.0;`, "optimal: ")
  })
}

test "a table that isn't the JSON's schedule has its own peak and gap" with scenarios {
  with_tool(() => {
    // The JSON has 7.36 and 2.64 kW. The gap is 1 - (7.36² + 102.64²) ÷ (7.3² + 102.7²).
    run = run_job("E1,0,2,10,7.36,", two_slots, "", table_options)
    expect_table(run, "E1,0,7.3;E1,1,2.7;", "rounded: ")
    expect run.stderr.contains("peak 102.700 kW, relative gap 0.001079")
  })
}

test "a table keeps the feeder's capacity when the other load isn't in tenths" with scenarios {
  with_tool(() => {
    run = run_job("V7,0,3,15,7.36,", "0,300,0;1,6.1,1.03;2,300,100", "", table_options)
    expect_table(run, "V7,0,7.3;V7,1,5.0;V7,2,2.7;", "rounded: ")
  })
}

test "the feeder's capacity doesn't limit export" with scenarios {
  with_tool(() => {
    run = run_job("E1,0,3,60,100,", "0,10,-90;1,10,-70;2,10,5", "", table_options)
    expect_table(run, "E1,0,40.0;E1,1,20.0;E1,2,0.0;", "optimal: ")
  })
}

test "a stall still gives a table" with scenarios {
  with_tool(() => {
    run = run_command("buses site {table_options} --max-iterations 1")
    expect run.exit_code == 3 and run.stderr.starts_with("depot-charge: stalled: ")
    expect run.stdout.starts_with("bus,slot,power_kw\n") and run.stdout.lines().size == 1 + 11
  })
}

test "a table has the same columns with cabinets" with scenarios {
  with_tool(() => {
    options = "--slot-minutes 60 --cabinets cabinets --table"
    run = run_job("E1,0,2,100,100,C1;E2,1,2,30,100,", two_slots, "C1,70", options)
    expect_table(run, "E1,0,70.0;E1,1,30.0;E2,1,30.0;", "optimal: ")
  })
}

test "a spare that's parked on a cabinet shares its limit" with scenarios {
  with_tool(() => {
    rows = "spare,0,4,90,100,C1;E1,0,1,40,100,C1;E2,2,3,30,100,C1"
    slots = "0,300,0;1,300,80;2,300,60;3,300,90"
    run = run_job(rows, slots, "C1,60", "{table_options} --cabinets cabinets")
    spare = "spare,0,20.0;spare,1,30.0;spare,2,20.0;spare,3,20.0;"
    expect_table(run, "{spare}E1,0,40.0;E2,2,30.0;", "optimal: ")
  })
}

test "two buses get their table from among thousands of cabinets and slots" with scenarios {
  with_tool(() => {
    slots = List.filled_by(3000, t => "{t},300,{t % 2 * 100}").join(";")
    limits = List.filled_by(3000, c => "C{c},{if c == 2999 { 30 } else { 70 }}").join(";")
    rows = "E1,0,2,100,100,C1;E2,2998,3000,50.05,100,C2999"
    run = run_job(rows, slots, limits, "{table_options} --cabinets cabinets")
    expect_table(run, "E1,0,70.0;E1,1,30.0;E2,2998,30.0;E2,2999,20.1;", "rounded: ")
  })
}

test "a certificate or a refusal is the same with --table" with scenarios {
  with_tool(() => {
    short = run_job("E1,0,2,250,100,", two_slots, "", table_options)
    expect_certificate(
      short,
      "1 bus needs 250.000 kWh, and can get at most 200.000 kWh in time",
      """
        "slot_minutes": 60, "needed_kw_slots": 250.000, "from_chargers_kw_slots": 200.000,
        "from_feeder_kw_slots": 0.000, "shortfall_kw_slots": 50.000,
        "buses": [
          \{"bus": "E1", "needed_kw_slots": 250.000, "charger_kw": 100.000, "other_slots": 2}],
        "full_slots": []
        """,
    )
    expect short == run_command("buses site --slot-minutes 60")

    refused = run_job("E1,0,3,50,100,", two_slots, "", table_options)
    expect refused.exit_code == 2 and refused.stdout == "" and refused.stderr.contains("buses: ")
    expect refused == run_command("buses site --slot-minutes 60")
  })
}

test "a job that needs finer powers gets no table, and isn't called impossible" with scenarios {
  with_tool(() => {
    expect run_job("E1,0,1,1,9,;E2,0,1,7.36,7.36,", "0,300,0", "", table_options) == no_table("E2")
    expect run_job("E1,0,1,4.95,9,;E2,0,1,5.05,9,", "0,10,0", "", table_options)
      == no_table("E1 and 1 other bus")
    expect run_job("E1,0,1,7.35,9,C1", "0,300,0", "C1,7.36", "{table_options} --cabinets cabinets")
      == no_table("E1")
  })
}

test "one bus that needs finer powers leaves the whole depot without a table" with scenarios {
  with_tool(() => {
    slots = List.filled_by(8, t => "{t},300,0").join(";")
    expect run_job("E1,0,2,50,100,;V7,0,8,58.5,7.36,", slots, "", table_options) == no_table("V7")
  })
}
