// Which files are read, and how the others are refused.
import server/scenarios { CommandResult, run_command, write_file }
import ./tool { bus_header, buses, expect_table, refusal, run_job, table_options, with_tool }

const noted_header = "bus,arrival_slot,departure_slot,energy_kwh,charger_kw,note"
const joined = "a stray quote may have joined two rows"

// Takes the whole file of buses, with a semicolon after each line.
fn run_noted(lines: Str) -> CommandResult {
  write_file("buses", lines.replace(";", "\n"))
  run_command("buses site {table_options}")
}

test "a spreadsheet's export gets a table, and a name like a formula is kept" with scenarios {
  with_tool(() => {
    header = "\u{feff}Charger_kW, BUS ,route,energy_kwh,departure_slot,arrival_slot,cabinet"
    write_file("buses", "{header}\r\n \t\r\n1e2, =1+1 ,7,60.0000,2,0,\r\n")
    write_file("site", "other_load_kw,Slot,capacity_kw\r\n30,0,100\r\n\r\n10,1,100\r\n")
    run = run_command("buses site {table_options} --table")
    expect_table(run, "=1+1,0,20.0;=1+1,1,40.0;", "optimal: ")
  })
}

test "bad input is named, and prints no result" with scenarios {
  with_tool(() => {
    expect run_command("x site --slot-minutes 60") == refusal("x: no such file or folder")
    expect run_command("site buses --slot-minutes 60")
      == refusal("buses: line 1: there's no column named slot")

    write_file("buses", buses.replace("E102,1,6", "E102,6,1"))
    expect run_command("buses site --slot-minutes 60")
      == refusal("buses: line 3: departure_slot is before arrival_slot")
  })
}

test "an amount that needs a fourth decimal place is refused, and not rounded" with scenarios {
  with_tool(() => {
    rule = "must be a number from 0 to 1000000, with at most 3 decimal places"
    expect run_job("E1,0,1,50.0004,100,", "0,300,0", "", "--slot-minutes 60")
      == refusal("buses: line 2: energy_kwh {rule}")
  })
}

test "a bad cabinet is refused, with its file and line" with scenarios {
  with_tool(() => {
    slots = "0,300,0;1,300,100"
    expect run_job("E1,0,2,80,100,C1;E2,0,2,80,100,c1", slots, "C1,100")
      == refusal("buses: line 3: the bus's cabinet isn't in the file of cabinets")
    expect run_job("E1,0,2,80,100,C1;E2,0,2,80,100,C1", slots, "C1,100; C1 ,150")
      == refusal("cabinets: line 3: the cabinet on line 2 has the same name")
    expect run_job("E1,0,2,80,100,C1;E2,0,2,80,100,C1", slots, "", "--slot-minutes 60")
      == refusal("buses: line 2: the bus's cabinet needs the option --cabinets")
  })
}

test "two ditto marks don't drop a bus" with scenarios {
  with_tool(() => {
    rows = `E1,0,1,10,100,washed;E2,0,1,20,100,";E3,0,1,30,100,";E4,0,1,40,100,ok;`
    expect run_noted("{noted_header};{rows}") == refusal("buses: line 3: {joined}")
  })
}

test "two ditto marks don't drop a slot or a cabinet" with scenarios {
  with_tool(() => {
    write_file("buses", bus_header + "E1,0,2,50,100,\n")
    write_file("cabinets", "cabinet,limit_kw,note\nC1,70,\"\nC2,70,\"\n")
    expect run_command("buses site --slot-minutes 60 --cabinets cabinets")
      == refusal("cabinets: line 2: {joined}")

    write_file(
      "site",
      "slot,note,capacity_kw,other_load_kw\n0,cold,300,0\n1,\",100,90\n2,\",300,0\n",
    )
    expect run_command("buses site --slot-minutes 60") == refusal("site: line 3: {joined}")
  })
}

test "a header that may have swallowed a row is refused" with scenarios {
  with_tool(() => {
    write_file("buses", bus_header + "E1,0,1,50,100,\n")
    write_file("cabinets", "cabinet,limit_kw,\"note\nC1\",70,ok\n")
    expect run_command("buses site --slot-minutes 60 --cabinets cabinets")
      == refusal("cabinets: line 1: {joined}")
  })
}

test "a note may run over several lines, unless its row has too many commas" with scenarios {
  with_tool(() => {
    first = `E1,0,1,10,100,"wash, dry, sweep,;fill, check"`
    run = run_noted("{noted_header};{first};E2,1,2,20,100,\"a,b,c,d,e,f,g\";")
    expect_table(run, "E1,0,10.0;E2,1,20.0;", "optimal: ")
    expect run_noted("{noted_header},driver;{first},\"Lee, A, B\";")
      == refusal("buses: line 2: {joined}")
  })
}
