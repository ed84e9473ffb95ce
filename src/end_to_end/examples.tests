// The jobs in example/, which README.md describes.
import json
import server/scenarios { run_command, write_file }
import ../samples { compact }
import ./tool { buses, expect_table, site, table_options, with_tool }

const readme: Str = embed "../../README.md"
const shared_site: Str = embed "../../example/cabinets/site.csv"
const shared_buses: Str = embed "../../example/cabinets/buses.csv"
const cabinets: Str = embed "../../example/cabinets/cabinets.csv"
const small_cabinets: Str = embed "../../example/cabinets/cabinets-small.csv"
const table_site: Str = embed "../../example/table/site.csv"
const table_buses: Str = embed "../../example/table/buses.csv"

test "README.md shows the first example's files, and all that it prints" with scenarios {
  with_tool(() => {
    run = run_command("buses site {table_options}")
    texts: List<Str> = [buses, site, run.stdout, run.stderr]
    for text in texts {
      indented = text.lines().map(line => "    {line}\n").join("")
      expect readme.contains("\n\n{indented}\n")
    }
  })
}

test "the example is level, except where the feeder is derated" with scenarios {
  with_tool(() => {
    run = run_command("buses site --slot-minutes 60")
    expect run.exit_code == 0
    expect run.stderr.starts_with("depot-charge: optimal: peak 210.000 kW, relative gap 0, after")
    var loads = List<F64>()
    result = json.parse(run.stdout)
    for slot in result.at("slots").items() { loads.push(slot.at("load_kw").float()) }
    expect loads == [210.0, 210.0, 210.0, 150.0, 210.0, 210.0]
  })
}

test "an impossible job prints a certificate and no schedule" with scenarios {
  with_tool(() => {
    run = run_command("late site --slot-minutes 60")
    expect run.exit_code == 1
    expect run.stderr
      == "depot-charge: infeasible: 2 buses need 350.000 kWh, and can get at most 330.000 kWh in time\n"
    expect json.parse(run.stdout).at("status").text() == "infeasible"
    expect not run.stdout.contains("power_kw")
  })
}

test "the example with cabinets is as README.md says" with scenarios {
  with_tool(() => {
    write_file("site", shared_site)
    write_file("buses", shared_buses)
    write_file("cabinets", cabinets)
    write_file("small", small_cabinets)
    run = run_command("buses site --slot-minutes 60 --cabinets cabinets")
    expect run.exit_code == 0 and run.stderr.contains("optimal: peak 160.000 kW, relative gap 0,")
    expect compact(run.stdout).ends_with(`"charging_kw":[100.000,60.000],"surcharge":[120000,0]}]}`)

    short = run_command("buses site --slot-minutes 60 --cabinets small")
    expect short.exit_code == 1
      and short.stderr.contains("need 160.000 kWh, and can get at most 140.000")
  })
}

test "the example of a table is as README.md says" with scenarios {
  with_tool(() => {
    write_file("site", table_site)
    write_file("buses", table_buses)
    run = run_command("buses site {table_options}")
    expect_table(run, "E101,0,100.0;E101,1,50.0;V7,1,7.3;", "rounded: ")
  })
}
