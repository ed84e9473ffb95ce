// Runs the real main on a simulated machine, and checks what it prints.
import server/scenarios { CommandResult, run_command, write_file }
import ../main { with_main }
import ../samples { compact }

pub const site: Str = embed "../../example/site.csv"
pub const buses: Str = embed "../../example/buses.csv"
const late_buses: Str = embed "../../example/buses-late.csv"

pub const bus_header = "bus,arrival_slot,departure_slot,energy_kwh,charger_kw,cabinet\n"
pub const table_options = "--slot-minutes 60 --table"
pub const two_slots = "0,300,0;1,300,100"

// The machine starts with the files in example/, as site, buses and late.
pub fn with_tool(scene: fn()) {
  files = [("site", site), ("buses", buses), ("late", late_buses)]
  with_main(files.map(x => (x.0, x.1.bytes)), scene)
}

// Takes each file's rows, with a semicolon between them.
pub fn run_job(
  bus_rows: Str,
  slot_rows: Str,
  cabinet_rows: Str,
  options: Str = "--slot-minutes 60 --cabinets cabinets",
) -> CommandResult {
  write_file("buses", bus_header + bus_rows.replace(";", "\n"))
  write_file("site", "slot,capacity_kw,other_load_kw\n" + slot_rows.replace(";", "\n"))
  write_file("cabinets", "cabinet,limit_kw\n" + cabinet_rows.replace(";", "\n"))
  run_command("buses site {options}")
}

pub fn refusal(message: Str) -> CommandResult {
  CommandResult { exit_code: 2, stderr: "depot-charge: {message}\n" }
}

pub fn expect_certificate(run: CommandResult, summary: Str, fields: Str) {
  expect run.exit_code == 1 and run.stderr == "depot-charge: infeasible: {summary}\n"
  expect compact(run.stdout) == compact(`{"status": "infeasible",` + fields + "}")
}

// Takes the rows after the header, with a semicolon after each.
pub fn expect_table(run: CommandResult, rows: Str, summary: Str) {
  expect run.exit_code == 0 and run.stdout == "bus,slot,power_kw\n" + rows.replace(";", "\n")
  expect run.stderr.starts_with("depot-charge: {summary}") and run.stderr.count("\n") == 1
}
