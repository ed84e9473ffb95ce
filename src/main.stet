// depot-charge BUSES SITE --slot-minutes N [--cabinets FILE] [--table]
//
// Prints the flattest charging schedule, or a certificate that there's none, as JSON. With
// --table, a schedule is printed as CSV.
import cli
import io
import system
import ./depot { Cabinet, Depot, Minutes, Places }
import ./input
import ./planner { Outcome, Solved }
import ./power_table
import ./report
import ./schedule
import ./steps
import ./summary

// Schedules a depot's charging for the flattest load on its feeder, and prints it as JSON.
//
// Exits with 0 for an optimal schedule, 1 for a certificate that there's no schedule, 2 for bad
// input, 3 for a schedule from a solver that stalled, and 4 if the output couldn't be written.
// With --table, it also exits with 2 if there's a schedule, but none in steps of 0.1 kW.
data Options {
  buses: cli.File,              // CSV: bus, arrival_slot, departure_slot, energy_kwh, charger_kw
  site: cli.File,               // CSV: slot, capacity_kw, other_load_kw
  slot_minutes: Minutes,        // the length of a slot
  cabinets: cli.File?,          // CSV: cabinet, limit_kw. BUSES then needs a cabinet column
  max_iterations: Count = 500,  // stop the solver after this many iterations
  as_table: Bool,               // print a schedule as CSV, in steps of 0.1 kW: bus, slot, power_kw
}

type Count = Int where it >= 0, "can't be negative"

Options is cli.Cli { buses as "BUSES", site as "SITE", as_table as "--table" }

table Exit    | code: u8 {
  optimal     | 0
  rounded     | 0
  infeasible  | 1
  bad_input   | 2
  no_table    | 2
  stalled     | 3
  output_lost | 4
}

type BadInput { message: Text }

fn read_csv<T: Owned>(file: cli.File, parse: fn(Str) -> T fails input.InputError) -> T {
  text = io.read_text(file.path()) catch e { fail BadInput { message: "{e.unquoted()}" } }
  parse(text) catch e {
    fail BadInput { message: "{file.text()}: line {e.line}: {e.message}" }
  }
}

fn read_depot(options: Options) -> Depot {
  slots = read_csv(options.site, text => input.read_slots(text))
  var cabinets: List<Cabinet>? = none
  if options.cabinets is some(file) { cabinets = read_csv(file, text => input.read_cabinets(text)) }
  buses = read_csv(options.buses, text => input.read_buses(text, slots.size, cabinets))
  has_cabinet_file = cabinets is not none
  Depot {
    slot_minutes: options.slot_minutes,
    places: Places.new(buses),
    buses,
    slots,
    cabinets: cabinets else [],
    has_cabinet_file,
  }
}

table exit_for(outcome: Outcome) -> Exit {
  :optimal(_)    => :optimal
  :stalled(_)    => :stalled
  :infeasible(_) => :infeasible
}

table exit_for_table(verdict: steps.Verdict) -> Exit {
  :optimal => :optimal
  :rounded => :rounded
  :stalled => :stalled
}

fn finish(exit: Exit, message: Str) -> u8 {
  claim result == exit.code

  io.report(exit.code, "depot-charge: {system.unquoted_line(message)}")
}

fn print(text: Str) {
  claim if succeeds { io.printed() == text.bytes }

  io.with_stdout(add => add(text))
}

// A table comes with 0 or 3. Only a job that has no schedule in steps gets none.
spec fn is_table_answer(text: [u8], code: u8, job: Depot) -> Bool {
  match code {
    0 | 3 => power_table.is_true_of(text, job)
    2 => text.size == 0 and schedule.is_feasible(job) and not steps.is_feasible_in_steps(job)
    else => false
  }
}

fn answer_with_table(job: Depot, fine: Solved, max_iterations: Int) -> u8 {
  proved require fine.is_right_for(job)
  claim if succeeds {
    io.printed() is some(text) and is_table_answer(text, result, job)
  }

  claim if succeeds and result == 0 { fine.is_optimal() }

  match steps.plan(job, fine, max_iterations) {
    :too_coarse(found) => finish(:no_table, summary.of_no_table(job, found))
    :found(stepped) => {
      print(power_table.write(job, stepped.solved.schedule))
      finish(exit_for_table(stepped.verdict()), summary.of_table(job, stepped))
    }
  }
}

// Returns the exit code. It only fails if the output is lost.
fn answer(job: Depot, max_iterations: Int, as_table: Bool) -> u8 {
  // Without --table, all that's printed is one true report, and the exit code is its status.
  claim if succeeds and not as_table {
    io.printed() is some(text) and match result {
      0 => report.is_true_of(text, job, :optimal)
      1 => report.is_true_of(text, job, :infeasible)
      3 => report.is_true_of(text, job, :stalled)
      else => false
    }
  }

  // With --table, a job that has no schedule still gets its certificate.
  claim if succeeds and as_table {
    io.printed() is some(text)
      and if result == 1 {
        report.is_true_of(text, job, :infeasible)
      } else {
        is_table_answer(text, result, job)
      }
  }

  outcome = planner.plan(job, max_iterations)
  if as_table and outcome is :optimal(fine) | :stalled(fine) {
    return answer_with_table(job, fine, max_iterations)
  }

  print(report.write(job, outcome))
  finish(exit_for(outcome), summary.of_outcome(job, outcome))
}

fn main() -> u8 {
  // The job that was read gets one answer, and nothing else is printed but help.
  claim after read_depot(_) returned _ { answer called }
  claim answer.calls.size <= 1
  claim before answer(job, _, _) { last read_depot returned job_read and job_read == job }
  claim before answer(_, _, as_table) {
    last cli.read<Options> returned given and given.as_table == as_table
  }

  claim never uses Stdout except [answer, cli.read, cli.report]
  claim every answer returned code { result == code }
  claim result == 4 or answer never failed

  // A run that gets no answer can't pass for one that did.
  claim cli.read called
  claim after cli.read(_) returned _ { read_depot called }
  claim result == 2 or read_depot never failed
  claim if result == 1 or result == 3 { answer returned _ }

  options = cli.read<Options>("depot-charge", reject_repeats: true) catch e { return cli.report(e) }
  job = read_depot(options) catch e { return finish(:bad_input, e.message) }
  answer(job, options.max_iterations, options.as_table) catch e {
    finish(:output_lost, "the output is incomplete: {e.text()}")
  }
}
