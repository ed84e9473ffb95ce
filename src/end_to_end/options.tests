// The command line.
import server/scenarios { run_command, write_file }
import ./tool { run_job, table_options, two_slots, with_tool }

test "the slot length has to be given, and positive" with scenarios {
  with_tool(() => {
    for options in ["", "--slot-minutes 0"] {
      run = run_command("buses site {options}")
      expect run.exit_code == 2 and run.stdout == "" and run.stderr.contains("--slot-minutes")
    }
  })
}

test "an option with a value can't be given twice, even with the same value" with scenarios {
  with_tool(() => {
    write_file("small", "cabinet,limit_kw\nC1,70\n")
    (option, again) = each(
      ("--cabinets", " small"),
      ("--cabinets", " cabinets"),
      ("--slot-minutes", " 30"),
      ("--slot-minutes", "=60"),
      ("--max-iterations", " 500"),
    )
    once = "--slot-minutes 60 --cabinets cabinets --max-iterations 500 --table"
    run = run_job(
      "E1,0,2,80,100,C1;E2,0,2,80,100,C1",
      two_slots,
      "C1,100",
      "{option}{again} {once}",
    )
    expect run.exit_code == 2 and run.stdout == ""
    expect run.stderr.contains("{option} was given twice")
  })
}

test "--table has no value to replace, and may be given twice" with scenarios {
  with_tool(() => {
    expect run_command("buses site {table_options} --table")
      == run_command("buses site {table_options}")
  })
}

test "--table is in the help, and takes no value" with scenarios {
  with_tool(() => {
    expect run_command("--help").stdout.contains("\n  --table  ")
    run = run_command("buses site --slot-minutes 60 --table=yes")
    expect run.exit_code == 2 and run.stdout == ""
  })
}
