#!/usr/bin/env python3
"""Checks the time and the memory that $PROGRAM takes on large jobs with cabinets."""
import json
import os
import subprocess
from collections import namedtuple
from decimal import Decimal

import auditor
import jobs
import program

Run = namedtuple("Run", "code output seconds megabytes")


def run(minutes, buses, slot_count, limits, *options):
    """The seconds are the processor's, so that other work on the machine counts for little."""
    jobs.write_fleet(buses, slot_count, limits)
    command = program.command(minutes, "--cabinets", "cabinets.csv", *options)
    with subprocess.Popen(command, stdout=subprocess.PIPE, stderr=subprocess.DEVNULL) as process:
        output = process.stdout.read().decode()
        _, status, usage = os.wait4(process.pid, 0)
    seconds = usage.ru_utime + usage.ru_stime
    return Run(os.waitstatus_to_exitcode(status), output, seconds, usage.ru_maxrss / 1024)


def check_empty_cabinets():
    year = 365 * 288
    two_nights = [*jobs.night(0), *jobs.night(year - 288)]
    for name, minutes, buses, slot_count, limits, code in [
        ("one night", 5, jobs.night(0), year, [150] * 100, 0),
        ("the first night and the last", 5, two_nights, year, [150] * 100, 0),
        ("a night with no schedule", 5, jobs.night(0), year, [50] * 100, 1),
        ("unused cabinets", 15, jobs.two_a_day(), 365 * 96, [150] * 300, 0),
    ]:
        done = run(minutes, buses, slot_count, limits, "--table")
        assert done.code == code, name
        assert done.seconds < 10 and done.megabytes < 200, (name, done.seconds, done.megabytes)
        if code == 0:
            auditor.audit_table(done.output, *auditor.read_job(minutes, True))


def check_parked_spare():
    for fleet, limit, options in [(300, 4160, []), (600, 30_000, ["--table"])]:
        off = run(10, jobs.top_ups(fleet, ""), 30 * 144, [limit], *options)
        on = run(10, jobs.top_ups(fleet, "C0"), 30 * 144, [limit], *options)
        assert (off.code, on.code) == (0, 0), fleet
        assert on.seconds < 3 * off.seconds, (fleet, on.seconds, off.seconds)
        job = auditor.read_job(10, True)
        if options:
            auditor.audit_table(on.output, *job)
        else:
            auditor.audit_schedule(json.loads(on.output, parse_float=Decimal), *job)


if __name__ == "__main__":
    check_empty_cabinets()
    check_parked_spare()
