#!/usr/bin/env python3
"""Checks the time and the memory that $PROGRAM takes on large jobs with cabinets."""
import itertools
import json
import os
import subprocess
from collections import namedtuple
from decimal import Decimal

import audit
import audit_table

Run = namedtuple("Run", "code output seconds megabytes")


def write_rows(name, header, rows):
    with open(name, "w") as file:
        print(header, file=file)
        file.writelines(",".join(map(str, row)) + "\n" for row in rows)


def run(minutes, buses, slot_count, limits, *options):
    """The seconds are the processor's, so that other work on the machine counts for little."""
    write_rows("buses.csv", "bus,arrival_slot,departure_slot,energy_kwh,charger_kw,cabinet", buses)
    slots = ((t, 40_000, 500 + t % 7 * 10) for t in range(slot_count))
    write_rows("site.csv", "slot,capacity_kw,other_load_kw", slots)
    write_rows("cabinets.csv", "cabinet,limit_kw", ((f"C{c}", kw) for c, kw in enumerate(limits)))
    command = [os.environ["PROGRAM"], "buses.csv", "site.csv", "--cabinets", "cabinets.csv"]
    command += ["--slot-minutes", str(minutes), *options]
    with subprocess.Popen(command, stdout=subprocess.PIPE, stderr=subprocess.DEVNULL) as process:
        output = process.stdout.read().decode()
        _, status, usage = os.wait4(process.pid, 0)
    seconds = usage.ru_utime + usage.ru_stime
    return Run(os.waitstatus_to_exitcode(status), output, seconds, usage.ru_maxrss / 1024)


def night(start):
    """300 buses on 100 cabinets, in slots of 5 minutes."""
    for b in range(300):
        arrival, departure = start + 12 * (6 + b % 5), start + 12 * (16 + b % 4)
        yield f"E{b}-{start}", arrival, departure, 200 + b % 100, 150, f"C{b % 100}"


def two_a_day():
    """A year of 2 buses, in slots of 15 minutes."""
    for day in range(365):
        for b in range(2):
            yield f"E{b}-{day}", 96 * day + 24 + b, 96 * day + 70, 200 + day % 50, 150, f"C{b}"


def check_empty_cabinets():
    year = 365 * 288
    for name, minutes, buses, slot_count, limits, code in [
        ("one night", 5, night(0), year, [150] * 100, 0),
        ("the first night and the last", 5, [*night(0), *night(year - 288)], year, [150] * 100, 0),
        ("a night with no schedule", 5, night(0), year, [50] * 100, 1),
        ("unused cabinets", 15, two_a_day(), 365 * 96, [150] * 300, 0),
    ]:
        done = run(minutes, buses, slot_count, limits, "--table")
        assert done.code == code, name
        assert done.seconds < 10 and done.megabytes < 200, (name, done.seconds, done.megabytes)
        if code == 0:
            audit_table.audit_table(done.output, *audit.read_job(minutes, True))


def top_ups(fleet, spare_cabinet):
    """A month in slots of 10 minutes. Each bus tops up 8 times a day, and a spare never leaves."""
    yield "spare", 0, 30 * 144, 100, 150, spare_cabinet
    for day, b, visit in itertools.product(range(30), range(fleet), range(8)):
        t = 144 * day + 36 + 12 * visit + b % 12
        yield f"E{b}-{day}-{visit}", t, t + 2 + b % 2, 20 + b % 17, 150, "C0"


def check_parked_spare():
    for fleet, limit, options in [(300, 4160, []), (600, 30_000, ["--table"])]:
        off = run(10, top_ups(fleet, ""), 30 * 144, [limit], *options)
        on = run(10, top_ups(fleet, "C0"), 30 * 144, [limit], *options)
        assert (off.code, on.code) == (0, 0), fleet
        assert on.seconds < 3 * off.seconds, (fleet, on.seconds, off.seconds)
        job = audit.read_job(10, True)
        if options:
            audit_table.audit_table(on.output, *job)
        else:
            audit.audit_schedule(json.loads(on.output, parse_float=Decimal), *job)


if __name__ == "__main__":
    check_empty_cabinets()
    check_parked_spare()
